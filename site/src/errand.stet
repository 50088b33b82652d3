// Going to a meeting that's pressed in the field notes. It's all done by Visit's own methods, so
// the camera still leaves a thing only at a meeting.
import ./chains { Hop, find_chain, find_witnessed_chain }
import ./clock { middle_of }
import ./morning { Beat }
import ./notes { Notes }
import ./postcards { Postcard }
import ./things { Thing }
import ./visit { Visit }

// The fewest hops to a thing, each as near to this beat as it can be. They keep to noted meetings,
// unless the notes hold no way.
fn route(notes: Notes, from: Thing, to: Thing, near: Beat) -> List<Hop>? {
  noted = find_witnessed_chain(notes.morning.value, notes.ridden, from, to, near)
  if noted is none { find_chain(notes.morning.value, from, to, near) } else { noted }
}

// Returns the quest's postcard, if this is what earned it. `ridden` is what the notes go by.
pub fn go_to_meeting(edit visit: Visit, ridden: [Thing], thing: Thing, beat: Beat) -> Postcard? {
  notes = Notes { morning: visit.game.ride.morning, ridden }
  hops = try route(notes, visit.game.ride.thing, thing, beat)
  (goal, was_answered) = (copy visit.goal, visit.found is not none)
  for hop in hops {
    _ = visit.seek(middle_of(hop.beat))
    _ = visit.hop(hop.onto)
  }

  _ = visit.seek(middle_of(beat))

  // Passing over a lead's thing on the way to another isn't arriving.
  visit.lead_to(goal)
  if was_answered { none } else { visit.found }
}
