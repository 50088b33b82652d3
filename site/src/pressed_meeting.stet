// Going to a meeting that's pressed in the field notes. It's all done by Visit's own methods, so
// the camera still leaves a thing only at a meeting.
import ./chains { Hop, find_chain, find_witnessed_chain, leads }
import ./clock { middle_of }
import ./morning { Beat }
import ./notes { Notes }
import ./postcards { Postcard }
import ./quests
import ./things { Thing }
import ./visit { Visit }

// The fewest hops to a thing, each as near to this beat as it can be. They keep to noted meetings,
// unless the notes hold no way.
fn route(notes: Notes, from: Thing, to: Thing, near: Beat) -> List<Hop>? {
  claim if result is some(hops) { leads(notes.morning.value, from, hops, to) }
  claim if result is some(hops) and from == to { hops.is_empty() }
  claim if result is none {
    every hops: List<Hop> { not leads(notes.morning.value, from, hops, to) }
  }

  claim every way: List<Hop> {
    if notes.is_way(from, way, to) {
      result is some(hops) and notes.is_way(from, hops, to) and hops.size <= way.size
    }
  }

  noted = find_witnessed_chain(notes.morning.value, notes.ridden, from, to, near)
  if noted is none { find_chain(notes.morning.value, from, to, near) } else { noted }
}

// Returns the quest's postcard, if this is what earned it. `ridden` is what the notes go by.
pub fn go_to_meeting(edit visit: Visit, ridden: [Thing], thing: Thing, beat: Beat) -> Postcard? {
  spec before = old visit
  claim if quests.is_reachable(before.game.ride, thing) {
    visit.game.ride.thing == thing and visit.game.ride.time == middle_of(beat)
  } else {
    identical(visit, before)
  }

  claim visit.day == before.day and identical(visit.game.ride.morning, before.game.ride.morning)
  claim visit.game.quest == before.game.quest
  claim visit.destination
    == if before.destination == visit.game.ride.thing { none } else { before.destination }

  // No answer is lost, or given twice, and nothing that's been ridden is forgotten.
  claim if before.found is none {
    result == visit.found
  } else {
    result is none and visit.found == before.found
  }

  claim every known in before.ridden { visit.ridden.has(known) }

  // If she's already there, nothing changes.
  claim if before.game.ride.thing == thing and before.game.ride.time == middle_of(beat) {
    identical(visit, before)
  }

  notes = Notes { morning: visit.game.ride.morning, ridden }
  hops = try route(notes, visit.game.ride.thing, thing, beat)
  (destination, was_answered) = (copy visit.destination, visit.found is not none)
  for n, hop in hops {
    // The hops that are left lead on from the camera's thing, so none of them is refused.
    invariant leads(notes.morning.value, visit.game.ride.thing, hops[n..], thing)

    // If she's already on the thing, there are no hops to change anything.
    invariant n > 0 or identical(visit, before)

    proof chains.starts_with_a_meeting(notes.morning.value, visit.game.ride.thing, hops[n..], thing)
    _ = visit.seek(middle_of(hop.beat))
    _ = visit.hop(hop.onto)
  }

  _ = visit.seek(middle_of(beat))

  // Passing over a lead's thing on the way to another isn't arriving.
  visit.lead_to(destination)
  if was_answered { none } else { visit.found }
}
