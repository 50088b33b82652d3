// The field notes. All that they say follows from the morning and the things that have been ridden.
import ./chains { Hop, find_witnessed_chain, leads }
import ./morning { Beat, Morning }
import ./things { Thing }

pub data Notes { morning: Frozen<Morning>, ridden: List<Thing> }

// The two things meet, and something that's been ridden is at that meeting.
pub spec fn Notes.has_meeting(self, beat: Beat, one: Thing, other: Thing) -> Bool {
  @morning.meet(beat, one, other)
    and any thing in @ridden { thing == one or @morning.meet(beat, one, thing) }
}

// The beats of the thing's noted meetings, in order.
pub fn Notes.meetings(self, thing: Thing) -> List<Beat> {
  claim every beat: Beat {
    result.has(beat) == any other: Thing { @has_meeting(beat, thing, other) }
  }

  claim every later in 0..result.size {
    every earlier in 0..later { result[earlier] < result[later] }
  }

  @morning.handovers(thing).filter(
    beat => Thing.all.any(other => chains.is_witnessed(@morning.value, @ridden, beat, thing, other))
  )
}

pub type Standing = ridden | seen | unknown

pub fn Notes.standing(self, thing: Thing) -> Standing {
  claim (result == :ridden) == @ridden.has(thing)

  // A thing is named only if she has ridden it, or could have seen it on a mark.
  claim (result != :unknown) == any own in @ridden {
    own == thing or any beat: Beat { @morning.meet(beat, own, thing) }
  }

  if @ridden.has(thing) { return :ridden }
  if @meetings(thing).is_empty() { :unknown } else { :seen }
}

// These hops take the camera from one thing to the other, by noted meetings alone.
pub spec fn Notes.is_way(self, from: Thing, hops: [Hop], to: Thing) -> Bool {
  leads(@morning.value, from, hops, to)
    and every hop in hops { @has_meeting(hop.beat, hop.from, hop.onto) }
}

// A way with the fewest hops. It takes no time of day, so moving the clock can't change it.
pub fn Notes.way(self, from: Thing, to: Thing) -> List<Hop>? {
  claim if result is some(way) { @is_way(from, way, to) }
  claim every hops: List<Hop> {
    if @is_way(from, hops, to) { result is some(way) and way.size <= hops.size }
  }

  find_witnessed_chain(@morning.value, @ridden, from, to, 0)
}

spec fn Notes.is_within(self, grown: Notes) -> Bool {
  identical(@morning, grown.morning) and every thing in @ridden { grown.ridden.has(thing) }
}

// The notes never shrink as more is ridden.
pub proof fn keeps_every_meeting(notes: Notes, grown: Notes, beat: Beat, one: Thing, other: Thing) {
  require notes.is_within(grown) and notes.has_meeting(beat, one, other)
  claim grown.has_meeting(beat, one, other)
}

// Following a lead arrives. Its first hop can be made, and leaves a way that's a hop shorter,
// however the notes have grown. So the way that's worked out afresh is no longer than that.
pub proof fn comes_nearer(notes: Notes, grown: Notes, from: Thing, way: [Hop], to: Thing) {
  require notes.is_within(grown) and notes.is_way(from, way, to) and from != to
  claim way.size > 0 and notes.morning.meet(way[0].beat, from, way[0].onto)
  claim grown.is_way(way[0].onto, way[1..], to)

  chains.starts_with_a_meeting(notes.morning.value, from, way, to)
}

// No stray hop loses a lead, since the hop back is in the notes.
pub proof fn outlasts_a_stray(notes: Notes, grown: Notes, back: Hop, way: [Hop], to: Thing) {
  require notes.is_within(grown) and notes.is_way(back.onto, way, to)
  require grown.ridden.has(back.from) and notes.morning.meet(back.beat, back.onto, back.from)
  claim grown.is_way(back.from, [back] + way, to)

  chains.lead_in(notes.morning.value, back, way, to)
}
