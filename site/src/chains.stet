// Chains of meetings, which are the only way for the camera to get from one thing to another.
import ./morning { Beat, Morning }
import ./things { Thing }

pub data Hop { beat: Beat, from: Thing, onto: Thing }

// Whether these hops take the camera from one thing to the other. Their beats may be in any order,
// since time runs both ways.
pub spec fn leads(morning: Morning, from: Thing, hops: [Hop], to: Thing) -> Bool {
  if hops.size == 0 { return from == to }
  last = hops[hops.size - 1]
  last.onto == to
    and morning.meet(last.beat, last.from, to)
    and leads(morning, from, hops[..hops.size - 1], last.from)
}

// The meeting of these two things that's nearest in time.
fn nearest_meeting(morning: Morning, one: Thing, other: Thing, near: Beat) -> Beat? {
  claim if result is some(beat) { morning.meet(beat, one, other) }
  claim if result is none {
    every beat: Beat { not morning.meet(beat, one, other) }
  }

  morning.handovers(one)
    .filter(beat => morning.meet(beat, one, other))
    .min_by(beat => (beat - near).abs())
}

// A chain with the fewest hops, by breadth-first search.
pub fn find_chain(morning: Morning, from: Thing, to: Thing, near: Beat) -> List<Hop>? {
  claim if result is some(hops) { leads(morning, from, hops, to) }
  claim if result is none {
    every hops: List<Hop> { not leads(morning, from, hops, to) }
  }

  var reached: List<Thing> = [from]
  var chains: List<List<Hop>> = [[]]
  var searched = 0
  while searched < reached.size {
    // When the search runs out, this says that the things it reached meet only each other.
    invariant every n in 0..searched {
      reached[n] != to and meets_only(morning, reached[n], reached)
    }

    here = reached[searched]
    if here == to { return chains[searched] }
    reach_further(morning, from, searched, near, edit reached, edit chains)
    searched += 1
  }

  prove every hops: List<Hop> { not leads(morning, from, hops, to) } by {
    stays_among(morning, reached, from, hops, to)
  }

  none
}

// Adds each thing that `reached[n]` meets and that's new to the search, with a chain to it.
fn reach_further(
  morning: Morning,
  from: Thing,
  n: Int,
  near: Beat,
  edit reached: List<Thing>,
  edit chains: List<List<Hop>>,
) {
  proved require 0 <= n < reached.size and all_lead(morning, from, chains, reached)
  claim all_lead(morning, from, chains, reached)
  claim reached.size >= old reached.size and reached[..old reached.size] == old reached
  claim meets_only(morning, old reached[n], reached)

  here = reached[n]
  for at, onto in Thing.all {
    invariant every other in Thing.all[..at] {
      every beat: Beat { reached.has(other) or not morning.meet(beat, here, other) }
    }

    if reached.has(onto) { continue }
    beat = nearest_meeting(morning, here, onto, near) else continue
    chains.push(chains[n] + [Hop { beat, from: here, onto }])
    reached.push(onto)
  }
}

spec fn all_lead(morning: Morning, from: Thing, chains: [List<Hop>], ends: [Thing]) -> Bool {
  chains.size == ends.size and every n in 0..ends.size { leads(morning, from, chains[n], ends[n]) }
}

spec fn meets_only(morning: Morning, thing: Thing, group: [Thing]) -> Bool {
  every other: Thing {
    every beat: Beat { group.has(other) or not morning.meet(beat, thing, other) }
  }
}

// No chain leads out of a group of things that meet only each other.
proof fn stays_among(morning: Morning, group: [Thing], from: Thing, hops: [Hop], to: Thing) {
  require group.has(from) and every thing in group { meets_only(morning, thing, group) }
  claim group.has(to) or not leads(morning, from, hops, to)

  if hops.last() is some(last) {
    stays_among(morning, group, from, hops[..hops.size - 1], last.from)
  }
}

// A chain can be lengthened at its start, as well as at its end.
pub proof fn lead_in(morning: Morning, first: Hop, hops: [Hop], to: Thing) {
  require morning.meet(first.beat, first.from, first.onto) and leads(morning, first.onto, hops, to)
  claim leads(morning, first.from, [first] + hops, to)

  if hops.last() is some(last) { lead_in(morning, first, hops[..hops.size - 1], last.from) }
}

pub proof fn starts_with_a_meeting(morning: Morning, from: Thing, hops: [Hop], to: Thing) {
  require hops.size > 0 and leads(morning, from, hops, to)
  claim morning.meet(hops[0].beat, from, hops[0].onto)

  if hops.size > 1 {
    starts_with_a_meeting(morning, from, hops[..hops.size - 1], hops[hops.size - 1].from)
  }
}
