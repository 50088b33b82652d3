// Chains of meetings, which are the only way for the camera to get from one thing to another.
import ./morning { Beat, Morning }
import ./things { Thing }

pub data Hop { beat: Beat, from: Thing, onto: Thing }

// Whether these hops take the camera from one thing to the other. Their beats may be in any order,
// since time runs both ways.
pub spec fn leads(morning: Morning, from: Thing, hops: [Hop], to: Thing) -> Bool {
  if hops.size == 0 { return from == to }
  last = hops[hops.size - 1]
  last.onto == to
    and morning.meet(last.beat, last.from, to)
    and leads(morning, from, hops[..hops.size - 1], last.from)
}

// The two things meet, and one of the witnesses is at that meeting.
pub fn is_witnessed(
  morning: Morning,
  witnesses: [Thing],
  beat: Beat,
  one: Thing,
  other: Thing,
) -> Bool {
  morning.meet(beat, one, other)
    and (witnesses.has(one) or witnesses.any(witness => morning.meet(beat, one, witness)))
}

// The same as `leads`, with a witness at every hop.
pub spec fn is_witnessed_chain(
  morning: Morning,
  witnesses: [Thing],
  from: Thing,
  hops: [Hop],
  to: Thing,
) -> Bool {
  leads(morning, from, hops, to) and every hop in hops {
    is_witnessed(morning, witnesses, hop.beat, hop.from, hop.onto)
  }
}

// The witnessed meeting of these two things that's nearest in time.
fn nearest_meeting(
  morning: Morning,
  witnesses: [Thing],
  one: Thing,
  other: Thing,
  near: Beat,
) -> Beat? {
  claim if result is some(beat) { is_witnessed(morning, witnesses, beat, one, other) }
  claim if result is none {
    every beat: Beat { not is_witnessed(morning, witnesses, beat, one, other) }
  }

  morning.handovers(one)
    .filter(beat => is_witnessed(morning, witnesses, beat, one, other))
    .min_by(beat => (beat - near).abs())
}

// A chain with the fewest hops.
pub fn find_chain(morning: Morning, from: Thing, to: Thing, near: Beat) -> List<Hop>? {
  claim if result is some(hops) { leads(morning, from, hops, to) }
  claim if result is some(hops) { hops.is_empty() == (from == to) }
  claim if result is none {
    every hops: List<Hop> { not leads(morning, from, hops, to) }
  }

  prove every hops: List<Hop> {
    leads(morning, from, hops, to) == is_witnessed_chain(morning, Thing.all, from, hops, to)
  } by {
    is_its_own_witness(morning, from, hops, to)
  }

  prove from != to or is_witnessed_chain(morning, Thing.all, from, List<Hop>(), to)
  find_witnessed_chain(morning, Thing.all, from, to, near)
}

proof fn is_its_own_witness(morning: Morning, from: Thing, hops: [Hop], to: Thing) {
  claim leads(morning, from, hops, to) == is_witnessed_chain(morning, Thing.all, from, hops, to)

  if hops.last() is some(last) {
    is_its_own_witness(morning, from, hops[..hops.size - 1], last.from)
  }
}

// Every thing that a chain leads to, which includes the one that it starts from.
pub fn reachable(morning: Morning, from: Thing) -> List<Thing> {
  claim every thing: Thing {
    result.has(thing) == any hops: List<Hop> { leads(morning, from, hops, thing) }
  }

  (reached, chains) = search(morning, Thing.all, from, none, 0)
  prove every n in 0..reached.size { leads(morning, from, chains[n], reached[n]) }
  prove every thing: Thing {
    every hops: List<Hop> { reached.has(thing) or not leads(morning, from, hops, thing) }
  } by {
    is_its_own_witness(morning, from, hops, thing)
    stays_among(morning, Thing.all, reached, from, hops, thing)
  }

  Thing.all.filter(thing => reached.has(thing))
}

// A chain with the fewest hops by witnessed meetings alone.
pub fn find_witnessed_chain(
  morning: Morning,
  witnesses: [Thing],
  from: Thing,
  to: Thing,
  near: Beat,
) -> List<Hop>? {
  claim if result is some(hops) { is_shortest(morning, witnesses, from, hops, to) }
  claim if result is none {
    every hops: List<Hop> { not is_witnessed_chain(morning, witnesses, from, hops, to) }
  }

  (reached, chains) = search(morning, witnesses, from, to, near)
  if reached.find(to) is some(n) { return chains[n] }
  prove every hops: List<Hop> { not is_witnessed_chain(morning, witnesses, from, hops, to) } by {
    stays_among(morning, witnesses, reached, from, hops, to)
  }

  none
}

// A breadth-first search, which returns the things that it reached and a chain to each. It stops
// when it has reached `stop_at`, or else when they meet only each other.
fn search(
  morning: Morning,
  witnesses: [Thing],
  from: Thing,
  stop_at: Thing?,
  near: Beat,
) -> (List<Thing>, List<List<Hop>>) {
  claim result.0.has(from) and all_shortest(morning, witnesses, from, result.1, result.0)
  claim (stop_at is some(to) and result.0.has(to))
    or every thing in result.0 { meets_only(morning, witnesses, thing, result.0) }

  var reached: List<Thing> = [from]
  var chains: List<List<Hop>> = [[]]
  var searched = 0
  while searched < reached.size {
    invariant every n in 0..searched { meets_only(morning, witnesses, reached[n], reached) }

    // Nearer things are searched from first, so the first chain to reach a thing is a shortest one.
    invariant reached.has(from) and all_shortest(morning, witnesses, from, chains, reached)
    invariant are_queued(chains, searched)

    if stop_at is some(to) and reached.has(to) { break }
    prove every other: Thing {
      every hops: List<Hop> {
        if is_witnessed_chain(morning, witnesses, from, hops, other) {
          reached.has(other) or hops.size > chains[searched].size
        }
      }
    } by {
      lies_further(morning, witnesses, from, chains, reached, searched, hops, other)
    }

    reach_further(morning, witnesses, from, searched, near, edit reached, edit chains)
    searched += 1
  }

  (reached, chains)
}

// Adds each thing that `reached[n]` meets and that's new to the search, with a chain to it.
fn reach_further(
  morning: Morning,
  witnesses: [Thing],
  from: Thing,
  n: Int,
  near: Beat,
  edit reached: List<Thing>,
  edit chains: List<List<Hop>>,
) {
  proved require 0 <= n < reached.size and all_shortest(morning, witnesses, from, chains, reached)
  proved require every other: Thing {
    reached.has(other) or takes_at_least(morning, witnesses, from, other, chains[n].size + 1)
  }

  claim all_shortest(morning, witnesses, from, chains, reached)
  claim reached.size >= old reached.size and reached[..old reached.size] == old reached
  claim every m in 0..chains.size {
    chains[m].size
      == if m < old chains.size { (old chains)[m].size } else { old chains[n].size + 1 }
  }

  claim meets_only(morning, witnesses, old reached[n], reached)

  here = reached[n]
  for at, onto in Thing.all {
    invariant every other in Thing.all[..at] {
      every beat: Beat {
        reached.has(other) or not is_witnessed(morning, witnesses, beat, here, other)
      }
    }

    if reached.has(onto) { continue }
    beat = nearest_meeting(morning, witnesses, here, onto, near) else continue
    chains.push(chains[n] + [Hop { beat, from: here, onto }])
    reached.push(onto)
  }
}

spec fn takes_at_least(
  morning: Morning,
  witnesses: [Thing],
  from: Thing,
  to: Thing,
  count: Int,
) -> Bool {
  every hops: List<Hop> {
    hops.size >= count or not is_witnessed_chain(morning, witnesses, from, hops, to)
  }
}

pub spec fn is_shortest(
  morning: Morning,
  witnesses: [Thing],
  from: Thing,
  hops: [Hop],
  to: Thing,
) -> Bool {
  is_witnessed_chain(morning, witnesses, from, hops, to)
    and takes_at_least(morning, witnesses, from, to, hops.size)
}

spec fn all_shortest(
  morning: Morning,
  witnesses: [Thing],
  from: Thing,
  chains: [List<Hop>],
  ends: [Thing],
) -> Bool {
  chains.size == ends.size
    and every n in 0..ends.size { is_shortest(morning, witnesses, from, chains[n], ends[n]) }
}

// The chains that are still to be searched from are in order of length, and differ by a hop at
// most.
spec fn are_queued(chains: [List<Hop>], searched: Size) -> Bool {
  every later in searched..chains.size {
    every earlier in searched..later { 0 <= chains[later].size - chains[earlier].size <= 1 }
  }
}

spec fn meets_only(morning: Morning, witnesses: [Thing], thing: Thing, group: [Thing]) -> Bool {
  every other: Thing {
    every beat: Beat {
      group.has(other) or not is_witnessed(morning, witnesses, beat, thing, other)
    }
  }
}

// A thing that the search hasn't reached is further off than the next one that it searches from.
proof fn lies_further(
  morning: Morning,
  witnesses: [Thing],
  from: Thing,
  chains: [List<Hop>],
  reached: [Thing],
  searched: Size,
  hops: [Hop],
  to: Thing,
) {
  require reached.has(from) and all_shortest(morning, witnesses, from, chains, reached)
  require searched < reached.size and are_queued(chains, searched)
  require every n in 0..searched { meets_only(morning, witnesses, reached[n], reached) }
  require is_witnessed_chain(morning, witnesses, from, hops, to)
  claim reached.has(to) or hops.size > chains[searched].size

  if hops.last() is some(last) {
    lies_further(
      morning,
      witnesses,
      from,
      chains,
      reached,
      searched,
      hops[..hops.size - 1],
      last.from,
    )
  }
}

// No chain leads out of a group of things that meet only each other.
proof fn stays_among(
  morning: Morning,
  witnesses: [Thing],
  group: [Thing],
  from: Thing,
  hops: [Hop],
  to: Thing,
) {
  require group.has(from) and every thing in group { meets_only(morning, witnesses, thing, group) }
  claim group.has(to) or not is_witnessed_chain(morning, witnesses, from, hops, to)

  if hops.last() is some(last) {
    stays_among(morning, witnesses, group, from, hops[..hops.size - 1], last.from)
  }
}

// A chain can be lengthened at its start, as well as at its end.
pub proof fn lead_in(morning: Morning, first: Hop, hops: [Hop], to: Thing) {
  require morning.meet(first.beat, first.from, first.onto) and leads(morning, first.onto, hops, to)
  claim leads(morning, first.from, [first] + hops, to)

  if hops.last() is some(last) { lead_in(morning, first, hops[..hops.size - 1], last.from) }
}

pub proof fn starts_with_a_meeting(morning: Morning, from: Thing, hops: [Hop], to: Thing) {
  require hops.size > 0 and leads(morning, from, hops, to)
  claim morning.meet(hops[0].beat, from, hops[0].onto)
  claim leads(morning, hops[0].onto, hops[1..], to)

  if hops.size > 1 {
    starts_with_a_meeting(morning, from, hops[..hops.size - 1], hops[hops.size - 1].from)
  }
}
