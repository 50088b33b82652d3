// The search beneath the calls in chains.stet, and then what its proof needs.
part of chains

// A breadth-first search, which returns the things that it reached and a chain to each. It stops
// when it has reached `stop_at`, or else when they meet only each other.
fn search(
  morning: Morning,
  witnesses: [Thing],
  from: Thing,
  stop_at: Thing?,
  near: Beat,
) -> (List<Thing>, List<List<Hop>>) {
  claim result.0.has(from) and all_shortest(morning, witnesses, from, result.1, result.0)
  claim (stop_at is some(to) and result.0.has(to))
    or every thing in result.0 { meets_only(morning, witnesses, thing, result.0) }

  var reached: List<Thing> = [from]
  var chains: List<List<Hop>> = [[]]
  var searched = 0
  while searched < reached.size {
    invariant every n in 0..searched { meets_only(morning, witnesses, reached[n], reached) }

    // Nearer things are searched from first, so the first chain to reach a thing is a shortest one.
    invariant reached.has(from) and all_shortest(morning, witnesses, from, chains, reached)
    invariant are_queued(chains, searched)

    if stop_at is some(to) and reached.has(to) { break }
    prove every other: Thing {
      every hops: List<Hop> {
        if is_witnessed_chain(morning, witnesses, from, hops, other) {
          reached.has(other) or hops.size > chains[searched].size
        }
      }
    } by {
      lies_further(morning, witnesses, from, chains, reached, searched, hops, other)
    }

    reach_further(morning, witnesses, from, searched, near, edit reached, edit chains)
    searched += 1
  }

  (reached, chains)
}

// Adds each thing that `reached[n]` meets and that's new to the search, with a chain to it.
fn reach_further(
  morning: Morning,
  witnesses: [Thing],
  from: Thing,
  n: Int,
  near: Beat,
  edit reached: List<Thing>,
  edit chains: List<List<Hop>>,
) {
  proved require 0 <= n < reached.size and all_shortest(morning, witnesses, from, chains, reached)
  proved require every other: Thing {
    reached.has(other) or takes_at_least(morning, witnesses, from, other, chains[n].size + 1)
  }

  claim all_shortest(morning, witnesses, from, chains, reached)
  claim reached.size >= old reached.size and reached[..old reached.size] == old reached
  claim every m in 0..chains.size {
    chains[m].size
      == if m < old chains.size { (old chains)[m].size } else { old chains[n].size + 1 }
  }

  claim meets_only(morning, witnesses, old reached[n], reached)

  here = reached[n]
  for at, onto in Thing.all {
    invariant every other in Thing.all[..at] {
      every beat: Beat {
        reached.has(other) or not is_witnessed(morning, witnesses, beat, here, other)
      }
    }

    if reached.has(onto) { continue }
    beat = nearest_meeting(morning, witnesses, here, onto, near) else continue
    chains.push(chains[n] + [Hop { beat, from: here, onto }])
    reached.push(onto)
  }
}

// The witnessed meeting of these two things that's nearest in time.
fn nearest_meeting(
  morning: Morning,
  witnesses: [Thing],
  one: Thing,
  other: Thing,
  near: Beat,
) -> Beat? {
  claim if result is some(beat) { is_witnessed(morning, witnesses, beat, one, other) }
  claim if result is none {
    every beat: Beat { not is_witnessed(morning, witnesses, beat, one, other) }
  }

  morning.handovers(one)
    .filter(beat => is_witnessed(morning, witnesses, beat, one, other))
    .min_by(beat => (beat - near).abs())
}

spec fn all_shortest(
  morning: Morning,
  witnesses: [Thing],
  from: Thing,
  chains: [List<Hop>],
  ends: [Thing],
) -> Bool {
  chains.size == ends.size
    and every n in 0..ends.size { is_shortest(morning, witnesses, from, chains[n], ends[n]) }
}

// The chains that are still to be searched from are in order of length, and differ by a hop at
// most.
spec fn are_queued(chains: [List<Hop>], searched: Size) -> Bool {
  every later in searched..chains.size {
    every earlier in searched..later { 0 <= chains[later].size - chains[earlier].size <= 1 }
  }
}

spec fn meets_only(morning: Morning, witnesses: [Thing], thing: Thing, group: [Thing]) -> Bool {
  every other: Thing {
    every beat: Beat {
      group.has(other) or not is_witnessed(morning, witnesses, beat, thing, other)
    }
  }
}

// A thing that the search hasn't reached is further off than the next one that it searches from.
proof fn lies_further(
  morning: Morning,
  witnesses: [Thing],
  from: Thing,
  chains: [List<Hop>],
  reached: [Thing],
  searched: Size,
  hops: [Hop],
  to: Thing,
) {
  require reached.has(from) and all_shortest(morning, witnesses, from, chains, reached)
  require searched < reached.size and are_queued(chains, searched)
  require every n in 0..searched { meets_only(morning, witnesses, reached[n], reached) }
  require is_witnessed_chain(morning, witnesses, from, hops, to)
  claim reached.has(to) or hops.size > chains[searched].size

  if hops.last() is some(last) {
    lies_further(
      morning,
      witnesses,
      from,
      chains,
      reached,
      searched,
      hops[..hops.size - 1],
      last.from,
    )
  }
}

// No chain leads out of a group of things that meet only each other.
proof fn stays_among(
  morning: Morning,
  witnesses: [Thing],
  group: [Thing],
  from: Thing,
  hops: [Hop],
  to: Thing,
) {
  require group.has(from) and every thing in group { meets_only(morning, witnesses, thing, group) }
  claim group.has(to) or not is_witnessed_chain(morning, witnesses, from, hops, to)

  if hops.last() is some(last) {
    stays_among(morning, witnesses, group, from, hops[..hops.size - 1], last.from)
  }
}
