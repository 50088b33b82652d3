// The search beneath the calls in chains.stet, and then what its proof needs.
part of chains

// A thing that the search has reached, and a shortest chain to it.
data Reached { thing: Thing, chain: List<Hop> }

fn includes(reached: [Reached], thing: Thing) -> Bool { reached.any(it => it.thing == thing) }

// A breadth-first search. It stops when it has reached `stop_at`, or else when the things that it
// has reached meet only each other.
fn search(
  morning: Morning,
  witnesses: [Thing],
  from: Thing,
  stop_at: Thing?,
  near: Beat,
) -> List<Reached> {
  claim includes(result, from) and all_shortest(morning, witnesses, from, result)
  claim (stop_at is some(to) and includes(result, to))
    or every found in result { meets_only(morning, witnesses, found.thing, result) }

  var reached: List<Reached> = [Reached { thing: from, chain: [] }]
  var searched = 0
  while searched < reached.size {
    // Whatever a thing meets has been reached, once that thing has been searched from.
    invariant every n in 0..searched { meets_only(morning, witnesses, reached[n].thing, reached) }

    // Nearer things are searched from first.
    invariant are_queued(reached, searched)

    // So the first chain to reach a thing is a shortest one.
    invariant includes(reached, from) and all_shortest(morning, witnesses, from, reached)

    if stop_at is some(to) and includes(reached, to) { break }
    prove every other: Thing {
      every hops: List<Hop> {
        if is_witnessed_chain(morning, witnesses, from, hops, other) {
          includes(reached, other) or hops.size > reached[searched].chain.size
        }
      }
    } by {
      lies_further(morning, witnesses, from, reached, searched, hops, other)
    }

    reach_further(morning, witnesses, from, searched, near, edit reached)
    searched += 1
  }

  reached
}

// Adds each thing that `reached[n]` meets and that's new to the search.
fn reach_further(
  morning: Morning,
  witnesses: [Thing],
  from: Thing,
  n: Int,
  near: Beat,
  edit reached: List<Reached>,
) {
  proved require 0 <= n < reached.size and all_shortest(morning, witnesses, from, reached)
  proved require every other: Thing {
    includes(reached, other)
      or takes_at_least(morning, witnesses, from, other, reached[n].chain.size + 1)
  }

  claim all_shortest(morning, witnesses, from, reached)
  claim reached.size >= old reached.size and reached[..old reached.size] == old reached
  claim every m in (old reached.size)..reached.size {
    reached[m].chain.size == old reached[n].chain.size + 1
  }

  claim meets_only(morning, witnesses, old reached[n].thing, reached)

  here = reached[n].thing
  for at, onto in Thing.all {
    invariant every other in Thing.all[..at] {
      every beat: Beat {
        includes(reached, other) or not is_witnessed(morning, witnesses, beat, here, other)
      }
    }

    if includes(reached, onto) { continue }
    beat = nearest_meeting(morning, witnesses, here, onto, near) else continue
    reached.push(Reached {
      thing: onto,
      chain: reached[n].chain + [Hop { beat, from: here, onto }],
    })
  }
}

// The witnessed meeting of these two things that's nearest in time.
fn nearest_meeting(
  morning: Morning,
  witnesses: [Thing],
  one: Thing,
  other: Thing,
  near: Beat,
) -> Beat? {
  claim if result is some(beat) { is_witnessed(morning, witnesses, beat, one, other) }
  claim if result is none {
    every beat: Beat { not is_witnessed(morning, witnesses, beat, one, other) }
  }

  morning.handovers(one)
    .filter(beat => is_witnessed(morning, witnesses, beat, one, other))
    .min_by(beat => (beat - near).abs())
}

spec fn all_shortest(
  morning: Morning,
  witnesses: [Thing],
  from: Thing,
  reached: [Reached],
) -> Bool {
  every found in reached {
    is_shortest(morning, witnesses, from, found.chain, found.thing)
  }
}

// The chains that are still to be searched from are in order of length, and differ by a hop at
// most.
spec fn are_queued(reached: [Reached], searched: Size) -> Bool {
  every later in searched..reached.size {
    every earlier in searched..later {
      0 <= reached[later].chain.size - reached[earlier].chain.size <= 1
    }
  }
}

// All that's at the thing's witnessed meetings is in the group.
spec fn meets_only(morning: Morning, witnesses: [Thing], thing: Thing, group: [Reached]) -> Bool {
  every other: Thing {
    every beat: Beat {
      includes(group, other) or not is_witnessed(morning, witnesses, beat, thing, other)
    }
  }
}

// A thing that the search hasn't reached is further off than the next one that it searches from.
proof fn lies_further(
  morning: Morning,
  witnesses: [Thing],
  from: Thing,
  reached: [Reached],
  searched: Size,
  hops: [Hop],
  to: Thing,
) {
  require includes(reached, from) and all_shortest(morning, witnesses, from, reached)
  require searched < reached.size and are_queued(reached, searched)
  require every n in 0..searched { meets_only(morning, witnesses, reached[n].thing, reached) }
  require is_witnessed_chain(morning, witnesses, from, hops, to)
  claim includes(reached, to) or hops.size > reached[searched].chain.size

  if hops.last() is some(last) {
    lies_further(morning, witnesses, from, reached, searched, hops[..hops.size - 1], last.from)
  }
}

// No chain leads out of a group of things that meet only each other.
proof fn stays_among(
  morning: Morning,
  witnesses: [Thing],
  group: [Reached],
  from: Thing,
  hops: [Hop],
  to: Thing,
) {
  require includes(group, from)
  require every found in group { meets_only(morning, witnesses, found.thing, group) }
  claim includes(group, to) or not is_witnessed_chain(morning, witnesses, from, hops, to)

  if hops.last() is some(last) {
    stays_among(morning, witnesses, group, from, hops[..hops.size - 1], last.from)
  }
}
