// Chains of meetings, which are the only way for the camera to get from one thing to another.
//
// The field notes know only of the meetings that a ridden thing was at, so a search can be kept to
// the meetings that have a *witness*, which is any of a list of things. The notes pass what's been
// ridden. To search the whole morning, pass `Thing.all`, since a thing witnesses its own meetings.
//
// This file says what a chain is, and then has the calls that find one.
part chains/search, chains/lemmas

import ./morning { Beat, Morning }
import ./things { Thing }

pub data Hop { beat: Beat, from: Thing, onto: Thing }

// Whether these hops take the camera from one thing to the other. Their beats may be in any order,
// since time runs both ways.
pub spec fn leads(morning: Morning, from: Thing, hops: [Hop], to: Thing) -> Bool {
  if hops.size == 0 { return from == to }
  last = hops[hops.size - 1]
  last.onto == to
    and morning.meet(last.beat, last.from, to)
    and leads(morning, from, hops[..hops.size - 1], last.from)
}

// The two things meet, and one of the witnesses is at that meeting.
pub fn is_witnessed(
  morning: Morning,
  witnesses: [Thing],
  beat: Beat,
  one: Thing,
  other: Thing,
) -> Bool {
  morning.meet(beat, one, other)
    and (witnesses.has(one) or witnesses.any(witness => morning.meet(beat, one, witness)))
}

// The same as `leads`, with a witness at every hop.
pub spec fn is_witnessed_chain(
  morning: Morning,
  witnesses: [Thing],
  from: Thing,
  hops: [Hop],
  to: Thing,
) -> Bool {
  leads(morning, from, hops, to) and every hop in hops {
    is_witnessed(morning, witnesses, hop.beat, hop.from, hop.onto)
  }
}

// The chain is witnessed, and no other such chain has fewer hops.
pub spec fn is_shortest(
  morning: Morning,
  witnesses: [Thing],
  from: Thing,
  hops: [Hop],
  to: Thing,
) -> Bool {
  is_witnessed_chain(morning, witnesses, from, hops, to)
    and takes_at_least(morning, witnesses, from, to, hops.size)
}

spec fn takes_at_least(
  morning: Morning,
  witnesses: [Thing],
  from: Thing,
  to: Thing,
  count: Int,
) -> Bool {
  every hops: List<Hop> {
    hops.size >= count or not is_witnessed_chain(morning, witnesses, from, hops, to)
  }
}

// A chain with the fewest hops. Where two things meet more than once, it hops nearest to `near`.
pub fn find_chain(morning: Morning, from: Thing, to: Thing, near: Beat) -> List<Hop>? {
  claim if result is some(hops) { leads(morning, from, hops, to) }
  claim if result is some(hops) { hops.is_empty() == (from == to) }
  claim if result is some(hops) {
    every other: List<Hop> {
      hops.size <= other.size or not leads(morning, from, other, to)
    }
  }

  claim if result is none {
    every hops: List<Hop> { not leads(morning, from, hops, to) }
  }

  prove every hops: List<Hop> {
    leads(morning, from, hops, to) == is_witnessed_chain(morning, Thing.all, from, hops, to)
  } by {
    is_its_own_witness(morning, from, hops, to)
  }

  find_witnessed_chain(morning, Thing.all, from, to, near)
}

// The same as `find_chain`, by witnessed meetings alone.
pub fn find_witnessed_chain(
  morning: Morning,
  witnesses: [Thing],
  from: Thing,
  to: Thing,
  near: Beat,
) -> List<Hop>? {
  claim if result is some(hops) { is_shortest(morning, witnesses, from, hops, to) }
  claim if result is some(hops) { hops.is_empty() == (from == to) }
  claim if result is none {
    every hops: List<Hop> { not is_witnessed_chain(morning, witnesses, from, hops, to) }
  }

  // A thing is no hops from itself. The prover has to be shown that chain, to see that a shortest
  // one is empty too.
  prove from != to or is_witnessed_chain(morning, witnesses, from, List<Hop>(), to)

  reached = search(morning, witnesses, from, to, near)
  if reached.first_where(it => it.thing == to) is some(found) { return found.chain }
  prove every hops: List<Hop> { not is_witnessed_chain(morning, witnesses, from, hops, to) } by {
    stays_among(morning, witnesses, reached, from, hops, to)
  }

  none
}

// Every thing that a chain leads to, which includes the one that it starts from.
pub fn reachable(morning: Morning, from: Thing) -> List<Thing> {
  claim every thing: Thing {
    result.has(thing) == any hops: List<Hop> { leads(morning, from, hops, thing) }
  }

  reached = search(morning, Thing.all, from, none, 0)
  prove every found in reached { leads(morning, from, found.chain, found.thing) }
  prove every thing: Thing {
    every hops: List<Hop> {
      includes(reached, thing) or not leads(morning, from, hops, thing)
    }
  } by {
    is_its_own_witness(morning, from, hops, thing)
    stays_among(morning, Thing.all, reached, from, hops, thing)
  }

  Thing.all.filter(thing => includes(reached, thing))
}
