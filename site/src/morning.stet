// The record of one morning: where every boat lies, and who holds every thing, beat by beat.
import ./canal { Berth }
import ./cast { Person }
import ./things { Thing }

pub const beats = 90

pub type Beat = Int where 0 <= it < beats
pub type Berths = List<Berth> where it.size == Person.all.size

// There's one entry for each thing, so a thing can't have two holders, or none.
pub type Holders = List<Person> where it.size == Thing.all.size

// The market at the instant between two beats.
pub data Snapshot { berths: Berths, holders: Holders }

pub fn Snapshot.berth(self, person: Person) -> Berth { @berths[Int(person)] }
pub fn Snapshot.holder(self, thing: Thing) -> Person { @holders[Int(thing)] }

pub fn Snapshot.cargo(self, person: Person) -> List<Thing> {
  claim every thing: Thing { result.has(thing) == (@holder(thing) == person) }

  Thing.all.filter(thing => @holder(thing) == person)
}

pub proof fn is_in_exactly_one_boat(snapshot: Snapshot, thing: Thing, other: Person) {
  claim snapshot.cargo(snapshot.holder(thing)).has(thing)
  claim other == snapshot.holder(thing) or not snapshot.cargo(other).has(thing)
}

// Whether two boats touch, and lie still, from one snapshot to the next.
fn stay_touching(start: Snapshot, end: Snapshot, one: Person, other: Person) -> Bool {
  start.berth(one).touches(start.berth(other))
    and end.berth(one) == start.berth(one)
    and end.berth(other) == start.berth(other)
}

spec fn may_follow(start: Snapshot, end: Snapshot) -> Bool {
  every thing: Thing {
    start.holder(thing) == end.holder(thing)
      or stay_touching(start, end, start.holder(thing), end.holder(thing))
  }
}

// Beat n runs from snapshot n to snapshot n + 1.
pub type Morning { snapshots: List<Snapshot> }
  claim @snapshots.size >= 1
  claim every n in 1..@snapshots.size { may_follow(@snapshots[n - 1], @snapshots[n]) }

pub fn Morning.new(take dawn: Snapshot) -> Morning { Morning { snapshots: [dawn] } }

// The market once this many beats have passed. Nothing moves after the last one that's recorded.
pub fn Morning.after(self, count: Size) -> read Snapshot {
  @snapshots[min(count, @snapshots.size - 1)]
}

pub fn Morning.latest(self) -> read Snapshot { @snapshots[@snapshots.size - 1] }

// Everyone who has held the thing so far, in order.
pub spec fn Morning.owners(self, thing: Thing) -> [Person] { owners_in(@snapshots, thing) }

spec fn owners_in(snapshots: [Snapshot], thing: Thing) -> [Person] {
  last = snapshots.last() else return []
  earlier = snapshots[..snapshots.size - 1]
  is_kept = earlier.last() is some(before) and before.holder(thing) == last.holder(thing)
  if is_kept { owners_in(earlier, thing) } else { owners_in(earlier, thing) + [last.holder(thing)] }
}

pub data Offer { thing: Thing, taker: Person }

// If the thing is offered to any boats that touch its own, one of them gets it. Otherwise it stays.
spec fn is_settled(start: Snapshot, end: Snapshot, offers: [Offer], thing: Thing) -> Bool {
  giver = start.holder(thing)
  is_offered = any offer in offers {
    offer.thing == thing and stay_touching(start, end, giver, offer.taker)
  }

  if is_offered {
    end.holder(thing) != giver and offers.has(Offer { thing, taker: end.holder(thing) })
  } else {
    end.holder(thing) == giver
  }
}

// Records one more beat, in which the boats move to `berths`. An offer is taken only if the two
// boats touch throughout the beat.
pub fn Morning.record(edit self, take berths: Berths, offers: [Offer]) {
  claim @snapshots[..@snapshots.size - 1] == old @snapshots
  claim @latest().berths == berths
  claim every thing: Thing { is_settled(old @latest(), @latest(), offers, thing) }
  claim every thing: Thing {
    holder = @latest().holder(thing)
    @owners(thing)
      == if holder == old @latest().holder(thing) {
        old @owners(thing)
      } else {
        old @owners(thing) + [holder]
      }
  }

  start = copy @latest()
  var end = Snapshot { berths, holders: start.holders }
  for offer in offers {
    if stay_touching(start, end, start.holder(offer.thing), offer.taker) {
      end.holders[Int(offer.thing)] = offer.taker
    }
  }

  @snapshots.push(end)
}

// Who holds the thing as the beat begins, and who as it ends.
pub fn Morning.giver(self, beat: Beat, thing: Thing) -> Person { @after(beat).holder(thing) }
pub fn Morning.taker(self, beat: Beat, thing: Thing) -> Person { @after(beat + 1).holder(thing) }

pub fn Morning.changes_hands(self, beat: Beat, thing: Thing) -> Bool {
  @giver(beat, thing) != @taker(beat, thing)
}

pub proof fn changes_hands_only_by_touch(morning: Morning, beat: Beat, thing: Thing) {
  require morning.changes_hands(beat, thing)

  spec giver = morning.giver(beat, thing)
  spec taker = morning.taker(beat, thing)
  claim morning.after(beat).berth(giver).touches(morning.after(beat).berth(taker))
  claim morning.after(beat + 1).berth(giver) == morning.after(beat).berth(giver)
  claim morning.after(beat + 1).berth(taker) == morning.after(beat).berth(taker)
}

// The beats in which the thing changes hands, in order.
pub fn Morning.handovers(self, thing: Thing) -> List<Beat> {
  claim every beat: Beat { result.has(beat) == @changes_hands(beat, thing) }
  claim every later in 0..result.size {
    every earlier in 0..later { result[earlier] < result[later] }
  }

  var found = List<Beat>()
  for beat in 0..beats {
    if @changes_hands(beat, thing) { found.push(beat) }
  }

  found
}

// Between handovers, a thing stays with one person.
pub proof fn stays_put(morning: Morning, thing: Thing, from: Size, to: Size) {
  require from <= to <= beats
  require every beat: Beat {
    if from <= beat < to { not morning.changes_hands(beat, thing) }
  }

  claim morning.after(from).holder(thing) == morning.after(to).holder(thing)

  if from < to { stays_put(morning, thing, from, to - 1) }
}

// Two things meet when they pass between the same two people in the same beat, in either direction.
pub fn Morning.meet(self, beat: Beat, one: Thing, other: Thing) -> Bool {
  (giver, taker) = (@giver(beat, one), @taker(beat, one))
  hands = (@giver(beat, other), @taker(beat, other))
  one != other and giver != taker and (hands == (giver, taker) or hands == (taker, giver))
}

// Whether the person gives or takes the thing in this beat.
spec fn Morning.handles(self, beat: Beat, person: Person, thing: Thing) -> Bool {
  (@after(beat).holder(thing) == person) != (@after(beat + 1).holder(thing) == person)
}

// Every claim about hops and chains rests on `meet`, so this says what it means in other words.
pub proof fn meet_in_the_same_hands(morning: Morning, beat: Beat, one: Thing, other: Thing) {
  spec is_handled = any person: Person { morning.handles(beat, person, one) }
  spec share_hands = every person: Person {
    morning.handles(beat, person, one) == morning.handles(beat, person, other)
  }

  claim morning.meet(beat, one, other) == (one != other and is_handled and share_hands)
}

pub fn Morning.met_by(self, beat: Beat, thing: Thing) -> List<Thing> {
  claim every other: Thing { result.has(other) == @meet(beat, thing, other) }

  if not @changes_hands(beat, thing) { return [] }
  Thing.all.filter(other => @meet(beat, thing, other))
}
