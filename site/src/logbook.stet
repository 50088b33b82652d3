// What's saved of the field notes. It's kept apart from the scrapbook, which is what quests are set
// from, and which a tab that still has an older build would save without it.
import json { Json }
import ./things { Thing }

// `left` has the things that can be reached that morning, and haven't been ridden yet.
data Tally { ridden: List<Thing>, left: List<Thing> }

pub type Logbook { mornings: Map<Int, Tally> = Map() }
  // A thing that's been ridden is never forgotten.
  claim every method {
    every day: Int {
      every thing: Thing {
        @has_ridden(day, thing) or not (old self).has_ridden(day, thing)
      }
    }
  }

pub Logbook is Json

pub fn Logbook.new() -> Logbook { Logbook {} }

pub fn Logbook.has_ridden(self, day: Int, thing: Thing) -> Bool {
  @mornings.get(day) is some(tally) and tally.ridden.has(thing)
}

// Adds these things to the morning's, and leaves the other mornings alone.
pub fn Logbook.add(edit self, day: Int, ridden: [Thing], reachable: [Thing]) {
  claim every other: Int {
    every thing: Thing {
      @has_ridden(other, thing)
        == ((old self).has_ridden(other, thing) or (other == day and ridden.has(thing)))
    }
  }

  before = @mornings.get(day) else Tally { ridden: [], left: reachable }
  @mornings[day] = Tally {
    ridden: Thing.all.filter(thing => before.ridden.has(thing) or ridden.has(thing)),
    left: before.left.filter(thing => not ridden.has(thing)),
  }
}
