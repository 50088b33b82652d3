// What's saved of the field notes. It's kept apart from the scrapbook, which is what quests are set
// from, and which a tab that still has an older build would save without it.
import json { Json }
import ./things { Thing }

// `left` has the things that can be reached that morning, and haven't been ridden yet.
data Tally { ridden: List<Thing>, left: List<Thing> }

pub type Logbook { mornings: Map<Int, Tally> = Map() }
  // A thing that's been ridden is never forgotten.
  claim every method {
    every day: Int {
      every thing: Thing {
        @has_ridden(day, thing) or not (old self).has_ridden(day, thing)
      }
    }
  }
  // A seal is for good.
  claim every method {
    every day: Int { @is_sealed(day) or not (old self).is_sealed(day) }
  }

pub Logbook is Json

pub fn Logbook.new() -> Logbook { Logbook {} }

pub fn Logbook.has_ridden(self, day: Int, thing: Thing) -> Bool {
  @mornings.get(day) is some(tally) and tally.ridden.has(thing)
}

pub fn Logbook.has(self, day: Int) -> Bool { @mornings.has(day) }

spec fn Logbook.has_left(self, day: Int, thing: Thing) -> Bool {
  @mornings.get(day) is some(tally) and tally.left.has(thing)
}

fn Logbook.is_sealed(self, day: Int) -> Bool {
  claim result == (@has(day) and every thing: Thing { not @has_left(day, thing) })

  @mornings.get(day) is some(tally) and tally.left.is_empty()
}

// The mornings on which she rode everything, latest first.
pub fn Logbook.seals(self) -> List<Int> {
  claim every day: Int { result.has(day) == @is_sealed(day) }

  @mornings.keys().filter(day => @is_sealed(day)).sorted().reversed()
}

// Adds these things to the morning's, and leaves the other mornings alone.
pub fn Logbook.add(edit self, day: Int, ridden: [Thing], reachable: [Thing]) {
  claim every other: Int {
    every thing: Thing {
      @has_ridden(other, thing)
        == ((old self).has_ridden(other, thing) or (other == day and ridden.has(thing)))
    }
  }

  // A reachable thing is left until it's ridden, whichever tab rides it.
  claim every other: Int { @has(other) == ((old self).has(other) or other == day) }
  claim every other: Int {
    other == day or @mornings.get(other) == (old @mornings).get(other)
  }

  claim every thing: Thing {
    was_left = if (old self).has(day) {
      (old self).has_left(day, thing)
    } else {
      reachable.has(thing)
    }

    @has_left(day, thing) == (was_left and not ridden.has(thing))
  }

  before = @mornings.get(day) else Tally { ridden: [], left: reachable }
  @mornings[day] = Tally {
    ridden: Thing.all.filter(thing => before.ridden.has(thing) or ridden.has(thing)),
    left: before.left.filter(thing => not ridden.has(thing)),
  }
}
