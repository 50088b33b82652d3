// The scrapbook, which the page saves.
import json { Json }
import ./postcards { Postcard }
import ./quests { Theme }
import ./things { Thing }

// `day` is the latest morning that's been begun.
pub type Scrapbook { pub readonly day: Int = 1, pub readonly postcards: List<Postcard> = [] }
  // It never goes back to an earlier morning, or loses a postcard.
  claim every method { @day >= old @day }
  claim every method { @postcards[..old @postcards.size] == old @postcards }

pub Scrapbook is Json

pub fn Scrapbook.new() -> Scrapbook { Scrapbook {} }

// Begins the morning after this one, unless another tab has already begun a later one.
pub fn Scrapbook.turn_past(edit self, finished: Int) {
  claim @day == if old @day > finished { old @day } else { finished + 1 }

  @day = max(@day, finished + 1)
}

pub fn Scrapbook.has(self, day: Int, theme: Theme) -> Bool {
  // The claims on pasting and on setting quests rest on this, so it's put in other words too.
  claim result == @postcards.map(postcard => (postcard.day, postcard.theme)).has((day, theme))

  @postcards.any(postcard => postcard.day == day and postcard.theme == theme)
}

// If two tabs answer the same quest, the first postcard is the one that's kept.
pub fn Scrapbook.paste(edit self, postcard: Postcard) {
  claim @day == old @day
  claim @postcards
    == if old @has(postcard.day, postcard.theme) {
      old @postcards
    } else {
      old @postcards + [postcard]
    }

  if not @has(postcard.day, postcard.theme) { @postcards.push(postcard) }
}

// Catches up with another copy of the scrapbook.
pub fn Scrapbook.take_in(edit self, other: Scrapbook) {
  claim @day == max(old @day, other.day)
  claim every postcard in other.postcards { @has(postcard.day, postcard.theme) }
  claim every postcard in @postcards {
    (old @postcards).has(postcard) or other.postcards.has(postcard)
  }

  @day = max(@day, other.day)
  for postcard in other.postcards { @paste(postcard) }
}

pub fn Scrapbook.themes_left(self, day: Int) -> List<Theme> {
  Theme.all.filter(theme => not @has(day, theme))
}

// The things that the morning's postcards are about.
pub fn Scrapbook.things_traced(self, day: Int) -> List<Thing> {
  @postcards.filter(postcard => postcard.day == day).map(postcard => postcard.thing)
}

// The things that were ridden on the way to the morning's answers.
pub fn Scrapbook.things_in_journeys(self, day: Int) -> List<Thing> {
  @postcards
    .filter(postcard => postcard.day == day)
    .flat_map(postcard => postcard.strands.map(strand => strand.thing))
}
