// Where the scrapbook and the logbook are kept between visits. Other files can read them and add to
// them, and no more.
import storage
import ./logbook { Logbook }
import ./scrapbook { Scrapbook }
import ./things { Thing }

// A browser that's killed can lose a minute of `saved`, but not of `spare`. Every build of the page
// reads `saved`, so that's kept up too.
live saved = storage.slot("scrapbook", Scrapbook())
live spare = storage.slot("spare scrapbook", Scrapbook(), area: :unsent)

pub live book = joined(@saved.value, @spare.value)

fn joined(take one: Scrapbook, other: Scrapbook) -> Scrapbook {
  one.take_in(other)
  one
}

// Saves whatever is new in this scrapbook. A tab that was asleep may not have heard of the newest
// one, which only `change` sees.
pub fn add(newer: Scrapbook) {
  @saved.change(it => it.take_in(newer))
  @spare.change(it => it.take_in(newer))
}

// This outlasts a killed browser, as `spare` does.
live saved_log = storage.slot("field notes", Logbook(), area: :unsent)

pub live log = @saved_log.value

pub fn add_to_log(day: Int, ridden: [Thing], reachable: [Thing]) {
  @saved_log.change(it => it.add(day, ridden, reachable))
}
