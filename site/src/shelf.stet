// Where the scrapbook is kept between visits. Other files can read it and add to it, and no more.
import storage
import ./scrapbook { Scrapbook }

// A browser that's killed can lose a minute of `saved`, but not of `spare`. Every build of the page
// reads `saved`, so that's kept up too.
live saved = storage.slot("scrapbook", Scrapbook())
live spare = storage.slot("spare scrapbook", Scrapbook(), area: :unsent)

pub live book = joined(@saved.value, @spare.value)

fn joined(take one: Scrapbook, other: Scrapbook) -> Scrapbook {
  one.take_in(other)
  one
}

// Saves whatever is new in this scrapbook. A tab that was asleep may not have heard of the newest
// one, which only `change` sees.
pub fn add(newer: Scrapbook) {
  @saved.change(it => it.take_in(newer))
  @spare.change(it => it.take_in(newer))
}
