// What counts as ridden, and how that's saved. There are three records of it:
//
// - `Visit.ridden` has what this tab has been on since it opened the morning. It isn't saved.
// - `Logbook.has_ridden` has what any tab has saved to the field notes.
// - `Scrapbook.things_in_journeys` has the things in the postcards' journeys. It leaves out what
//   was ridden between quests, but it's all that an older scrapbook has.
//
// The field notes go by all three together, which is `play.noted.ridden`. The quests go by the
// journeys alone, so that the notes make no difference to them.
import ./game { reachable_on }
import ./shelf
import ./things { Thing }

pub live seals = shelf.log.seals()

// What the two saved records have for a morning.
pub fn saved_as_ridden(day: Int) -> List<Thing> {
  shelf.book.things_in_journeys(day) + Thing.all.filter(thing => shelf.log.has_ridden(day, thing))
}

fn are_logged(day: Int, things: [Thing]) -> Bool {
  things.all(thing => shelf.log.has_ridden(day, thing))
}

pub fn save(day: Int, ridden: [Thing], reachable: [Thing]) {
  if not are_logged(day, ridden) { shelf.add_to_log(day, ridden, reachable) }
}

// The journeys in an older scrapbook may have earned seals by themselves. Finding out takes a
// simulation of each morning, so it's done once, and the page is free between mornings.
pub action log_older_journeys() {
  skip if running

  for day in Set.of(shelf.book.postcards.map(postcard => postcard.day)) {
    things = shelf.book.things_in_journeys(day)
    if are_logged(day, things) { continue }
    await sleep(50ms)
    shelf.add_to_log(day, things, reachable_on(day))
  }
}
