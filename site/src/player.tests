// Plays a visit without a page, by the same calls that the page makes.
import ./clock
import ./game { Game }
import ./postcards { Postcard }
import ./ride { Ride }
import ./scrapbook { Scrapbook }
import ./visit { Visit }

// Does what each hint says, until the quest is answered. Returns where each one left the camera.
pub fn follow_the_steps(edit game: Game) -> List<Ride> {
  quest = copy game.quest else panic("there's no quest")
  var stops = List<Ride>()
  for _ in 0..40 {
    if quest.is_answered(game.ride) { return stops }
    match game.next_step() else panic("there's no step") {
      :go_to(hop) => game.seek(clock.middle_of(hop.beat))
      :hop(thing) => game.hop(thing)
      :run(direction) => game.seek(game.ride.next_stop(direction))
    }

    stops.push(game.ride)
  }

  panic("the hints lead nowhere")
}

// Takes those same steps in a visit, and returns the postcard that they earn.
pub fn solve(edit visit: Visit) -> Postcard {
  var rehearsal = copy visit.game
  for stop in follow_the_steps(edit rehearsal) {
    _ = if stop.thing == visit.game.ride.thing {
      visit.seek(stop.time)
    } else {
      visit.hop(stop.thing)
    }
  }

  expect visit.game == rehearsal
  visit.found else panic("the answer earned no postcard")
}

// The scrapbook of someone who has just begun this morning, and has no postcards.
pub fn empty_book(day: Int) -> Scrapbook {
  var book = Scrapbook()
  book.turn_past(day - 1)
  book
}

// The scrapbook of someone who has answered this many of a morning's quests.
pub fn book_after(day: Int, answers: Int) -> Scrapbook {
  var book = empty_book(day)
  var visit = Visit(book)
  for _ in 0..answers {
    book.paste(solve(edit visit))
    visit.next_quest(book)
  }

  book
}
