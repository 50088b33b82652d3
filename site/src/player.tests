// Plays a visit without a page, by the same calls that the page makes.
import ./clock
import ./postcards { Postcard }
import ./scrapbook { Scrapbook }
import ./visit { Visit }

// Does what each hint says, until the quest is answered.
pub fn solve(edit visit: Visit) -> Postcard {
  for _ in 0..40 {
    if visit.found is some(postcard) { return postcard }
    _ = match visit.game.next_step() else panic("there's no quest") {
      :go_to(hop) => visit.seek(clock.middle_of(hop.beat))
      :hop(thing) => visit.hop(thing)
      :run(direction) => visit.seek(visit.game.ride.next_stop(direction))
    }
  }

  panic("the hints lead nowhere")
}

// The scrapbook of someone who has just begun this morning, and has no postcards.
pub fn empty_book(day: Int) -> Scrapbook {
  var book = Scrapbook()
  book.turn_past(day - 1)
  book
}

// The scrapbook of someone who has answered this many of a morning's quests.
pub fn book_after(day: Int, answers: Int) -> Scrapbook {
  var book = empty_book(day)
  var visit = Visit(book)
  for _ in 0..answers {
    book.paste(solve(edit visit))
    visit.next_quest(book)
  }

  book
}
