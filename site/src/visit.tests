// These tests set quests as the page does, from a scrapbook that fills up.
import json
import ./cast { Person }
import ./journeys { Strand }
import ./morning { Morning }
import ./player { book_after, empty_book, solve }

// Checks a postcard against the record and the cast, without the help of the quest's own code.
fn expect_true(postcard: Postcard, record: Morning) {
  var owners: List<Person> = [record.after(0).holder(postcard.thing)]
  for count in 1..=morning.beats {
    holder = record.after(count).holder(postcard.thing)
    if owners.last() != holder { owners.push(holder) }
  }

  expect postcard.provenance == owners.map(person => person.title).join(" → ")

  (first, last, kind) = (owners[0], owners[owners.size - 1], postcard.thing.kind)
  expect postcard.answer == if postcard.theme is :garnish | :potter | :truth { first } else { last }
  expect postcard.solution.contains(postcard.answer.title)
  expect match postcard.theme {
    :garnish => kind is :lime | :chili | :basil and first.trade == :grower and owners.size == 4
    :potter => kind == :bowl and first.trade == :potter
    :coin => kind == :coin
    :flower => kind == :flower
    :truth | :tall_tale => kind == :rumor
  }
}

test "a morning has six true answers in order, with or without a reload after each" {
  set_time_limit(240s)
  (day, reloads) = (each(1..=100), each(false, true))
  var book = empty_book(day)
  var visit = Visit(book)
  for theme in Theme.all {
    postcard = solve(edit visit)
    expect postcard.theme == theme and postcard.hops() == postcard.par
    expect_true(postcard, visit.game.ride.morning.value)

    book.paste(postcard)
    if reloads { visit = Visit(book) } else { visit.next_quest(book) }
  }

  expect visit.game.quest is none
  expect json.decode<Scrapbook>(json.encode(book)) == book
}

// A `stray` goes to one of the thing's handovers, and hops onto something there.
type Move = stray(handover: u8, onto: u8) | seek(Time) | answer | next_quest | reload
type Moves = List<Move> where it.size <= 20

fn stray(edit visit: Visit, handover: Int, onto: Int) -> Postcard? {
  ride = copy visit.game.ride
  beats = ride.morning.handovers(ride.thing)
  on_arrival = visit.seek(clock.middle_of(beats[handover % beats.size]))
  others = visit.game.ride.within_reach()
  on_hopping = if others.is_empty() { none } else { visit.hop(others[onto % others.size]) }
  if on_arrival is none { on_hopping } else { on_arrival }
}

test "on any day, the hints still lead to the answer after any wandering" (day: u32, moves: Moves) {
  set_time_limit(240s)
  var book = empty_book(Int(day) + 1)
  var visit = Visit(book)
  for move in moves + [Move.answer] {
    var earned: Postcard? = none
    match move {
      :stray(handover, onto) => earned = stray(edit visit, handover, onto)
      :seek(time) => earned = visit.seek(time)
      :answer => if visit.game.quest is not none and visit.found is none {
        expected_hops = visit.game.ride.legs().size - 1 + visit.game.way.size
        earned = solve(edit visit)
        expect earned?.hops() == expected_hops
      }
      :next_quest => if visit.found is not none { visit.next_quest(book) }
      :reload => visit = Visit(book)
    }

    if earned is some(postcard) {
      expect postcard.hops() >= postcard.par and not book.has(postcard.day, postcard.theme)
      expect_true(postcard, visit.game.ride.morning.value)
      book.paste(postcard)
    }
  }
}

// The first morning's garnish, traced with or without a detour over the coin that pays for it.
fn garnish_postcard(is_by_coin: Bool) -> Postcard {
  var visit = Visit(Scrapbook())
  if is_by_coin { _ = visit.hop(:rosy_coin) }
  solve(edit visit)
}

fn thing_asked_on(day: Int, pasted: [Postcard]) -> Thing {
  var book = empty_book(day)
  for postcard in pasted { book.paste(postcard) }
  Visit(book).game.quest?.thing else panic("there's no quest")
}

test "a quest passes over a thing that's been ridden this morning, but not on another" {
  (direct, detour) = (garnish_postcard(is_by_coin: false), garnish_postcard(is_by_coin: true))
  expect thing_asked_on(1, [direct]) == :rosy_coin
  expect thing_asked_on(1, [direct, Postcard { ..detour, day: 2 }]) == :rosy_coin

  other = thing_asked_on(1, [detour])
  expect other.kind == :coin and other != :rosy_coin
}

test "either rumor question passes over the other's rumor, however well it would suit" {
  set_time_limit(240s)
  (day, theme) = (each(1..=50), each(Theme.truth, Theme.tall_tale))
  all = book_after(day, 6).postcards
  rest = all.filter(it => it.thing.kind != :rumor)
  other = all.first_where(it => it.thing.kind == :rumor and it.theme != theme)
    else panic("the other question has no postcard")
  for rumor in Thing.all.filter(thing => thing.kind == :rumor) {
    pasted = rest + [Postcard { ..other, thing: rumor }]
    asked = thing_asked_on(day, pasted)
    expect asked.kind == :rumor and asked != rumor

    // Another morning's postcard makes no difference.
    expect thing_asked_on(day, pasted + [Postcard { ..other, day: day + 1, thing: asked }]) == asked

    // Nor does having ridden every other thing rule them out.
    strands =
      Thing.all.filter(thing => thing != rumor).map(thing => Strand { ..other.strands[0], thing })
    expect thing_asked_on(day, rest + [Postcard { ..other, thing: rumor, strands }]) != rumor
  }
}
