import ./player { empty_book }
import ./scrapbook { Scrapbook }

fn beat_of(hour: Int, minute: Int) -> Beat { ((hour - 6) * 60 + minute) / 2 }

fn press(edit visit: Visit, thing: Thing, hour: Int, minute: Int) -> Postcard? {
  go_to_meeting(edit visit, copy visit.ridden, thing, beat_of(hour, minute))
}

fn journey(visit: Visit) -> Text {
  visit.game.ride.legs().map(leg => "{leg.thing.title} to {clock.label(leg.to)}").join(", ")
}

test "she goes by the notes' way, though the morning has a shorter one" {
  var visit = Visit(Scrapbook())
  _ = press(edit visit, :rosy_coin, 6, 19)
  _ = press(edit visit, :iced_tea, 6, 9)
  visit.next_quest(Scrapbook())
  _ = press(edit visit, :silver_coin, 6, 7)
  expect journey(visit)
    == "iced tea to 6:09, rosy coin to 6:19, red bowl to 6:07, silver coin to 6:07"
}

test "a thing that she only passes over counts as ridden" {
  var visit = Visit(Scrapbook())
  _ = press(edit visit, :silver_coin, 6, 7)
  _ = press(edit visit, :blue_bowl, 7, 25)
  _ = press(edit visit, :dried_chili, 7, 3)
  expect visit.ridden == [:red_bowl, :silver_coin, :blue_bowl, :gold_coin, :dried_chili]
}

test "an answer on the way earns its postcard, just once" {
  var visit = Visit(Scrapbook())
  postcard = go_to_meeting(edit visit, [:red_bowl, :plump_lime], :sooty_coin, beat_of(6, 3))
  expect postcard?.solution == "Fon grew the plump lime." and postcard?.hops() == 1
  expect journey(visit) == "red bowl to 6:19, plump lime to 6:03, sooty coin to 6:03"
  expect press(edit visit, :plump_lime, 6, 3) is none and visit.found == postcard
}

test "a lead goes on if she only passes over its thing" {
  var visit = Visit(Scrapbook())
  _ = press(edit visit, :gold_coin, 7, 3)
  visit.lead_to(:red_bowl)
  _ = press(edit visit, :fish_rumor, 6, 37)
  expect journey(visit)
    == "red bowl to 7:03, gold coin to 7:03, red bowl to 6:37, fish rumor to 6:37"
  expect visit.destination == :red_bowl
  _ = press(edit visit, :red_bowl, 6, 7)
  expect visit.destination is none
}

// On morning 103, the pink lotus and the copper coin meet only each other.
test "nothing moves if no chain of meetings leads there" {
  book = empty_book(103)
  var visit = Visit(book)
  expect go_to_meeting(edit visit, [:pink_lotus], :pink_lotus, beat_of(6, 47)) is none
  expect visit == Visit(book)
}

// Each press picks one of the known things, and one of its meetings.
type Presses = List<(u8, u8)> where it.size <= 12

// The things in `earlier` stand for an older scrapbook's, to which the notes may hold no way.
test "on any day, a press arrives by the fewest hops, and boards at that meeting if it can" (
  day: u16,
  earlier: List<Thing>,
  presses: Presses,
) {
  set_time_limit(240s)
  var visit = Visit(empty_book(Int(day) + 1))
  for (which, when) in presses {
    (before, from) = (copy visit, visit.game.ride.thing)
    notes = Notes { morning: before.game.ride.morning, ridden: before.ridden + earlier }
    known = Thing.all.filter(thing => not notes.meetings(thing).is_empty())
    thing = known[which % known.size]
    beat = notes.meetings(thing)[when % notes.meetings(thing).size]
    _ = go_to_meeting(edit visit, notes.ridden, thing, beat)

    shortest = find_chain(notes.morning.value, from, thing, 0) else continue
    way = notes.way(from, thing) else shortest
    legs = visit.game.ride.legs()
    expect legs[before.game.ride.legs().size..].map(leg => leg.thing) == way.map(hop => hop.onto)
    expect visit.game.ride.thing == thing and visit.game.ride.handover() == beat
    if way.last() is some(last) and notes.morning.meet(beat, last.from, thing) {
      expect legs.last()?.from == middle_of(beat)
    }
  }
}
