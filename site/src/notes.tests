import ./clock { middle_of }
import ./market

fn notes_on(day: Int, ridden: [Thing]) -> Notes {
  Notes { morning: Frozen.of(market.simulate(day)), ridden }
}

fn times(beats: [Beat]) -> Text { beats.map(beat => clock.label(middle_of(beat))).join(" ") }

fn spelled(way: List<Hop>?) -> Text {
  hops = way else return "no way"
  hops.map(hop => "{times([hop.beat])} {hop.onto.title}").join(", ")
}

test "the first bowl's meetings are noted, but not the time that it changes hands alone" {
  notes = notes_on(1, [:red_bowl])
  expect times(notes.meetings(:red_bowl)) == "6:07 6:19 6:37 6:47 7:03"
  expect times(notes.meetings(:plump_lime)) == "6:19"
  expect notes.standing(:plump_lime) == :seen and notes.standing(:sooty_coin) == :unknown
  expect spelled(notes.way(:red_bowl, :sooty_coin)) == "no way"
}

test "the way keeps to the notes, though the morning has a shorter one" {
  notes = notes_on(1, [:red_bowl, :rosy_coin, :iced_tea])
  expect spelled(notes.way(:iced_tea, :silver_coin))
    == "6:09 rosy coin, 6:19 red bowl, 6:07 silver coin"
  expect chains.find_chain(notes.morning.value, :iced_tea, :silver_coin, 0)?.size == 2
}

test "a meeting is noted whole, so a way can hop between two things that were only seen" {
  notes = notes_on(1, [:red_bowl, :silver_coin, :blue_bowl])
  expect spelled(notes.way(:blue_bowl, :dried_chili)) == "7:13 gold coin, 7:03 dried chili"
}

// Writes down each meeting of each ridden thing, with all that passed between the same two people.
fn slow_meetings(notes: Notes) -> List<(Beat, List<Thing>)> {
  var written = List<(Beat, List<Thing>)>()
  for beat in 0..morning.beats {
    hands = Thing.all.map(thing => Set.of([
      notes.morning.giver(beat, thing),
      notes.morning.taker(beat, thing),
    ]))
    for thing in notes.ridden {
      together = Thing.all.filter(other => hands[Int(other)] == hands[Int(thing)])
      is_meeting = hands[Int(thing)].size == 2 and together.size > 1
      if is_meeting and not written.has((beat, together)) { written.push((beat, together)) }
    }
  }

  written
}

fn slow_distance(written: [(Beat, List<Thing>)], from: Thing, to: Thing) -> Int? {
  var near: List<Thing> = [from]
  for hops in 0..Thing.all.size {
    if near.has(to) { return hops }
    met = written.filter(it => it.1.any(thing => near.has(thing))).flat_map(it => it.1)
    near = Thing.all.filter(thing => met.has(thing))
  }

  none
}

test "the notes match ones that are written out in full" (
  day: u16,
  from: Thing,
  others: List<Thing>,
) {
  set_time_limit(120s)
  notes = notes_on(day, others + [from])
  written = slow_meetings(notes)
  for thing in Thing.all {
    expect notes.meetings(thing) == written.filter(it => it.1.has(thing)).map(it => it.0)
    expect notes.way(from, thing).map(way => Int(way.size)) == slow_distance(written, from, thing)
  }
}
