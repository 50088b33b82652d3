import ./market
import ./samples { short_morning }

test "a chain can run backward in time" {
  expect find_chain(short_morning(), :blue_bowl, :gold_coin, 0) == some([
    Hop { beat: 2, from: :blue_bowl, onto: :plump_lime },
    Hop { beat: 0, from: :plump_lime, onto: :gold_coin },
  ])
}

test "sharing a boat isn't a meeting, so it makes no chain" {
  morning = short_morning()
  expect morning.latest().holder(:blue_bowl) == morning.latest().holder(:rosy_coin)
  expect find_chain(morning, :blue_bowl, :rosy_coin, 0) is none
}

// The fewest hops to each thing that can be reached, found by trying every meeting in every round.
fn slow_distances(record: Morning, from: Thing) -> Map<Thing, Int> {
  var distances = Map<Thing, Int>()
  distances[from] = 0
  for round in 0..Thing.all.size {
    for one in Thing.all.filter(thing => distances.get(thing) == round) {
      for other in Thing.all {
        for beat in 0..morning.beats {
          if not distances.has(other) and record.meet(beat, one, other) {
            distances[other] = round + 1
          }
        }
      }
    }
  }

  distances
}

test "the chain that's found is a shortest one" {
  record = market.simulate(each(1..=3))
  from = each(Thing.blue_bowl, Thing.red_chili, Thing.hat_rumor)
  distances = slow_distances(record, from)
  for to in Thing.all {
    expect find_chain(record, from, to, 40).map(hops => Int(hops.size)) == distances.get(to)
  }
}

test "a witnessed chain needs a witness at each of its meetings" {
  morning = short_morning()
  expect find_witnessed_chain(morning, [:plump_lime], :gold_coin, :tin_coin, 0) is none
  expect find_witnessed_chain(morning, [:gold_coin, :tin_coin], :gold_coin, :tin_coin, 0) is none
  expect find_witnessed_chain(morning, [:plump_lime, :tin_coin], :gold_coin, :tin_coin, 0) == some([
    Hop { beat: 0, from: :gold_coin, onto: :plump_lime },
    Hop { beat: 2, from: :plump_lime, onto: :blue_bowl },
    Hop { beat: 3, from: :blue_bowl, onto: :tin_coin },
  ])
}

test "what's reachable is what a slow search reaches, and the thing itself" {
  record = market.simulate(each(1..=3))
  from = each(Thing.blue_bowl, Thing.plump_lime)
  expect Set.of(reachable(record, from)) == Set.of(slow_distances(record, from).keys())
}
