import ./samples { short_morning }

fn on_the_lime(time: Time) -> Ride { Ride(Frozen.of(short_morning()), :plump_lime, time) }

test "a hop is possible only while the hands are together" {
  (time, can_hop) = each((4599, false), (4600, true), (5400, true), (5401, false), (3000, false))
  var ride = on_the_lime(time)
  expect ride.hop(:blue_bowl) == can_hop
}

test "there's no hopping to another pair's meeting, or onto the thing itself" {
  var ride = on_the_lime(1000)
  expect ride.within_reach() == [:gold_coin]
  expect not ride.hop(each(Thing.pink_lotus, Thing.plump_lime))
}

test "the holder changes in the middle of the beat" {
  expect on_the_lime(999).holder() == :bua
  expect on_the_lime(1000).holder() == :chai
  expect on_the_lime(clock.closing).holder() == :mali
}

test "the camera stops at each handover, and then at the end of the morning" {
  expect on_the_lime(3000).next_stop(:forward) == 5000
  expect on_the_lime(3000).next_stop(:backward) == 1000
  expect on_the_lime(1000).next_stop(:backward) == 0
  expect on_the_lime(5000).next_stop(:forward) == 180_000
}

test "a journey has a leg for each thing that was ridden" {
  var ride = on_the_lime(9000)
  ride.seek(5100)
  expect ride.hop(:blue_bowl)
  ride.seek(7000)
  expect ride.legs() == [
    Leg { thing: :plump_lime, from: 9000, to: 5000 },
    Leg { thing: :blue_bowl, from: 5000, to: 7000 },
  ]
}
