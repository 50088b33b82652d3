import ./samples { dawn, in_a_row, offer, short_morning }

test "a thing passes to a boat that touches its own, and to no other" {
  taker = each(Person.all)
  var morning = dawn()
  morning.record(in_a_row(), [offer(:gold_coin, taker)])
  expect morning.taker(0, :gold_coin) == if taker is :bua | :fon { taker } else { Person.chai }
}

test "nothing passes to a boat that's leaving, lies in another lane or is still arriving" {
  var apart = in_a_row()
  apart[Int(Person.chai)] = Berth { column: 1, lane: 1 }
  var morning = dawn()
  for berths in [apart, apart, in_a_row()] { morning.record(berths, [offer(:plump_lime, :chai)]) }
  expect morning.handovers(:plump_lime).is_empty()
}

test "a thing can't be relayed across two boats in one beat" {
  var morning = dawn()
  morning.record(in_a_row(), [offer(:plump_lime, :chai), offer(:plump_lime, :fon)])
  expect morning.latest().cargo(:chai) == [:plump_lime, :gold_coin]
  expect morning.latest().cargo(:fon) == [:blue_bowl]
}

test "things meet only in the same hands, whichever way they're going" {
  morning = short_morning()
  expect morning.handovers(:plump_lime) == [0, 1, 2]
  expect morning.met_by(0, :plump_lime) == [:gold_coin]
  expect morning.met_by(1, :plump_lime).is_empty()
  expect morning.met_by(2, :plump_lime) == [:blue_bowl]
  expect morning.met_by(3, :plump_lime).is_empty()
}
