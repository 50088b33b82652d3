fn middles(wanted: [Int], row: Size) -> List<Int> {
  spread(wanted.map(middle => Span { middle, width: 20 }), row).map(it => it.middle)
}

test "marks that have room stay put, even if they touch" {
  expect middles([], 200) == []
  expect middles([10, 30, 51, 190], 200) == [10, 30, 51, 190]
}

test "a crowd spreads both ways from its middle" {
  expect middles([96, 100, 104], 200) == [80, 100, 120]
}

test "a crowd spreads away from a mark that has room, and from the ends of the row" {
  expect middles([75, 96, 100, 104], 200) == [75, 96, 116, 136]
  expect middles([96, 100, 104, 125], 200) == [65, 85, 105, 125]
  expect middles([12, 14, 16, 186, 188], 200) == [10, 30, 50, 170, 190]
}

test "a mark gives way if the crowd beside it has nowhere else to go" {
  expect middles([12, 14, 16, 40], 200) == [10, 30, 50, 70]
}

test "marks are narrowed only once the row is too short for them" {
  wanted = [28, 16, 28].map(width => Span { middle: 30, width })
  expect spread(wanted, 72).map(it => (it.left(), it.width)) == [(0, 28), (28, 16), (44, 28)]
  expect spread(wanted, 71).map(it => it.width) == [23, 16, 23]
}

type Spots = List<u8> where it.size <= 12

test "the marks that have room all stay put, if the others fit between them" (spots: Spots) {
  wanted = spots.sorted().map(spot => Int(spot) + 10)
  has_room = wanted.map(own => wanted.count(other => (other - own).abs() < 20) == 1)

  // This packs the others as far left as they'll go, to see whether they fit.
  var earliest = 10
  for n, own in wanted {
    if has_room[n] and own < earliest { return }
    earliest = 20 + if has_room[n] { own } else { earliest }
  }

  if earliest - 10 > 275 { return }
  for n, middle in middles(wanted, 275) { expect middle == wanted[n] or not has_room[n] }
}
