import ./samples { short_morning }

test "a strand follows its thing from prow to prow, backward in time too" {
  var ride = Ride(Frozen.of(short_morning()), :tin_coin, 13_000)
  ride.seek(9000)

  // The coin lies 34 to the right of Somsak, who's at 1320, and it came aboard at 1200.
  [only] = strands(ride) else panic("there should be one strand")
  expect only.places == [1354, 1354, 1200]
  expect only.time_of(1) == 11_000
}
