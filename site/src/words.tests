import ./samples { dawn, in_a_row, offer }

test "a rumor grows each time that it's told" {
  var morning = dawn()
  morning.record(in_a_row(), [offer(:hat_rumor, :yot)])
  morning.record(in_a_row(), [offer(:hat_rumor, :pim)])
  var ride = Ride(Frozen.of(morning), :hat_rumor, 1000)
  expect whereabouts(ride) == "Phra Anan whispers it to Yot."
  expect speech(ride) == "A gecko sat on the mayor's hat."
  ride.seek(2000)
  expect whereabouts(ride) == "It's with Yot, the ferryman." and speech(ride) is none
  ride.seek(3000)
  expect speech(ride) == "A big lizard sat on the mayor's hat."
}
