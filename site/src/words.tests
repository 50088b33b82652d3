import ./clock { middle_of }
import ./market
import ./samples { dawn, in_a_row, offer }
import ./things { Thing }

test "a rumor grows each time that it's told" {
  var morning = dawn()
  morning.record(in_a_row(), [offer(:hat_rumor, :yot)])
  morning.record(in_a_row(), [offer(:hat_rumor, :pim)])
  var ride = Ride(Frozen.of(morning), :hat_rumor, 1000)
  expect whereabouts(ride) == "Phra Anan whispers it to Yot."
  expect speech(ride) == "A gecko sat on the mayor's hat."
  ride.seek(2000)
  expect whereabouts(ride) == "It's with Yot, the ferryman." and speech(ride) is none
  ride.seek(3000)
  expect speech(ride) == "A big lizard sat on the mayor's hat."
}

test "whatever garnish goes with a bowl has that bowl's speaker and line" (day: Int) {
  record = Frozen.of(market.simulate(day))
  for bowl in Thing.all.filter(thing => thing.kind == :bowl) {
    for beat in record.handovers(bowl) {
      for garnish in record.met_by(beat, bowl).filter(thing => thing.kind.is_garnish()) {
        expect record.giver(beat, garnish) == record.giver(beat, bowl)
        expect speech(Ride(record, garnish, middle_of(beat)))
          == speech(Ride(record, bowl, middle_of(beat)))
      }
    }
  }
}
