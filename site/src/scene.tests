import ./market
import ./samples { short_morning }

fn ride_on(thing: Thing, time: Time) -> Ride { Ride(Frozen.of(short_morning()), thing, time) }

test "at a meeting, both people reach for the spot where their prows touch" {
  scene = Scene(ride_on(:plump_lime, 3000))

  // Chai and Fon are in columns 1 and 2, which meet at 480.
  expect scene.focus.x == 480.0
  reaching = scene.boats.filter(it => it.reach != 0.0).sorted_by(it => it.at.x)
  expect reaching.map(it => (it.person, it.at.x, it.reach))
    == [(:chai, 360.0, 1.0), (:fon, 600.0, -1.0)]
}

test "every thing is in the scene exactly once" {
  record = Frozen.of(market.simulate(1))
  for time in 0..=clock.closing by 900 {
    scene = Scene(Ride(record, :red_bowl, time))
    props = scene.passing + scene.meeting + scene.boats.flat_map(it => it.cargo)
    expect props.map(it => it.thing).sorted_by(it => Int(it)) == Thing.all
  }
}

test "a thing is drawn in its holder's boat, or passing over two prows that touch" {
  record = Frozen.of(market.simulate(each(1..=5)))
  for beat in 0..morning.beats {
    scene = Scene(Ride(record, :red_bowl, middle_of(beat)))
    boats = Map.of(scene.boats, it => (it.person, it.at))
    for holder in scene.boats {
      for stowed in holder.cargo {
        expect record.after(beat).holder(stowed.thing) == holder.person
        expect (stowed.at.x - holder.at.x).abs() < 120.0 and stowed.at.y < holder.at.y
      }
    }

    // A boat is 240 long, and each rocks up and down by 1.5.
    for passed in scene.passing + scene.meeting {
      giver = boats.get(record.giver(beat, passed.thing)) else panic("the giver isn't drawn")
      taker = boats.get(record.taker(beat, passed.thing)) else panic("the taker isn't drawn")
      expect (giver.x - taker.x).abs() == 240.0 and (giver.y - taker.y).abs() <= 3.0
      expect passed.at.x.is_near((giver.x + taker.x) / 2.0, 20.0)
    }
  }
}

test "a thing never jumps, even from one beat to the next" {
  record = market.simulate(1)
  for thing in Thing.all {
    for time in 1000..=clock.closing by 1000 {
      step = position(record, thing, time) - position(record, thing, time - 1)
      expect step.x.hypot(step.y) < 0.5
    }
  }
}

// The last 40 units of a boat are a raised prow, which may swing over another as it turns.
test "no boat is ever drawn through another's hull" {
  record = market.simulate(each(1..=3))
  for time in 0..=clock.closing by 250 {
    boats = Person.all.map(person => boat_position(record, person, time))
    for n, one in boats {
      expect boats[..n].all(
        other => (one.x - other.x).abs() >= 200.0 or (one.y - other.y).abs() >= 10.0
      )
    }
  }
}

test "two boats that swap lanes on morning 4 keep clear of each other" {
  record = market.simulate(4)
  swapping = Person.all.filter(person => {
    berth = record.after(9).berth(person)
    berth.column == 4 and berth.lane >= 2
  })

  [one, other] = swapping.map(person => boat_position(record, person, 17_100))
    else panic("there should be two boats")
  expect (one.x - other.x).abs() >= 200.0 or (one.y - other.y).abs() >= 10.0
}
