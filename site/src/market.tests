test "a day always has the same morning, and the next day has another" {
  expect simulate(7) == simulate(7)
  expect simulate(7) != simulate(8)
}

test "boats row one stroke at a time, and never share a berth" {
  morning = simulate(each(1..=5))
  for beat in 0..beats {
    (start, end) = (morning.after(beat), morning.after(beat + 1))
    expect Set.of(end.berths).size == Person.all.size
    expect Person.all.all(person => start.berth(person).strokes_to(end.berth(person)) <= 1)
  }
}

test "a garnish goes from a grower to a grocer to a cook, and then out in a bowl" {
  // The canal once jammed for good on days 19 and 30.
  morning = simulate(each(1, 2, 3, 4, 5, 19, 30))
  var served = 0
  for garnish in Thing.all.filter(thing => thing.kind.is_garnish()) {
    handovers = morning.handovers(garnish)
    givers = handovers.map(beat => morning.giver(beat, garnish).trade.name)
    expect "grower grocer cook".starts_with(givers.join(" "))
    if handovers.get(2) is some(beat) {
      expect morning.met_by(beat, garnish).count(thing => thing.kind == :bowl) == 1
      served += 1
    }
  }

  expect served >= 6
}

test "nobody trades with two people at once, and the monk is never handed money" {
  morning = simulate(each(1..=5))
  for beat in 0..beats {
    var partners = Map<Person, Person>()
    for thing in Thing.all.filter(it => morning.changes_hands(beat, it)) {
      (giver, taker) = (morning.giver(beat, thing), morning.taker(beat, thing))
      expect partners.get_or_insert(giver, taker) == taker
      expect partners.get_or_insert(taker, giver) == giver
      expect thing.kind != :coin or taker.trade != :monk
    }
  }
}

test "an offer that the record refuses makes no new owner" {
  var market = open(1)
  grower = market.morning.latest().holder(:plump_lime)

  // The monk is at the other end of the canal.
  market.trade(copy market.morning.latest().berths, [Offer { thing: :plump_lime, taker: :anan }])
  expect market.pasts[Int(Thing.plump_lime)].owners == [grower]
}

test "the record takes every offer that's made at an errand" {
  var market = open(each(1..=10))
  for beat in 0..beats {
    market.arrange_errands()
    arrived = market.errands.filter(
      errand => market.berth(errand.giver) == errand.giver_berth
        and market.berth(errand.taker) == errand.taker_berth
    )
    offered = arrived.flat_map(errand => market.offers_at(errand))
    market.play_beat()

    passed = Thing.all.filter(thing => market.morning.changes_hands(beat, thing))
    expect passed.map(thing => Offer { thing, taker: market.morning.taker(beat, thing) })
      == offered.sorted_by(offer => Int(offer.thing))
  }
}

test "nobody hears a rumor twice, and it's told five times at most" (day: Int) {
  morning = simulate(day)
  for rumor in Thing.all.filter(thing => thing.kind == :rumor) {
    listeners = morning.handovers(rumor).map(beat => morning.taker(beat, rumor))
    expect listeners.size <= 5
    expect Set.of(listeners + [morning.giver(0, rumor)]).size == listeners.size + 1
  }
}
