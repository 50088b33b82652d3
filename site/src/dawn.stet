// Where the boats lie, and who holds what, before the market opens.
import random { Rng }
import ./canal { Berth }
import ./cast { Person, Trade }
import ./morning { Snapshot }
import ./things { Kind, Thing }

table may_bring(kind: Kind, trade: Trade) -> Bool {
  :bowl                     | :potter                      => true
  :lime or :chili or :basil | :grower                      => true
  :flower                   | :florist                     => true
  :drink                    | :brewer                      => true
  :coin                     | :cook or :grocer or :shopper => true
  :rumor                    | :monk                        => false
  :rumor                    | _                            => true
  _                         | _                            => false
}

pub fn arrange(edit rng: Rng) -> Snapshot {
  berths = Person.all.map(person => Berth { column: person.home, lane: rng.below(canal.lanes) })

  // Each kind is dealt round like cards, so that nobody starts with all the coins.
  var holders = List.filled(Thing.all.size, Person.bua)
  for kind in Kind.all {
    var bringers = Person.all.filter(person => may_bring(kind, person.trade))
    rng.shuffle(edit bringers)
    for n, thing in Thing.all.filter(it => it.kind == kind) {
      holders[Int(thing)] = bringers[n % bringers.size]
    }
  }

  Snapshot { berths, holders }
}
