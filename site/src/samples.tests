// A short morning that's written by hand, so that tests can work out their answers by hand too.
import ./canal { Berth }
import ./cast { Person }
import ./morning { Berths, Morning, Offer, Snapshot }
import ./things { Thing }

// All the boats lie in one lane, in the order of the cast: Bua, Chai, Fon, Mali, Dao, Somsak, …
pub fn in_a_row() -> Berths {
  Person.all.map(person => Berth { column: Int(person), lane: 0 })
}

table first_holder(thing: Thing) -> Person {
  :plump_lime => :bua
  :gold_coin  => :chai
  :blue_bowl  => :fon
  :tin_coin   => :mali
  :pink_lotus => :dao
  :rosy_coin  => :somsak
  else        => :anan
}

pub fn dawn() -> Morning {
  Morning(Snapshot { berths: in_a_row(), holders: Thing.all.map(first_holder) })
}

pub fn offer(thing: Thing, taker: Person) -> Offer { Offer { thing, taker } }

// The meetings make one chain: gold coin, lime, bowl, tin coin. The lotus and the rosy coin meet
// only each other.
pub fn short_morning() -> Morning {
  var morning = dawn()
  morning.record(in_a_row(), [
    offer(:plump_lime, :chai), offer(:gold_coin, :bua), offer(:pink_lotus, :somsak),
    offer(:rosy_coin, :dao),
  ])
  morning.record(in_a_row(), [offer(:plump_lime, :fon)])
  morning.record(in_a_row(), [offer(:plump_lime, :mali), offer(:blue_bowl, :mali)])
  morning.record(in_a_row(), [offer(:blue_bowl, :dao), offer(:tin_coin, :dao)])
  morning.record(in_a_row(), [offer(:tin_coin, :somsak)])
  morning
}
