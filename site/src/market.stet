// Simulates a whole morning in advance. People pair up for errands, row to meet, and trade. This
// file only makes offers. It's Morning.record that decides whether anything changes hands.
import random { Rng }
import ./canal { Berth, all_berths }
import ./cast { Person }
import ./dawn
import ./deals { Deal }
import ./morning { Berths, Morning, Offer, beats }
import ./rumors
import ./steering
import ./things { Thing }

// People give an errand up after this many beats. Otherwise, four boats that waited side by side
// could block the canal for the rest of the morning.
const patience = 10

// Two people have agreed to meet in these berths, so that one can give the other a thing.
data Errand {
  deal: Deal,
  thing: Thing,
  giver: Person,
  taker: Person,
  giver_berth: Berth,
  taker_berth: Berth,
  deadline: Int,
}

// `owners` has everyone who has held a thing so far, and `due` is when it may next be passed on.
data Past { owners: List<Person>, due: Int }

type Market {
  morning: Morning,
  rng: Rng,
  pasts: List<Past>,
  errands: List<Errand> = [],
  beat: Int = 0,
}
  // The customs go by these owners, and the page's words and pictures go by the record's.
  claim @pasts.size == Thing.all.size
  claim every thing: Thing { @pasts[Int(thing)].owners == @morning.owners(thing) }

pub fn simulate(day: Int) -> Morning {
  claim terminates

  var market = open(day)
  for _ in 0..beats {
    market.arrange_errands()
    market.play_beat()
  }

  market.morning
}

fn open(day: Int) -> Market {
  var rng = random.new(day)
  start = dawn.arrange(edit rng)
  dues = Thing.all.map(thing => rng.below(if thing.kind is :bowl | :lime { 1 } else { 25 }))
  pasts = Thing.all.map(thing => Past { owners: [start.holder(thing)], due: dues[Int(thing)] })
  Market { morning: Morning(start), rng, pasts }
}

fn Market.berth(self, person: Person) -> Berth { @morning.latest().berth(person) }
fn Market.handovers(self, thing: Thing) -> Size { @pasts[Int(thing)].owners.size - 1 }
fn Market.cargo(self, person: Person) -> List<Thing> { @morning.latest().cargo(person) }

fn Market.errand_of(self, person: Person) -> Errand? {
  @errands.first_where(errand => errand.giver == person or errand.taker == person)
}

fn Market.is_reserved(self, berth: Berth) -> Bool {
  @errands.any(errand => errand.giver_berth == berth or errand.taker_berth == berth)
}

// Up to `most` of the things that suit, taking first those that have been in the boat the longest.
fn Market.pick(self, person: Person, most: Size, suits: fn(Thing) -> Bool) -> List<Thing> {
  var found = @cargo(person).filter(suits).sorted_by(thing => @pasts[Int(thing)].due)
  found.truncate(most)
  found
}

fn Market.coins(self, person: Person, most: Size) -> List<Thing> {
  @pick(person, most, thing => thing.kind == :coin)
}

fn Market.garnish(self, person: Person) -> List<Thing> {
  @pick(person, 1, thing => thing.kind.is_garnish())
}

fn Market.gossip(self, teller: Person, listener: Person) -> List<Thing> {
  @pick(teller, 1, thing => {
    past = @pasts[Int(thing)]
    thing.kind == :rumor
      and past.due <= @beat
      and @handovers(thing) < rumors.tellings
      and not past.owners.has(listener)
  })
}

fn Market.arrange_errands(edit self) {
  var waiting = Thing.all.filter(thing => @pasts[Int(thing)].due <= @beat)
  @rng.shuffle(edit waiting)

  // Noodles come before all other business.
  waiting.sort_by(thing => thing.kind != :bowl)
  for thing in waiting {
    if @errand_for(thing) is some(errand) { @errands.push(errand) }
  }
}

fn Market.errand_for(edit self, thing: Thing) -> Errand? {
  deal = try deals.next_deal(thing.kind, @handovers(thing))
  giver = @morning.latest().holder(thing)
  if @errand_of(giver) is not none { return none }
  if deal == :serve and @garnish(giver).is_empty() { return none }

  takers = Person.all.filter(person => person != giver and @would_take(person, deal, thing))

  // The nearer of two keeps most trips short, and still sends some things a long way.
  drawn = @rng.sample(takers, min(takers.size, 2))
  taker = try drawn.min_by(person => @berth(person).strokes_to(@berth(giver)))
  (giver_berth, taker_berth) = try @rendezvous(@berth(giver), @berth(taker))
  Errand { deal, thing, giver, taker, giver_berth, taker_berth, deadline: @beat + patience }
}

fn Market.would_take(self, person: Person, deal: Deal, thing: Thing) -> Bool {
  if not deals.wants(deal, person.trade) or @errand_of(person) is not none { return false }

  // The monk carries no money, and is fed for nothing.
  if deal.needs_cash and @coins(person, 1).is_empty() and person.trade != :monk { return false }

  cargo = @cargo(person)
  alike = cargo.count(other => other.kind == thing.kind)
  match deal {
    :harvest | :restock => cargo.count(other => other.kind.is_garnish()) < 2
    :crockery => alike == 0
    :wash | :empties => true
    else => alike == 0 and not @pasts[Int(thing)].owners.has(person)
  }
}

// The two touching berths that these boats can reach soonest, of those that nobody has reserved.
fn Market.rendezvous(self, one: Berth, other: Berth) -> (Berth, Berth)? {
  all_berths
    .filter(west => west.column + 1 < canal.columns)
    .map(west => (west, Berth { ..west, column: west.column + 1 }))
    .filter(((west, east)) => not @is_reserved(west) and not @is_reserved(east))
    .map(((west, east)) => if one.column <= other.column { (west, east) } else { (east, west) })
    .min_by(
      ((mine, yours)) => (
        max(one.strokes_to(mine), other.strokes_to(yours)),
        (2 * mine.lane - one.lane - other.lane).abs(),
      )
    )
}

fn Market.play_beat(edit self) {
  targets = Person.all.map(person => @target(person))
  berths = steering.row(@morning.latest().berths, targets, edit @rng)
  arrived = @errands.filter(
    errand => @berth(errand.giver) == errand.giver_berth
      and @berth(errand.taker) == errand.taker_berth
  )

  var offers = List<Offer>()
  for errand in arrived {
    for offer in @offers_at(errand) {
      @pasts[Int(offer.thing)].due = @beat + 1 + errand.deal.rest
      offers.push(offer)
    }
  }

  @trade(berths, offers)
  @errands.retain(errand => not arrived.has(errand) and @beat < errand.deadline)
  @beat += 1
}

// A new owner is read from the record, which may have refused the offer.
fn Market.trade(edit self, take berths: Berths, offers: [Offer]) {
  start = copy @morning.latest()
  @morning.record(berths, offers)
  for at, thing in Thing.all {
    invariant every other: Thing {
      @pasts[Int(other)].owners
        == if Int(other) < at { @morning.owners(other) } else { old @morning.owners(other) }
    }

    holder = @morning.latest().holder(thing)
    if holder != start.holder(thing) { @pasts[Int(thing)].owners.push(holder) }
  }
}

// Someone with no errand makes way for those who have one, and now and then drifts toward home.
fn Market.target(edit self, person: Person) -> Berth {
  if @errand_of(person) is some(errand) {
    return if errand.giver == person { errand.giver_berth } else { errand.taker_berth }
  }

  here = @berth(person)
  if not @is_reserved(here) and @rng.chance(0.6) { return here }
  var nearby = all_berths.filter(berth => here.strokes_to(berth) <= 1 and not @is_reserved(berth))
  @rng.shuffle(edit nearby)
  nearby.min_by(berth => (berth.column - person.home).abs()) else here
}

// The thing that the errand is about, with its garnish, its price and any gossip.
fn Market.offers_at(self, errand: Errand) -> List<Offer> {
  (giver, taker) = (errand.giver, errand.taker)
  var given: List<Thing> = [errand.thing]
  if errand.deal == :serve { given += @garnish(giver) }
  given += @gossip(giver, taker)
  returned = @coins(taker, errand.deal.price) + @gossip(taker, giver)
  given.map(thing => Offer { thing, taker }) + returned.map(thing => Offer { thing, taker: giver })
}
