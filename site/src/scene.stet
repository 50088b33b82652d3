// What the camera sees. A scene is worked out from the record and the time alone, and keeps nothing
// from the frame before, so even the rocking of the boats rewinds.
import ./cast { Person }
import ./clock { Time, beat_at, middle_of }
import ./deals
import ./geometry { Point, boat_position, ease, phase_of }
import ./morning { Beat, Morning, Snapshot }
import ./ride { Ride }
import ./things { Thing }

const hand_height = 58.0
const thing_spacing = 34.0

pub data Prop { key thing: Thing, at: Point, is_full: Bool }

// `reach` is how far the person has leaned out to trade, and `pace` is how fast the boat is going.
// Both are positive toward the right.
pub data Boat { key person: Person, at: Point, reach: F64, pace: F64, cargo: List<Prop> }

// The boats are in order from far to near. Of the things that change hands in this beat, `meeting`
// has the camera's and those that it meets, and `passing` has the other trades'.
pub data Scene {
  boats: List<Boat>,
  passing: List<Prop>,
  meeting: List<Prop>,
  focus: Point,
  zoom: F64,
}

pub fn Scene.new(ride: Ride) -> Scene {
  (morning, time) = (ride.morning.value, ride.time)
  traded = Thing.all.filter(thing => morning.changes_hands(beat_at(time), thing))
  meeting = traded.filter(it => it == ride.thing or morning.meet(beat_at(time), ride.thing, it))
  passing = traded.filter(thing => not meeting.has(thing))
  Scene {
    boats: Person.all.map(person => boat(morning, person, time)).sorted_by(it => it.at.y),
    passing: passing.map(thing => prop(morning, thing, time)),
    meeting: meeting.map(thing => prop(morning, thing, time)),
    focus: position(morning, ride.thing, time),
    zoom: 1.0 + 0.4 * closeness(ride),
  }
}

// The camera tilts up from its thing, to keep the far bank in the picture.
pub fn Scene.center(self) -> Point { Point { x: @focus.x, y: 0.55 * @focus.y - 20.0 } }

// This is 1 while the camera's thing changes hands, and falls to 0 two beats away.
pub fn closeness(ride: Ride) -> F64 {
  gaps = ride.morning.handovers(ride.thing).map(beat => (ride.time - middle_of(beat)).abs())
  gap = gaps.min() else return 0.0
  ease(1.0 - F64(gap - clock.clasp) / F64(2 * clock.ticks_per_beat))
}

fn boat(morning: Morning, person: Person, time: Time) -> Boat {
  beat = beat_at(time)
  at = afloat(morning, person, time)
  moved = at.x - afloat(morning, person, max(time - 20, 0)).x
  staying =
    morning.after(beat).cargo(person).filter(thing => not morning.changes_hands(beat, thing))
  Boat {
    person,
    at,
    reach: F64(trading_side(morning, person, beat)) * stretch(time),
    pace: (moved / 2.0).clamp(-1.0, 1.0),
    cargo: staying.map(thing => prop(morning, thing, time)),
  }
}

fn afloat(morning: Morning, person: Person, time: Time) -> Point {
  swell = 1.5 * (F64(time) / 420.0 + F64(Int(person)) * 2.4).sin()
  boat_position(morning, person, time) + Point { y: swell }
}

// This is 1 if the person trades with the boat on their right, -1 for the left, and otherwise 0.
fn trading_side(morning: Morning, person: Person, beat: Beat) -> Int {
  now = morning.after(beat)
  for thing in Thing.all {
    (giver, taker) = (morning.giver(beat, thing), morning.taker(beat, thing))
    side = now.berth(taker).column - now.berth(giver).column
    if side != 0 and person == giver { return side }
    if side != 0 and person == taker { return -side }
  }

  0
}

// How far the traders' arms are stretched. It's 1 for just as long as a hop is possible.
fn stretch(time: Time) -> F64 {
  half = clock.ticks_per_beat / 2
  ease(F64(half - (time - middle_of(beat_at(time))).abs()) / F64(half - clock.clasp))
}

fn prop(morning: Morning, thing: Thing, time: Time) -> Prop {
  Prop {
    thing,
    at: position(morning, thing, time),
    is_full: is_full(morning, thing, beat_at(time)),
  }
}

pub fn position(morning: Morning, thing: Thing, time: Time) -> Point {
  (beat, phase) = (beat_at(time), phase_of(time))
  giver = afloat(morning, morning.giver(beat, thing), time)
  taker = afloat(morning, morning.taker(beat, thing), time)
  start = giver + stowage(morning.after(beat), thing)
  end = taker + stowage(morning.after(beat + 1), thing)
  if not morning.changes_hands(beat, thing) { return start.toward(end, ease(phase)) }

  in_hand = giver.toward(taker, 0.5) + place_in_hands(morning, beat, thing)
  (if phase < 0.5 { start } else { end }).toward(in_hand, stretch(time))
}

// Things are laid out on either side of the person, and rumors hang about their ears.
fn stowage(snapshot: Snapshot, thing: Thing) -> Point {
  is_rumor = thing.kind == :rumor
  n = snapshot.cargo(snapshot.holder(thing))
    .count(other => Int(other) < Int(thing) and (other.kind == :rumor) == is_rumor)
  (side, rank) = (if n % 2 == 0 { 1.0 } else { -1.0 }, n / 2)
  if is_rumor { return Point { x: side * 42.0, y: -92.0 - F64(rank) * 24.0 } }
  Point {
    x: side * (34.0 + F64(rank % 3) * 27.0),
    y: -35.0 - F64(rank % 3) * 2.0 - F64(rank / 3) * 23.0,
  }
}

// The things in a meeting are piled two to a row, above the touching prows.
fn place_in_hands(morning: Morning, beat: Beat, thing: Thing) -> Point {
  others = morning.met_by(beat, thing)
  n = others.count(other => Int(other) < Int(thing))
  across = if n % 2 == 1 { 0.5 } else if n == others.size { 0.0 } else { -0.5 }
  Point { x: across * (thing_spacing + 4.0), y: -hand_height - F64(n / 2) * thing_spacing }
}

// A bowl or a glass is filled just before it's served, and is empty by the time it's due back.
fn is_full(morning: Morning, thing: Thing, beat: Beat) -> Bool {
  if thing.kind is not (:bowl | :drink) { return false }
  for n, served in morning.handovers(thing) {
    deal = deals.next_deal(thing.kind, n) else continue
    if deal is :serve | :pour and served - 1 <= beat < served + deal.rest { return true }
  }

  false
}
