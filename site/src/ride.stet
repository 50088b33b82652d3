// The camera. It's always on one thing, and leaves it only for another that's in the same hands.
import ./cast { Person }
import ./chains { Hop, leads }
import ./clock { Direction, Time, beat_at, middle_of }
import ./morning { Beat, Morning }
import ./things { Thing }

pub type Ride {
  pub readonly morning: Frozen<Morning>,
  pub readonly thing: Thing,
  pub readonly time: Time,
  // The journey so far is where it began, and the hops since then.
  first_thing: Thing,
  first_time: Time,
  hops: List<Hop>,
}
  claim leads(@morning.value, @first_thing, @hops, @thing)

pub fn Ride.new(take morning: Frozen<Morning>, thing: Thing, time: Time) -> Ride {
  Ride { morning, thing, time, first_thing: thing, first_time: time, hops: [] }
}

pub fn Ride.seek(edit self, time: Time) {
  claim identical(self, Ride { ..old self, time })

  @time = time
}

// Who holds the thing that the camera is on.
pub fn Ride.holder(self) -> Person {
  beat = beat_at(@time)
  if @time < middle_of(beat) { @morning.giver(beat, @thing) } else { @morning.taker(beat, @thing) }
}

// The beat, if the thing is passing from hand to hand at this moment.
pub fn Ride.handover(self) -> Beat? {
  beat = beat_at(@time)
  if clock.hands_are_joined(@time) and @morning.changes_hands(beat, @thing) { beat } else { none }
}

// The person has the camera's thing, or is giving it away at this moment.
pub spec fn Ride.is_with(self, person: Person) -> Bool {
  @holder() == person or (@handover() is some(beat) and @morning.giver(beat, @thing) == person)
}

pub fn Ride.within_reach(self) -> List<Thing> {
  claim every other: Thing { result.has(other) == @is_meeting(other) }

  if clock.hands_are_joined(@time) { @morning.met_by(beat_at(@time), @thing) } else { [] }
}

// All that the camera could get to from here, by any number of hops.
pub fn Ride.reachable(self) -> List<Thing> { chains.reachable(@morning.value, @thing) }

pub fn Ride.is_meeting(self, other: Thing) -> Bool {
  clock.hands_are_joined(@time) and @morning.meet(beat_at(@time), @thing, other)
}

// Chains are made of the record's meetings, so the camera has to be able to use every one of them.
pub proof fn can_hop_at_every_meeting(ride: Ride, beat: Beat, other: Thing) {
  require ride.time == middle_of(beat)
  claim ride.is_meeting(other) == ride.morning.meet(beat, ride.thing, other)
}

// Wherever the clock stands, it reads a meeting's time just when she can hop at that meeting.
pub proof fn clock_agrees_with_the_hops(ride: Ride, beat: Beat, other: Thing) {
  require ride.morning.meet(beat, ride.thing, other)

  spec can_hop = ride.handover() == beat and ride.is_meeting(other)
  claim (clock.label(ride.time) == clock.label(middle_of(beat))) == can_hop
}

// Returns false, and stays put, unless the two things are meeting at this moment.
pub fn Ride.hop(edit self, onto: Thing) -> Bool {
  claim result == old @is_meeting(onto)
  claim if result { @thing == onto } else { identical(self, old self) }
  claim identical(@morning, old @morning) and @time == old @time

  // The journey grows by just this hop.
  claim @first_thing == old @first_thing and @first_time == old @first_time
  claim if result {
    @hops == old @hops + [Hop { beat: beat_at(@time), from: old @thing, onto }]
  }

  // The camera never jumps over open water. The two things are in one boat, or in two that touch.
  spec now = (old @morning).after(beat_at(old @time))
  spec from = now.holder(old @thing)
  spec to = now.holder(onto)
  claim if result { from == to or now.berth(from).touches(now.berth(to)) }

  if not @is_meeting(onto) { return false }
  @hops.push(Hop { beat: beat_at(@time), from: @thing, onto })
  @thing = onto
  true
}

spec fn Ride.is_stop(self, time: Time) -> Bool {
  time == middle_of(beat_at(time)) and @morning.changes_hands(beat_at(time), @thing)
}

// The thing's next handover in that direction, or else that end of the morning.
pub fn Ride.next_stop(self, direction: Direction) -> Time {
  claim match direction {
    :backward => result == 0 or (result < @time and @is_stop(result))
    :forward => result == clock.closing or (result > @time and @is_stop(result))
  }

  claim every time: Time {
    if min(@time, result) < time < max(@time, result) { not @is_stop(time) }
  }

  stops = @morning.handovers(@thing).map(middle_of)
  match direction {
    :backward => stops.last_where(stop => stop < @time) else 0
    :forward => stops.first_where(stop => stop > @time) else clock.closing
  }
}

// The part of a journey that's spent on one thing. It may run backward.
pub data Leg { thing: Thing, from: Time, to: Time }

pub fn Ride.legs(self) -> List<Leg> {
  var legs = List<Leg>(), from: Time = @first_time
  for hop in @hops {
    legs.push(Leg { thing: hop.from, from, to: middle_of(hop.beat) })
    from = middle_of(hop.beat)
  }

  legs + [Leg { thing: @thing, from, to: @time }]
}
