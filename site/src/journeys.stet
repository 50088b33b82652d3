// A journey as lines on a chart, with a strand for each thing that was ridden.
import ./clock { Time }
import ./morning { Morning }
import ./ride { Leg, Ride }
import ./scene
import ./things { Thing }

// `places` says how far along the canal the thing was, at even steps from one time to the other.
pub data Strand { thing: Thing, from: Time, to: Time, places: List<Int> } where places.size >= 2

pub fn Strand.time_of(self, step: Int) -> Int { @from + (@to - @from) * step / (@places.size - 1) }

pub fn strands(ride: Ride) -> List<Strand> {
  ride.legs().map(leg => strand(ride.morning.value, leg))
}

fn strand(morning: Morning, leg: Leg) -> Strand {
  steps = max((leg.to - leg.from).abs().ceil_div(clock.ticks_per_beat), 1)
  times = List.filled_by(steps + 1, step => leg.from + (leg.to - leg.from) * step / steps)
  places = times.map(time => scene.position(morning, leg.thing, time).x.round().to_int_clamped())
  Strand { thing: leg.thing, from: leg.from, to: leg.to, places }
}
