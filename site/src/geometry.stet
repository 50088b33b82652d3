// Where things are in the picture. The far bank is at y = 0, and y grows toward the viewer.
import ./canal { Berth }
import ./cast { Person }
import ./clock { Time, beat_at }
import ./morning { Morning }

pub const boat_length = 240.0
const lane_depth = 76.0

pub data Point { x: F64 = 0.0, y: F64 = 0.0 }
pub Point is vector

pub fn Point.toward(self, other: Point, share: F64) -> Point { self + (other - self) * share }

// The two numbers, as SVG wants them.
pub fn Point.pair(self) -> Text { "{@x.to_fixed(1)} {@y.to_fixed(1)}" }

// The middle of the waterline of a boat in this berth.
pub fn center_of(berth: Berth) -> Point {
  Point { x: (F64(berth.column) + 0.5) * boat_length, y: (F64(berth.lane) + 1.0) * lane_depth }
}

// Rises from 0 to 1 as `share` does, starting and ending gently.
pub fn ease(share: F64) -> F64 {
  s = share.clamp(0.0, 1.0)
  s * s * (3.0 - 2.0 * s)
}

// How far through its beat this time is, from 0 to 1.
pub fn phase_of(time: Time) -> F64 {
  F64(time - beat_at(time) * clock.ticks_per_beat) / F64(clock.ticks_per_beat)
}

// Along the canal a boat follows a Hermite curve, so that it glides through the berths where it
// doesn't stop. It changes lanes at a steady rate, which takes it clear of its neighbors in time.
pub fn boat_position(morning: Morning, person: Person, time: Time) -> Point {
  (beat, s) = (beat_at(time), phase_of(time))
  earlier = center_of(morning.after(max(beat - 1, 0)).berth(person))
  start = center_of(morning.after(beat).berth(person))
  end = center_of(morning.after(beat + 1).berth(person))
  later = center_of(morning.after(beat + 2).berth(person))
  x = start.toward(end, ease(s)).x
    + momentum(start.x - earlier.x, end.x - start.x) * s * (1.0 - s) * (1.0 - s)
    - momentum(end.x - start.x, later.x - end.x) * s * s * (1.0 - s)
  Point { x, y: start.toward(end, s).y }
}

// The speed of one stroke carries on into the next if they go the same way.
fn momentum(stroke: F64, next: F64) -> F64 {
  if stroke == next { stroke } else { 0.0 }
}
