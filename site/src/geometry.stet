// Where things are in the picture. The far bank is at y = 0, and y grows toward the viewer.
import ./canal { Berth }
import ./cast { Person }
import ./clock { Time, beat_at }
import ./morning { Morning }

pub const boat_length = 240.0
const lane_depth = 76.0

pub data Point { x: F64 = 0.0, y: F64 = 0.0 }
pub Point is vector

pub fn Point.toward(self, other: Point, share: F64) -> Point { self + (other - self) * share }

// The two numbers, as SVG wants them.
pub fn Point.pair(self) -> Text { "{@x.to_fixed(1)} {@y.to_fixed(1)}" }

// The middle of the waterline of a boat in this berth.
pub fn center_of(berth: Berth) -> Point {
  Point { x: (F64(berth.column) + 0.5) * boat_length, y: (F64(berth.lane) + 1.0) * lane_depth }
}

// Rises from 0 to 1 as `share` does, starting and ending gently.
pub fn ease(share: F64) -> F64 {
  s = share.clamp(0.0, 1.0)
  s * s * (3.0 - 2.0 * s)
}

// How far through its beat this time is, from 0 to 1.
pub fn phase_of(time: Time) -> F64 {
  F64(time - beat_at(time) * clock.ticks_per_beat) / F64(clock.ticks_per_beat)
}

// A boat glides through the berths where it doesn't stop. However it starts or ends a stroke, it's
// halfway along at the middle of the beat, which is what lets two boats swap lanes side by side.
pub fn boat_position(morning: Morning, person: Person, time: Time) -> Point {
  (beat, s) = (beat_at(time), phase_of(time))
  earlier = center_of(morning.after(max(beat - 1, 0)).berth(person))
  start = center_of(morning.after(beat).berth(person))
  end = center_of(morning.after(beat + 1).berth(person))
  later = center_of(morning.after(beat + 2).berth(person))
  nearest_stroke = if s < 0.5 { start.x - earlier.x } else { later.x - end.x }
  along = if nearest_stroke == end.x - start.x { s } else { from_rest_to_rest(s) }
  Point { x: start.toward(end, along).x, y: start.toward(end, s).y }
}

// Like `ease`, this starts and ends gently, but in the middle it goes no faster than `share` does.
fn from_rest_to_rest(share: F64) -> F64 {
  left = 1.0 - share
  if share < 0.5 { 4.0 * share * share * left } else { 1.0 - 4.0 * left * left * share }
}
