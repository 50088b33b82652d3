// How the clock runs when it's set going.
import ./clock { Direction, Time }
import ./ride { Ride }
import ./scene

pub data Trip { to: Time, is_rushed: Bool }

pub fn Trip.direction(self, from: Time) -> Direction {
  if @to < from { :backward } else { :forward }
}

// The market's time, this many real milliseconds later.
pub fn Trip.advance(self, ride: Ride, milliseconds: F64) -> Time {
  // The clock can't run past the end of a trip, and so skip a meeting.
  claim min(ride.time, @to) <= result <= max(ride.time, @to)

  left = (@to - ride.time).abs()
  step = (@speed(ride, F64(left)) * milliseconds).ceil().to_int_clamped(0, left)
  if @to < ride.time { ride.time - step } else { ride.time + step }
}

// In ticks per millisecond. Long waits go by quickly, and a handover plays in slow motion.
fn Trip.speed(self, ride: Ride, ticks_left: F64) -> F64 {
  if @is_rushed { return 2.0 + ticks_left / 400.0 }
  1.4 + (2.2 + ticks_left / 6000.0) * (1.0 - scene.closeness(ride))
}
