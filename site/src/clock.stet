// Market time, which runs from 6:00 to 9:00. It's counted in whole ticks, so that going back to a
// moment lands on exactly that moment.
import ./morning { Beat, beats }

pub const ticks_per_minute = 1000
pub const ticks_per_beat = 2 * ticks_per_minute
pub const closing = beats * ticks_per_beat
const opening_hour = 6

pub type Time = Int where 0 <= it <= closing
pub type Direction = backward | forward

pub fn beat_at(time: Time) -> Beat { min(time / ticks_per_beat, beats - 1) }

// Whatever changes hands in a beat does so halfway through it.
pub fn middle_of(beat: Beat) -> Time { beat * ticks_per_beat + ticks_per_beat / 2 }

// Two people's hands are together for this long on either side of a beat's middle.
pub const clasp = ticks_per_beat / 5

pub fn hands_are_joined(time: Time) -> Bool { (time - middle_of(beat_at(time))).abs() <= clasp }

// The whole minute that the clock shows. A beat's middle shows for just as long as hands are
// joined, and its start or its end for the rest of it.
pub fn reading(time: Time) -> Time {
  // So a whole minute, such as a meeting's time, reads as itself.
  claim result % ticks_per_minute == 0 and (result - time).abs() < ticks_per_minute

  middle = middle_of(beat_at(time))
  if hands_are_joined(time) { return middle }
  if time < middle { middle - ticks_per_beat / 2 } else { middle + ticks_per_beat / 2 }
}

pub fn label(time: Time) -> Text {
  minutes = reading(time) / ticks_per_minute
  "{opening_hour + minutes / 60}:{(minutes % 60).zero_pad(2)}"
}

expect [0, middle_of(32), closing].map(time => label(time)) == ["6:00", "7:05", "9:00"]
