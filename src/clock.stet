// The morning's time, which moves in ticks of half a minute from 06:00.

pub const ticks_per_minute = 2
pub const noon = 720

pub type Tick = Int where 0 <= it <= noon

// This also takes a time after noon, when a scout may still be walking.
pub fn time_text(tick: Int) -> Text {
  minutes = 6 * 60 + tick / ticks_per_minute
  "{(minutes / 60).zero_pad(2)}:{(minutes % 60).zero_pad(2)}"
}

// For a time that's promised. It rounds up, so that the promise is kept once the clock shows it.
pub fn due_text(tick: Int) -> Text { time_text(tick + ticks_per_minute - 1) }

expect time_text(0) == "06:00"
expect time_text(131) == "07:05"
expect time_text(noon) == "12:00"
expect due_text(130) == "07:05" and due_text(131) == "07:06"
