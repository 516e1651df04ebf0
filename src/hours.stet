// How long the night lasts, and how the clock shows its minutes.

// From 20:00 to 06:00.
pub const night_minutes = 600

// How far into the night it is.
pub type Minute = Int where 0 <= it <= night_minutes

pub fn time_of_day(minute: Int) -> Text {
  "{((20 + minute / 60) % 24).zero_pad(2)}:{(minute % 60).zero_pad(2)}"
}

test time_of_day {
  0   => "20:00"
  239 => "23:59"
  240 => "00:00"
  600 => "06:00"
}
