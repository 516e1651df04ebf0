// How long the night lasts.

// From 20:00 to 06:00.
pub const night_minutes = 600

// How far into the night it is.
pub type Minute = Int where 0 <= it <= night_minutes
