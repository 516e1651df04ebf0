// Counts down one minute of the night in real time, and keeps its place while the clock is stopped.

pub const minute_length = 300ms

pub type Stopwatch {
  // What was left of the minute when the clock last started or stopped.
  pub readonly left: Duration = minute_length,
  running_since: Duration? = none,
}

pub fn Stopwatch.new() -> Stopwatch { Stopwatch {} }

// Does nothing unless the clock has started or stopped since the last call.
pub fn Stopwatch.follow(edit self, is_running: Bool, now: Duration) {
  if is_running {
    @running_since = @running_since else now
  } else if @running_since.take() is some(start) {
    @left = max(@left - (now - start), 0s)
  }
}
