// The crew, which mends the lines that a storm brings down. It's either sent to a line, or booked
// ahead for one. The claims that always hold of it are on Night, in night.stet.
part of night

pub const mend_minutes = 20

// What the crew is doing. The line is whole once the clock gets to `done_at`.
pub data Mend { line: Line, done_at: Int }

// The claims' own words for the crew's two rules. They share nothing with the code, so that one
// slip can't change both.
spec fn end_of_mend_begun_at(minute: Int) -> Int { minute + 20 }

spec fn has_both_ends_lit(grid: Grid, line: Line) -> Bool {
  grid.lit.has(line.from) and grid.lit.has(line.to)
}

// No line is down before its time, and a booked crew is never left idle: its line is the next to
// fall, or else it's down and the crew is busy elsewhere or both ends are lit. A tick's steps break
// this on the way, so it's App that claims it of every night that's played.
pub spec fn Night.is_on_schedule(self) -> Bool {
  storm = @storm else return @booking is none
  (every strike: Strike {
    if @grid.fallen.has(strike.line_in(storm)) { strike.minute <= @minute }
  })
    and if @booking is some(line) {
      if not @grid.fallen.has(line) {
        strike_after(@minute) is some(strike) and strike.line_in(storm) == line
      } else if @mend is some(mend) {
        mend.line != line
      } else {
        has_both_ends_lit(@grid, line)
      }
    }
}

// Whether lighting this district would leave both ends of the crew's line lit.
pub fn Night.endangers_crew(self, district: District) -> Bool {
  @mend is some(mend) and @grid.lit.any(other => mend.line.joins(district, other))
}

// The first reason why the crew can't start on this fallen line, whether it's sent or booked.
fn Night.crew_refusal(self, line: Line) -> Refusal? {
  if @mend is some(mend) {
    :crew_busy(mend.done_at)
  } else if @grid.lit_ends(line) == 2 {
    :both_ends_live(line)
  } else {
    none
  }
}

spec fn Night.has_just_begun_mend(self, line: Line) -> Bool {
  @mend is some(mend) and mend.line == line and mend.done_at == end_of_mend_begun_at(@minute)
}

fn Night.begin_mend(edit self, line: Line) {
  proved require @grid.fallen.has(line) and @crew_refusal(line) is none

  @mend = Mend { line, done_at: @minute + mend_minutes }
}

// Returns the line that's mended in this minute. One of its ends is dark, so no light changes.
fn Night.finish_mend(edit self) -> Line? {
  claim result == if (old @mend)?.done_at == @minute + 1 { (old @mend)?.line } else { none }
  claim @mend == if result is none { old @mend } else { none }
  claim @grid.lit == (old @grid).lit
  claim every line: Line {
    @grid.fallen.has(line) == ((old @grid).fallen.has(line) and result != line)
  }

  mend = try @mend
  if mend.done_at > @minute + 1 { return none }
  @grid.mend(mend.line)
  @mend = none
  mend.line
}

// This strike's line, if it's down and the crew isn't on it.
pub fn Night.line_needing_crew(self, strike: Strike) -> Line? {
  line = strike.line_in(try @storm)
  if @grid.fallen.has(line) and @mend?.line != line { line } else { none }
}

// A crew that's free goes to the strike's line, if that's down and has a dark end.
pub spec fn Night.is_after_sending(self, before: Night, strike: Strike) -> Bool {
  storm = before.storm else return self == before
  line = strike.line_in(storm)
  if before.mend is none
      and before.grid.fallen.has(line)
      and not has_both_ends_lit(before.grid, line) {
    @grid == before.grid and @generators == before.generators and @has_just_begun_mend(line)
  } else {
    self == before
  }
}

// Does nothing if the line isn't down, or the crew is already there.
pub fn Night.send_crew(edit self, strike: Strike) {
  claim @is_after_sending(old self, strike)
  claim succeeds == (@line_needing_crew(strike) is none)

  line = @line_needing_crew(strike) else return
  if @crew_refusal(line) is some(refusal) { fail refusal }
  @begin_mend(line)
}

// This strike's line, if it's the next to fall.
pub fn Night.forecast_line(self, strike: Strike) -> Line? {
  spec is_next = @minute < strike.minute
    and every other: Strike { other.minute <= @minute or strike.minute <= other.minute }
  claim result == if is_next and @storm is some(storm) { strike.line_in(storm) } else { none }

  if strike_after(@minute) == strike { strike.line_in(try @storm) } else { none }
}

// The booking is all that changes, so it lights nothing, darkens nothing and moves no crew.
pub spec fn Night.is_after_booking(self, before: Night, line: Line?) -> Bool {
  @booking == line
    and @is_same_moment_as(before)
    and @grid == before.grid
    and @generators == before.generators
    and @mend == before.mend
}

// Replaces any other booking. Does nothing unless this strike is the one forecast.
pub fn Night.book_crew(edit self, strike: Strike) {
  claim @is_after_booking(old self, @forecast_line(strike) else old @booking)

  @booking = @forecast_line(strike) else return
}

pub fn Night.cancel_booking(edit self) {
  claim @is_after_booking(old self, none)

  @booking = none
}

// A crew that was free has begun on its booked line if that's down and has a dark end, which uses
// the booking up. Otherwise the crew and the booking are as they were.
spec fn Night.has_followed_booking(self, booked: Line?, work: Mend?) -> Bool {
  if work is none
      and booked is some(line)
      and @grid.fallen.has(line)
      and not has_both_ends_lit(@grid, line) {
    @booking is none and @has_just_begun_mend(line)
  } else {
    @booking == booked and @mend == work
  }
}

fn Night.take_up_booking(edit self) {
  if @fallen_booked_line() is some(line) and @crew_refusal(line) is none {
    @begin_mend(line)
    @booking = none
  }
}

// Whether all that keeps the crew from its booked line is that both ends are lit.
pub fn Night.is_crew_awaiting_dark_end(self) -> Bool {
  @fallen_booked_line() is some(line) and @crew_refusal(line) is some(:both_ends_live(_))
}

fn Night.fallen_booked_line(self) -> Line? {
  if @grid.fallen.has(try @booking) { @booking } else { none }
}
