// The record of a night: a timeline that fills in as it's played, and the report at dawn.
import extra/tui { Frame }
import ./city { total_households }
import ./drawing { put_centered }
import ./hours { night_minutes, time_of_day }
import ./night { Event, Night }
import ./palette

const minutes_per_column = 8
const bars = ["▁", "▂", "▃", "▄", "▅", "▆", "▇"]

pub type Logbook {
  // How many homes were lit in each minute so far.
  lit_homes: List<Int> = [],
  events: List<Event> = [],
}
  claim every homes in @lit_homes { 0 <= homes <= total_households }

pub fn Logbook.new() -> Logbook { Logbook {} }

pub fn Logbook.record(edit self, night: Night, events: [Event]) {
  @lit_homes.push(night.lit_households())
  @events.extend(events)
}

// Takes one row. Each column shows the darkest of its minutes, so that a collapse leaves a mark.
pub fn draw_timeline(edit frame: Frame, row: Int, log: Logbook) {
  frame.put(2, row, "·".repeat(night_minutes / minutes_per_column), palette.faint)
  frame.append("☼", palette.lamplight)
  for column, minutes in log.lit_homes.chunks(minutes_per_column).list() {
    homes = minutes.min() else panic("a chunk is never empty")
    bar = bars[homes * (bars.size - 1) / total_households]
    (glyph, style) = if homes == 0 { ("_", palette.faint) } else { (bar, palette.timeline) }
    frame.put(2 + column, row, glyph, style)
  }
}

// A patient player with no trips gets about 4,800,000. The top rank takes bolder timing.
table rank_of(score: Int) -> Str {
  0..1_000_000         => "Candle Seller"
  1_000_000..2_500_000 => "Fuse Changer"
  2_500_000..4_000_000 => "Lamplighter"
  4_000_000..5_000_000 => "Chief Engineer"
  else                 => "Bringer of Dawn"
}

// Takes four rows. `best` is the highest score of the nights before this one.
pub fn draw_morning(edit frame: Frame, top: Int, night: Night, log: Logbook, best: Int?) {
  put_centered(edit frame, top, outcome(night, log), palette.lamplight)
  score = "{night.score.with_commas()} household minutes of light"
  put_centered(edit frame, top + 2, "{score}. Your rank: {rank_of(night.score)}", palette.bright)

  trips = log.events.count(event => event is :tripped(_, _)).with_noun("trip", "trips")
  blown = log.events.count(event => event is :valve_blown(_))
  valves = blown.with_noun("blown valve", "blown valves")
  lines = log.events.count(event => event is :mended(_)).with_noun("line", "lines")
  mends = if night.storm is none { "" } else { " {lines} mended." }
  record = match best {
    none => ""
    some(before) if night.score > before => " That's your best night yet!"
    some(before) => " Your best is {before.with_commas()}."
  }

  put_centered(edit frame, top + 3, "{trips} and {valves}.{mends}{record}", palette.plain)
}

fn outcome(night: Night, log: Logbook) -> Text {
  dark = total_households - night.lit_households()
  if dark > 0 {
    return "The sun is up, and {dark.with_commas()} homes are still dark."
  }

  last_dark = log.lit_homes.find_last_where(homes => homes < total_households)
  since = if last_dark is some(minute) { minute + 1 } else { 0 }
  "The lights are back! Every home has been lit since {time_of_day(since)}."
}
