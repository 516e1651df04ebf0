// The control desk: the needle on its dial, the storm's forecast, the crew, and the selected
// generator's throttle.
import extra/tui { Frame, Style }
import ./drawing { kilowatts, put_before, put_centered }
import ./generator { Generator }
import ./hours { time_of_day }
import ./needle { Needle, Zone, dial_end, zone_of }
import ./night { Night }
import ./palette
import ./storm { strike_after }

const dial_center = 39

// The dial has this many cells on each side of its center.
const dial_reach = 30

table style_of(zone: Zone) -> Style {
  :safe         => palette.good
  :low or :high => palette.warning
}

// The zone that the dial is painted with, this many cells from its center.
fn zone_at(offset: Int) -> Zone { zone_of(offset * dial_end / dial_reach) }

// Takes three rows.
pub fn draw_dial(edit frame: Frame, top: Int, night: Night) {
  frame.put(dial_center - dial_reach - 6, top + 1, "TRIP", palette.bad)
  frame.put(dial_center + dial_reach + 3, top + 1, "BLOW", palette.bad)
  for offset in -dial_reach..=dial_reach {
    zone = zone_at(offset)
    (glyph, style) = match zone {
      _ if offset.abs() == dial_reach => ("█", palette.bad)
      :safe => (if offset == 0 { "╋" } else { "━" }, style_of(zone))
      :low | :high => ("╍", style_of(zone))
    }

    frame.put(dial_center + offset, top + 1, glyph, style)
  }

  draw_needle(edit frame, top, night)

  surplus = night.supply() - night.demand()
  balance = if surplus < 0 { "{kilowatts(-surplus)} short" } else { "{kilowatts(surplus)} spare" }
  frame.put(
    dial_center - dial_reach,
    top + 2,
    "demand {kilowatts(night.demand())}",
    palette.lamplight,
  )
  put_centered(edit frame, top + 2, balance, palette.bright)
  supply = "supply {kilowatts(night.supply())}"
  put_before(edit frame, dial_center + dial_reach + 1, top + 2, supply, palette.power)
}

// Arrows beside the needle show which way it's heading, and how fast.
fn draw_needle(edit frame: Frame, top: Int, night: Night) {
  column = column_of(night.needle)
  style = style_of(zone_of(night.needle))
  frame.put(column, top, "▼", palette.bright)
  frame.put(column, top + 1, "┃", palette.bright)

  speed = night.next_needle() - night.needle
  arrows = min((speed.abs() + 25) / 30, 4)
  if speed < 0 {
    put_before(edit frame, column - 1, top, "‹".repeat(arrows), style)
  } else {
    frame.put(column + 2, top, "›".repeat(arrows), style)
  }
}

fn column_of(needle: Needle) -> Int {
  // The needle stands on the zone that it's in, and touches an end only when it has got there.
  claim zone_at(result - dial_center) == zone_of(needle)
  claim ((result - dial_center).abs() >= dial_reach) == (needle.abs() == dial_end)

  dial_center + needle * dial_reach / dial_end
}

// Takes the left of one row, while there's a strike to come.
pub fn draw_forecast(edit frame: Frame, row: Int, night: Night) {
  storm = night.storm else return
  strike = strike_after(night.minute) else return
  line = strike.line_in(storm)
  booking = if night.booking == line { "Crew booked." } else { "{strike.key} books the crew." }
  forecast = "The line {line.title()} falls at {time_of_day(strike.minute)}. {booking}"
  frame.put(3, row, forecast, palette.warning)
}

// Takes the right of one row, while the crew is working or waiting.
pub fn draw_crew(edit frame: Frame, row: Int, night: Night) {
  if night.mend is some(mend) {
    crew = "Crew on {mend.line.title()} until {time_of_day(mend.done_at)}."
    put_before(edit frame, 76, row, crew, palette.bright)
  } else if night.is_crew_awaiting_dark_end() {
    put_before(edit frame, 76, row, "Crew awaits a dark end.", palette.bright)
  }
}

// Takes one row.
pub fn draw_throttle(edit frame: Frame, row: Int, generator: Generator) {
  frame.put(3, row, "{generator.plant.key} {generator.plant.title}", palette.bright)
  draw_gauge(edit frame, 16, row, 20, generator)
  frame.put(39, row, "throttle {generator.throttle}%", palette.plain)
  state = match generator.state {
    :off => "off"
    :warming(minutes) => "ready in {minutes} min"
    :running => "{generator.output.with_commas()} of {kilowatts(generator.rating().capacity)}"
  }

  put_before(edit frame, 76, row, state, palette.power)
}

// The output is solid, and the way that it has yet to go to meet the throttle is shaded.
pub fn draw_gauge(edit frame: Frame, left: Int, row: Int, width: Int, generator: Generator) {
  capacity = generator.rating().capacity
  output = (generator.output * width).ceil_div(capacity)
  target = (generator.target() * width).ceil_div(capacity)
  for cell in 0..width {
    (glyph, style) = match (cell < output, cell < target) {
      (true, true) => ("█", palette.power)
      (true, false) => ("▓", palette.warning)
      (false, true) => ("░", palette.power)
      (false, false) => ("·", palette.faint)
    }

    frame.put(left + cell, row, glyph, style)
  }
}
