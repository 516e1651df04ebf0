// The map of the city: a grid of tiles, with the lines running between them.
//
// A tile has two rows of picture, then a nameplate, and then a row of figures.
import extra/tui { Frame, Style }
import ./city { District, Line, Plant }
import ./desk
import ./drawing { kilowatts }
import ./generator { Generator }
import ./needle { zone_of }
import ./night { Night }
import ./palette
import ./storm { Strike, strike_after }

const tile_width = 12
const column_pitch = 16
const row_pitch = 5

// In a picture, # is a window, @ is a wheel, and * is smoke.
data Tile { column: Int, row: Int, picture: [Str; 2] }

table district_tile(district: District) -> Tile {
  :alder_quay => Tile { column: 1, row: 0, picture: [" ▟▙     ▟▙  ", " ## ▄▄▄ ##  "] }
  :bellfoot   => Tile { column: 2, row: 0, picture: ["  ▲    ▟▙▟▙ ", " ▐#▌▄▄ #### "] }
  :cockle_bay => Tile { column: 3, row: 0, picture: ["▗▄▖ ▟▙ ▗▄▄▖ ", "▐#▌ ## ▐##▌▄"] }
  :dyers_row  => Tile { column: 0, row: 1, picture: [" ▟▙▟▙  ▟▙▟▙ ", " ####  #### "] }
  :eelmarket  => Tile { column: 1, row: 1, picture: ["  ▄▄▄ ▄▄▄   ", " ▐#█#█#█#▌  "] }
  :foxglove   => Tile { column: 2, row: 1, picture: ["▟▙▟▙  ▄ ▟▙▟▙", "####▐##▌####"] }
  :glasshill  => Tile { column: 3, row: 1, picture: [" ▄###  ▄▄ # ", "###########▌"] }
  :highspire  => Tile { column: 4, row: 1, picture: ["#▄##▲##▄###▄", "############"] }
  :inkwell    => Tile { column: 1, row: 2, picture: [" ▄▄   ▟▙ ## ", "▐##▌▄###▄##▌"] }
  :juniper    => Tile { column: 2, row: 2, picture: ["##▄## ▄# ##▄", "######## ###"] }
  :kiln_end   => Tile { column: 3, row: 2, picture: [" ▌ ▟▙ ▐ ▄##▄", "▟#▙##▟#▙####"] }
}

table plant_tile(plant: Plant) -> Tile {
  :old_mill  => Tile { column: 0, row: 0, picture: ["    ▟██▙    ", "~~~@█##█~~~~"] }
  :gasworks  => Tile { column: 0, row: 2, picture: [" ▄▄▄  ▐*    ", " ███▄▄█#@#▌ "] }
  :tide_race => Tile { column: 4, row: 0, picture: ["   ▄▄▄▄▄▄   ", "~~▟#@##@#▙~~"] }
  :big_bess  => Tile { column: 4, row: 2, picture: [" ▌* ▌* ▄▄▄▄ ", "▟█▄▄█▄▟#@@#▙"] }
}

// The map starts two columns in, below the two rows of the header.
fn Tile.left(self) -> Int { 2 + @column * column_pitch }
fn Tile.top(self) -> Int { 2 + @row * row_pitch }

// A live line has power at one end, and an open switch at the other.
type Current = dead | live | flowing(is_forward: Bool)

pub fn draw(edit frame: Frame, night: Night, selected: Plant) {
  for line in Line.all {
    current = current_in(night, line)
    draw_line(edit frame, district_tile(line.from), district_tile(line.to), current, night.minute)
  }

  for strike in Strike.all { mark_strike(edit frame, night, strike) }

  for generator in night.generators {
    plant = generator.plant
    current = current_from(night, generator)
    draw_line(edit frame, plant_tile(plant), district_tile(plant.district), current, night.minute)
    draw_plant(edit frame, night, generator, is_selected: plant == selected)
  }

  for district in District.all { draw_district(edit frame, night, district) }
}

fn current_in(night: Night, line: Line) -> Current {
  if night.grid.fallen.has(line) { return :dead }
  match (night.grid.flow.find(line.from), night.grid.flow.find(line.to)) {
    (some(a), some(b)) => :flowing(a < b)
    (none, none) => :dead
    else => :live
  }
}

fn current_from(night: Night, generator: Generator) -> Current {
  is_lit = night.grid.is_lit(generator.plant.district)
  match generator.state {
    :off => if is_lit { :live } else { :dead }
    :warming(_) => :flowing(false)
    :running => if is_lit { :flowing(true) } else { :live }
  }
}

// The tiles are next to each other, either side by side or one above the other.
fn draw_line(edit frame: Frame, from: Tile, to: Tile, current: Current, minute: Int) {
  (across, down, style) = match current {
    :dead => ("┄", "┆", palette.faint)
    :live => ("─", "│", palette.good)
    :flowing(_) => ("━", "┃", palette.power)
  }

  if from.column == to.column {
    // It ends in the lower picture's sky, which leaves that cell free.
    top = max(from.top(), to.top())
    for row in top - 1..=top { frame.put(from.left() + 5, row, down, style) }
    return
  }

  length = column_pitch - tile_width
  left = min(from.left(), to.left()) + tile_width
  frame.put(left, from.top() + 2, across.repeat(length), style)
  if current is :flowing(is_forward) {
    is_eastward = is_forward == (from.column < to.column)
    spark = if is_eastward { minute % length } else { length - 1 - minute % length }
    frame.put(left + spark, from.top() + 2, "•", palette.bright)
  }
}

// Marks this strike's line if the crew is on it, it's down, or it's the next to fall. If it's
// booked, the mark is in parentheses.
fn mark_strike(edit frame: Frame, night: Night, strike: Strike) {
  line = strike.line_in(night.storm else return)
  (state, style) = if night.mend?.line == line {
    ("[×{strike.key}]", palette.bright)
  } else if night.grid.fallen.has(line) {
    ("×{strike.key}", palette.bad)
  } else if strike_after(night.minute) == strike {
    ("!!", palette.warning)
  } else {
    return
  }

  mark = if night.booking == line { "({state})" } else { state }

  // The mark goes in the middle of the gap between the two tiles.
  from = district_tile(line.from)
  (column, row) = if from.column == district_tile(line.to).column { (6, 4) } else { (14, 2) }
  frame.put(from.left() + column - mark.char_count() / 2, from.top() + row, mark, style)
}

fn draw_district(edit frame: Frame, night: Night, district: District) {
  tile = district_tile(district)
  load = night.load(district)
  is_lit = night.grid.is_lit(district)
  wait = night.minutes_to_reset(district)
  draw_picture(edit frame, tile, night, is_lit)

  (plate, figures, style) = if is_lit and load.surge() * 10 > district.households {
    (palette.lit_plate, "surge {load.surge().with_commas()}", palette.warning)
  } else if is_lit {
    (palette.lit_plate, "{district.households.with_commas()} homes", palette.lamplight)
  } else if wait > 0 {
    (palette.tripped_plate, "wait {wait} min", palette.bad)
  } else if night.is_ready(district) {
    (palette.ready_plate, "› {kilowatts(load.draw(night.minute))}", palette.good)
  } else {
    (palette.dark_plate, kilowatts(load.draw(night.minute)), palette.muted)
  }

  draw_plate(edit frame, tile, district.key, district.title, plate)
  put_figures(edit frame, tile, figures, style)
}

fn draw_plant(edit frame: Frame, night: Night, generator: Generator, is_selected: Bool) {
  plant = generator.plant
  tile = plant_tile(plant)
  draw_picture(edit frame, tile, night, is_lit: generator.state is not :off)

  capacity = kilowatts(generator.rating().capacity)
  plate = match generator.state {
    :off if night.grid.is_lit(plant.district) => {
      put_figures(edit frame, tile, "› +{capacity}", palette.good)
      palette.ready_plate
    }
    :off => {
      put_figures(edit frame, tile, "+{capacity}", palette.muted)
      palette.dark_plate
    }
    :warming(minutes) => {
      put_figures(edit frame, tile, "warm in {minutes}", palette.warning)
      palette.plant_plate
    }
    :running => {
      desk.draw_gauge(edit frame, tile.left(), tile.top() + 3, tile_width, generator)
      palette.plant_plate
    }
  }

  style = if is_selected { palette.selected_plate } else { plate }
  draw_plate(edit frame, tile, plant.key, plant.title, style)
}

fn draw_plate(edit frame: Frame, tile: Tile, key: Char, title: Str, style: Style) {
  frame.put(tile.left(), tile.top() + 2, "{key}", Style {
    ..style,
    bold: true,
    reverse: not style.reverse,
  })

  frame.append(" {title}".pad_end(tile_width - 1), style)
}

fn put_figures(edit frame: Frame, tile: Tile, text: Str, style: Style) {
  frame.put(tile.left() + (tile_width - text.char_count()) / 2, tile.top() + 3, text, style)
}

fn draw_picture(edit frame: Frame, tile: Tile, night: Night, is_lit: Bool) {
  for y, line in tile.picture {
    for x, char in line.char_list() {
      if char == ' ' { continue }
      (column, row) = (tile.left() + x, tile.top() + y)
      (glyph, style) = picture_cell(char, column * 7 + row * 3, night, is_lit)
      frame.put(column, row, glyph, style)
    }
  }
}

// `place` differs from cell to cell, so that they don't all move in step.
fn picture_cell(char: Char, place: Int, night: Night, is_lit: Bool) -> (Text, Style) {
  wall = if is_lit { palette.lit_wall } else { palette.dark_wall }
  beat = place + night.minute
  match char {
    '#' if not is_lit => ("·", Style { ..palette.faint, background: wall })
    // The lights sag and flicker when the needle is low, as a warning.
    '#' if zone_of(night.needle) is :low and beat % 3 != 0 =>
      ("▫", Style { ..palette.warning, background: wall })
    '#' => ("▪", Style { ..palette.lamplight, background: wall })
    '@' if is_lit =>
      (if beat % 2 == 0 { "+" } else { "×" }, Style { ..palette.bright, background: wall })
    '@' => ("+", Style { ..palette.faint, background: wall })
    '*' => (if is_lit { ["˙", "°", "~"][beat % 3] } else { " " }, palette.muted)
    '~' => (if (place + night.minute / 2) % 4 == 0 { "≈" } else { "~" }, palette.water)
    else => ("{char}", Style { color: wall })
  }
}
