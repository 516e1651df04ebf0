// Everything can be seen on any terminal, and nothing is shown by color alone.
import colors { ColorSupport }
import random
import extra/tui { Frame }
import ./app { App }
import ./city { District, Plant }
import ./helpers/keyboard { Player, after_keys, after_moves, up }
import ./storm { Storm, Strike }
import ./view { board_of }

// What's drawn, as it comes out on a terminal that has only these colors.
fn Player.runs(edit self, palette: ColorSupport) -> List<tui.Run> {
  var display = tui.Display.new(tui.Modes { palette }), terminal = tui.Pane.new(80, 24, 0)
  _ = terminal.push(display.draw(@frame()))
  terminal.frame(0).runs().flat_map(row => row.filter(run => not run.text.is_blank()))
}

// A color as xterm shows it. The terminal's usual colors could be anything.
fn channels_of(color: tui.Color) -> List<Int>? {
  match color {
    :usual => none
    :black => [0, 0, 0]
    :red => [205, 0, 0]
    :green => [0, 205, 0]
    :yellow => [205, 205, 0]
    :blue => [0, 0, 238]
    :magenta => [205, 0, 205]
    :cyan => [0, 205, 205]
    :white => [229, 229, 229]
    :numbered(0..=7) => panic("the first eight colors come by name")
    :numbered(8) => [127, 127, 127]
    :numbered(12) => [92, 92, 255]
    :numbered(n) if n < 16 => [1, 2, 4].map(bit => Int(n) / bit % 2 * 255)
    :numbered(n) if n < 232 =>
      [36, 6, 1].map(step => [0, 95, 135, 175, 215, 255][(Int(n) - 16) / step % 6])
    :numbered(n) => List.filled(3, 8 + 10 * (Int(n) - 232))
    :rgb(red, green, blue) => [Int(red), Int(green), Int(blue)]
  }
}

fn luminance_of(color: tui.Color) -> F64? {
  light = (try channels_of(color)).map(level => colors.srgb_to_linear(F64(level) / 255.0))
  0.2126 * light[0] + 0.7152 * light[1] + 0.0722 * light[2]
}

// WCAG's ratio, which runs from 1 for equal colors to 21 for black and white.
fn contrast_of(style: Style) -> F64? {
  (a, b) = (try luminance_of(style.color), try luminance_of(style.background))
  (max(a, b) + 0.05) / (min(a, b) + 0.05)
}

// Words and figures need WCAG's 4.5. The scenery is meant to be dim, as the city is dark.
fn Player.invisible_text(edit self, palette: ColorSupport) -> List<Text> {
  runs = @runs(palette).filter(run => {
    contrast = contrast_of(run.style) else return true
    is_words = run.text.bytes.any(byte => byte.is_letter() or byte.is_digit())
    contrast < if is_words { 4.5 } else { 1.2 }
  })

  runs.map(run => run.text)
}

test "words can be read and the scenery can be seen, in any palette or under any sky" {
  palette = each(ColorSupport.ansi16, :ansi256, :true_color)
  var player = after_keys(" ")

  // The sky changes only in the last 90 minutes.
  for _ in 0..each(0, 510, 520, 530, 540, 550, 560, 570, 580, 590) { player.app.tick() }

  // Between them, these minutes have every kind of nameplate, line and window.
  player.press("aed2bcg{up}")
  for _ in 0..10 {
    expect player.invisible_text(palette) == []
    player.wait(1)
  }

  // These are the pause and the briefing, or else the morning report.
  for key in [" ", "?"] {
    player.press(key)
    expect player.invisible_text(palette) == []
  }

  player.resize((79, 24))
  expect player.invisible_text(palette) == []
}

test "a storm's marks, forecast and briefing can be read in any palette too" {
  palette = each(ColorSupport.ansi16, :ansi256, :true_color)
  var player = after_moves([("01:00", each("6", "68"))], storm: 2)
  expect player.invisible_text(palette) == []
  player.wait_until("05:59")
  player.press("5")
  expect player.invisible_text(palette) == []
  player.press("?")
  expect player.invisible_text(palette) == []
}

test "with no colors, the selected generator still stands out" {
  (keys, title) = each((" ", "Old Mill"), (" aed2", "Gasworks"))
  var player = after_keys(keys)
  plates = player.runs(:no_color).filter(run => run.style.reverse and run.text.size > 1)
  expect plates.map(run => "{run.text.trim()}") == [title]
}

// The news, the dial, the forecast, the throttle, the coach, each cell of the timeline, each tile
// of the map, and each gap between two tiles.
fn parts_of(board: Frame) -> List<Frame> {
  var places: List<(Int, Int, Int, Int)> = [
    (0, 16, 80, 1),
    (0, 17, 80, 2),
    (0, 20, 80, 1),
    (0, 21, 80, 1),
    (0, 22, 80, 1),
  ]
  for column in 2..77 { places.push((column, 1, 1, 1)) }
  for i in 0..15 { places.push((2 + i % 5 * 16, 2 + i / 5 * 5, 12, 4)) }
  for i in 0..12 { places.push((14 + i % 4 * 16, 4 + i / 4 * 5, 4, 1)) }
  for i in 0..10 { places.push((6 + i % 5 * 16, 6 + i / 5 * 5, 4, 1)) }
  rows = board.runs()
  places.map(((left, top, columns, height)) => {
    var part = Frame.new((columns, height))
    for row in 0..height { part.put_row(-left, row, rows[top + row]) }
    part
  })
}

// What's left of a frame when it has no color.
fn uncolored(frame: Frame) -> Text {
  reversed = frame.runs().flat_map(row => row.filter(run => run.style.reverse).map(run => run.text))
  "{frame.text()}{reversed.join("")}"
}

test "whatever looks the same without color looks the same with it" {
  seed = each(0..17)
  var app = App.new(storm: Storm.of(seed - 7))
  var rng = random.new(seed)
  var looks = Map<Text, List<List<tui.Run>>>()
  app.resume()
  while not app.night.is_over() {
    app.obey(:throttle(if rng.below(3) == 0 { :down } else { :up }))
    app.obey(:select(Plant.all[rng.below(4)]))
    app.obey(:close(District.all[rng.below(11)]))
    if app.night.minute % 40 == 0 { app.obey(:call_crew(Strike.all[app.night.minute / 40 % 5])) }
    app.tick()

    for part in parts_of(board_of(app)) {
      expect looks.get_or_insert(uncolored(part), part.runs()) == part.runs()
    }
  }
}
