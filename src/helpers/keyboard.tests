// For tests that press keys and read the screen. A Session runs the view with no terminal.
import extra/term_ui as ui
import extra/tui { Frame }
import ../app { App }
import ../city { District }
import ../hours { time_of_day }
import ../storm { Storm }
import ../view { board_of }
import ./careful_play { follow_route }

pub const up = "\x1b[A"
pub const down = "\x1b[B"
pub const full = up.repeat(20)

pub data Player { app: App, session: ui.Session }

pub fn Player.new(storm: Storm? = none) -> Player {
  Player { app: App.new(storm), session: ui.Session.new((80, 24)) }
}

pub fn Player.frame(edit self) -> Frame {
  @session.render((edit provider) => with ui.View = edit provider { view.show(edit @app) })
}

pub fn Player.screen(edit self) -> Text { @frame().text() }

pub fn Player.press(edit self, keys: Str) {
  @session.send_keys(keys)
  _ = @screen()
}

// The real event loop redraws as soon as the window changes.
pub fn Player.resize(edit self, size: (Int, Int)) {
  @session.resize(size)
  _ = @screen()
}

// Lets the view's own timer run.
pub fn Player.wait(edit self, minutes: Int) {
  for _ in 0..minutes {
    @session.advance(300ms)
    _ = @screen()
  }
}

// Ticks without drawing, which is quicker than `wait`.
pub fn Player.wait_until(edit self, time: Str) {
  while time_of_day(@app.night.minute) != time {
    if @app.phase is not :playing { panic("the clock stopped before {time}") }
    @app.tick()
  }
}

pub fn after_keys(keys: Str, storm: Storm? = none) -> Player {
  var player = Player.new(storm)
  player.press(keys)
  player
}

// Some keys, and the time on the clock when they're pressed.
pub type Move = (Text, Text)

pub fn after_moves(moves: [Move], storm: Storm? = none) -> Player {
  var player = after_keys(" ", storm)
  for (time, keys) in moves {
    player.wait_until(time)
    player.press(keys)
  }

  player
}

// The tests of several subjects begin with one of these three.
pub const overloaded: List<Move> = [("20:00", full), ("20:20", "a"), ("20:25", "e")]

pub const gasworks_started: List<Move> = [
  ("20:00", full),
  ("20:20", "a"),
  ("20:45", "e"),
  ("21:10", "d2"),
]

pub const two_lit: List<Move> = [
  ("20:00", full),
  ("20:20", "a"),
  ("20:45", "b"),
  ("21:00", down.repeat(11)),
]

pub fn row_of(app: App, row: Int) -> Text { board_of(app).text().lines()[row].trim() }

pub fn Player.header(self) -> Text { row_of(@app, 0) }

pub fn Player.message(self) -> Text { row_of(@app, 16) }

pub fn Player.forecast(self) -> Text { row_of(@app, 20).words().list().join(" ") }

pub fn Player.coach(self) -> Text { row_of(@app, 22) }

pub fn Player.key_row(self) -> Text { row_of(@app, 23) }

// The figures under a nameplate on the map, such as "2 Gasworks".
pub fn Player.figures_under(edit self, plate: Str) -> Text {
  rows = @screen().lines().map(row => "{row}")
  row = rows.find_where(each => each.contains(plate)) else panic("it isn't on the map")
  column = rows[row].cut_text(plate).0.char_count()
  cells = rows[row + 1].pad_end(80).char_list()[column..column + 12].map(char => "{char}")
  "{cells.join("").trim()}"
}

// Plays carefully until `time`, lighting these districts in order.
pub fn Player.light_by(edit self, time: Str, route: [District]) {
  while time_of_day(@app.night.minute) != time {
    follow_route(edit @app, route, cue: 500)
    @app.tick()
  }
}
