// How the screen is laid out, and what each key does.
import extra/term_ui as ui
import extra/tui { Frame, Style }
import ./advice
import ./app { App }
import ./briefing
import ./city { District, Plant, total_households }
import ./desk
import ./drawing { put_before, put_centered }
import ./hours { night_minutes, time_of_day }
import ./map
import ./news { News, Tone }
import ./night { Night }
import ./palette
import ./report
import ./stopwatch { Stopwatch, minute_length }
import ./storm { Storm, Strike }

const board_columns = 80
const board_rows = 24

// This runs again after every key or timer, so change the state only inside a handler, such as
// `if ui.is_pressed(…)` or `if ui.every(…)`, or in a way that's harmless to repeat.
pub fn show(edit app: App) {
  sky = palette.sky(night_minutes - app.night.minute)
  ui.column(height: :fill, style: Style { background: sky }, () => {
    ui.with_size((columns, rows) => {
      if columns >= board_columns and rows >= board_rows {
        show_game(edit app)
      } else {
        ask_for_room(edit app, columns, rows)
      }

      app.keep_time(ui.elapsed())
    })
  })
}

fn show_game(edit app: App) {
  ui.canvas((edit frame) => {
    var board = Frame.new((board_columns, board_rows))
    draw_board(edit board, app)
    left = max(frame.columns - board_columns, 0) / 2
    frame.put_frame(left, max(frame.rows - board_rows, 0) / 2, board)
  })

  if ui.is_pressed(:char('?')) { app.show_briefing() }
  if app.phase is :playing { handle_play(edit app) } else { handle_break(edit app) }
}

// The night mustn't run on while it can't be seen, or start again before the player is ready.
fn ask_for_room(edit app: App, columns: Size, rows: Size) {
  app.pause()
  needs = "This game needs {board_columns} columns and {board_rows} rows"
  ui.text(
    "{needs}, and has {columns} by {rows}. Enlarge the window, or press q.",
    style: palette.plain,
  )
  if ui.is_pressed(:char('q')) { ui.quit() }
}

fn handle_play(edit app: App) {
  for district in District.all {
    if ui.is_pressed(:char(district.key)) { app.obey(:close(district)) }
    if ui.is_pressed(:char(district.key.upper_ascii())) { app.obey(:open(district)) }
  }

  for plant in Plant.all {
    if ui.is_pressed(:char(plant.key)) { app.obey(:select(plant)) }
  }

  for strike in Strike.all {
    if ui.is_pressed(:char(strike.key)) { app.obey(:call_crew(strike)) }
  }

  if ui.is_pressed(:char('0')) { app.obey(:cancel_booking) }

  if ui.is_pressed(:up) or ui.is_pressed(:right) { app.obey(:throttle(:up)) }
  if ui.is_pressed(:down) or ui.is_pressed(:left) { app.obey(:throttle(:down)) }

  // The q key is next to a, so one slip of a finger only pauses.
  if ui.is_pressed(:char(' ')) or ui.is_pressed(:char('q')) { app.pause() }
  if is_minute_up(app.stopwatch) { app.tick() }
}

// The steady beat starts afresh after a pause, so a minute that was interrupted is finished first.
fn is_minute_up(watch: Stopwatch) -> Bool {
  if watch.left < minute_length { return ui.after("rest of the minute", watch.left) }
  ui.every("minute", minute_length)
}

fn handle_break(edit app: App) {
  if ui.is_pressed(:char(' ')) { app.resume() }
  if ui.is_pressed(:char('r')) { app.restart() }
  if ui.is_pressed(:char('s')) { app.next_storm() }
  if ui.is_pressed(:char('q')) { ui.quit() }
}

table style_of(tone: Tone) -> Style {
  :calm    => palette.plain
  :good    => palette.good
  :warning => palette.warning
  :bad     => palette.bad
}

table key_help(phase: app.Phase, storm: Storm?) -> Str {
  :briefing | _       => "Space play   r start again   s next storm   q quit"
  :playing  | none    => "↑↓ throttle   1-4 generator   a-k close switch   A-K open it   Space pause"
  :playing  | some(_) => "↑↓ throttle   1-4 generator   5-9 crew   a-k close   A-K open   Space pause"
  :paused   | _       => "Space go on   ? how to play   r start again   s next storm   q quit"
  :morning  | _       => "r another night   s next storm   q quit"
}

fn draw_board(edit board: Frame, app: App) {
  proved require board.columns == board_columns
  claim never panics

  draw_header(edit board, app.night)
  report.draw_timeline(edit board, 1, app.log)
  map.draw(edit board, app.night, app.selected)
  put_centered(edit board, 23, key_help(app.phase, app.night.storm), palette.muted)
  match app.phase {
    :briefing => {
      draw_desk(edit board, app)
      briefing.draw(edit board, is_storm: app.night.storm is not none)
    }
    :playing => {
      draw_desk(edit board, app)
      put_news(edit board, 22, advice.for_player(app.night, app.selected))
    }
    :paused => {
      draw_desk(edit board, app)
      put_centered(edit board, 22, "PAUSED", palette.bright)
    }
    :morning => report.draw_morning(edit board, 17, app.night, app.log, app.best())
  }
}

fn draw_desk(edit board: Frame, app: App) {
  if app.message() is some(latest) { put_news(edit board, 16, news.of_message(latest, app.night)) }
  desk.draw_dial(edit board, 17, app.night)
  desk.draw_forecast(edit board, 20, app.night)
  desk.draw_crew(edit board, 20, app.night)
  desk.draw_throttle(edit board, 21, app.night.generator(app.selected))
}

fn put_news(edit board: Frame, row: Int, news: News) {
  put_centered(edit board, row, news.text, style_of(news.tone))
}

fn draw_header(edit board: Frame, night: Night) {
  board.put(2, 0, "TALLOWMERE", palette.muted)
  board.put(14, 0, time_of_day(night.minute), palette.bright)
  homes = "{night.lit_households().with_commas()} of {total_households.with_commas()} homes lit"
  if night.storm is some(storm) {
    board.put(21, 0, "Storm {storm}", palette.warning)
    put_before(edit board, 58, 0, homes, palette.lamplight)
  } else {
    put_centered(edit board, 0, homes, palette.lamplight)
  }

  score = "score {night.score.with_commas()}"
  put_before(edit board, board_columns - 2, 0, score, palette.bright)
}
