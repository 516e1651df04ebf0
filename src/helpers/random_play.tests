// Nights of random keys, for tests that check something at every step. A seed repeats its night.
import random
import ../app { App, Command }
import ../city { District, Plant }
import ../night { Night }
import ../storm { Storm, Strike }

// Where a minute of erratic play has got to.
pub type Stage = before_keys | after_key(Command) | before_tick

// Calls `check` at each stage of each minute, and returns the game as it is at dawn.
pub fn play_erratic_night(storm: Storm?, seed: Int, check: fn(App, Stage)) -> App {
  var app = App.new(storm), rng = random.new(seed)
  app.resume()
  while not app.night.is_over() {
    check(app, :before_keys)
    for command in erratic_commands(app.night, edit rng) {
      app.obey(command)
      check(app, :after_key(command))
    }

    check(app, :before_tick)
    app.tick()
  }

  app
}

// A minute's keys from an erratic player, who knows just enough to get several generators running.
fn erratic_commands(night: Night, edit rng: random.Rng) -> List<Command> {
  var commands = List<Command>()
  if rng.below(5) == 0 { commands.push(:select(Plant.all[rng.below(4)])) }
  if rng.below(60) == 0 { commands.push(:open(District.all[rng.below(11)])) }
  if rng.below(if night.needle > 400 { 2 } else { 12 }) == 0 {
    commands.push(:close(District.all[rng.below(11)]))
  }

  if night.storm is not none and rng.below(8) == 0 {
    commands.push(:call_crew(Strike.all[rng.below(5)]))
  }

  if night.storm is not none and rng.below(100) == 0 { commands.push(:cancel_booking) }

  if rng.below(5) == 0 {
    is_down = rng.below(if night.needle > 600 { 2 } else { 8 }) == 0
    commands.grow_by(rng.below(25), :throttle(if is_down { :down } else { :up }))
  }

  commands
}

// Lights much of the city on either side of each strike, faster than it can trip, so that lines
// fall out of lit loops. It calls `check` after each of those keys and ticks.
pub fn play_hasty_nights(check: fn(App)) {
  for seed in 0..90 {
    var app = App.new(Storm(seed % 9 + 1)), rng = random.new(seed)
    app.resume()
    for strike in Strike.all {
      while app.night.minute < strike.minute - 1 { app.tick() }
      for _ in 0..2 {
        for _ in 0..60 {
          app.obey(hasty_command(edit rng))
          check(app)
        }

        app.tick()
        check(app)
      }
    }
  }
}

fn hasty_command(edit rng: random.Rng) -> Command {
  match rng.below(40) {
    0 => :open(District.all[rng.below(11)])
    1 => :cancel_booking
    2..=5 => :select(Plant.all[rng.below(4)])
    6..=11 => :call_crew(Strike.all[rng.below(5)])
    else => :close(District.all[rng.below(11)])
  }
}
