import ./helpers/keyboard { after_moves, gasworks_started, two_lit }
import ./helpers/nights { close_switches, night_with, run_for, set_throttle }

test "a switch that's closed on an idle mill trips, and can't be closed for 30 minutes" {
  var night = night_with([:alder_quay])
  expect run_for(edit night, 8).is_empty()
  expect night.tick() == [:tripped(:alder_quay, 0)]
  expect night.grid.lit.is_empty() and night.score == 8 * 400

  _ = run_for(edit night, 29)
  expect night.close_switch(:alder_quay) fails :resetting(:alder_quay)
  _ = night.tick()
  expect night.close_switch(:alder_quay) succeeds
}

test "the same switch holds if the mill is given a head start" {
  var night = Night.new()
  set_throttle(edit night, :old_mill, 20)
  expect run_for(edit night, 15).is_empty()
  night.close_switch(:alder_quay)
  expect run_for(edit night, 400).is_empty()
  expect night.score == 400 * 400
}

test "the same head start isn't enough for the surge of a district that was dark for longer" {
  var night = Night.new()
  _ = run_for(edit night, 400)
  set_throttle(edit night, :old_mill, 20)
  expect run_for(edit night, 15).is_empty()
  night.close_switch(:alder_quay)
  expect night.demand() == 400 + 1064
  expect run_for(edit night, 15) == [:tripped(:alder_quay, 0)]
}

test "districts trip one at a time, in the opposite order to how they were connected" {
  var night = night_with([:alder_quay, :eelmarket, :bellfoot, :dyers_row])
  expect run_for(edit night, 20) == [
    :tripped(:dyers_row, 0),
    :tripped(:bellfoot, 0),
    :tripped(:eelmarket, 0),
    :tripped(:alder_quay, 0),
  ]
}

test "closing a closed switch doesn't make its district the newest" {
  var night = night_with([:alder_quay, :bellfoot, :eelmarket, :bellfoot])
  expect run_for(edit night, 20).first() == :tripped(:eelmarket, 0)
}

test "a trip takes down older districts that were living on the newest" {
  var night = night_with([:alder_quay, :bellfoot, :foxglove, :juniper, :eelmarket, :inkwell])
  night.open_switch(:bellfoot)
  expect night.tick() == [:tripped(:inkwell, 2)]
  expect night.grid.lit == [:alder_quay, :eelmarket]
  expect night.minutes_to_reset(:inkwell) == 30 and night.minutes_to_reset(:juniper) == 0
}

test "a switch that the player opened has no wait, and nor has one that it fed" {
  var night = night_with([:alder_quay, :bellfoot])
  night.open_switch(:alder_quay)
  expect night.close_switch(:alder_quay) succeeds
  expect night.close_switch(:bellfoot) succeeds
}

test "a switch with no power at it is refused" {
  var night = night_with([:alder_quay])
  expect night.close_switch(:cockle_bay) fails :no_power(:cockle_bay)
}

test "a generator starts only once power reaches it, and stops when that goes" {
  var night = night_with([:alder_quay, :eelmarket])
  expect night.start_generator(:gasworks) fails :cut_off(:gasworks)
  night.close_switch(:dyers_row)
  night.start_generator(:gasworks)
  expect night.generator(:gasworks).state == :warming(20)
  expect night.demand() == 2 * (400 + 450 + 500) + 200

  night.open_switch(:eelmarket)
  expect night.generator(:gasworks).state == :off and night.grid.lit == [:alder_quay]
}

test "a full throttle with nothing to feed blows the valve" {
  var night = Night.new()
  set_throttle(edit night, :old_mill, 100)
  expect run_for(edit night, 26) == [:valve_blown(:old_mill)]
  expect night.needle == 0 and night.supply() == 312 and night.generator(:old_mill).throttle == 10
}

// Runs just the generators, so that nothing trips on the way.
fn night_with_gasworks_at(percent: Int) -> Night {
  var night = night_with([:alder_quay, :eelmarket, :dyers_row])
  night.start_generator(:gasworks)
  set_throttle(edit night, :old_mill, 25)
  set_throttle(edit night, :gasworks, percent)
  for _ in 0..100 { _ = night.run_generators() }
  night
}

test "the valve that blows is on the generator that gives the most" {
  var night = night_with_gasworks_at(100)
  expect run_for(edit night, 30).first() == :valve_blown(:gasworks)
  expect night.generator(:old_mill).output == 600
}

test "a trip stops the generator behind the district that tripped" {
  var night = night_with_gasworks_at(10)
  expect run_for(edit night, 30).first() == :tripped(:dyers_row, 0)
  expect night.generator(:gasworks) == Generator.new(:gasworks)
}

test "a generator that power still reaches runs on through an opening" {
  var night = night_with_gasworks_at(10)
  before = copy night.generators
  night.close_switch(:bellfoot)
  night.open_switch(:bellfoot)
  expect night.generators == before and night.generator(:gasworks).output == 300
}

test "a generator that power still reaches runs on, or goes on warming up, through a trip" {
  var night = night_with_gasworks_at(10)
  before = night.generator(:gasworks)
  close_switches(edit night, [:bellfoot, :cockle_bay, :foxglove])
  night.start_generator(:tide_race)
  expect run_for(edit night, 2) == [:tripped(:foxglove, 0)]
  expect night.generator(:gasworks) == before and night.generator(:tide_race).state == :warming(33)
}

test "a night of doing nothing ends at dawn, with no points" {
  var night = Night.new()
  expect run_for(edit night, 599).is_empty() and not night.is_over()
  _ = night.tick()
  expect night.is_over() and night.score == 0
}

// The lines that each storm brings down, as the keys of their ends. They're written out again here,
// so that the tests share nothing with storm.stet.
const strikes = [
  "bf ei gh jk bc",
  "gk bf gh bc fj",
  "ab bf ei gh jk",
  "ei ae gh cg jk",
  "de fg gh ij ab",
  "gh bc fj ae fg",
  "ij bc ei gk ae",
  "fg gk ab bf ei",
  "gk ij jk ab ae",
]

// The line that falls in this storm's strike, counting from 0.
fn struck_line(storm: Storm, strike: Int) -> Text { strikes[storm - 1][strike * 3..strike * 3 + 2] }

fn keys_of(line: Line) -> Text { "{line.from.key}{line.to.key}" }

test "each storm brings down its five lines, at 22:00 and every 90 minutes after" {
  storm = each(1..=9)
  var night = Night.new(storm)
  for strike in 0..5 {
    expect run_for(edit night, if strike == 0 { 119 } else { 89 }).is_empty()
    expect night.tick() is [:fell(line, 0)] and keys_of(line) == struck_line(storm, strike)
  }

  expect run_for(edit night, 120).is_empty() and night.grid.fallen.size == 5
}

// It's 21:59, and these districts have only just been lit.
fn night_before_strike(storm: Storm, districts: [District]) -> Night {
  var night = Night.new(storm)
  _ = run_for(edit night, 119)
  close_switches(edit night, districts)
  night
}

test "districts that a strike leaves with no path earn nothing, and their generators stop" {
  var night = night_before_strike(3, [:alder_quay, :bellfoot, :cockle_bay])
  night.start_generator(:tide_race)
  expect night.tick() == [:fell(:a_b, 2)]
  expect night.score == 400 and night.generator(:tide_race).state == :off
  expect District.all.all(district => night.minutes_to_reset(district) == 0)
  expect night.close_switch(:bellfoot) fails :line_down(:bellfoot)
  expect night.close_switch(:cockle_bay) fails :no_power(:cockle_bay)
}

test "a strike darkens a district that has no other path, and leaves power to spare" {
  var player = after_moves(two_lit, storm: 3)
  player.wait_until("21:59")
  expect player.header().ends_with("score 80,300")
  player.wait_until("22:00")
  expect player.header().ends_with("score 80,700") and player.app.night.grid.lit == [:alder_quay]
  expect player.message() == "The line a–b fell, and 1 district went dark!"
  player.press("b")
  expect player.message() == "The line to Bellfoot is down."
  player.wait_until("22:08")
  expect player.message() == "Overspeed! Old Mill blew its valve, and lost half its output."
  expect player.app.night.grid.lit == [:alder_quay] and not player.screen().contains("wait")
}

test "a strike stops a generator that it cuts off, and gives no switch a wait" {
  var player = after_moves(gasworks_started + [("21:20", "1{keyboard.down.repeat(7)}")], storm: 5)
  player.wait_until("21:59")
  expect player.app.night.generator(:gasworks).state == :running
  expect player.header().ends_with("score 97,400")
  player.press(each("", "2"))
  player.wait_until("22:00")
  expect player.app.night.generator(:gasworks).state == :off and player.app.selected == :old_mill
  expect not player.app.night.grid.is_lit(:dyers_row) and not player.screen().contains("wait")
  expect player.header().ends_with("score 98,250")
}

test "a trip in the minute of a strike comes first, and can take away the other path" {
  var night = night_before_strike(1, [:alder_quay, :bellfoot, :foxglove, :cockle_bay, :glasshill])
  night.needle = -999
  expect night.tick() == [:tripped(:glasshill, 0), :fell(:b_f, 1)]
  expect night.grid.lit == [:alder_quay, :bellfoot, :cockle_bay]
  expect night.minutes_to_reset(:glasshill) == 30 and night.minutes_to_reset(:foxglove) == 0
}

test "a switch behind a fallen line is told so, even while it's resetting" {
  var night = night_before_strike(3, [:alder_quay, :bellfoot])
  night.needle = -999
  expect night.tick() == [:tripped(:bellfoot, 0), :fell(:a_b, 0)]
  expect night.close_switch(:bellfoot) fails :line_down(:bellfoot)
}

test "a minute's events end with a strike, after a trip, a mend and a generator that's ready" {
  var night = Night.new(1)
  _ = run_for(edit night, 190)
  night.send_crew(:first)
  _ = run_for(edit night, 19)
  close_switches(edit night, [:alder_quay, :eelmarket, :dyers_row, :bellfoot])

  night.start_generator(:gasworks)
  for _ in 0..19 { _ = night.run_generators() }
  night.needle = -999
  expect night.tick()
    == [:warmed_up(:gasworks), :mended(:b_f), :tripped(:bellfoot, 0), :fell(:e_i, 0)]
}

type Step =
  | close(District)
  | open(District)
  | start(Plant)
  | throttle(Plant, Notch)
  | send_crew(Strike)
  | book_crew(Strike)
  | cancel_booking
  | wait(Pause)

type Notch = Int where 0 <= it <= 20
type Pause = Int where 1 <= it <= 40

// The lines of the map in city.stet, copied by eye, so that this shares nothing with the grid.
const lines = ["ab", "bc", "ae", "bf", "cg", "de", "fg", "gh", "ei", "fj", "gk", "ij", "jk"]

test "the city has just the lines on its map" {
  for a in District.all {
    for b in District.all {
      is_drawn = lines.has("{a.key}{b.key}") or lines.has("{b.key}{a.key}")
      expect Line.all.any(line => line.joins(a, b)) == is_drawn
    }
  }

  expect Line.all.all(line => line.name == "{line.from.key}_{line.to.key}")
}

// Which of these closed switches the mill's power gets to, in the order given.
fn powered(closed: [District], down: [Text]) -> List<District> {
  var reached = closed.filter(district => district.key == 'a')
  for _ in closed {
    reached = closed.filter(to => {
      reached.has(to) or reached.any(from => lines.any(line => {
        not down.has(line) and (line == "{from.key}{to.key}" or line == "{to.key}{from.key}")
      }))
    })
  }

  reached
}

fn has_both_ends(closed: [District], line: Str) -> Bool {
  line.char_list().all(key => closed.any(district => district.key == key))
}

const strike_minutes = [120, 210, 300, 390, 480]

// The crew of the plain lists.
type Crew { line: Text? = none, work_left: Int = 0, booked: Text? = none }

// Returns whether it could go.
fn Crew.go(edit self, line: Text, closed: [District], down: [Text]) -> Bool {
  if @line is not none or not down.has(line) or has_both_ends(closed, line) { return false }
  @line = line
  @work_left = 20
  true
}

fn Crew.follow_booking(edit self, closed: [District], down: [Text]) {
  if @booked is some(line) and @go(line, closed, down) { @booked = none }
}

// Plays the steps from the minute `start`, on a night and on plain lists of switches and lines.
fn compare_with_lists(storm: Storm?, start: Int, head_start: Size, steps: [Step]) {
  // Random switches are mostly refused, so begin with part of the city connected.
  order: List<District> = [
    :alder_quay,
    :bellfoot,
    :foxglove,
    :juniper,
    :eelmarket,
    :inkwell,
    :dyers_row,
    :cockle_bay,
    :glasshill,
    :kiln_end,
    :highspire,
  ]
  opening: List<Step> = List.filled(start, Step.wait(1))
    + order.first_items(head_start % 12).map(district => Step.close(district))
  var closed = List<District>(), waits = List.filled(District.all.size, 0), score = 0
  var down = List<Text>(), crew = Crew {}
  var night = Night.new(storm)
  for step in opening + steps {
    match step {
      :close(district) => if not closed.has(district) {
        is_unsafe = crew.line is some(line) and has_both_ends(closed + [district], line)
        if waits[Int(district)] == 0 and not is_unsafe {
          closed = powered(closed + [district], down)
        }

        night.close_switch(district) catch _ {}
      }
      :open(district) => {
        closed = powered(closed.filter(each => each != district), down)
        night.open_switch(district)
      }
      :start(plant) => night.start_generator(plant) catch _ {}
      :throttle(plant, notch) => if night.generator(plant).state is not :off {
        set_throttle(edit night, plant, notch * 5)
      }
      :send_crew(strike) => {
        line = storm.map(number => struck_line(number, Int(strike))) else "none"
        _ = crew.go(line, closed, down)
        night.send_crew(strike) catch _ {}
      }
      :book_crew(strike) => {
        is_next = strike_minutes.count(minute => minute <= night.minute) == Int(strike)
        if is_next and storm is some(number) { crew.booked = struck_line(number, Int(strike)) }
        night.book_crew(strike)
      }
      :cancel_booking => {
        crew.booked = none
        night.cancel_booking()
      }
      :wait(minutes) => for _ in 0..min(minutes, night_minutes - night.minute) {
        _ = night.tick()
        waits = waits.map(wait => max(wait - 1, 0))
        if night.needle == -1000 {
          newest = closed.pop() else panic("the needle fell on a dark city")
          waits[Int(newest)] = 30
          closed = powered(closed, down)
        }

        if storm is some(number) and strike_minutes.find(night.minute) is some(strike) {
          down.push(struck_line(number, strike))
          closed = powered(closed, down)
        }

        crew.work_left -= 1
        if crew.work_left == 0 and crew.line.take() is some(mended) {
          down.retain(line => line != mended)
        }

        crew.follow_booking(closed, down)
        score += closed.sum(district => district.households)
      }
    }

    crew.follow_booking(closed, down)
    expect night.grid.lit == closed and night.score == score
    expect District.all.map(district => night.minutes_to_reset(district)) == waits
    expect night.grid.fallen.map(line => keys_of(line)) == down
    expect night.mend.map(mend => keys_of(mend.line)) == crew.line
    expect night.booking.map(line => keys_of(line)) == crew.booked
  }
}

test "the lights, the waits and the score agree with a plain list of switches" (
  head_start: Size,
  steps: List<Step>,
) {
  compare_with_lists(storm: none, start: 0, head_start, steps)
}

// Districts that are lit with no power behind them soon trip, so begin just before a strike.
test "in a storm, the fallen lines and the crew agree with plain lists too" (
  storm: Storm,
  strike: Strike,
  head_start: Size,
  steps: List<Step>,
) {
  compare_with_lists(storm, start: strike.minute - 1, head_start, steps)
}

// One minute passes first, so that the steps meet a booked line that has only just fallen.
test "a crew that's booked for the coming strike agrees with plain lists too" (
  storm: Storm,
  strike: Strike,
  head_start: Size,
  steps: List<Step>,
) {
  booking: List<Step> = [:book_crew(strike), :wait(1)]
  compare_with_lists(storm, start: strike.minute - 1, head_start, booking + steps)
}
