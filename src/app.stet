// The state of the interface, and what each of the player's commands does to it.
import ./city { District, Plant }
import ./generator { Nudge }
import ./hours { night_minutes }
import ./news { Message }
import ./night { Night, after_one_tick }
import ./report { Logbook }
import ./stopwatch { Stopwatch }
import ./storm { Storm, Strike, storm_after }

pub type Phase = briefing | playing | paused | morning

pub type Command =
  | close(District)
  | open(District)
  // Gives this generator the throttle keys, and starts it if it's off.
  | select(Plant)
  | throttle(Nudge)
  // Books the crew if this strike is the one forecast, and otherwise sends it.
  | call_crew(Strike)
  | cancel_booking

// The longest that a message stays on the screen.
const message_minutes = 20

// A message on the screen, which goes when the clock gets to `ends_at` if it hasn't gone before.
data Notice { message: Message, ends_at: Int }

pub type App {
  pub readonly night: Night,
  pub readonly phase: Phase = :briefing,
  pub readonly stopwatch: Stopwatch = Stopwatch.new(),
  pub readonly selected: Plant = :old_mill,
  pub readonly log: Logbook = Logbook.new(),
  // The best score of each storm that has been played to the end. The calm night's key is none.
  bests: Map<Storm?, Int>,
  notice: Notice? = none,
}
  claim (@phase is :morning) == @night.is_over()
  claim @night.is_on_schedule()
  // A message is true for as long as it's shown, which is 20 minutes at most.
  claim if @notice is some(notice) { notice.message.is_true_of(@night) }
  claim if @notice is some(notice) { @night.minute < notice.ends_at <= @night.minute + 20 }
  claim every method except [restart, next_storm] { @bests == old @bests }
  // Nothing in the night moves while the clock is stopped.
  claim every pub method except [restart, next_storm] {
    if old @phase is not :playing { @night == old @night }
  }
  claim every method except [restart, next_storm, tick] { @night.is_same_moment_as(old @night) }
  claim every pub method except [restart, next_storm, tick, obey] { @night == old @night }
  // A command or a tick never starts the clock, and only dawn stops it.
  claim every pub method except [restart, next_storm, resume, pause, show_briefing] {
    @phase == old @phase or @phase is :morning
  }

pub fn App.new(storm: Storm? = none) -> App {
  claim result.night.storm == storm and result.bests.is_empty()

  App { night: Night.new(storm), bests: Map() }
}

pub fn App.resume(edit self) {
  if @phase is :briefing | :paused { @phase = :playing }
}

pub fn App.pause(edit self) {
  claim @phase is not :playing

  if @phase is :playing { @phase = :paused }
}

pub fn App.show_briefing(edit self) {
  claim @phase is not :playing

  if @phase is :playing | :paused { @phase = :briefing }
}

// `now` is how long the program has been running.
pub fn App.keep_time(edit self, now: Duration) { @stopwatch.follow(@phase is :playing, now) }

// The highest score of the earlier nights in this storm that were played to the end.
pub fn App.best(self) -> Int? { @bests.get(@night.storm) }

// The night is a fresh one, and the last counts toward its own storm's best score and no other's.
spec fn App.is_fresh_after(self, before: App) -> Bool {
  @night.minute == 0
    and @night.score == 0
    and @night.grid.lit.is_empty()
    and @night.grid.fallen.is_empty()
    and @night.booking is none
    and every storm: Storm? {
      best = before.bests.get(storm)

      // A night that was abandoned doesn't count, however well it was going.
      if storm == before.night.storm and before.night.minute == night_minutes {
        @bests.get(storm) is some(score) and score == max(best else 0, before.night.score)
      } else {
        @bests.get(storm) == best
      }
    }
}

pub fn App.restart(edit self) {
  claim never panics
  claim @is_fresh_after(old self) and @night.storm == (old @night).storm

  self = App { night: Night.new(@night.storm), phase: :playing, bests: @bests_with_tonight() }
}

pub fn App.next_storm(edit self) {
  claim never panics
  claim @is_fresh_after(old self) and @phase is :briefing

  // The order is the calm night, storms 1 to 9, and the calm night again.
  claim match (old @night).storm {
    none => @night.storm == 1
    some(9) => @night.storm is none
    some(before) => @night.storm is some(storm) and storm == before + 1
  }

  self = App { night: Night.new(storm_after(@night.storm)), bests: @bests_with_tonight() }
}

fn App.bests_with_tonight(self) -> Map<Storm?, Int> {
  var bests = copy @bests
  if @phase is :morning { bests[@night.storm] = max(@best() else 0, @night.score) }
  bests
}

// Commands only count while the clock runs, so the night can't be played standing still.
pub fn App.obey(edit self, command: Command) {
  claim never panics
  claim terminates
  claim command is :open(_) or @night.keeps_the_lights_of(old @night)

  // Each command is carried out, on the switch or the generator that it's meant for.
  claim if old @phase is :playing {
    match command {
      :close(district) => @night.is_after_closing(old @night, district)
      :open(district) if (old @night).grid.lit.has(district) =>
        @night.is_after_opening(old @night, district)
      :open(_) => @night == old @night
      :select(plant) => @night.is_after_starting(old @night, plant)
        and @selected == if @night.generator(plant).state is :off { old @selected } else { plant }
      :throttle(nudge) => @night.is_after_nudging(old @night, old @selected, nudge)
      :call_crew(strike) if (old @night).forecast_line(strike) is some(line) =>
        @night.is_after_booking(old @night, line)
      :call_crew(strike) => @night.is_after_sending(old @night, strike)
      :cancel_booking => @night.is_after_booking(old @night, none)
    }
  }

  // A command that can't be carried out says why. Any other leaves a message that's still true.
  claim if old @phase is :playing {
    match command {
      :close(district) if not @night.grid.lit.has(district) =>
        @night.switch_refusal(district) is some(refusal) and @has_just_said(:refusal(refusal))
      :open(district) if not (old @night).grid.lit.has(district) =>
        @has_just_said(:already_dark(district))
      :select(plant) if @night.generator(plant).state is :off =>
        @has_just_said(:refusal(:cut_off(plant)))
      :call_crew(strike) if @night.line_needing_crew(strike) is some(line) => match @night.mend {
        some(mend) => @has_just_said(:refusal(:crew_busy(mend.done_at)))
        none => @has_just_said(:refusal(:both_ends_live(line)))
      }
      else => @keeps_true_message_of(old self)
    }
  }

  if @phase is not :playing { return }

  @carry_out(command) catch refusal { @announce(:refusal(refusal)) }
}

spec fn App.has_just_said(self, message: Message) -> Bool {
  @notice is some(notice) and notice.message == message and notice.ends_at == @night.minute + 20
}

// The message is the one from before, with no more time to run, unless that has run out of time or
// stopped being true.
spec fn App.keeps_true_message_of(self, before: App) -> Bool {
  if before.notice is some(notice)
      and @night.minute < notice.ends_at
      and notice.message.is_true_of(@night) {
    @notice == notice
  } else {
    @notice is none
  }
}

fn App.carry_out(edit self, command: Command) {
  match command {
    :close(district) => @night.close_switch(district)
    :open(district) if @night.grid.is_lit(district) => @night.open_switch(district)
    :open(district) => @announce(:already_dark(district))
    :select(plant) => {
      @night.start_generator(plant)
      @selected = plant
    }
    :throttle(nudge) => @night.nudge_throttle(@selected, nudge)
    :call_crew(strike) if @night.forecast_line(strike) is not none => @night.book_crew(strike)
    :call_crew(strike) => @night.send_crew(strike)
    :cancel_booking => @night.cancel_booking()
  }

  @notice = if_still_current(@notice, @night)
  @leave_stopped_generator()
}

pub fn App.tick(edit self) {
  claim never panics
  claim terminates
  claim if old @phase is :playing { @night == after_one_tick(old @night) }

  // Unless there's news of this minute, a message stays while it's true and has time to run.
  claim if old @phase is :playing {
    @notice?.message is some(:event(event)) and @has_just_said(:event(event))
      or @keeps_true_message_of(old self)
  }

  if @phase is not :playing { return }

  @stopwatch = Stopwatch.new()
  events = @night.tick()
  @log.record(@night, events)
  if @night.is_over() { @phase = :morning }
  @notice = if_still_current(@notice, @night)
  if events.last() is some(event) { @announce(:event(event)) }
  @leave_stopped_generator()
}

pub fn App.message(self) -> Message? { @notice?.message }

fn App.announce(edit self, latest: Message) {
  proved require latest.is_true_of(@night)

  @notice = Notice { message: latest, ends_at: @night.minute + message_minutes }
}

// A message is dropped and not just hidden, so that it can't come back if it's true again later.
fn if_still_current(notice: Notice?, night: Night) -> Notice? {
  Notice { message, ends_at } = try notice
  if night.minute < ends_at and message.is_true_of(night) { notice } else { none }
}

// In a collapse, the throttle keys should go on working.
fn App.leave_stopped_generator(edit self) {
  if @night.generator(@selected).state is :off { @selected = :old_mill }
}
