// What a district draws from the grid, in kilowatts.
//
// A home usually draws 1 kW. While it's dark its rooms cool and its fridge warms, so everything
// switches on together when the power comes back. That's the surge, and it fades as the home
// catches up.
import ./city { District }
import ./hours { Minute, night_minutes }

// These are in watts for each home.
const usual_draw = 1000
const smallest_surge = 1000
const surge_per_dark_minute = 4

// The city wakes up this many minutes into the night, and draws more with each minute after it.
pub const morning_rush = 480

pub type Load { pub readonly district: District, surge_per_home: Int = smallest_surge }
  claim @is_possible_at(night_minutes)

// No surge is larger than that of a district which has been dark from the start.
pub spec fn Load.is_possible_at(self, minute: Int) -> Bool {
  0 <= @surge_per_home <= smallest_surge + minute * surge_per_dark_minute
}

pub fn Load.new(district: District) -> Load { Load { district } }

// What it draws on top of its usual load, or would if it were lit now.
pub fn Load.surge(self) -> Int { @district.households * @surge_per_home / 1000 }

// A home draws 1 kW until 04:00, and that climbs steadily to 1.3 kW at 06:00.
pub spec fn usual_load(district: District, minute: Int) -> Int {
  watts = if minute <= 480 { 1000 } else { 1000 + 300 * (minute - 480) / 120 }
  district.households * watts / 1000
}

pub fn Load.draw(self, minute: Minute) -> Int {
  claim result == usual_load(@district, minute) + @surge()

  // By 06:00 each home draws 300 W more.
  rush = max(minute - morning_rush, 0) * 5 / 2
  @district.households * (usual_draw + rush) / 1000 + @surge()
}

// Light takes about 5% off a surge, and the dark leaves one of over 1 kW a home.
pub spec fn Load.is_a_minute_after(self, before: Load, is_lit: Bool) -> Bool {
  if is_lit {
    @surge() <= before.surge() and @surge_per_home == before.surge_per_home * 95 / 100
  } else {
    @surge() > before.surge() and @surge() > @district.households
  }
}

// Only time changes a surge, so flicking a switch between two ticks does nothing to it.
pub fn Load.tick(edit self, is_lit: Bool) {
  proved require @is_possible_at(night_minutes - 1)
  claim @is_a_minute_after(old self, is_lit)

  @surge_per_home = if is_lit {
    @surge_per_home * 19 / 20
  } else {
    max(@surge_per_home, smallest_surge) + surge_per_dark_minute
  }
}
