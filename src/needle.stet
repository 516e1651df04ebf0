// The needle, which settles above the middle when supply is above demand, and below when it's
// short.
//
// It lags behind the balance, as the speed of a heavy flywheel would. That's what lets a player
// bank a surplus, and spend it on a surge.

// Something trips when the needle gets to either end of its dial.
pub const dial_end = 1000
pub const safe_band = 600

// The needle comes to rest at the end of the dial if the imbalance stays at this percentage of the
// running generators' capacity. So a larger grid is steadier.
const imbalance_at_end = 14
const lag_minutes = 14

pub type Needle = Int where -dial_end <= it <= dial_end

// Far more than the city can supply or draw, and small enough that the sums below can't overflow.
pub type Kilowatts = Int where -1_000_000 <= it <= 1_000_000
pub type Zone = low | safe | high

pub fn zone_of(needle: Needle) -> Zone {
  if needle <= -safe_band { :low } else if needle >= safe_band { :high } else { :safe }
}

// Where the needle is a minute later. `surplus` is supply less demand.
pub fn swing(needle: Needle, surplus: Kilowatts, capacity: Kilowatts) -> Needle {
  require capacity > 0

  // Only a shortage takes it to the bottom, and only a surplus to the top.
  claim if result == -dial_end { surplus < 0 }
  claim if result == dial_end { surplus > 0 }

  // It can't stick short of the end while the imbalance is over 15% of the capacity.
  claim if surplus * 100 < -15 * capacity { result < needle or result == -dial_end }
  claim if surplus * 100 > 15 * capacity { result > needle or result == dial_end }

  // A grid that's nearly in balance never trips or blows, and one that's closer stays in the band.
  claim if surplus.abs() * 100 <= 13 * capacity { result.abs() < dial_end }
  claim if surplus.abs() * 100 <= 8 * capacity and zone_of(needle) is :safe {
    zone_of(result) is :safe
  }

  resting_point = surplus * dial_end * 100 / (imbalance_at_end * capacity)
  (needle + (resting_point - needle) / lag_minutes).clamp(-dial_end, dial_end)
}

pub proof fn more_demand_never_lifts_the_needle(
  needle: Needle,
  surplus: Kilowatts,
  smaller: Kilowatts,
  capacity: Kilowatts,
) {
  require capacity > 0 and smaller <= surplus
  claim swing(needle, smaller, capacity) <= swing(needle, surplus, capacity)
}
