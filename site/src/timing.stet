// How a pendulum's length sets its timing. Lengths and times are whole tenths, just as the page
// shows them, so the rules about them are exact.
import math { tau }

const gravity = 9.81

pub const shortest_cable = 7
pub const longest_cable = 150
pub const quickest_period = 20
pub const slowest_period = 69

// A cable's length, in tenths of a meter.
pub type Cable = Int where shortest_cable <= it <= longest_cable

// How long a tower takes to sway there and back, in tenths of a second.
pub type Period = Int where quickest_period <= it <= slowest_period

// Turns tenths into meters or seconds.
pub fn from_tenths(tenths: Int) -> F64 { F64(tenths) / 10.0 }

// The length in meters of a pendulum that swings there and back in this many seconds.
pub fn meters_for(seconds: F64) -> F64 { gravity * seconds * seconds / (tau * tau) }

// The seconds that a pendulum of this length takes to swing there and back.
pub fn seconds_for(meters: F64) -> F64 { tau * (meters / gravity).sqrt() }

// Whether a cable is g·T²/4π², to the nearest 10 cm. It's written out afresh, so that a slip in the
// functions above can't change the rule along with the code.
pub spec fn is_schoolbook_length(cable: Cable, period: Period) -> Bool {
  seconds = F64(period) / 10.0
  (F64(cable) / 10.0 - 9.81 * seconds * seconds / 39.47841760435743).abs() <= 0.05
}

// The cable that swings in time with a tower, to the nearest notch of the winch.
pub fn best_cable(period: Period) -> Cable {
  claim (from_tenths(result) - meters_for(from_tenths(period))).abs() <= 0.0501
  claim is_schoolbook_length(result, period)

  // The factor is g / 4π², in millionths of these units.
  (24_849 * period * period + 500_000) / 1_000_000
}

pub proof fn slower_towers_need_longer_cables(quick: Period, slow: Period) {
  claim if quick < slow { best_cable(quick) < best_cable(slow) }
}

pub fn meters_text(tenths: Int) -> Text { "{from_tenths(tenths).to_fixed(1)} m" }
pub fn seconds_text(seconds: F64) -> Text { "{seconds.to_fixed(1)} s" }
