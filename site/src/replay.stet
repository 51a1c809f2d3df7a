// The storm that follows a locked answer, run with the pendulum and without it.
import ./game { Answer }
import ./motion { Frame, is_blown_by, ride_out, typical_sway }
import ./timing { Cable }
import ./tower { Tower }
import ./wind { Tick, storm_ticks, ticks_per_swing }

pub type Replay {
  pub readonly answer: Answer,
  pub readonly bare: List<Frame>,
  pub readonly damped: List<Frame>,
}
  // Both runs get the tower's one list of gusts, tick for tick.
  claim is_blown_by(@bare, @answer.tower.gusts) and is_blown_by(@damped, @answer.tower.gusts)

pub fn Replay.new(answer: Answer) -> Replay {
  claim result.answer == answer

  Replay {
    answer,
    bare: ride_out(answer.tower.gusts, none),
    damped: ride_with(answer.tower, answer.cable),
  }
}

fn ride_with(tower: Tower, cable: Cable) -> List<Frame> {
  ride_out(tower.gusts, timing.meters_for(tower.seconds()) / timing.from_tenths(cable))
}

// A storm would take up to a minute and a half, so it's shown this many times faster.
pub fn Replay.speed(self) -> Int {
  claim 2 <= result <= 5

  (@answer.tower.period + 6) / 13
}

// How far the storm has got after it has been shown for this long, or none once it's over.
pub fn Replay.tick_at(self, seconds: F64) -> Tick? {
  swings = seconds * F64(@speed()) / @answer.tower.seconds()
  Tick.of((swings * F64(ticks_per_swing)).to_int_clamped(0, storm_ticks))
}

// The share of the sway that a pendulum took away, which is negative if it made things worse.
fn share_cut(bare: [Frame], damped: [Frame]) -> F64 {
  1.0 - typical_sway(damped) / typical_sway(bare)
}

pub type Points = Int where 0 <= it <= 100

// `cut` and `best_cut` are percentages of the sway, and `points` is one as a share of the other.
pub data Outcome { answer: Answer, cut: Int, best_cut: Int, points: Points }

pub fn Replay.outcome(self) -> Outcome {
  tower = @answer.tower
  cut = share_cut(@bare, @damped)
  best_cut = share_cut(@bare, ride_with(tower, tower.best_cable()))
  Outcome {
    answer: @answer,
    cut: percent(cut),
    best_cut: percent(best_cut),
    points: percent(cut / best_cut).clamp(0, 100),
  }
}

pub fn percent(share: F64) -> Int { (100.0 * share).round().to_int_clamped() }
