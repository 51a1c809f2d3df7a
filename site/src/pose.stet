// Where everything that moves is, at one instant. The drawings get all their motion from a Pose,
// and only this file can make one.
import math { pi, tau }
import ./motion { Frame, slosh_per_jolt }
import ./replay { Replay }
import ./tower { Tower }
import ./wind { Tick }

// How long the player watches a tower, in seconds.
pub const watch_seconds = 12.0

const watched_sway = 5.0
const fade_seconds = 1.5

pub type Pose { pub readonly frame: Frame }

pub fn Pose.at_rest() -> Pose {
  claim result.frame.angle == 0.0

  Pose { frame: Frame {} }
}

// A tower rocking at its true speed, with its weight clamped.
pub fn Pose.rocking(tower: Tower, seconds: F64, width: F64 = watched_sway) -> Pose {
  claim result.frame.angle == 0.0

  sway = width * (tau * seconds / tower.seconds()).sin()

  // The mug is shown gently, since nothing spills until the storm.
  Pose { frame: Frame { sway, slosh: sway * slosh_per_jolt / 2.0 } }
}

// The rocking swells and then dies away, so that it ends with the tower upright.
pub fn Pose.watched(tower: Tower, seconds: F64) -> Pose {
  claim result.frame.angle == 0.0

  fade = (min(seconds, watch_seconds - seconds) / fade_seconds).clamp(0.0, 1.0)
  Pose.rocking(tower, seconds, width: watched_sway * (1.0 - (pi * fade).cos()) / 2.0)
}

// The two towers at one tick of their storm.
pub data Pair { bare: Pose, damped: Pose }

pub fn in_storm(replay: Replay, tick: Tick) -> Pair {
  claim identical(result.bare.frame.push, result.damped.frame.push)

  Pair { bare: Pose { frame: replay.bare[tick] }, damped: Pose { frame: replay.damped[tick] } }
}
