// Where everything that moves is, at one instant. The drawings get all their motion from a Pose,
// and only this file can make one.
import math { pi, tau }
import ./game { Answer }
import ./motion { Frame, slosh_per_jolt, typical_sway }
import ./replay { Replay }
import ./timing { Cable }
import ./tower { Tower }
import ./wind { Tick }

// How long the player watches a tower, in seconds.
pub const watch_seconds = 12.0

const watched_sway = 5.0
const fade_seconds = 1.5

// `released_by` is the locked answer that let the weight go.
pub type Pose { pub readonly frame: Frame, released_by: Answer? = none }
  // Every function that makes a Pose has to keep this, even one that's added later.
  claim @frame.angle == 0.0 or @released_by is not none

pub fn Pose.at_rest() -> Pose {
  claim result.frame.angle == 0.0

  Pose { frame: Frame {} }
}

// A tower rocking at its true speed, with its weight clamped.
pub fn Pose.rocking(tower: Tower, seconds: F64, width: F64 = watched_sway) -> Pose {
  claim result.frame.angle == 0.0

  Pose { frame: Frame { sway: width * (tau * seconds / tower.seconds()).sin() } }
}

// The rocking swells and then dies away, so that it ends with the tower upright.
pub fn Pose.watched(tower: Tower, seconds: F64) -> Pose {
  claim result.frame.angle == 0.0

  fade = (min(seconds, watch_seconds - seconds) / fade_seconds).clamp(0.0, 1.0)
  Pose.rocking(tower, seconds, width: watched_sway * (1.0 - (pi * fade).cos()) / 2.0)
}

// The two towers at one tick of their storm.
pub data Pair { bare: Pose, damped: Pose }

pub fn in_storm(replay: Replay, tick: Tick) -> Pair {
  claim identical(result.bare.frame.push, result.damped.frame.push)
  claim identical(result.bare.frame, replay.bare[tick])
  claim identical(result.damped.frame, replay.damped[tick])

  Pair {
    bare: Pose { frame: replay.bare[tick], released_by: replay.answer },
    damped: Pose { frame: replay.damped[tick], released_by: replay.answer },
  }
}

// After the storm, everything is let go together and keeps its own true time, so that the player
// can see whether their pendulum stays in step. Each tower sways as widely as it typically did.
pub fn afterward(replay: Replay, seconds: F64) -> Pair {
  answer = replay.answer
  beat = released(answer.tower.seconds(), seconds)
  Pair {
    bare: settled(answer, replay.bare, beat),
    damped: settled(answer, replay.damped, beat, angle: free_angle(answer.cable, seconds)),
  }
}

// The best pendulum, let go beside the player's.
pub fn Pose.of_best(answer: Answer, seconds: F64) -> Pose {
  Pose {
    frame: Frame { angle: free_angle(answer.tower.best_cable(), seconds) },
    released_by: answer,
  }
}

fn settled(answer: Answer, frames: [Frame], beat: F64, angle: F64 = 0.0) -> Pose {
  sway = 2.0.sqrt() * typical_sway(frames) * beat
  coffee = frames.last()?.coffee else panic("a storm has frames")
  Pose {
    frame: Frame { sway, angle, slosh: sway * slosh_per_jolt / 2.0, coffee },
    released_by: answer,
  }
}

fn free_angle(cable: Cable, seconds: F64) -> F64 {
  meters = timing.from_tenths(cable)
  min(0.45, 1.8 / meters) * released(timing.seconds_for(meters), seconds)
}

// Something that was let go from the far left, as a position from -1 to 1.
fn released(period: F64, seconds: F64) -> F64 { -(tau * seconds / period).cos() }
