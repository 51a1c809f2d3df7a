// How a tower, its pendulum and a mug of coffee move in a storm.
//
// The units make every tower alike. A swing of the tower takes 2π, and a sway of 1 is how far the
// hardest gust would bend it if it blew steadily. All that's left of a cable is its `tuning`, the
// length that swings in time with the tower divided by its own.
import math { tau }
import ./wind { Gust, storm_ticks, ticks_per_swing }

const tick_length = tau / F64(ticks_per_swing)

// The weight's share of the moving mass. A tower with no pendulum has the same mass, bolted down.
const weight_share = 0.04

// These are shares of critical damping. The pendulum's is what turns the sway into heat.
const tower_damping = 0.01
const pendulum_damping = 0.1

// The hardest gust's push as a share of gravity, which sets how widely the pendulum swings.
const gust_in_gravities = 0.02

// A full mug has a depth of 1. This is the height of its rim, and how far up its side the coffee
// climbs for each unit of acceleration.
pub const mug_rim = 1.3
pub const slosh_per_jolt = 0.1

// One moment of a storm. Sway, angle and slosh are positive to the right.
pub data Frame {
  push: F64 = 0.0,
  sway: F64 = 0.0,
  angle: F64 = 0.0,
  slosh: F64 = 0.0,
  coffee: F64 = 1.0,
}

// `offset` is how far the weight is from hanging straight down.
type Body { sway: F64 = 0.0, speed: F64 = 0.0, offset: F64 = 0.0, offset_speed: F64 = 0.0 }

// Moves on by one tick, and returns the top floor's acceleration.
fn Body.step(edit self, push: F64, tuning: F64?) -> F64 {
  var jolt = push - @sway - 2.0 * tower_damping * @speed
  if tuning is some(stiffness) {
    pull = stiffness * @offset + 2.0 * pendulum_damping * stiffness.sqrt() * @offset_speed
    jolt = (jolt + weight_share * pull) / (1.0 - weight_share)
    @offset_speed -= (pull + jolt) * tick_length
    @offset += @offset_speed * tick_length
  }

  @speed += jolt * tick_length
  @sway += @speed * tick_length
  jolt
}

// Whether these frames are a whole storm, blown by exactly these gusts.
pub spec fn is_blown_by(frames: [Frame], gusts: [Gust]) -> Bool {
  frames.size == storm_ticks
    and every tick in 0..frames.size { identical(frames[tick].push, wind.push_at(gusts, tick)) }
}

// Runs a storm from rest. With no tuning, the tower has no pendulum.
pub fn ride_out(gusts: [Gust], tuning: F64?) -> List<Frame> {
  claim is_blown_by(result, gusts)

  var body = Body {}, coffee = 1.0, frames = List<Frame>()
  for tick in 0..storm_ticks {
    push = wind.push_at(gusts, tick)
    slosh = -body.step(push, tuning) * slosh_per_jolt

    // Whatever climbs over the rim is gone.
    coffee = min(coffee, max(0.0, mug_rim - slosh.abs()))
    angle = body.offset * (tuning else 0.0) * gust_in_gravities
    frames.push(Frame { push, sway: body.sway, angle, slosh, coffee })
  }

  frames
}

// The root mean square of the sway.
pub fn typical_sway(frames: [Frame]) -> F64 {
  (math.sum_of(frames, frame => frame.sway * frame.sway) / F64(frames.size)).sqrt()
}
