import math
import ./game { Game }
import ./timing { Period, shortest_cable }

fn tower_with(seed: Int, period: Period) -> Tower {
  Tower { ..tower.invent_skyline(seed)[0], period, shaft: 160 }
}

fn outcome_of(seed: Int, cable: Cable) -> Outcome {
  var played = Game(seed)
  played.lock(0, cable)
  Replay(played.answers()[0]).outcome()
}

test "no cable beats the best by a quarter of a percent of the sway, or swings into a wall" {
  set_time_limit(120s)
  period = each(timing.quickest_period..=timing.slowest_period)
  tower = tower_with(period, period)
  bare = ride_out(tower.gusts, none)
  best_cut = share_cut(bare, ride_with(tower, tower.best_cable()))
  for cable in shortest_cable..=tower.longest_cable() {
    damped = ride_with(tower, cable)
    expect share_cut(bare, damped) < best_cut + 0.0025
    expect damped.all(frame => frame.angle.abs() * timing.from_tenths(cable) < 2.8)
  }
}

test "the best cable takes two thirds of the sway, and saves all of the coffee" (
  seed: Int,
  period: Period,
) {
  tower = tower_with(seed, period)
  bare = ride_out(tower.gusts, none)
  damped = ride_with(tower, tower.best_cable())
  expect share_cut(bare, damped) > 0.67
  expect damped.all(frame => frame.coffee == 1.0)
  expect bare.any(frame => frame.coffee < 0.9)
}

test "points fall away on both sides of the best cable" {
  best = Game(7).towers[0].best_cable()
  points = [best / 4, best / 2, best, best * 3 / 2, best * 2].map(c => outcome_of(7, c).points)
  expect points[0] < points[1] < points[2] and points[2] > points[3] > points[4]
  expect points[2] == 100
}

// The motion is linear, so the worst storm for each tick can be put together from single gusts.
test "the best cable spills nothing, whatever the gusts' strengths" {
  period = each(timing.quickest_period..=timing.slowest_period)
  tower = tower_with(1, period)
  alone = tower.gusts.map(gust => {
    ride_with(Tower { ..tower, gusts: [wind.Gust { ..gust, strength: 100 }] }, tower.best_cable())
  })

  var worst = 0.0
  for tick in 0..storm_ticks {
    for side in [-1.0, 1.0] {
      sloshes = alone.map(frames => side * frames[tick].slosh)
      worst = max(worst, math.sum_of(sloshes, slosh => max(slosh, 0.4 * slosh)))
    }
  }

  expect 1.0 + worst < motion.mug_rim
}
