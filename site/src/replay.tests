import math
import ./every_storm { Form, greatest, squared_sway }
import ./game { Game }
import ./timing { Period, shortest_cable }

fn tower_with(seed: Int, period: Period) -> Tower {
  Tower { ..tower.invent_skyline(seed)[0], period, shaft: 160 }
}

fn outcome_of(seed: Int, cable: Cable) -> Outcome {
  var played = Game(seed)
  played.lock(cable)
  Replay(played.answers()[0]).outcome()
}

test "in one storm for each period, no cable beats the best by 0.25 of a point or hits a wall" {
  set_time_limit(120s)
  period = each(timing.quickest_period..=timing.slowest_period)
  tower = tower_with(period, period)
  bare = ride_out(tower.gusts, none)
  best_cut = share_cut(bare, ride_with(tower, tower.best_cable()))
  for cable in shortest_cable..=tower.longest_cable() {
    damped = ride_with(tower, cable)
    expect share_cut(bare, damped) < best_cut + 0.0025
    expect damped.all(frame => frame.angle.abs() * timing.from_tenths(cable) < 2.8)
  }
}

test "the best cable cuts over 66.5% of the sway, and saves all of the coffee" (
  seed: Int,
  period: Period,
) {
  tower = tower_with(seed, period)
  bare = ride_out(tower.gusts, none)
  damped = ride_with(tower, tower.best_cable())
  expect share_cut(bare, damped) > 0.665
  expect damped.all(frame => frame.coffee == 1.0)
  expect bare.any(frame => frame.coffee < 0.9)
}

test "points fall away on both sides of the best cable" {
  best = Game(7).towers[0].best_cable()
  points = [best / 4, best / 2, best, best * 3 / 2, best * 2].map(c => outcome_of(7, c).points)
  expect points[0] < points[1] < points[2] and points[2] > points[3] > points[4]
  expect points[2] == 100
}

test "the points are the cut as a share of the best cable's" (seed: Int, length: u8) {
  tower = Game(seed).towers[0]
  cable = each(shortest_cable, tower.fit(length), tower.best_cable(), tower.longest_cable())
  bare = typical_sway(ride_out(tower.gusts, none))
  saved = bare - typical_sway(ride_with(tower, cable))
  most = bare - typical_sway(ride_with(tower, tower.best_cable()))
  outcome = outcome_of(seed, cable)
  expect F64(outcome.points).is_near((100.0 * saved / most).clamp(0.0, 100.0), 0.5)
  expect F64(outcome.cut).is_near(100.0 * saved / bare, 0.5)
  expect F64(outcome.best_cut).is_near(100.0 * most / bare, 0.5)
}

test "a storm of twelve swings is shown at the speed that the page states" (seed: Int) {
  var played = Game(seed)
  played.lock(30)
  replay = Replay(played.answers()[0])
  seconds = 12.0 * F64(played.towers[0].period) / 10.0 / F64(replay.speed())
  expect replay.tick_at(0.0) == 0 and replay.tick_at(seconds / 2.0 + 1e-6) == storm_ticks / 2
  expect replay.tick_at(seconds - 1e-6) == storm_ticks - 1
    and replay.tick_at(seconds + 1e-6) is none
}

// The motion is linear, so the worst storm for each tick can be put together from single gusts.
test "the best cable spills nothing, whatever the gusts' strengths" {
  period = each(timing.quickest_period..=timing.slowest_period)
  tower = tower_with(1, period)
  alone = tower.gusts.map(gust => {
    ride_with(Tower { ..tower, gusts: [wind.Gust { ..gust, strength: 100 }] }, tower.best_cable())
  })

  var worst = 0.0
  for tick in 0..storm_ticks {
    for side in [-1.0, 1.0] {
      sloshes = alone.map(frames => side * frames[tick].slosh)
      worst = max(worst, math.sum_of(sloshes, slosh => max(slosh, 0.4 * slosh)))
    }
  }

  expect 1.0 + worst < motion.mug_rim
}

fn with_first_gust(tower: Tower) -> Tower {
  Tower { ..tower, gusts: [wind.Gust { ..tower.gusts[0], strength: 100 }] }
}

// The sum of the squared sways on this cable, or with no pendulum, for any of the gusts' strengths.
fn sway_form(tower: Tower, cable: Cable?) -> Form {
  alone = with_first_gust(tower)
  frames = if cable is some(length) {
    ride_with(alone, length)
  } else {
    ride_out(alone.gusts, none)
  }

  squared_sway(tower.gusts, frames)
}

test "a storm's sway is what its gusts' sways add up to" (seed: Int, period: Period, cable: Cable) {
  tower = tower_with(seed, period)
  strengths = tower.gusts.map(gust => F64(gust.strength))
  left = (sway_form(tower, cable).at(strengths) / sway_form(tower, none).at(strengths)).sqrt()
  expect share_cut(ride_out(tower.gusts, none), ride_with(tower, cable)).is_near(1.0 - left, 1e-9)
}

// The share of the sway that the best cable leaves is always between these.
const least_left = 0.27
const most_left = 0.335

test "in every storm that the game can draw, the best cable cuts 66.5% to 73% of the sway" {
  period = each(timing.quickest_period..=timing.slowest_period)
  tower = tower_with(1, period)
  (bare, best) = (sway_form(tower, none), sway_form(tower, tower.best_cable()))
  expect best.plus(-least_left.powi(2), bare).storm_where_not_positive() is none
  expect bare.plus(-most_left.powi(-2), best).storm_where_not_positive() is none
}

// A storm in which some cable may cut `margin` more of the sway than the best, if there is one.
//
// Say that the best leaves a share x, and another leaves y. It gains less than the margin m if
// y² > x² - 2mx + m². Between the limits above, x is at least (x² + least × most) / (least + most).
// With that in place of x, only squares are left, and so the condition is a form.
fn storm_that_may_beat_best(tower: Tower, margin: F64) -> List<Int>? {
  (bare, best) = (sway_form(tower, none), sway_form(tower, tower.best_cable()))
  slope = 2.0 * margin / (least_left + most_left)
  for cable in shortest_cable..=tower.longest_cable() {
    excess = sway_form(tower, cable)
      .plus(slope - 1.0, best)
      .plus(slope * least_left * most_left - margin * margin, bare)
    if excess.storm_where_not_positive() is some(strengths) { return strengths }
  }

  none
}

test "in every storm that the game can draw, no cable beats the best by 0.4 of a point" {
  set_time_limit(120s)
  period = each(timing.quickest_period..=timing.slowest_period)
  expect storm_that_may_beat_best(tower_with(1, period), 0.004) is none
}

// How much more of the sway this cable cuts than the best does.
fn gain_of(tower: Tower, cable: Cable) -> F64 {
  bare = ride_out(tower.gusts, none)
  share_cut(bare, ride_with(tower, cable)) - share_cut(bare, ride_with(tower, tower.best_cable()))
}

test "that bound is nearly reached, by 1.5 m of cable in a tower that takes 2.5 seconds" {
  var tower = tower_with(1295, 25)
  expect gain_of(tower, 15).is_near(0.00258, 0.00001)
  for i, strength in [100, 40, 40, 40, 40, 40, 40, 40, 100, 100] {
    tower.gusts[i].strength = strength
  }

  expect gain_of(tower, 15).is_near(0.00388, 0.00001)
  expect storm_that_may_beat_best(tower, 0.00385) is not none
}

test "in every storm that the game can draw, the weight stays clear of the shaft's walls" {
  set_time_limit(120s)
  period = each(timing.quickest_period..=timing.slowest_period)
  tower = tower_with(1, period)
  for cable in shortest_cable..=tower.longest_cable() {
    angles = ride_with(with_first_gust(tower), cable).map(frame => frame.angle)
    expect greatest(tower.gusts, angles) * timing.from_tenths(cable) < 2.8
  }
}
