import ./game { Game }
import ./helpers { best_cables, learner, played_by, played_with }

fn verdict_for(seed: Int, meters_for: fn(F64) -> F64) -> Verdict {
  fit(played_by(meters_for, seed: seed).answers()).verdict()
}

test "the fit finds the rule that the answers were made by" {
  rule = fit(played_by(seconds => 2.0 * seconds).answers())
  expect rule.power.is_near(1.0, 1e-9) and rule.scale.is_near(2.0, 1e-9)
  expect rule.scatter.is_near(1.0, 1e-9) and rule.doubling() == 2.0
  expect rule.meters_for(3.0).is_near(6.0, 1e-9)
}

test "each kind of player gets their verdict, on any skyline" (seed: Int) {
  expect verdict_for(seed, seconds => seconds * seconds / 4.0) == :understood
  expect verdict_for(seed, seconds => seconds * seconds / 6.0) == :short
  expect verdict_for(seed, seconds => seconds * seconds / 2.9) == :long
  expect verdict_for(seed, seconds => seconds / 2.0) == :straight
  expect verdict_for(seed, seconds => seconds.pow(1.55) / 2.0) == :bending
  expect verdict_for(seed, seconds => seconds.pow(2.6) / 10.0) == :steep
  expect verdict_for(seed, _ => 5.0) == :flat
  expect verdict_for(seed, seconds => 20.0 / seconds) == :flat
}

test "answers that are right only on average aren't taken for understanding" (seed: Int) {
  expect verdict_for(seed, seconds => {
    is_even_band = (2.0 * seconds).to_int_clamped() % 2 == 0
    seconds * seconds / if is_even_band { 2.0 } else { 8.0 }
  }) == :scattered
}

test "a wild first guess doesn't hide what the player learned" (seed: Int, is_long: Bool) {
  first = played_by(_ => 1.0, seed: seed).towers[0].seconds()
  wild = if is_long { 15.0 } else { 0.7 }
  expect verdict_for(seed, seconds => if seconds == first { wild } else { seconds * seconds / 4.0 })
    == :understood
}

test "a player who knows the rule, but times only half of each sway, is told that they ran short" {
  expect verdict_for(11, seconds => (seconds / 2.0).powi(2) / 4.0) == :short
}

test "the right curve is recognized at any scale from a quarter to double" (seed: Int, step: u8) {
  scale = 0.25 * 8.0.pow(F64(step) / 255.0)
  verdict = verdict_for(seed, seconds => scale * timing.meters_for(seconds))
  expect verdict is :short | :understood | :long
  if scale < 0.75 { expect verdict == :short }
  if scale > 1.3 { expect verdict == :long }
}

test "running into the winch's stops isn't taken for understanding" (seed: Int) {
  expect verdict_for(seed, _ => 0.0) == :flat
  expect verdict_for(seed, _ => 99.0) == :flat
  expect verdict_for(seed, seconds => seconds / 4.0) == :straight
  expect verdict_for(seed, seconds => 2.4 * seconds) == :straight
  expect verdict_for(seed, seconds => seconds.powi(3) / 16.0) == :steep
}

expect median([9.0, 1.0, 2.0]) == 2.0 and median([9.0, 1.0, 2.0, 4.0]) == 3.0 and median([]) is none

fn told(cables: List<Int>) -> Text {
  finding = judge(played_with(cables).answers())
  "{finding.title()}, {finding.rule.doubling().to_fixed(1)}"
}

test told {
  learner                                    => "You caught on at tower 6, 4.1"
  [19, 24, 10, 21, 16, 102, 19, 40, 62, 108] => "You caught on at tower 6, 4.1"
  [19, 24, 10, 21, 16, 102, 19, 40, 30, 108] => "No steady rule yet, 3.6"
  [19, 24, 10, 21, 16, 32, 19, 84, 62, 108]  => "You caught on at tower 7, 4.1"
  [26, 24, 10, 44, 25, 102, 19, 84, 62, 108] => "You caught on at tower 3, 4.0"
  [49, 24, 10, 44, 25, 102, 19, 84, 62, 108] => "You caught on at tower 3, 4.0"
  [27, 24, 10, 44, 25, 102, 19, 84, 62, 108] => "You feel the square root, 4.0"
  [48, 24, 10, 44, 25, 102, 19, 84, 62, 108] => "You feel the square root, 4.0"
  [19, 24, 10, 21, 16, 80, 25, 73, 63, 83]   => "No steady rule yet, 2.8"
  [36, 55, 10, 44, 25, 32, 14, 29, 25, 33]   => "No steady rule yet, 2.0"
  best_cables                                => "You feel the square root, 4.0"
}

fn exception_in(cables: List<Int>) -> Text? {
  advice = judge(played_with(cables).answers()).advice()
  (_, rest) = advice.cut_text(", except at ")
  (try rest).cut('.').0
}

test exception_in {
  learner                                    => none
  [19, 24, 10, 21, 16, 102, 40, 84, 62, 108] => "tower 7"
  [19, 24, 10, 21, 16, 102, 19, 84, 62, 60]  => "tower 10"
  [19, 24, 10, 21, 16, 102, 19, 62, 62, 108] => "tower 8"
  [19, 24, 10, 21, 16, 102, 19, 63, 62, 108] => none
  [19, 24, 30, 44, 90, 102, 19, 84, 62, 108] => "tower 5"
  [19, 24, 10, 21, 16, 102, 19, 40, 30, 108] => none
  [36, 55, 10, 44, 25, 102, 19, 40, 62, 108] => none
}

// README.md's rule for catching on, in its own words, with each cable as a share of the best.
fn model_caught_on_at(answers: [Answer]) -> Int? {
  shares = answers.map(answer => F64(answer.cable) / F64(answer.tower.best_cable()))
  close = shares.map(share => 0.75 - 1e-9 < share < 4.0 / 3.0 + 1e-9)
  var found = List<Int>()
  for n in [3, 4, 5, 6, 7] {
    var misses_before = 0.0, misses_after = 0
    for tower in 1..=10 {
      if close[tower - 1] { continue }
      if tower < n { misses_before += 1.0 }
      if tower > n { misses_after += 1 }
    }

    shown = fit(answers[n - 1..10]).doubling().to_fixed(1).to_float() else panic("no figure")
    if close[n - 1] and misses_after < 2 and misses_before > F64(n - 1) / 2.0 and shown > 2.95 {
      found.push(n)
    }
  }

  found.min()
}

test "catching on agrees with a plain model, whichever cables miss" {
  set_time_limit(120s)
  var turns = Set<Int?>()
  for misses in 0..1024 {
    // Some players' close cables follow too shallow a curve, so that the figure decides.
    power = [2.0, 1.55, 1.6][misses % 3]
    var cables = List<Int>()
    for index, tower in Game(misses).towers {
      meters = 4.0 * (tower.seconds() / 4.0).pow(power)
      factor = if (misses >> index) & 1 == 0 { 1.0 } else { [0.5, 1.6][index % 2] }
      cables.push((10.0 * meters * factor).round().to_int_clamped())
    }

    answers = played_with(cables, seed: misses).answers()
    finding = judge(answers)
    expect finding.caught_on_at == model_caught_on_at(answers)
    if finding.caught_on_at is none { expect finding.title() == fit(answers).verdict().title }
    turns.add(finding.caught_on_at)
  }

  expect turns.size == 6
}
