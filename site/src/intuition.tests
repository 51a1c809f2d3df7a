import ./helpers { played_by }

fn verdict_for(seed: Int, meters_for: fn(F64) -> F64) -> Verdict {
  fit(played_by(meters_for, seed: seed).answers()).verdict()
}

test "the fit finds the rule that the answers were made by" {
  rule = fit(played_by(seconds => 2.0 * seconds).answers())
  expect rule.power.is_near(1.0, 1e-9) and rule.scale.is_near(2.0, 1e-9)
  expect rule.scatter.is_near(1.0, 1e-9) and rule.doubling() == 2.0
  expect rule.meters_for(3.0).is_near(6.0, 1e-9)
}

test "each kind of player gets their verdict, on any skyline" (seed: Int) {
  expect verdict_for(seed, seconds => seconds * seconds / 4.0) == :understood
  expect verdict_for(seed, seconds => seconds * seconds / 6.0) == :short
  expect verdict_for(seed, seconds => seconds * seconds / 2.9) == :long
  expect verdict_for(seed, seconds => seconds / 2.0) == :straight
  expect verdict_for(seed, seconds => seconds.pow(1.55) / 2.0) == :bending
  expect verdict_for(seed, seconds => seconds.pow(2.6) / 10.0) == :steep
  expect verdict_for(seed, _ => 5.0) == :flat
  expect verdict_for(seed, seconds => 20.0 / seconds) == :flat
}

test "answers that are right only on average aren't taken for understanding" (seed: Int) {
  expect verdict_for(seed, seconds => {
    is_even_band = (2.0 * seconds).to_int_clamped() % 2 == 0
    seconds * seconds / if is_even_band { 2.0 } else { 8.0 }
  }) == :scattered
}

test "a wild first guess doesn't hide what the player learned" (seed: Int, is_long: Bool) {
  first = played_by(_ => 1.0, seed: seed).towers[0].seconds()
  wild = if is_long { 15.0 } else { 0.7 }
  expect verdict_for(seed, seconds => if seconds == first { wild } else { seconds * seconds / 4.0 })
    == :understood
}

test "a player who knows the rule, but times only half of each sway, is told that they ran short" {
  expect verdict_for(11, seconds => (seconds / 2.0).powi(2) / 4.0) == :short
}

test "the right curve is recognized at any scale from a quarter to double" (seed: Int, step: u8) {
  scale = 0.25 * 8.0.pow(F64(step) / 255.0)
  verdict = verdict_for(seed, seconds => scale * timing.meters_for(seconds))
  expect verdict is :short | :understood | :long
  if scale < 0.75 { expect verdict == :short }
  if scale > 1.3 { expect verdict == :long }
}

test "running into the winch's stops isn't taken for understanding" (seed: Int) {
  expect verdict_for(seed, _ => 0.0) == :flat
  expect verdict_for(seed, _ => 99.0) == :flat
  expect verdict_for(seed, seconds => seconds / 4.0) == :straight
  expect verdict_for(seed, seconds => 2.4 * seconds) == :straight
  expect verdict_for(seed, seconds => seconds.powi(3) / 16.0) == :steep
}

expect median([9.0, 1.0, 2.0]) == 2.0 and median([9.0, 1.0, 2.0, 4.0]) == 3.0 and median([]) is none
