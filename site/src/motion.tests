const one_gust = [Gust { start: 0, strength: 100 }]

// The ticks at which a value rises through zero.
fn upward_crossings(values: [F64]) -> List<Int> {
  var ticks = List<Int>()
  for tick in 1..values.size {
    if values[tick - 1] < 0.0 <= values[tick] { ticks.push(tick) }
  }

  ticks
}

test "a bare tower rings at its own period, and loses 6% of its sway each swing" {
  sways = ride_out(one_gust, none).map(frame => frame.sway)
  crossings = upward_crossings(sways)
  expect (crossings[10] - crossings[0] - 10 * ticks_per_swing).abs() <= 1

  // A gust of this shape leaves a sway of 4/3, less what damping takes on the way to each peak.
  first = sways[0..240].max() else panic("no frames")
  second = sways[240..480].max() else panic("no frames")
  expect first.is_near(4.0 / 3.0, 0.03)
  expect (second / first).is_near((-tau * 0.01).exp(), 0.002)
}

// The sway that a steady beat of wind settles to, from the equations solved on paper for a beat at
// the tower's own period.
fn sway_on_paper(tuning: F64) -> F64 {
  (real, imaginary) = (tuning - 1.0, 0.2 * tuning.sqrt())
  size = real * real + imaginary * imaginary
  1.0 / (0.04 * real / size).hypot(0.02 + 0.04 * imaginary / size)
}

test "a steady beat settles to the sway that the equations give" {
  tuning = each(0.25, 0.8, 1.0, 1.3, 4.0)
  var body = Body {}, peak = 0.0
  for tick in 0..120 * ticks_per_swing {
    _ = body.step((F64(tick) * tick_length).sin(), tuning)
    if tick > 119 * ticks_per_swing { peak = max(peak, body.sway) }
  }

  expect (peak / sway_on_paper(tuning)).is_near(1.0, 0.02)
}

test "coffee never passes the rim or comes back" (gusts: List<Gust>, has_pendulum: Bool) {
  frames = ride_out(gusts, if has_pendulum { 1.0 } else { none })
  for tick in 1..frames.size {
    frame = frames[tick]
    expect 0.0 <= frame.coffee <= frames[tick - 1].coffee
    expect frame.coffee == 0.0 or frame.coffee + frame.slosh.abs() <= mug_rim + 1e-9
  }
}

expect typical_sway([Frame { sway: 1.0 }, Frame { sway: -7.0 }]) == 5.0
