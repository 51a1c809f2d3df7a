import random

test "a gust swells to its strength and dies away in half a swing" {
  gusts = [Gust { start: 100, strength: 80 }]
  expect push_at(gusts, 99) == 0.0 and push_at(gusts, 220) == 0.0
  expect push_at(gusts, 130).is_near(0.4, 1e-9)
  expect push_at(gusts, 160).is_near(0.8, 1e-9)
}

test "every gust has blown itself out a swing before the storm ends" (seed: Int) {
  var rng = random.new(seed)
  gusts = invent_gusts(edit rng)
  expect gusts.size == 10
  expect gusts.all(gust => gust.start + gust_ticks < storm_ticks - ticks_per_swing)
}
