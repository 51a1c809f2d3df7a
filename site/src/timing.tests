test "the best cable agrees with a schoolbook's table" {
  expect best_cable(20) == 10
  expect best_cable(40) == 40
  expect best_cable(50) == 62
  expect best_cable(69) == 118
}

test "the best cable swings within a twentieth of a second of its tower" {
  period = each(quickest_period..=slowest_period)
  swing = seconds_for(from_tenths(best_cable(period)))
  expect swing.is_near(from_tenths(period), 0.05)
}

expect seconds_for(1.0).is_near(2.006, 0.001)
expect seconds_for(4.0).is_near(4.012, 0.001)
expect meters_text(118) == "11.8 m"
expect seconds_text(4.012) == "4.0 s"
