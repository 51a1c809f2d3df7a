// The base stays put, and the top of the last slice, at y = -480, has moved by the whole lean.
expect bend(0, 480.0, 30.0).ends_with(" 0.00 0)")

test "the top slice meets the roof" {
  numbers =
    bend(23, 480.0, 30.0).replace(")", "").split(' ').list().filter_map(word => word.to_float())
  (shear, shift) = (numbers[1], numbers[3])
  expect (shear * -480.0 + shift).is_near(30.0, 0.05)
}
