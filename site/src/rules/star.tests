test "a figure that equals the goal meets it, and one that never fills doesn't" {
  expect standing(100, Forecast { coded: 100, ghost: 101 }) == :solved
  expect standing(100, Forecast { coded: 100, ghost: none }) == :solved
  expect standing(100, Forecast { coded: 81, ghost: 100 }) == :needs_blending
  expect standing(100, Forecast { coded: 101, ghost: 145 }) == :unmet
  expect standing(100, Forecast { coded: none, ghost: 81 }) == :unmet
  expect standing(none, Forecast { coded: 81, ghost: 145 }) == :unmet
}
