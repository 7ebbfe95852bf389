expect between(100, 120).minus(between(10, 30)) == between(70, 110)
expect between(-5, 3).at_least(0) == between(0, 3)
expect widened(widened(none, 4), 2.50).times(2) == between(5, 8)

test "takings are turned into cost at the lowest and the highest markup" {
  expect cost_of_takings(exactly(150), Markups { lowest: 25, highest: 50 }) == between(100, 120)
  expect cost_of_takings(between(75, 150), Markups { lowest: 25, highest: 50 }) == between(50, 120)
}

test "a cost that isn't a whole number of cents is rounded outward" {
  expect cost_of_takings(exactly(1), Markups { lowest: 50, highest: 50 }) == between(0.66, 0.67)
}

test "with no markup, goods cost anything up to their price" {
  expect cost_of_takings(between(20, 30), none) == between(0, 30)
}

test "takings too large to multiply in 64 bits still have a cost" {
  takings = exactly(90_000_000_000_000_000)
  markups = Markups { lowest: 0, highest: 100 }
  expect cost_of_takings(takings, markups) == between(45_000_000_000_000_000, takings.high)
}

expect apportion(450.02, [1, 1, 1]) == [150.01, 150.01, 150]
expect apportion(0, [3, 1]) == [0, 0]

// The first part gets the spare cent, though it lost nothing by rounding.
expect apportion(0.10, [3, 1, 2]) == [0.06, 0.01, 0.03]

expect apportion(2_000_000_000, [100_000_000_000, 100_000_000_000, 1])
  == [1_000_000_000, 1_000_000_000, 0]
