test "$1,000 comes to a different monthly figure at each interval" {
  expect per_month(1000, :weekly) == 4333.33
  expect per_month(1000, :every_two_weeks) == 2166.67
  expect per_month(1000, :twice_a_month) == 2000
  expect per_month(1000, :monthly) == 1000
  expect per_month(1000, :quarterly) == 333.33
  expect per_month(1000, :yearly) == 83.33
}

test "half a cent rounds up, and less rounds down" {
  expect per_month(0.06, :yearly) == 0.01
  expect per_month(0.05, :yearly) == 0
}

test "the largest amount is worked out exactly" {
  expect per_month(9_999_999.99, :weekly) == 43_333_333.29
}
