const largest = Int.max_value()

test "a time is corrected exactly, or refused" {
  expect corrected_time(3600, 950_000) == 3_420_000_000
  expect corrected_time(2, largest) fails Overflow {}
}

test "the trimmed mean drops exactly the configured number from each end" {
  values: List<Ratio> = [900, 10, 40, 20, 1, 70, 100]
  expect trimmed_mean(values, 0) == 163
  expect trimmed_mean(values, 1) == 48
  expect trimmed_mean(values, 2) == 43
  expect trimmed_mean(values, 3) == 40
  expect trimmed_mean(values, 4) is none
}

test "tied values are dropped one at a time" { expect trimmed_mean([5, 5, 5, 11, 11], 1) == 7 }

test "the trimmed mean of too few, of a half, and of huge values" {
  expect trimmed_mean([], 0) is none
  expect trimmed_mean([1, 2], 1) is none
  expect trimmed_mean([1, 2, 3], largest) is none
  expect trimmed_mean([1, 2], 0) == 2
  expect trimmed_mean([largest, largest, largest], 0) == largest
}

test "the fleet's time is the median" {
  expect fleet_time([]) is none
  expect fleet_time([7]) is none
  expect fleet_time([9000, 10, 20]) == 20
  expect fleet_time([9000, 10, 21, 30]) == 26
  expect fleet_time([largest, largest]) == largest
}

test "a boat that beats the fleet has a ratio above unity" {
  expect ratio_to_fleet(3600, 3000) == 1_200_000
  expect ratio_to_fleet(3600, 5400) == 666_667
  expect ratio_to_fleet(largest, 1) fails Overflow {}
}

test "a result that the rating has caught up with is restated as unity" {
  expect restated(1_050_000, 1_000_000, 1_050_000) == unity
  expect restated(1_050_000, 900_000, 900_000) == 1_050_000
}

test "an adjustment stops at the cap in either direction" {
  expect adjusted(900_000, 1_010_000, 20_000) == 909_000
  expect adjusted(900_000, 990_000, 20_000) == 891_000
  expect adjusted(900_000, 1_500_000, 20_000) == 920_000
  expect adjusted(900_000, 500_000, 20_000) == 880_000
  expect adjusted(900_000, 1_500_000, 0) == 900_000
  expect adjusted(900_000, 1_500_000, largest) == 1_350_000
}

test "a rating never falls to 0" { expect adjusted(5, 1, 20_000) == 1 }
