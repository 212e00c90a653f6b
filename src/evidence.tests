test "only a conclusive test settles a positive" {
  expect finding([], 4) == :unknown
  expect finding([:negative(1)], 4) == :within(1)
  expect finding([:positive], 4) == :suspect
  expect finding([:positive, :negative(3)], 4) == :suspect
  expect finding([:positive, :undetected(2)], 4) == :within(2)
  expect finding([:negative(1), :measured(9)], 4) == :over(9)
}

test "milk that is exactly at the limit passes" {
  expect finding([:positive, :measured(4)], 4) == :within(4)
  expect finding([:positive, :measured(4.01)], 4) == :over(4.01)
}

test "the most sensitive reading counts, and one that is blind at the limit proves nothing" {
  expect finding([:negative(2), :undetected(0.1), :negative(1)], 4) == :within(0.1)
  expect finding([:negative(5)], 4) == :unknown
}

test "a mixture has failed if it screened positive or measured over the limit" {
  expect has_failed([:positive, :measured(2)], 4) and has_failed([:measured(5)], 4)
  expect not has_failed([:negative(1), :measured(4)], 4)
}

test "a test that detects a quarter of the limit clears farms that gave a quarter of the milk" {
  expect standing(:unknown, :within(1), 2500, 10_000, 4) == :cleared_by_mixture
  expect standing(:unknown, :within(1), 2499, 10_000, 4) == :unproven
  expect standing(:within(1), :within(1), 1, 10_000, 4) == :cleared_by_own_sample
}

test "only a mixture that passed clears anyone" {
  expect standing(:unknown, each(Finding.unknown, :suspect, :over(5)), 10, 10, 4) == :unproven
}

test "a clean mixture doesn't excuse a farm's own result" {
  expect standing(:suspect, :within(0.01), 10, 10, 4) == :suspect
  expect standing(:over(5), :within(0.01), 10, 10, 4) == :over_limit
}

test "the largest volumes don't overflow" {
  most = Int.max_value()
  expect is_share_large_enough(most, most, 4, 4) and not is_share_large_enough(most - 1, most, 4, 4)
}

test "a reading has to fit its analyzer's kind and sensitivity" {
  strip = Analyzer { name: "Strip", kind: :quick, detects: 1, minutes: 5 }
  lc = Analyzer { ..strip, kind: :conclusive }
  readings: List<Reading> = [
    :positive,
    :negative(0.99),
    :negative(1),
    :undetected(0.99),
    :undetected(1),
    :measured(0.99),
    :measured(1),
  ]
  expect readings.filter(each => each.could_come_from(strip)) == [:positive, :negative(1)]
  expect readings.filter(each => each.could_come_from(lc)) == [:undetected(1), :measured(1)]
}
