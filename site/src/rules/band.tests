import ./helpers { with_shares }

test "the plausible years end where the band leaves half" {
  // With a hundred writers, the band is about ten points either way.
  expect plausible_years(with_shares([10, 38, 42, 55, 58, 62]), 1403)
    == Bounds { low: 1402, high: 1405 }
  expect plausible_years(with_shares([45, 55]), 1401) == Bounds {}
}
