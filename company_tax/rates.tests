fn rule(percent: Percent) -> RateRule {
  RateRule {
    percent,
    round_down_to: 1_000,
    relief_percent: 50,
    relief_turnover: 4_800_000_000,
    relief_ceiling: 50_000_000_000,
    basis: "",
  }
}

test "the relief follows the examples in the law's elucidation of Article 31E" {
  expect rule(28).charge(500_000_000, 4_500_000_000).tax == 70_000_000
  expect rule(28).charge(3_000_000_000, 30_000_000_000).tax == 772_800_000
}

test "the relief ends just above the ceiling" {
  expect rule(22).charge(1_000_000_000, 50_000_000_000).tax == 209_440_000
  expect rule(22).charge(1_000_000_000, 50_000_000_000.01).tax == 220_000_000
}

test "a company with no turnover gets the whole relief" {
  expect rule(22).charge(1_000, each(0, -1)).tax == 110
}

test "income is rounded down to thousands, and tax to whole rupiah" {
  expect rule(22).rounded_off(5_050_900.25) == 900.25
  expect rule(22).rounded_off(5_050_000) == 0

  charge = rule(22).charge(1_000, 7_000_000_000)
  expect charge.at_full_rate == 220 and charge.relief == 75.43 and charge.tax == 144
}

test "the step and the relief are those of the rule" {
  other = RateRule { ..rule(20), round_down_to: 500, relief_percent: 25, relief_turnover: 1_000 }
  expect other.rounded_off(1_999.99) == 499.99

  // A quarter of the income gets a quarter off its tax.
  charge = other.charge(8_000, 4_000)
  expect charge.at_full_rate == 1_600 and charge.relief == 100 and charge.tax == 1_500
}
