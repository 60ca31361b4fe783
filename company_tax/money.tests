import ./samples { largest }

test "a total is exact, and is refused only if it doesn't fit" {
  expect total([Rupiah(0.10), 0.20], amount => amount) == 0.30
  expect total([largest, largest, -largest], amount => amount) == largest
  expect total([largest, 0.01], amount => amount) fails TooLarge {}
  expect total([-largest, -largest], amount => amount) fails TooLarge {}
}

test "a percentage is rounded to the nearest sen" {
  expect percent_of(1_000, 12.5) == 125
  expect percent_of(0.01, 50) == 0.01
  expect percent_of(-0.01, 50) == -0.01
  expect percent_of(0.01, 49.9999) == 0
  expect percent_of(largest, 100) == largest
}
