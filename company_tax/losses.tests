import ./rule_table { NoRule }
import ./table_csv { read_table }

const rules_text = """
  name,from_year,carry_years,basis
  standard,1995,5,Art. 6(2)
  standard,2040,1,
  extended,1995,10,Art. 31A
  """

fn loss(year: Year, amount: Amount, kind: Str = "standard") -> Loss { Loss { year, kind, amount } }

fn relief(losses: [Loss], year: Year, profit: Amount) -> List<LossYear> {
  relieve(losses, read_table<LossRule>("losses", rules_text).rules, year, profit)
}

// Returns each loss's year, and how much of it was used, expired and carried.
fn outcomes(losses: [Loss], year: Year, profit: Amount) -> List<(Int, Rupiah, Rupiah, Rupiah)> {
  relief(losses, year, profit)
    .map(entry => (entry.loss.year, entry.used, entry.expired, entry.carried))
}

test "the oldest loss goes first, whatever the list's order, up to the profit" {
  expect outcomes([loss(2023, 50), loss(2021, 30), loss(2022, 40)], 2024, 45)
    == [(2021, 30, 0, 0), (2022, 15, 0, 25), (2023, 0, 0, 50)]
}

test "a loss can be used in its fifth year, and then it's gone" {
  expect outcomes([loss(2018, 10), loss(2019, 30), loss(2020, 40)], 2024, 20)
    == [(2018, 0, 10, 0), (2019, 20, 10, 0), (2020, 0, 0, 40)]
}

test "an older loss goes first even if a younger one expires sooner" {
  expect outcomes([loss(2019, 10), loss(2018, 10, "extended")], 2024, 10)
    == [(2018, 10, 0, 0), (2019, 0, 10, 0)]
}

test "among losses of one year, the one that expires first goes first" {
  entries = relief([loss(2020, 10, "extended"), loss(2020, 10)], 2024, 10)
  expect entries.filter_map(entry => entry.carried_forward()) == [loss(2020, 10, "extended")]
}

test "a loss keeps the period of the year in which it arose" {
  expect relief([loss(2039, 1), loss(2040, 1)], 2041, 0).map(entry => entry.last_year)
    == [2044, 2041]
}

test "one year may have losses of different kinds" {
  expect check_brought_forward([loss(2023, 1), loss(2023, 1, "extended")], 2024) succeeds
}

test "losses that can't be right are refused" {
  expect check_brought_forward([loss(each(2024, 9999), 1)], 2024) fails BadLoss {
    fault: :not_earlier,
    ..,
  }

  expect check_brought_forward([loss(2020, 1), loss(2021, 1), loss(2020, 2)], 2024) fails BadLoss {
    year: 2020,
    fault: :listed_twice,
  }

  expect relief([loss(2020, 1, "endless")], 2024, 0) fails NoRule { name: "endless", .. }
}
