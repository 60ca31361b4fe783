import ./rule_table { NoRule }
import ./table_csv { read_table }

const rules_text = """
  name,from_year,credit,basis
  instalment,2009,refundable,Art. 25
  foreign,2009,non_refundable,Art. 24
  final,2009,not_creditable,Art. 4(2)
  """

// Returns what's credited for each payment, what's due and what's overpaid.
fn outcome(tax: Amount, paid: [(Str, Amount)]) -> (List<Rupiah>, Rupiah, Rupiah) {
  prepayments = paid.map(((kind, amount)) => Prepayment { kind, amount })
  settlement =
    settle(tax, prepayments, read_table<PrepaymentRule>("prepayments", rules_text).rules, 2024)
  (settlement.credits.map(line => Rupiah(line.credited)), settlement.due, settlement.overpaid)
}

test "prepayments leave tax due, or an overpayment" {
  expect outcome(100, [("instalment", 30), ("foreign", 20)]) == ([30, 20], 50, 0)
  expect outcome(100, [("instalment", 100)]) == ([100], 0, 0)
  expect outcome(0, [("instalment", 30)]) == ([30], 0, 30)
}

test "foreign tax is credited first, but never beyond the tax" {
  expect outcome(100, [("instalment", 30), ("foreign", 80), ("foreign", 80)])
    == ([30, 80, 20], 0, 30)
}

test "final tax isn't credited, and an unknown kind is refused" {
  expect outcome(100, [("final", 30)]) == ([0], 100, 0)
  expect outcome(100, [("vat", 30)]) fails NoRule { name: "vat", .. }
}
