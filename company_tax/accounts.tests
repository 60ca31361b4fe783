import ./rule_table { BadTable, NoRule }
import ./table_csv { read_table }

const header = "name,from_year,treatment,percent,is_turnover,basis\n"
const rows = """
  cash,2009,balance_sheet,,no,
  sales,2009,ordinary,,yes,
  wages,2009,ordinary,,no,
  provisions,2009,disallowed,,no,Art. 9(1)c
  phones,2009,disallowed,50,no,KEP-220
  phones,2022,ordinary,,no,
  interest,2009,separately_taxed,,yes,Art. 4(2)
  dividends,2009,exempt,,no,Art. 4(3)
  depreciation,2009,replaced,,no,Art. 11
  """

fn summary_of(accounts: [Account], year: Year = 2021) -> AccountSummary {
  summarize(accounts, read_table<AccountRule>("accounts", header + rows).rules, year)
}

fn account(category: Str, debit: Amount = 0, credit: Amount = 0) -> Account {
  Account { name: category, category, debit, credit }
}

test "expenses are added back, and separately taxed and exempt income is taken out" {
  summary = summary_of([
    account("cash", debit: 5_000),
    account("sales", debit: 20, credit: 1_020),
    account("wages", debit: 300),
    account("provisions", debit: 40),
    account("phones", debit: 25),
    account("interest", credit: 70),
    account("dividends", credit: 8),
    account("depreciation", debit: 100),
  ])

  expect summary.profit == 613 and summary.turnover == 1_070
  expect summary.adjustments.map(line => "{line.kind} {line.subject} {line.amount} {line.basis}")
    == [
      "disallowed_expense provisions 40.00 Art. 9(1)c",
      "disallowed_expense phones 12.50 KEP-220",
      "separately_taxed_income interest -70.00 Art. 4(2)",
      "exempt_income dividends -8.00 Art. 4(3)",
      "book_asset_entry depreciation 100.00 Art. 11",
    ]
}

test "lines that repeat a name add up" {
  summary = summary_of([account("provisions", debit: 40), account("provisions", debit: 40)])
  expect summary.profit == -80 and summary.adjustments.map(line => line.amount) == [40, 40]
}

test "releasing a provision that was disallowed isn't taxed" {
  summary = summary_of([account("provisions", credit: 40)])
  expect summary.profit == 40 and summary.adjustments.map(line => line.amount) == [-40]
}

test "the tax year chooses the rule" {
  expect summary_of([account("phones", debit: 25)], 2022).adjustments.is_empty()
}

test "an unknown category is refused, and isn't taken as deductible" {
  expect summary_of([account("bribes", debit: 1)]) fails NoRule { name: "bribes", .. }
}

test "a row that contradicts itself is refused" {
  row = each(
    "a,2009,ordinary,50,no,",
    "a,2009,replaced,50,no,",
    "a,2009,replaced_disposal,50,no,",
    "a,2009,balance_sheet,,yes,",
  )
  expect read_table<AccountRule>("accounts", header + row) fails BadTable { .. }
}
