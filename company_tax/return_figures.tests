import ./accounts { Account }
import ./assessment { Books }
import ./losses { Loss }
import ./money { Amount }
import ./prepayments { Prepayment }
import ./samples { income, largest, rules_adding_rows, sample_rules, usual_books }

fn figures_of(books: Books) -> ReturnFigures { books.assess(sample_rules()).return_figures() }

fn ReturnFigures.lines(self) -> List<(AdjustmentKind, Int)> {
  @adjustments.map(line => (line.kind, line.amount))
}

fn ReturnFigures.labeled_lines(self) -> List<Text> {
  @adjustments.map(line => "{line.kind} [{line.subject}] {line.amount}")
}

fn donations(debit: Amount) -> Account {
  Account { name: "Donations", category: "donations", debit }
}

fn sen_dropped(amount: Int) -> ReturnAdjustment {
  ReturnAdjustment { kind: :rounding, subject: "Sen dropped", basis: "", amount }
}

// The figures

test "the sen are dropped, and never rounded up" {
  expect drop_sen(125.99) == 125 and drop_sen(-125.99) == -125
  expect drop_sen(0.99) == 0 and drop_sen(-0.99) == 0
}

test "a return has the result's figures without their sen" {
  expect figures_of(usual_books(sales: 60_000_000_125.50)) == ReturnFigures {
    year: 2024,
    turnover: 60_000_000_125,
    accounting_profit: 10_000_000_125,
    adjustments: [ReturnAdjustment { kind: :rounding, subject: "", basis: "", amount: -125 }],
    fiscal_profit: 10_000_000_125,
    taxable_income: 10_000_000_000,
    tax: 2_200_000_000,
    credited: 0,
    due: 2_200_000_000,
    overpaid: 0,
    instalment: 183_333_333,
  }
}

test "an adjustment keeps its subject and basis, and one that comes to zero is left out" {
  figures = figures_of(usual_books(sales: 60_000_000_000.75, more: [donations(45_000_750.50)]))
  expect figures.accounting_profit == 9_954_999_250
  expect figures.adjustments == [
    ReturnAdjustment {
      kind: :disallowed_expense,
      subject: "Donations",
      basis: "Art. 9(1)g",
      amount: 45_000_750,
    },
  ]
  expect figures.fiscal_profit == 10_000_000_000 and figures.taxable_income == 10_000_000_000
}

test "a new loss drops its sen on the return, and is carried with them" {
  result = usual_books(costs: 61_000_000_000.99).assess(sample_rules())
  figures = result.return_figures()
  expect figures.accounting_profit == -1_000_000_000 and figures.fiscal_profit == -1_000_000_000
  expect figures.lines() == [(:new_loss, 1_000_000_000)]
  expect figures.taxable_income == 0 and figures.tax == 0 and figures.instalment == 0
  expect result.next_year.losses == [Loss { year: 2024, amount: 1_000_000_000.99 }]
}

test "a loss that's used drops its sen" {
  loss = Loss { year: 2021, amount: 3_000_000_000.60 }
  figures = figures_of(Books { ..usual_books(sales: 60_000_000_000.60), losses: [loss] })
  expect figures.fiscal_profit == 10_000_000_000
  expect figures.lines() == [(:loss_used, -3_000_000_000)]
  expect figures.taxable_income == 7_000_000_000 and figures.tax == 1_540_000_000
}

test "a taxable income with sen drops them too, after the tax is worked out" {
  rules = rules_adding_rows([("rates", "exact,2020,75,0.01,0,0,0,,")])
  books = Books { ..usual_books(sales: 1.99, costs: 0), regime: "exact" }
  figures = books.assess(rules).return_figures()
  expect figures.taxable_income == 1 and figures.tax == 1 and figures.adjustments.is_empty()
}

test "the credits are added up before their sen are dropped" {
  (paid, credited, due, overpaid) = each(
    (Rupiah(600_000_000.70), 700_000_001, 1_499_999_999, 0),
    (Rupiah(2_300_000_000.70), 2_400_000_001, 0, 200_000_001),
  )
  figures = figures_of(Books {
    ..usual_books(),
    prepayments: [
      Prepayment { kind: "pph_23", amount: 100_000_000.60 },
      Prepayment { kind: "pph_25", amount: paid },
      Prepayment { kind: "pph_final", amount: 20_000_000 },
    ],
  })

  expect figures.credited == credited and figures.due == due and figures.overpaid == overpaid
  expect figures.instalment == 174_999_999
}

test "a prepayment that's listed twice is credited twice" {
  paid = Prepayment { kind: "pph_25", amount: 600_000_000 }
  figures = figures_of(Books { ..usual_books(), prepayments: [paid, paid] })
  expect figures.credited == 1_200_000_000 and figures.due == 1_000_000_000
}

test "a listed company's return has no instalment" {
  figures = figures_of(Books { ..usual_books(), regime: "listed" })
  expect figures.tax == 1_900_000_000 and figures.adjustments.is_empty()
  expect figures.instalment is none
}

test "the largest loss and the largest credit fit on a return" {
  figures = figures_of(Books {
    ..usual_books(sales: 0, costs: largest),
    prepayments: [Prepayment { kind: "pph_25", amount: largest }],
  })

  expect figures.accounting_profit == -92_233_720_368_547_758
  expect figures.lines() == [(:new_loss, 92_233_720_368_547_758)]
  expect figures.overpaid == 92_233_720_368_547_758
}

test "a return can have lines that only fit once they've cancelled out" {
  lines = List.filled(101, donations(largest)) + List.filled(101, income("donations", largest))
  figures = figures_of(usual_books(more: lines))
  expect figures.adjustments.size == 202 and figures.fiscal_profit == 10_000_000_000
}

// The `Sen dropped` lines

test "a return that would be a rupiah short lists that rupiah" {
  figures = figures_of(usual_books(more: [donations(45_000_750.50)]))
  expect figures.accounting_profit == 9_954_999_249 and figures.taxable_income == 10_000_000_000
  expect figures.lines() == [(:disallowed_expense, 45_000_750), (:rounding, 1)]
  expect figures.adjustments[1] == sen_dropped(1)
}

test "what the sen come to can be negative or more than a rupiah" {
  interest = List.filled(3, income("deposit_interest", 100.90))
  figures = figures_of(usual_books(sales: 60_000_000_125, more: interest))
  expect figures.accounting_profit == 10_000_000_427 and figures.fiscal_profit == 10_000_000_125
  expect figures.lines()
    == List.filled(3, (AdjustmentKind.separately_taxed_income, -100))
      + [(:rounding, -2), (:rounding, -125)]
  expect figures.adjustments[3] == sen_dropped(-2)
}

test "adjustments that each come to zero aren't lost together" {
  figures = figures_of(usual_books(more: List.filled(10, donations(0.50))))
  expect figures.accounting_profit == 9_999_999_995 and figures.adjustments == [sen_dropped(5)]
}

const loss_with_sen = Loss { year: 2021, amount: 3_000_000_000.60 }

test "a return with a loss to use still adds up to its fiscal profit" {
  books = Books { ..usual_books(more: [donations(45_000_750.50)]), losses: [loss_with_sen] }
  figures = figures_of(books)
  expect figures.accounting_profit == 9_954_999_249 and figures.fiscal_profit == 10_000_000_000
  expect figures.taxable_income == 6_999_999_000 and figures.tax == 1_539_999_780
  expect figures.labeled_lines() == [
    "disallowed_expense [Donations] 45000750",
    "rounding [Sen dropped] 1",
    "loss_used [2021] -3000000000",
    "rounding [] -999",
    "rounding [Sen dropped] -1",
  ]
}

test "a return with a new loss adds up to its fiscal profit" {
  figures = figures_of(usual_books(costs: 61_000_000_000, more: List.filled(2, donations(100.50))))
  expect figures.accounting_profit == -1_000_000_201 and figures.fiscal_profit == -1_000_000_000
  expect figures.taxable_income == 0
  expect figures.labeled_lines() == [
    "disallowed_expense [Donations] 100",
    "disallowed_expense [Donations] 100",
    "rounding [Sen dropped] 1",
    "new_loss [] 1000000000",
  ]
}

test "the sen that are dropped after the fiscal profit come last" {
  expect figures_of(Books { ..usual_books(), losses: [loss_with_sen] }).labeled_lines()
    == ["loss_used [2021] -3000000000", "rounding [] -999", "rounding [Sen dropped] -1"]
}

test "a loss of under a rupiah can leave the sen that are dropped as the only line" {
  books = Books {
    ..usual_books(sales: 60_000_000_000.20),
    regime: "exact",
    losses: [Loss { year: 2021, amount: 0.50 }],
  }

  rules = rules_adding_rows([("rates", "exact,2020,22,0.01,0,0,0,,")])
  figures = books.assess(rules).return_figures()
  expect figures.fiscal_profit == 10_000_000_000 and figures.adjustments == [sen_dropped(-1)]
  expect figures.taxable_income == 9_999_999_999 and figures.tax == 2_199_999_999
}

type Category = revenue | deductible_expense | donations | deposit_interest | book_depreciation
data Entry { category: Category, debit_sen: u32, credit_sen: u32 }

// Strips the sen from the printed amount, as users did by hand.
fn by_hand(amount: Rupiah) -> Int {
  amount.text().cut('.').0.to_int() else panic("it's a number")
}

fn stage_by_hand(start: Rupiah, exact: [Adjustment], end: Rupiah) -> List<(AdjustmentKind, Int)> {
  stripped = exact.map(line => (line.kind, by_hand(line.amount))).filter(line => line.1 != 0)
  gap = by_hand(end) - by_hand(start) - stripped.sum(line => line.1)
  stripped + if gap == 0 { [] } else { [(:rounding, gap)] }
}

test "a return adds up to each total, with an extra line only where it otherwise wouldn't" (
  entries: List<Entry>,
  loss_sen: u32,
) {
  books = Books {
    year: 2024,
    regime: each("resident", "exact"),
    accounts: entries.map(entry => Account {
      name: "Account",
      category: entry.category.name,
      debit: Rupiah.units(entry.debit_sen),
      credit: Rupiah.units(entry.credit_sen),
    }),
    losses: [Loss { year: 2021, amount: Rupiah.units(loss_sen) }],
  }

  result = books.assess(rules_adding_rows([("rates", "exact,2020,22,0.01,0,0,0,,")]))
  figures = result.return_figures()
  expect figures.accounting_profit + figures.adjustments.sum(line => line.amount)
    == figures.taxable_income

  earlier = result.adjustments.filter(line => line.kind is not :loss_used | :new_loss | :rounding)
  later = result.adjustments.filter(line => line.kind is :loss_used | :new_loss | :rounding)
  expect figures.lines()
    == stage_by_hand(result.accounting_profit, earlier, result.fiscal_profit)
      + stage_by_hand(result.fiscal_profit, later, result.taxable_income)
}
