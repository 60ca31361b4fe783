import ./accounts { Account }
import ./assessment { Books }
import ./losses { Loss }
import ./money { Amount }
import ./prepayments { Prepayment }
import ./samples { expense, income, sample_rules }

fn usual_books(
  sales: Amount = 60_000_000_000,
  costs: Amount = 50_000_000_000,
  more: [Account] = [],
) -> Books {
  lines: List<Account> = [income("revenue", sales), expense("deductible_expense", costs)]
  Books { year: 2024, regime: "resident", accounts: lines + more }
}

fn figures_of(books: Books) -> ReturnFigures { books.assess(sample_rules()).return_figures() }

fn ReturnFigures.lines(self) -> List<(AdjustmentKind, Int)> {
  @adjustments.map(line => (line.kind, line.amount))
}

fn donations(debit: Amount) -> Account {
  Account { name: "Donations", category: "donations", debit }
}

test "the sen are dropped, and never rounded up" {
  expect drop_sen(125.99) == 125 and drop_sen(-125.99) == -125
  expect drop_sen(0.99) == 0 and drop_sen(-0.99) == 0
}

test "a return has the result's figures without their sen" {
  expect figures_of(usual_books(sales: 60_000_000_125.50)) == ReturnFigures {
    year: 2024,
    turnover: 60_000_000_125,
    accounting_profit: 10_000_000_125,
    adjustments: [ReturnAdjustment { kind: :rounding, subject: "", basis: "", amount: -125 }],
    fiscal_profit: 10_000_000_125,
    taxable_income: 10_000_000_000,
    tax: 2_200_000_000,
    credited: 0,
    due: 2_200_000_000,
    overpaid: 0,
    instalment: 183_333_333,
  }
}

test "an adjustment keeps its subject and basis, and one that comes to zero is left out" {
  figures = figures_of(usual_books(sales: 60_000_000_000.75, more: [donations(45_000_750.50)]))
  expect figures.accounting_profit == 9_954_999_250
  expect figures.adjustments == [
    ReturnAdjustment {
      kind: :disallowed_expense,
      subject: "Donations",
      basis: "Art. 9(1)g",
      amount: 45_000_750,
    },
  ]
  expect figures.fiscal_profit == 10_000_000_000 and figures.taxable_income == 10_000_000_000
}

test "a new loss drops its sen on the return, and is carried with them" {
  result = usual_books(costs: 61_000_000_000.99).assess(sample_rules())
  figures = result.return_figures()
  expect figures.accounting_profit == -1_000_000_000 and figures.fiscal_profit == -1_000_000_000
  expect figures.lines() == [(:new_loss, 1_000_000_000)]
  expect figures.taxable_income == 0 and figures.tax == 0 and figures.instalment == 0
  expect result.next_year.losses == [Loss { year: 2024, amount: 1_000_000_000.99 }]
}

test "a loss that's used drops its sen" {
  loss = Loss { year: 2021, amount: 3_000_000_000.60 }
  figures = figures_of(Books { ..usual_books(sales: 60_000_000_000.60), losses: [loss] })
  expect figures.fiscal_profit == 10_000_000_000
  expect figures.lines() == [(:loss_used, -3_000_000_000)]
  expect figures.taxable_income == 7_000_000_000 and figures.tax == 1_540_000_000
}

test "the credits are added up before their sen are dropped" {
  (paid, credited, due, overpaid) = each(
    (Rupiah(600_000_000.70), 700_000_001, 1_499_999_999, 0),
    (Rupiah(2_300_000_000.70), 2_400_000_001, 0, 200_000_001),
  )
  figures = figures_of(Books {
    ..usual_books(),
    prepayments: [
      Prepayment { kind: "pph_23", amount: 100_000_000.60 },
      Prepayment { kind: "pph_25", amount: paid },
      Prepayment { kind: "pph_final", amount: 20_000_000 },
    ],
  })

  expect figures.credited == credited and figures.due == due and figures.overpaid == overpaid
  expect figures.instalment == 174_999_999
}

test "a listed company's return has no instalment" {
  figures = figures_of(Books { ..usual_books(), regime: "listed" })
  expect figures.tax == 1_900_000_000 and figures.adjustments.is_empty()
  expect figures.instalment is none
}
