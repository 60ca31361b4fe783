import time { Year }
import ./accounts { Account }
import ./assets { Asset, Disposal }
import ./losses { Loss }
import ./prepayments { Prepayment }
import ./samples { expense, income, largest, rules_adding_rows, sample_rules, usual_books }

fn plan_of(books: Books, rules: Rules = sample_rules()) -> Instalments {
  books.assess(rules).instalments else panic("the regime has instalments")
}

fn item(subject: Str, amount: Rupiah) -> IrregularItem { IrregularItem { subject, amount } }

test "a prize and the tax withheld on it are left out, which brings the relief back" {
  books = Books {
    ..usual_books(),
    accounts: [
      income("revenue", 48_000_000_000),
      expense("deductible_expense", 40_000_000_000),
      Account { name: "Prize", category: "irregular_income", credit: 5_000_000_000 },
    ],
    prepayments: [
      Prepayment { kind: "pph_23", amount: 100_000_000 },
      Prepayment { kind: "pph_23_irregular", amount: 750_000_000 },
      Prepayment { kind: "pph_25", amount: 600_000_000 },
    ],
  }

  result = books.assess(sample_rules())
  expect result.charge.tax == 2_860_000_000 and result.charge.relief == 0
  expect result.next_year.last_instalment == 131_000_000

  plan = plan_of(books)
  expect plan.irregular == [item("Prize", 5_000_000_000)]
  expect plan.regular_profit == 8_000_000_000 and plan.turnover == 48_000_000_000
  expect plan.tax == 1_672_000_000 and plan.credits == 100_000_000 and plan.monthly == 131_000_000
}

test "only the losses that are carried come off, and only what was credited" {
  (amount, taken_off, tax, monthly) = each(
    (3_000_000_000, 3_000_000_000, 1_540_000_000, 128_333_333),
    (11_000_000_000, 10_000_000_000, 0, 0),
  )
  carried = Loss { year: 2021, amount: Rupiah(amount) }
  books = Books {
    ..usual_books(),
    losses: [Loss { year: 2019, amount: 12_000_000_000 }, carried],
    prepayments: [Prepayment { kind: "pph_24", amount: 50_000_000 }],
  }

  result = books.assess(sample_rules())
  expect result.charge.tax == 0 and result.next_year.losses == [carried]

  plan = plan_of(books)
  expect plan.losses == Rupiah(taken_off) and plan.tax == Rupiah(tax)
  expect plan.credits == 0 and plan.monthly == Rupiah(monthly)
}

test "a loss that an irregular item caused comes off the regular profit" {
  books = usual_books(more: [expense("other_disposal_result", 14_000_000_000)])
  expect books.assess(sample_rules()).fiscal_profit == -4_000_000_000

  plan = plan_of(books)
  expect plan.regular_profit == 10_000_000_000 and plan.losses == 4_000_000_000
  expect plan.income == 6_000_000_000 and plan.monthly == 110_000_000
}

test "an irregular account counts for only as much as is in the fiscal profit" {
  rules = rules_adding_rows([("accounts", "other_disposal_result,2024,disallowed,40,no,yes,")])
  plan = plan_of(usual_books(more: [expense("other_disposal_result", 100_000_000)]), rules)
  expect plan.irregular == [item("other_disposal_result", -60_000_000)]
  expect plan.regular_profit == 10_000_000_000 and plan.monthly == 183_333_333
}

test "the projected tax is at next year's rate, and credits beyond it leave no instalment" {
  (withheld, monthly) = each((0, 183_333_333), (2_300_000_000, 0))
  paid = Prepayment { kind: "pph_22", amount: Rupiah(withheld) }
  books = Books { ..usual_books(2019), prepayments: [paid] }
  expect books.assess(sample_rules()).charge.tax == 2_500_000_000

  plan = plan_of(books)
  expect plan.tax == 2_200_000_000 and plan.credits == paid.amount
  expect plan.monthly == Rupiah(monthly)
}

test "the rounding and the relief are next year's too, but accounts and prepayments aren't" {
  rules = rules_adding_rows([
    ("rates", "resident,2025,20,3000000000,50,6000000000,60000000000,4,"),
    ("accounts", "revenue,2025,ordinary,,no,yes,"),
    ("prepayments", "pph_23,2025,refundable,no,"),
  ])
  books = Books { ..usual_books(), prepayments: [Prepayment { kind: "pph_23", amount: 7 }] }
  plan = plan_of(books, rules)
  expect plan.irregular.is_empty() and plan.income == 9_000_000_000
  expect plan.tax == 1_710_000_000 and plan.credits == 7 and plan.monthly == 142_499_999
}

test "next year's row decides whether there are instalments" {
  rules = rules_adding_rows([
    ("rates", "resident,2025,22,1000,0,0,0,,"),
    ("rates", "listed,2025,19,1000,0,0,0,4,"),
  ])
  books = Books { ..usual_books(), last_instalment: 5_000_000 }
  result = books.assess(rules)
  expect result.instalments is none and result.next_year.last_instalment is none
  expect plan_of(Books { ..books, regime: "listed" }, rules).monthly == 158_333_333
}

fn sold(id: Str, class: Str, proceeds: Amount) -> Asset {
  month = YearMonth { year: 2024, month: 1 }
  disposal = Disposal { month, proceeds }
  Asset { id, class, method: :straight_line, in_service: month, cost: 50, depreciated: 0, disposal }
}

test "accounts are listed before assets, and items of zero aren't" {
  rules = rules_adding_rows([("accounts", "grants,2009,exempt,,yes,yes,")])
  books = Books {
    ..usual_books(more: [
      income("other_disposal_result", 3),
      income("grants", 1_000),
      income("irregular_income", 0),
      income("other_disposal_result", 4),
    ]),
    assets: [
      sold("Van", "group_1", 20),
      sold("Shed", "permanent_building", 90),
      sold("Desk", "group_1", 50),
      sold("Crane", "group_3", 55),
    ],
  }

  plan = plan_of(books, rules)
  expect plan.irregular == [
    item("other_disposal_result", 3),
    item("other_disposal_result", 4),
    item("Van", -30),
    item("Crane", 5),
  ]
  expect plan.regular_profit == 10_000_000_000 and plan.turnover == 60_000_000_000
}

test "a regular profit below zero takes no losses off, and leaves no instalment" {
  lines = [
    income("irregular_income", 11_000_000_000),
    expense("deductible_expense", 12_000_000_000),
  ]
  loss = Loss { year: 2023, amount: 20_000_000_000 }
  plan = plan_of(Books { ..usual_books(more: lines), losses: [loss] })
  expect plan.regular_profit == -2_000_000_000
  expect plan.losses == 0 and plan.income == 0 and plan.monthly == 0
}

test "carried losses needn't fit in one total" {
  huge = [Loss { year: 2022, amount: largest }, Loss { year: 2023, amount: largest }]
  expect plan_of(Books { ..usual_books(), losses: huge }).losses == 10_000_000_000
}

test "a regular profit that doesn't fit is refused, but only if there are instalments" {
  lines = [income("revenue", largest), expense("other_disposal_result", largest)]
  books = Books { ..usual_books(), accounts: lines }
  expect plan_of(books).regular_profit == largest

  rules = rules_adding_rows([("accounts", "rebates,2009,ordinary,,no,no,")])
  larger = Books { ..books, accounts: books.accounts + [income("rebates", 0.01)] }
  expect larger.assess(rules) fails TooLarge {}
  expect Books { ..larger, regime: "listed" }.assess(rules).fiscal_profit == 0.01
}

fn month_of(written: Str) -> YearMonth { YearMonth.parse(written) else panic("it's a month") }

test "the new instalment starts when the return is filed, or when it's due if that's earlier" {
  (filed, old_months) = each(
    ("2024-10", 0),
    ("2024-11", 1),
    ("2025-01", 3),
    ("2025-06", 3),
    ("2026-02", 3),
    ("left out", 3),
  )
  last_instalment: Amount? = if each(true, false) { 5_000_000 } else { none }
  books = Books { ..usual_books(), first_month: 10, filed: YearMonth.parse(filed), last_instalment }

  months = plan_of(books).months
  expect months.map(entry => entry.month) == month_of("2024-10").through(month_of("2025-09"))
  expect months[..old_months].all(entry => entry.amount == last_instalment)
  expect months[old_months..].all(entry => entry.amount == 183_333_333)
}

test "the return month is next year's, and may be any month of the book year" {
  return_month = each(1..=12)
  rules = rules_adding_rows([("rates", "resident,2025,22,1000,0,0,0,{return_month},")])
  months = plan_of(Books { ..usual_books(), first_month: each(1, 7, 8) }, rules).months
  expect months.size == 12 and months.count(entry => entry.amount is none) == return_month - 1
}

test "the last tax year is still assessed if its schedule would run past 9999" {
  first_month = each(1..=12)
  result = Books { ..usual_books(9998), first_month }.assess(sample_rules())
  expect result.charge.tax == 2_200_000_000
  expect (result.instalments is none) == (2 <= first_month <= 7)
  expect (result.next_year.last_instalment is none) == (result.instalments is none)
}

// The rate falls in 2020, and each of the losses may have expired, be about to or have years left.
type RecentYear = Int where 2018 <= it <= 2023

data Millions {
  sales: u16,
  costs: u16,
  prize: u16,
  loss_on_shares: u16,
  old_loss: u16,
  recent_loss: u16,
  withheld: u8,
}

// The odd sen give the rounding something to do.
fn millions(count: u16) -> Amount { Rupiah.units(Int(count) * 100_000_007) }

fn Millions.books(self, year: Year) -> Books {
  Books {
    ..usual_books(year),
    accounts: [
      income("revenue", millions(@sales)),
      expense("deductible_expense", millions(@costs)),
      income("irregular_income", millions(@prize)),
      expense("other_disposal_result", millions(@loss_on_shares)),
    ],
    losses: [
      Loss { year: 2014, amount: millions(@old_loss) },
      Loss { year: 2017, amount: millions(@recent_loss) },
    ],
    prepayments: [Prepayment { kind: "pph_23", amount: millions(@withheld) }],
  }
}

test "a year that repeats all but the irregular items has the projected tax" (
  figures: Millions,
  year: RecentYear,
) {
  books = figures.books(year)
  plan = plan_of(books)
  next_books = Books {
    ..books.assess(sample_rules()).next_year,
    accounts: Millions { ..figures, prize: 0, loss_on_shares: 0 }.books(year).accounts,
  }

  next = next_books.assess(sample_rules())
  expect next.fiscal_profit == plan.regular_profit and next.turnover == plan.turnover
  expect next.charge.tax == plan.tax
}

test "the columns for instalments change nothing else in an assessment" (
  figures: Millions,
  year: RecentYear,
) {
  books = figures.books(year)
  var result = books.assess(sample_rules())
  result.instalments = none
  result.next_year.last_instalment = none
  expect result == books.assess(samples.rules_without_instalments())
}
