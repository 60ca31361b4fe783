import company_tax { Account, Books, Loss, Prepayment }
import time
import ./helpers { Figures, amounts_beside, amounts_in, assess, books_of, usual_books }

// Returns a report without the instalments that it ends with.
fn this_years_part(printed: Str) -> Text { printed.cut_text("\nInstalments for tax year").0 }

test "a report of a loss and an overpayment" {
  paid = Prepayment { kind: "pph_25", amount: 30 }
  books = Books { ..usual_books(sales: 0, costs: 500), prepayments: [paid] }
  expect render(assess(books)) == """
    Tax year 2024, in rupiah

    Accounting profit    -500.00
    Fiscal profit        -500.00
      Loss of this year   500.00
    Taxable income          0.00

    Tax at 22%              0.00  Art. 17(1)b and 31E
    Tax for the year        0.00
      Prepaid: pph_25     -30.00  Art. 25
    Tax due                 0.00
    Overpaid               30.00

    Loss                                 Amount  Used  Expired  Carried
    2024, standard, usable through 2029  500.00  0.00     0.00   500.00

    Instalments for tax year 2025

    This year's fiscal profit           -500.00
    Regular profit                      -500.00
      Raised to zero                     500.00
    Projected income                       0.00

    Projected tax, on turnover of 0.00     0.00
    Twelve instalments                     0.00
    New instalment                         0.00

    Month    Instalment
    2025-01   not known
    2025-02   not known
    2025-03   not known
    2025-04        0.00
    2025-05        0.00
    2025-06        0.00
    2025-07        0.00
    2025-08        0.00
    2025-09        0.00
    2025-10        0.00
    2025-11        0.00
    2025-12        0.00

    """
}

test "the list of losses shows when a longer period has carried on" {
  books = Books {
    ..usual_books(sales: 0, costs: 100_000_000),
    new_loss_kind: "extended",
    losses: [Loss { year: 2022, amount: 50_000_000 }],
  }

  expect this_years_part(render(assess(books))).lines().last_items(2).join("\n") == """
    2022, standard, usable through 2027   50,000,000.00  0.00     0.00   50,000,000.00
    2024, extended, usable through 2034  100,000,000.00  0.00     0.00  100,000,000.00
    """
}

test "exempt income is labeled as such, which the example doesn't show" {
  books = books_of([Account { name: "Shares", category: "exempt_dividends", credit: 5 }])
  expect render(assess(books)).lines().has("  Exempt income: Shares  -5.00  Art. 4(3)f")
}

test "the report says why a schedule past 9999 is missing" {
  books = Books { ..books_of([]), year: 9998, first_month: 2 }
  expect render(assess(books)).lines().last()
    == "No instalments were worked out for 9999, since the next book year ends after 9999."
}

// Adds a total to the indented lines below it, as a reader would.
fn added_up_from(label: Str, printed: Str) -> Rupiah {
  lines = printed.lines()
  top = lines.find_where(line => line.starts_with(label)) else panic("there's no {label}")
  var total = amounts_in(lines[top]).sum()
  for line in lines[top + 1..] {
    if not line.starts_with(" ") { break }
    total += amounts_in(line).sum()
  }

  total
}

test "a report adds up as it's printed, and has the library's figures" (figures: Figures) {
  result = assess(figures.books())
  printed = render(result)
  expect added_up_from("Accounting profit", printed) == result.fiscal_profit
  expect added_up_from("Fiscal profit", printed) == result.taxable_income
  expect added_up_from("Tax at", printed) == result.charge.tax
  expect added_up_from("Tax for the year", printed)
    == result.settlement.due - result.settlement.overpaid

  expect amounts_beside("Accounting profit", printed) == [result.accounting_profit]
  expect amounts_beside("Fiscal profit", printed) == [result.fiscal_profit]
  expect amounts_beside("Taxable income", printed) == [result.taxable_income]
  expect amounts_beside("Tax for the year", printed) == [result.charge.tax]
  expect amounts_beside("Tax due", printed) == [result.settlement.due]
  expect amounts_beside("Overpaid", printed).sum() == result.settlement.overpaid

  van = result.assets[0]
  expect amounts_beside("Van", printed)
    == [van.asset.cost, van.asset.depreciated, van.depreciation, van.value_left]
  for entry in result.losses {
    label = "{entry.loss.year}, {entry.loss.kind}, usable through {entry.last_year}"
    expect amounts_beside(label, printed)
      == [entry.loss.amount, entry.used, entry.expired, entry.carried]
  }
}

test "the instalments' steps add up as they're printed, and have the library's figures" (
  figures: Figures,
) {
  result = assess(figures.books())
  plan = result.instalments else panic("a resident has instalments")
  printed = render(result)
  expect added_up_from("This year's fiscal profit", printed) == plan.regular_profit
  expect added_up_from("Regular profit", printed) == plan.income
  expect added_up_from("Projected tax", printed) == plan.monthly * 12

  expect amounts_beside("This year's fiscal profit", printed) == [result.fiscal_profit]
  expect amounts_beside("  Irregular", printed) == plan.irregular.map(item => -item.amount)
  expect amounts_beside("Regular profit", printed) == [plan.regular_profit]
  expect amounts_beside("  Losses carried", printed).sum() == -plan.losses
  expect amounts_beside("Projected income", printed) == [plan.income]
  expect amounts_beside("Projected tax", printed) == [plan.tax]
  expect amounts_beside("  This year's credits", printed).sum() == -plan.credits
  expect amounts_beside("Twelve instalments", printed) == [plan.monthly * 12]
  expect amounts_beside("New instalment", printed) == [plan.monthly]
  for entry in plan.months {
    expect amounts_beside("{entry.month}", printed).first() == entry.amount
  }
}

test "a long label is wrapped, and keeps its figure even if it's blank" {
  name = "Gifts to the village festival, the school's sports day and the harbor regatta"
  accounts = [Account { name, category: "donations", debit: 5 }]
  asset = Asset {
    id: " ".repeat(100),
    class: "group_1",
    method: :straight_line,
    in_service: time.YearMonth { year: 2010, month: 1 },
    cost: 7,
    depreciated: 7,
  }

  books = Books { ..books_of(accounts), assets: [asset] }
  printed = render(assess(books))
  this_year = this_years_part(printed)
  lines = this_year.lines()
  expect lines[2..6].join("\n") == """
    Accounting profit                                                         -5.00
      Disallowed expense: Gifts to the village festival, the school's sports   5.00  Art. 9(1)g
        day and the harbor regatta
    Fiscal profit                                                              0.00
    """
  expect amounts_in(lines[lines.size - 1]) == [7, 7, 0, 0]
}

test "a label is wrapped by its width on the screen" {
  accounts = [Account { name: "😀日§".repeat(21), category: "donations", debit: 1 }]
  result = assess(books_of(accounts))
  expect render(result).lines()[2] == "Accounting profit".pad_end(78) + "-1.00"
}

test "one very long name doesn't pad every line of the report" {
  gift = Account { name: "Gift", category: "donations", debit: 1 }
  accounts = List.filled(100, gift) + [Account { ..gift, name: "x".repeat(10_000) }]
  result = assess(books_of(accounts))
  expect render(result).size < 30_000
}

type Repeats = Int where 1 <= it <= 300

fn report_with_names(figures: Figures, name: Str) -> Text {
  var result = assess(figures.books())
  for edit line in result.adjustments { line.subject = name }
  if edit result.instalments is some(plan) {
    for edit item in plan.irregular { item.subject = name }
  }

  result.assets[0].asset.id = name
  result.losses[0].loss.kind = name
  result.settlement.credits[0].prepayment.kind = name
  render(result)
}

test "a report has all of any name, and no line grows with it" (
  figures: Figures,
  piece: Text,
  repeats: Repeats,
) {
  name = "{piece}§".repeat(repeats)
  printed = report_with_names(figures, name)
  expect printed.lines().all(line => line.char_count() <= 160)
  expect printed.count("§") == report_with_names(figures, "§").count("§") * name.count("§")
}
