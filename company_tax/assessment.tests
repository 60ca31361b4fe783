import ./samples { books_of, expense, income, largest, sample_rules, usual_books }

fn assess(books: Books) -> Assessment { books.assess(sample_rules()) }

fn truck(year: Year, month: Month) -> Asset {
  Asset {
    id: "truck",
    class: "group_2",
    method: :straight_line,
    in_service: YearMonth { year, month },
    cost: 960_000_000,
    depreciated: 0,
  }
}

// The reconciliation and the tax

test "a year goes from the accounts to the tax due" {
  books = Books {
    ..books_of(2024, [
      income("revenue", 12_000_000_000),
      expense("deductible_expense", 10_000_000_000),
      expense("donations", 30_000_750.50),
      expense("book_depreciation", 96_000_000),
      income("book_disposal_result", 0),
    ]),
    assets: [truck(2024, 1)],
    losses: [Loss { year: 2022, amount: 380_000_000 }],
    prepayments: [Prepayment { kind: "pph_25", amount: 200_000_000 }],
  }

  result = assess(books)
  expect result.accounting_profit == 1_873_999_249.50
  expect result.adjustments.map(line => (line.kind, line.amount)) == [
    (:disallowed_expense, 30_000_750.50),
    (:book_asset_entry, 96_000_000),
    (:tax_depreciation, -120_000_000),
    (:loss_used, -380_000_000),
  ]

  // Two fifths of the income is taxed at 11%, and the rest at 22%.
  expect result.fiscal_profit == 1_880_000_000 and result.taxable_income == 1_500_000_000
  expect result.charge.tax == 264_000_000 and result.settlement.due == 64_000_000
  expect result.next_year == Books {
    ..books_of(2025, []),
    assets: [Asset { ..truck(2024, 1), depreciated: 120_000_000 }],
    last_instalment: 27_573_333,
  }
}

test "a new loss and the rounding are listed, so that the reconciliation is exact" {
  lost = assess(books_of(2024, [expense("deductible_expense", 5_000.25)]))
  expect lost.adjustments.map(line => (line.kind, line.amount)) == [(:new_loss, 5_000.25)]
  expect lost.taxable_income == 0
    and lost.next_year.losses == [Loss { year: 2024, amount: 5_000.25 }]

  earned = assess(books_of(2024, [income("revenue", 5_999.99)]))
  expect earned.adjustments.map(line => (line.kind, line.amount)) == [(:rounding, -999.99)]
  expect earned.taxable_income == 5_000
}

test "each asset and loss has its own lines, with its own name and legal reference" {
  rules = samples.rules_adding_rows([("assets", "software,2009,4,25,50,no,Art. 11A")])
  sale = assets.Disposal { month: YearMonth { year: 2024, month: 10 }, proceeds: 800_000_000 }
  books = Books {
    ..books_of(2024, [income("revenue", 500_000_000)]),
    assets: [
      truck(2024, 1),
      Asset { ..truck(2024, 1), id: "payroll", class: "software", disposal: sale },
    ],
    losses: [Loss { year: 2023, amount: 300 }, Loss { year: 2016, kind: "extended", amount: 200 }],
  }

  result = books.assess(rules)
  expect result.adjustments.map(line => (line.kind, line.subject, line.amount, line.basis)) == [
    (:tax_depreciation, "truck", -120_000_000, "Art. 11"),
    (:tax_depreciation, "payroll", -180_000_000, "Art. 11A"),
    (:tax_disposal, "payroll", 20_000_000, "Art. 11A"),
    (:loss_used, "2016", -200, "Art. 31A(1)c"),
    (:loss_used, "2023", -300, "Art. 6(2)"),
    (:rounding, "", -500, ""),
  ]
}

test "a prepayment takes the rule of the tax year" {
  rules = samples.rules_adding_rows([
    ("prepayments", "pph_23,2024,non_refundable,yes,"),
    ("prepayments", "pph_23,2025,not_creditable,yes,"),
  ])
  (year, kind, credited) = each(
    (2023, prepayments.Creditability.refundable, 500),
    (2024, :non_refundable, 110),
    (2025, :not_creditable, 0),
  )
  books = Books {
    ..books_of(year, [income("revenue", 1_000)]),
    first_month: each(1, 10),
    prepayments: [Prepayment { kind: "pph_23", amount: 500 }],
  }

  line = books.assess(rules).settlement.credits[0]
  expect line.credit == kind and line.credited == Rupiah(credited)
}

test "books of 40 quadrillion rupiah are assessed, whichever side they're on" {
  amount: Amount = 40_000_000_000_000_000
  expect assess(books_of(2024, [income("revenue", amount)])).charge.tax == 8_800_000_000_000_000
  expect assess(books_of(2024, [expense("deductible_expense", amount)])).next_year.losses
    == [Loss { year: 2024, amount }]
}

// What's carried into next year

test "losses follow the example in the law's elucidation of Article 6(2)" {
  profits: List<Rupiah> = [-1_200, 200, -300, 0, 100, 800, 500]
  var books = books_of(2009, []), carried = List<List<Rupiah>>(), taxed = List<Rupiah>()
  for millions in profits {
    profit = millions * 1_000_000
    books.accounts = [
      income("revenue", max(profit, 0)),
      expense("deductible_expense", max(-profit, 0)),
    ]
    result = assess(books)
    carried.push(result.next_year.losses.map(loss => loss.amount.div(1_000_000, :down)))
    taxed.push(result.taxable_income.div(1_000_000, :down))
    books = result.next_year
  }

  // The last 100 million of 2009's loss expires with 2014, and 2011's is used in 2015.
  expect carried == [[1_200], [1_000], [1_000, 300], [1_000, 300], [900, 300], [300], []]
  expect taxed == [0, 0, 0, 0, 0, 0, 200]
}

test "next year's books keep the company's settings, and all that describes an asset" {
  crane = Asset { ..truck(2024, 10), class: "group_3", method: :declining_balance }
  books = Books {
    year: 2024,
    first_month: 4,
    regime: "listed",
    new_loss_kind: "extended",
    accounts: [income("revenue", 10_000_000)],
    assets: [crane],
    prepayments: [Prepayment { kind: "pph_25", amount: 1_000 }],
  }

  // October to March is half a year, at 12.5%.
  expect assess(books).next_year == Books {
    year: 2025,
    first_month: 4,
    regime: "listed",
    new_loss_kind: "extended",
    accounts: [],
    assets: [Asset { ..crane, depreciated: 60_000_000 }],
    losses: [Loss { year: 2024, kind: "extended", amount: 50_000_000 }],
  }
}

// Assets

fn truck_depreciation(first_month: Month) -> Rupiah {
  books = Books { ..books_of(2024, []), first_month, assets: [truck(2024, 7)] }
  assess(books).assets[0].depreciation
}

test "tax year 2024 is July 2024 to June 2025, but August 2023 to July 2024" {
  expect truck_depreciation(7) == 120_000_000
  expect truck_depreciation(8) == 10_000_000
}

test "an asset's schedule follows the company's book years" {
  press = Asset {
    id: "press",
    class: "group_1",
    method: :declining_balance,
    in_service: YearMonth { year: 2023, month: 1 },
    cost: 800_000_000,
    depreciated: 450_000_000,
  }

  books = Books { ..books_of(2024, []), assets: [truck(2024, 7), press] }
  expect assess(Books { ..books, first_month: 4 }).assets[1].depreciation == 175_000_000
  expect assess(books) fails OffSchedule { id: "press", scheduled } and scheduled == 400_000_000
}

test "assets whose ids differ only in case, spaces or unseen characters are each depreciated" {
  asset = Asset { ..truck(2024, 1), id: "A", class: "group_1", cost: 400_000_000 }
  twin = Asset { ..asset, id: each("a", "A ", "A\u{200b}") }
  result = assess(Books { ..usual_books(), assets: [asset, twin] })
  expect result.assets.map(entry => entry.depreciation) == [100_000_000, 100_000_000]
  expect result.charge.tax == 2_156_000_000
}

test "book depreciation is added back even if the register is empty" {
  result = assess(usual_books(more: [expense("book_depreciation", 100_000_000)]))
  expect result.accounting_profit == 9_900_000_000
  expect result.adjustments.map(line => line.amount) == [100_000_000]
  expect result.charge.tax == 2_200_000_000
}

// Disposals

// Low enough for the whole relief, so the tax on this alone is 110,000,000.
const small_sales = income("revenue", 1_000_000_000)

test "a book gain on a van is replaced by the register's" {
  van = Asset {
    ..truck(2021, 1),
    class: "group_1",
    cost: 800_000_000,
    depreciated: 600_000_000,
    disposal: assets.Disposal { month: YearMonth { year: 2024, month: 7 }, proceeds: 250_000_000 },
  }

  books = books_of(2024, [small_sales, income("book_disposal_result", 200_000_000)])
  result = assess(Books { ..books, assets: [van] })
  expect result.adjustments.map(line => (line.kind, line.amount)) == [
    (:book_asset_entry, -200_000_000),
    (:tax_depreciation, -100_000_000),
    (:tax_disposal, 150_000_000),
  ]
  expect result.taxable_income == 1_050_000_000 and result.charge.tax == 115_500_000
}

test "a gain on land is taxed separately, and isn't turnover" {
  result = assess(books_of(2024, [small_sales, income("land_sale_result", 200_000_000)]))
  expect result.adjustments.map(line => (line.kind, line.amount, line.basis))
    == [(:separately_taxed_income, -200_000_000, "Art. 4(2)d")]
  expect result.turnover == 1_000_000_000 and result.charge.tax == 110_000_000
}

fn disposal_line(name: Str, debit: Amount = 0, credit: Amount = 0) -> Account {
  Account { name, category: "book_disposal_result", debit, credit }
}

test "book results on disposals that cancel out need no disposal" {
  lines = [disposal_line("Gain", credit: 5_000_000), disposal_line("Loss", debit: 5_000_000)]
  expect assess(books_of(2024, [small_sales] + lines)).charge.tax == 110_000_000
}

test "a missing disposal is blamed on the first account of its kind that has a balance" {
  books = Books {
    ..books_of(2024, [
      expense("book_depreciation", 9),
      disposal_line("Settled", debit: 7, credit: 7),
      disposal_line("Loss on crane", debit: 5),
      disposal_line("Gain on van", credit: each(0, 4.99, 5.01)),
    ]),
    assets: [truck(2024, 1)],
  }

  expect assess(books) fails MissingDisposal { account: "Loss on crane" }
}

test "results on disposals that are too large to total are still noticed" {
  gain = disposal_line("Gain", credit: largest)
  cost = expense("deductible_expense", largest)
  books = books_of(2024, [gain, gain, disposal_line("Rest", credit: 0.02), cost, cost])
  expect assess(books) fails MissingDisposal { account: "Gain" }
}

// Other refusals

test "a year without a rate, or a total that doesn't fit, is refused" {
  expect assess(books_of(2008, [])) fails NoRule { title: "rates", .. }
  expect assess(books_of(each(0, 9999), [])) fails YearOutOfRange {}

  expect assess(books_of(2024, [income("revenue", largest)])).charge.tax > 0
  expect assess(books_of(2024, [
    income("revenue", largest),
    income("revenue", 0.01),
  ])) fails TooLarge {}

  costs = [expense("deductible_expense", largest), expense("deductible_expense", 0.01)]
  expect assess(books_of(2024, costs)) fails TooLarge {}
}

test "an entry with no rule is refused, even if it couldn't change the tax" {
  empty = books_of(2024, [])
  ship = Asset { ..truck(2024, 1), class: "unknown", cost: 0 }
  (title, books) = each(
    ("rates", Books { ..empty, regime: "unknown" }),
    ("accounts", Books { ..empty, accounts: [income("unknown", 0)] }),
    ("assets", Books { ..empty, assets: [ship] }),
    ("losses", Books { ..empty, losses: [Loss { year: 2000, kind: "unknown", amount: 0 }] }),
    ("prepayments", Books { ..empty, prepayments: [Prepayment { kind: "unknown", amount: 0 }] }),
  )

  expect assess(books) fails NoRule { title: named, name: "unknown", .. } and named == title
}

test "an unknown kind for this year's loss is refused, whether or not there's a loss" {
  lines = [income("revenue", each(0, 5_000, 9_000)), expense("deductible_expense", 5_000)]
  books = Books { ..books_of(2024, lines), new_loss_kind: "endless" }
  expect assess(books) fails NoRule { title: "losses", name: "endless", year: 2024 }
}

test "a refusal names the asset or the loss that's at fault" {
  books = books_of(2024, [])
  crane = Asset { ..truck(2024, 1), id: "crane" }
  expect assess(Books { ..books, assets: [truck(2024, 1), crane, crane] }) fails BadAsset {
    id: "crane",
    fault: :listed_twice,
  }

  expect assess(Books { ..books, assets: [crane, truck(2025, 1)] }) fails BadAsset {
    id: "truck",
    fault: :not_yet_in_service,
  }

  early = Loss { year: 2020, amount: 1 }
  expect assess(Books { ..books, losses: [early, Loss { ..early, year: 2030 }] }) fails BadLoss {
    year: 2030,
    fault: :not_earlier,
  }
}

test "a return can be filed from the month after its year ends, with or without instalments" {
  (first_month, last, earliest) = each(
    (1, YearMonth { year: 2024, month: 12 }, YearMonth { year: 2025, month: 1 }),
    (7, YearMonth { year: 2025, month: 6 }, YearMonth { year: 2025, month: 7 }),
    (8, YearMonth { year: 2024, month: 7 }, YearMonth { year: 2024, month: 8 }),
  )
  rules = if each(true, false) { sample_rules() } else { samples.rules_without_instalments() }
  books = Books { ..books_of(2024, []), first_month, regime: each("resident", "listed") }
  expect Books { ..books, filed: last }.assess(rules) fails FiledTooEarly { earliest: named }
    and named == earliest
  expect Books { ..books, filed: earliest }.assess(rules).next_year.filed is none
}
