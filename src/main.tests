// These tests run the real main on a simulated machine.
import company_tax { Account, Amount, Asset, Disposal, Loss, Prepayment, ReturnFigures, Rupiah }
import time
import server/scenarios { CommandResult, run_command, start_command, write_file }

const example: [u8] = embed "../example/books-2024.json"
const example_report: [u8] = embed "../example/report-2024.txt"

fn with_tool(scene: fn()) {
  scenarios.run(main, autostart: false, files: [("rules/README", "")], () => {
    for (name, contents) in company_tax.sample_rule_files { write_file("rules/{name}", contents) }
    write_file("books.json", example)
    scene()
  })
}

fn refused(message: Str) -> CommandResult {
  CommandResult { exit_code: 1, stderr: "company-tax: {message}\n" }
}

fn run_with(fields: Str) -> CommandResult {
  run_command("rules -", input: `{"year":2024,"regime":"resident",` + fields + "}")
}

// Returns a report without the instalments that it ends with.
fn this_years_part(printed: Str) -> Text { printed.cut_text("\nInstalments for tax year").0 }

test "the example's report" with scenarios {
  with_tool(() => {
    expect run_command("rules books.json") == CommandResult { stdout: example_report.utf8_lossy() }
  })
}

test "a report of a loss and an overpayment" with scenarios {
  with_tool(() => {
    accounts = `"accounts":[{"name":"Wages","category":"deductible_expense","debit":500}]`
    expect run_with(accounts + `,"prepayments":[{"kind":"pph_25","amount":30}]`).stdout == """
      Tax year 2024, in rupiah

      Accounting profit    -500.00
      Fiscal profit        -500.00
        Loss of this year   500.00
      Taxable income          0.00

      Tax at 22%              0.00  Art. 17(1)b and 31E
      Tax for the year        0.00
        Prepaid: pph_25     -30.00  Art. 25
      Tax due                 0.00
      Overpaid               30.00

      Loss                                 Amount  Used  Expired  Carried
      2024, standard, usable through 2029  500.00  0.00     0.00   500.00

      Instalments for tax year 2025

      This year's fiscal profit           -500.00
      Regular profit                      -500.00
        Raised to zero                     500.00
      Projected income                       0.00

      Projected tax, on turnover of 0.00     0.00
      Twelve instalments                     0.00
      New instalment                         0.00

      Month    Instalment
      2025-01   not known
      2025-02   not known
      2025-03   not known
      2025-04        0.00
      2025-05        0.00
      2025-06        0.00
      2025-07        0.00
      2025-08        0.00
      2025-09        0.00
      2025-10        0.00
      2025-11        0.00
      2025-12        0.00

      """
  })
}

test "the list of losses shows when a longer period has carried on" with scenarios {
  with_tool(() => {
    accounts = `"accounts":[{"name":"Wages","category":"deductible_expense","debit":100000000}]`
    losses = `"new_loss_kind":"extended","losses":[{"year":2022,"amount":50000000}]`
    expect this_years_part(run_with("{accounts},{losses}").stdout).lines().last_items(2).join("\n")
      == """
        2022, standard, usable through 2027   50,000,000.00  0.00     0.00   50,000,000.00
        2024, extended, usable through 2034  100,000,000.00  0.00     0.00  100,000,000.00
        """
  })
}

test "the example's assessment is printed as JSON" with scenarios {
  with_tool(() => {
    result = json.decode<Assessment>(run_command("rules books.json --print json").stdout)
    expect result.accounting_profit == 3_709_999_249.50 and result.taxable_income == 3_010_499_000
    expect result.charge.tax == 609_324_997 and result.settlement.due == 89_324_997
  })
}

test "next year's books can be read back in" with scenarios {
  with_tool(() => {
    next_year = run_command("rules books.json --print next-year").stdout
    result = json.decode<Assessment>(run_command("rules - --print json", input: next_year).stdout)
    expect result.year == 2025
    expect result.assets.map(entry => (entry.asset.id, entry.depreciation))
      == [("Warehouse", 100_000_000), ("Press", 203_125_000.20)]
  })
}

test "a mistake in the books is refused, with no figures" with scenarios {
  output = each("report", "json", "next-year", "return")
  (right, wrong, reason) = each(
    (`"losses"`, `"loses"`, "line 21: loses isn't allowed here. Did you mean losses?"),
    (`"losses"`, `"losses": null, "old"`, `"losses": is null`),
    (`, "credit": 29900000000`, "", `"accounts[0]": account Sales needs a debit or a credit`),
    (
      `"last_instalment": 40000000`,
      `"last_instalment": 750.000`,
      `"last_instalment": must have at most 2 digits after the point, and no thousands mark`,
    ),
  )
  with_tool(() => {
    write_file("books.json", example.utf8_lossy().replace(right, wrong))
    expect run_command("rules books.json --print {output}") == refused("the books: {reason}")
  })
}

test "an account with an unknown category is refused" with scenarios {
  with_tool(() => {
    expect run_with(`"accounts":[{"name":"a","category":"gifts","debit":1}]`)
      == refused(`the accounts table has no rule "gifts" for 2024`)
  })
}

test "a loss from the tax year itself is refused" with scenarios {
  with_tool(() => {
    expect run_with(`"accounts":[],"losses":[{"year":2024,"amount":1}]`)
      == refused("the loss of 2024 isn't from an earlier year")
  })
}

test "a table that's wrong is refused, and one that's missing exits with 2" with scenarios {
  with_tool(() => {
    write_file("rules/losses.csv", "name,from_year,carry_years,basis\nstandard,1995,-5,\n")
    expect run_command("rules books.json")
      == refused("the losses table: carry_years: must be 0 to 9999, on line 2")
    expect run_command("none books.json") == CommandResult {
      exit_code: 2,
      stderr: "company-tax: \"none/accounts.csv\": no such file or folder\n",
    }
  })
}

test "a row with several mistakes is refused for one of them" with scenarios {
  (row, reason) = each(
    (",2024,0.22,1.000,101,0,0,4,x", "round_down_to: must be written without a thousands mark"),
    (",2024,0.22,1000,101,0,0,4,x", "name: can't be blank"),
    ("resident,2024,0.22,1000,101,0,0,4,x", "relief_percent: must be 0 to 100"),
  )
  with_tool(() => {
    rates = scenarios.read_file("rules/rates.csv") else panic("it's a sample table")
    write_file("rules/rates.csv", concat([rates, "{row}\n"]))
    expect run_command("rules -", input: trading_books())
      == refused("the rates table: {reason}, on line 7")
  })
}

test "output that's lost exits with 3" with scenarios {
  with_tool(() => {
    process = start_command("rules books.json")
    process.close_output()
    expect process.wait_for_exit(1m) == 3
  })
}

// Between them, these make every kind of line that a report can have.
data Figures {
  first_month: time.Month,
  sales: u32,
  costs: u32,
  gifts: u32,
  interest: u32,
  dividends: u32,
  book_depreciation: u32,
  van_cost: u32,
  van_proceeds: u32?,
  old_loss: u32,
  recent_loss: u32,
  foreign_tax: u32,
  withheld: u32,
  installments: u32,
  prize: u32,
  loss_on_shares: u32,
  last_instalment: u32?,
}

fn sen(units: u32) -> Amount { Rupiah.units(units) }

fn Figures.books(self) -> Books {
  month = time.YearMonth { year: 2024, month: 7 }
  van = Asset {
    id: "Van",
    class: "group_2",
    method: :declining_balance,
    in_service: time.YearMonth { year: 2022, month: 3 },
    cost: sen(@van_cost),
    depreciated: sen(@van_cost / 3),
    is_depreciated_confirmed: true,
    disposal: @van_proceeds.map(proceeds => Disposal { month, proceeds: sen(proceeds) }),
  }

  Books {
    year: 2024,
    first_month: @first_month,
    regime: "resident",
    new_loss_kind: "extended",
    accounts: [
      Account { name: "Sales", category: "revenue", credit: sen(@sales) },
      Account { name: "Costs", category: "deductible_expense", debit: sen(@costs) },
      Account { name: "Gifts", category: "donations", debit: sen(@gifts) },
      Account { name: "Interest", category: "deposit_interest", credit: sen(@interest) },
      Account { name: "Dividends", category: "exempt_dividends", credit: sen(@dividends) },
      Account { name: "Wear", category: "book_depreciation", debit: sen(@book_depreciation) },
      Account { name: "Prize", category: "irregular_income", credit: sen(@prize) },
      Account { name: "Shares", category: "other_disposal_result", debit: sen(@loss_on_shares) },
    ],
    assets: [van],
    losses: [
      Loss { year: 2019, amount: sen(@old_loss) },
      Loss { year: 2023, kind: "extended", amount: sen(@recent_loss) },
    ],
    prepayments: [
      Prepayment { kind: "pph_24", amount: sen(@foreign_tax) },
      Prepayment { kind: "pph_23", amount: sen(@withheld) },
      Prepayment { kind: "pph_25", amount: sen(@installments) },
    ],
    last_instalment: @last_instalment.map(sen),
  }
}

fn assessed_by_the_library(books: Books) -> Assessment {
  files = Map.of(company_tax.sample_rule_files, ((name, bytes)) => (Text(name), bytes.utf8_lossy()))
  books.assess(Rules.read(title => files["{title}.csv"]))
}

test "the JSON that's printed is all of the library's answer" (figures: Figures) with scenarios {
  with_tool(() => {
    expected = assessed_by_the_library(figures.books())
    write_file("books.json", json.encode(figures.books()))
    expect json.decode<Assessment>(run_command("rules books.json --print json").stdout) == expected
    expect json.decode_strict<Books>(run_command("rules books.json --print next-year").stdout)
      == expected.next_year
    expect json.decode_strict<ReturnFigures>(run_command("rules books.json --print return").stdout)
      == expected.return_figures()
  })
}

// Returns the amounts in one line of a report, whose columns are at least two spaces apart.
fn amounts_in(line: Str) -> List<Rupiah> {
  line.split_text("  ").filter_map(cell => Rupiah.read(cell.trim().replace(",", "")))
}

fn amounts_beside(label: Str, printed: Str) -> List<Rupiah> {
  printed.lines().filter(line => line.starts_with(label)).flat_map(line => amounts_in(line))
}

// Adds a total to the indented lines below it, as a reader would.
fn added_up_from(label: Str, printed: Str) -> Rupiah {
  lines = printed.lines()
  top = lines.find_where(line => line.starts_with(label)) else panic("there's no {label}")
  var total = amounts_in(lines[top]).sum()
  for line in lines[top + 1..] {
    if not line.starts_with(" ") { break }
    total += amounts_in(line).sum()
  }

  total
}

test "a report adds up as it's printed, and has the library's figures" (figures: Figures) {
  result = assessed_by_the_library(figures.books())
  printed = render(result, :report)
  expect added_up_from("Accounting profit", printed) == result.fiscal_profit
  expect added_up_from("Fiscal profit", printed) == result.taxable_income
  expect added_up_from("Tax at", printed) == result.charge.tax
  expect added_up_from("Tax for the year", printed)
    == result.settlement.due - result.settlement.overpaid

  expect amounts_beside("Accounting profit", printed) == [result.accounting_profit]
  expect amounts_beside("Fiscal profit", printed) == [result.fiscal_profit]
  expect amounts_beside("Taxable income", printed) == [result.taxable_income]
  expect amounts_beside("Tax for the year", printed) == [result.charge.tax]
  expect amounts_beside("Tax due", printed) == [result.settlement.due]
  expect amounts_beside("Overpaid", printed).sum() == result.settlement.overpaid

  van = result.assets[0]
  expect amounts_beside("Van", printed)
    == [van.asset.cost, van.asset.depreciated, van.depreciation, van.value_left]
  for entry in result.losses {
    label = "{entry.loss.year}, {entry.loss.kind}, usable through {entry.last_year}"
    expect amounts_beside(label, printed)
      == [entry.loss.amount, entry.used, entry.expired, entry.carried]
  }
}

test "the instalments' steps add up as they're printed, and have the library's figures" (
  figures: Figures,
) {
  result = assessed_by_the_library(figures.books())
  plan = result.instalments else panic("a resident has instalments")
  printed = render(result, :report)
  expect added_up_from("This year's fiscal profit", printed) == plan.regular_profit
  expect added_up_from("Regular profit", printed) == plan.income
  expect added_up_from("Projected tax", printed) == plan.monthly * 12

  expect amounts_beside("This year's fiscal profit", printed) == [result.fiscal_profit]
  expect amounts_beside("  Irregular", printed) == plan.irregular.map(item => -item.amount)
  expect amounts_beside("Regular profit", printed) == [plan.regular_profit]
  expect amounts_beside("  Losses carried", printed).sum() == -plan.losses
  expect amounts_beside("Projected income", printed) == [plan.income]
  expect amounts_beside("Projected tax", printed) == [plan.tax]
  expect amounts_beside("  This year's credits", printed).sum() == -plan.credits
  expect amounts_beside("Twelve instalments", printed) == [plan.monthly * 12]
  expect amounts_beside("New instalment", printed) == [plan.monthly]
  for entry in plan.months {
    expect amounts_beside("{entry.month}", printed).first() == entry.amount
  }
}

test "one very long name doesn't pad every line of the report" {
  gift = Account { name: "Gift", category: "donations", debit: 1 }
  accounts = List.filled(100, gift) + [Account { ..gift, name: "x".repeat(10_000) }]
  result = assessed_by_the_library(Books { year: 2024, regime: "resident", accounts })
  expect render(result, :report).size < 30_000
}

type Repeats = Int where 1 <= it <= 300

fn report_with_names(figures: Figures, name: Str) -> Text {
  var result = assessed_by_the_library(figures.books())
  for edit line in result.adjustments { line.subject = name }
  if edit result.instalments is some(plan) {
    for edit item in plan.irregular { item.subject = name }
  }

  result.assets[0].asset.id = name
  result.losses[0].loss.kind = name
  result.settlement.credits[0].prepayment.kind = name
  render(result, :report)
}

test "a report has all of any name, and no line grows with it" (
  figures: Figures,
  piece: Text,
  repeats: Repeats,
) {
  name = "{piece}§".repeat(repeats)
  printed = report_with_names(figures, name)
  expect printed.lines().all(line => line.char_count() <= 160)
  expect printed.count("§") == report_with_names(figures, "§").count("§") * name.count("§")
}

test "a label is wrapped by its width on the screen" {
  accounts = [Account { name: "😀日§".repeat(21), category: "donations", debit: 1 }]
  result = assessed_by_the_library(Books { year: 2024, regime: "resident", accounts })
  expect render(result, :report).lines()[2] == "Accounting profit".pad_end(78) + "-1.00"
}

test "a long label is wrapped, and keeps its figure even if it's blank" {
  name = "Gifts to the village festival, the school's sports day and the harbor regatta"
  accounts = [Account { name, category: "donations", debit: 5 }]
  asset = Asset {
    id: " ".repeat(100),
    class: "group_1",
    method: :straight_line,
    in_service: time.YearMonth { year: 2010, month: 1 },
    cost: 7,
    depreciated: 7,
  }

  books = Books { year: 2024, regime: "resident", accounts, assets: [asset] }
  printed = render(assessed_by_the_library(books), :report)
  this_year = this_years_part(printed)
  lines = this_year.lines()
  expect lines[2..6].join("\n") == """
    Accounting profit                                                         -5.00
      Disallowed expense: Gifts to the village festival, the school's sports   5.00  Art. 9(1)g
        day and the harbor regatta
    Fiscal profit                                                              0.00
    """
  expect amounts_in(lines[lines.size - 1]) == [7, 7, 0, 0]
}

test "exempt income is labeled as such, which the example doesn't show" with scenarios {
  with_tool(() => {
    printed = run_with(`"accounts":[{"name":"Shares","category":"exempt_dividends","credit":5}]`)
    expect printed.stdout.lines().has("  Exempt income: Shares  -5.00  Art. 4(3)f")
  })
}

const sales = `{"name":"Sales","category":"revenue","credit":1000000000}`

// A register with one van, which is depreciated by 200,000,000 a year.
fn van_register(in_service: Str, fields: Str) -> Text {
  van = `"id":"Van","class":"group_1","method":"straight_line","cost":800000000`
  `"assets":[{` + van + `,"in_service":"` + in_service + `",` + fields + "}]"
}

test "a confirmed asset is marked in the report and in next year's books" with scenarios {
  with_tool(() => {
    van = van_register("2022-01", `"depreciated":100000000,"is_depreciated_confirmed":true`)
    write_file("books.json", `{"year":2024,"regime":"resident","accounts":[` + "{sales}],{van}}")
    label = "Van (earlier years confirmed)"
    expect amounts_beside(label, run_command("rules books.json").stdout)
      == [800_000_000, 100_000_000, 200_000_000, 500_000_000]

    next_year = run_command("rules books.json --print next-year").stdout
    expect amounts_beside(label, run_command("rules -", input: next_year).stdout)
      == [800_000_000, 300_000_000, 500_000_000, 0]
  })
}

test "an asset that isn't confirmed has no mark in any output" with scenarios {
  output = each("report", "json", "next-year", "return")
  with_tool(() => {
    printed = run_command("rules books.json --print {output}").stdout
    expect printed.contains("Warehouse") and not printed.contains("confirmed")
  })
}

test "a van in its last year can't deduct its whole cost" with scenarios {
  depreciated = each("0", "599998999.99", "600001000.01")
  with_tool(() => {
    van = van_register("2021-01", `"depreciated":` + depreciated)
    expect run_with(`"accounts":[` + "{sales}],{van}") == refused(
      `asset "Van" has earlier depreciation that's more than 1,000 rupiah from its scheduled `
        + "figure of 600,000,000.00. Correct it, or set is_depreciated_confirmed"
    )
  })
}

test "earlier depreciation within 1,000 rupiah of the schedule is used as given" with scenarios {
  (depreciated, deducted, tax) = each(
    (600_000_000, 200_000_000, 88_000_000),
    (599_999_000, 200_001_000, 87_999_890),
    (600_001_000, 199_999_000, 88_000_110),
  )
  with_tool(() => {
    van = van_register("2021-01", `"depreciated":` + "{depreciated}")
    printed = run_with(`"accounts":[` + "{sales}],{van}").stdout
    expect amounts_beside("  Tax depreciation: Van", printed) == [Rupiah(-deducted)]
    expect amounts_beside("Tax due", printed) == [Rupiah(tax)]
  })
}

test "a gain on a van that's left out of the register doesn't go untaxed" with scenarios {
  with_tool(() => {
    gain = `{"name":"Gain on van","category":"book_disposal_result","credit":200000000}`
    expect run_with(`"accounts":[` + "{sales},{gain}]") == refused(
      `account "Gain on van" has a result on a disposal, but no asset has a disposal this year`
    )
  })
}

test "a rate that's spelled Resident doesn't leave the old rate in force" with scenarios {
  regime = each("resident", "listed")
  with_tool(() => {
    rates = scenarios.read_file("rules/rates.csv") else panic("it's a sample table")
    write_file("rules/rates.csv", rates.replace("resident,2020", "Resident,2020"))
    expect run_command("rules -", input: example.utf8_lossy().replace("resident", regime))
      == refused(`the rates table: "Resident" differs from "resident" only in case, on line 4`)
  })
}

test "a return that's filed before its year has ended is refused" with scenarios {
  with_tool(() => {
    expect run_with(`"accounts":[],"first_month":10,"filed":"2024-09"`)
      == refused("filed can't be before 2024-10, when the next book year begins")
  })
}

fn example_instalments(first_quarter: Str) -> Text {
  var months = List<Text>()
  for month in 1..=12 {
    amount = if month <= 3 { first_quarter } else { "57344483.00" }
    months.push(`{"month":"2025-` + month.zero_pad(2) + `","amount":` + amount + "}")
  }

  json.pretty(
    `{"irregular":[{"subject":"Van","amount":-10000000.00}],"regular_profit":3597499999.81,`
      + `"losses":0.00,"income":3597499000.00,"turnover":30000000000.00,"tax":728133797.00,`
      + `"credits":40000000.00,"monthly":57344483.00,"months":[`
      + months.join(",")
      + "]}"
  )
}

fn example_without_last_instalment() -> Text {
  example.utf8_lossy().replace(",\n  \"last_instalment\": 40000000", "")
}

test "the example's instalments are in its JSON, with null for a month that isn't known"
    with scenarios {
  (input, first_quarter) =
    each((example.utf8_lossy(), "40000000.00"), (example_without_last_instalment(), "null"))
  with_tool(() => {
    result = json.parse(run_command("rules - --print json", input: input).stdout)
    expect json.pretty(result.at("instalments").json()) == example_instalments(first_quarter)
    expect result.at("settlement").at("due").json() == "89324997.00"
    expect run_command("rules - --print next-year", input: input).stdout
      .ends_with("\"last_instalment\": 57344483.00\n}\n")
  })
}

test "a listed company has no instalments, and its report says so" with scenarios {
  input = """
    \{"year":2024,"regime":"listed","last_instalment":5000000,"accounts":[
      \{"name":"Sales","category":"revenue","credit":60000000000},
      \{"name":"Costs","category":"deductible_expense","debit":50000000000}]}
    """
  with_tool(() => {
    printed = run_command("rules -", input: input).stdout
    expect amounts_beside("Tax due", printed) == [1_900_000_000]
    expect printed.lines().last()
      == "No instalments were worked out for 2025, since "
        + "the regime's row for next year has no return_month."

    written = run_command("rules - --print {each("json", "next-year")}", input: input).stdout
    expect written.contains("listed") and not written.contains("instalment")
  })
}

test "the report says why a schedule past 9999 is missing" {
  books = Books { year: 9998, first_month: 2, regime: "resident", accounts: [] }
  expect render(assessed_by_the_library(books), :report).lines().last()
    == "No instalments were worked out for 9999, since the next book year ends after 9999."
}

test "the largest regular loss is reported, and one sen more is refused" with scenarios {
  largest = `{"name":"Costs","category":"deductible_expense","debit":92233720368547758.07}`
  fee = `{"name":"Fee","category":"deductible_expense","debit":0.01}`
  prize = `{"name":"Prize","category":"irregular_income","credit":0.01}`
  with_tool(() => {
    printed = run_with(`"accounts":[` + "{largest},{prize}]").stdout
    expect amounts_beside("  Raised to zero", printed) == [92_233_720_368_547_758.07]
    expect run_with(`"accounts":[` + "{largest},{fee},{prize}]")
      == refused("the amounts add up to more than 92 quadrillion rupiah")
  })
}

fn trading_books(
  regime: Str = "resident",
  turnover: Amount = 60_000_000_000,
  costs: Amount = 50_000_000_000,
) -> Text {
  accounts: List<Account> = [
    Account { name: "Sales", category: "revenue", credit: turnover },
    Account { name: "Costs", category: "deductible_expense", debit: costs },
  ]
  json.encode(Books { year: 2024, regime, accounts })
}

test "the return's figures are printed with no point" with scenarios {
  with_tool(() => {
    input = trading_books(turnover: 60_000_000_125.50)
    expect run_command("rules - --print return", input: input) == CommandResult {
      stdout: """
        \{
          "year": 2024,
          "turnover": 60000000125,
          "accounting_profit": 10000000125,
          "adjustments": [
            \{
              "kind": "rounding",
              "subject": "",
              "basis": "",
              "amount": -125
            }
          ],
          "fiscal_profit": 10000000125,
          "taxable_income": 10000000000,
          "tax": 2200000000,
          "credited": 0,
          "due": 2200000000,
          "overpaid": 0,
          "instalment": 183333333
        }

        """,
    }
  })
}

test "a return has an instalment of zero after a loss, and next year's books keep the sen"
    with scenarios {
  with_tool(() => {
    write_file("books.json", trading_books(costs: 61_000_000_000.99))
    expect run_command("rules books.json --print return").stdout.ends_with("\"instalment\": 0\n}\n")
    expect run_command("rules books.json --print next-year").stdout
      .contains(`"amount": 1000000000.99`)
  })
}

test "a listed company's return has an empty list of adjustments, and no instalment"
    with scenarios {
  with_tool(() => {
    printed = run_command("rules - --print return", input: trading_books("listed")).stdout
    expect printed.contains(`"adjustments": [],`) and printed.contains(`"tax": 1900000000,`)
    expect not printed.contains("instalment")
  })
}

test "books that are refused for the report are refused for the return" with scenarios {
  output = each("report", "return")
  with_tool(() => {
    expect run_command("rules - --print {output}", input: trading_books("unknown"))
      == refused(`the rates table has no rule "unknown" for 2024`)
  })
}

test "a return as it's printed adds up, in whole rupiah, to the report's tax" (figures: Figures) {
  result = assessed_by_the_library(figures.books())
  written = render(result, :return_figures)
  expect written.lines().all(line => line.contains(`"basis"`) or not line.contains("."))

  printed = json.parse(written)
  var total = printed.at("accounting_profit").int()
  for line in printed.at("adjustments").items() { total += line.at("amount").int() }
  expect total == printed.at("taxable_income").int()

  tax = printed.at("tax").int()
  expect amounts_beside("Tax for the year", render(result, :report)) == [Rupiah(tax)]
  expect printed.at("due").int() - printed.at("overpaid").int()
    == tax - printed.at("credited").int()
}
