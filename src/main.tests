// These tests run the real main on a simulated machine.
import company_tax { Account, Amount, Asset, Loss, ReturnFigures, Rupiah }
import time { YearMonth }
import server/scenarios { CommandResult, run_command, start_command, write_file }
import ./helpers { Figures, amounts_beside, assess, books_of, usual_books }

const example: [u8] = embed "../example/books-2024.json"
const example_report: [u8] = embed "../example/report-2024.txt"

fn with_tool(scene: fn()) {
  scenarios.run(main, autostart: false, files: [("rules/README", "")], () => {
    for (name, contents) in company_tax.sample_rule_files { write_file("rules/{name}", contents) }
    write_file("books.json", example)
    scene()
  })
}

fn refused(message: Str) -> CommandResult {
  CommandResult { exit_code: 1, stderr: "company-tax: {message}\n" }
}

fn run_on(books: Books, output: Str = "report") -> CommandResult {
  run_command("rules - --print {output}", input: json.encode(books))
}

// The van is depreciated by 200,000,000 a year.
fn books_with_van(bought: time.Year, depreciated: Amount, is_confirmed: Bool = false) -> Books {
  van = Asset {
    id: "Van",
    class: "group_1",
    method: :straight_line,
    in_service: YearMonth { year: bought, month: 1 },
    cost: 800_000_000,
    depreciated,
    is_depreciated_confirmed: is_confirmed,
  }

  Books { ..usual_books(sales: 1_000_000_000, costs: 0), assets: [van] }
}

// The report

test "the example's report" with scenarios {
  with_tool(() => {
    expect run_command("rules books.json") == CommandResult { stdout: example_report.utf8_lossy() }
  })
}

test "a confirmed asset is marked in the report and in next year's books" with scenarios {
  with_tool(() => {
    books = books_with_van(2022, 100_000_000, is_confirmed: true)
    label = "Van (earlier years confirmed)"
    expect amounts_beside(label, run_on(books).stdout)
      == [800_000_000, 100_000_000, 200_000_000, 500_000_000]

    next_year = run_on(books, "next-year").stdout
    expect amounts_beside(label, run_command("rules -", input: next_year).stdout)
      == [800_000_000, 300_000_000, 500_000_000, 0]
  })
}

test "an asset that isn't confirmed has no mark in any output" with scenarios {
  output = each("report", "json", "next-year", "return")
  with_tool(() => {
    printed = run_command("rules books.json --print {output}").stdout
    expect printed.contains("Warehouse") and not printed.contains("confirmed")
  })
}

test "earlier depreciation within 1,000 rupiah of the schedule is used as given" with scenarios {
  (depreciated, deducted, tax) = each(
    (600_000_000, 200_000_000, 88_000_000),
    (599_999_000, 200_001_000, 87_999_890),
    (600_001_000, 199_999_000, 88_000_110),
  )
  with_tool(() => {
    printed = run_on(books_with_van(2021, Rupiah(depreciated))).stdout
    expect amounts_beside("  Tax depreciation: Van", printed) == [Rupiah(-deducted)]
    expect amounts_beside("Tax due", printed) == [Rupiah(tax)]
  })
}

test "a listed company has no instalments, and its report says so" with scenarios {
  books = Books { ..usual_books(), regime: "listed", last_instalment: 5_000_000 }
  with_tool(() => {
    printed = run_on(books).stdout
    expect amounts_beside("Tax due", printed) == [1_900_000_000]
    expect printed.lines().last()
      == "No instalments were worked out for 2025, since "
        + "the regime's row for next year has no return_month."

    written = run_on(books, each("json", "next-year")).stdout
    expect written.contains("listed") and not written.contains("instalment")
  })
}

test "the largest regular loss is reported, and one sen more is refused" with scenarios {
  costs = Account {
    name: "Costs",
    category: "deductible_expense",
    debit: 92_233_720_368_547_758.07,
  }

  fee = Account { name: "Fee", category: "deductible_expense", debit: 0.01 }
  prize = Account { name: "Prize", category: "irregular_income", credit: 0.01 }
  with_tool(() => {
    printed = run_on(books_of([costs, prize])).stdout
    expect amounts_beside("  Raised to zero", printed) == [costs.debit]
    expect run_on(books_of([costs, fee, prize]))
      == refused("the amounts add up to more than 92 quadrillion rupiah")
  })
}

// The assessment and next year's books, as JSON

test "the example's assessment is printed as JSON" with scenarios {
  with_tool(() => {
    result = json.decode<Assessment>(run_command("rules books.json --print json").stdout)
    expect result.accounting_profit == 3_709_999_249.50 and result.taxable_income == 3_010_499_000
    expect result.charge.tax == 609_324_997 and result.settlement.due == 89_324_997
  })
}

test "the JSON that's printed is all of the library's answer" (figures: Figures) with scenarios {
  with_tool(() => {
    expected = assess(figures.books())
    write_file("books.json", json.encode(figures.books()))
    expect json.decode<Assessment>(run_command("rules books.json --print json").stdout) == expected
    expect json.decode_strict<Books>(run_command("rules books.json --print next-year").stdout)
      == expected.next_year
    expect json.decode_strict<ReturnFigures>(run_command("rules books.json --print return").stdout)
      == expected.return_figures()
  })
}

test "next year's books can be read back in" with scenarios {
  with_tool(() => {
    next_year = run_command("rules books.json --print next-year").stdout
    result = json.decode<Assessment>(run_command("rules - --print json", input: next_year).stdout)
    expect result.year == 2025
    expect result.assets.map(entry => (entry.asset.id, entry.depreciation))
      == [("Warehouse", 100_000_000), ("Press", 203_125_000.20)]
  })
}

fn example_instalments(first_quarter: Str) -> Text {
  var months = List<Text>()
  for month in 1..=12 {
    amount = if month <= 3 { first_quarter } else { "57344483.00" }
    months.push(`{"month":"2025-` + month.zero_pad(2) + `","amount":` + amount + "}")
  }

  json.pretty(
    `{"irregular":[{"subject":"Van","amount":-10000000.00}],"regular_profit":3597499999.81,`
      + `"losses":0.00,"income":3597499000.00,"turnover":30000000000.00,"tax":728133797.00,`
      + `"credits":40000000.00,"monthly":57344483.00,"months":[`
      + months.join(",")
      + "]}"
  )
}

fn example_without_last_instalment() -> Text {
  example.utf8_lossy().replace(",\n  \"last_instalment\": 40000000", "")
}

test "the example's instalments are in its JSON, with null for a month that isn't known"
    with scenarios {
  (input, first_quarter) =
    each((example.utf8_lossy(), "40000000.00"), (example_without_last_instalment(), "null"))
  with_tool(() => {
    result = json.parse(run_command("rules - --print json", input: input).stdout)
    expect json.pretty(result.at("instalments").json()) == example_instalments(first_quarter)
    expect result.at("settlement").at("due").json() == "89324997.00"
    expect run_command("rules - --print next-year", input: input).stdout
      .ends_with("\"last_instalment\": 57344483.00\n}\n")
  })
}

// The return

test "the return's figures are printed with no point" with scenarios {
  with_tool(() => {
    expect run_on(usual_books(sales: 60_000_000_125.50), "return") == CommandResult {
      stdout: """
        \{
          "year": 2024,
          "turnover": 60000000125,
          "accounting_profit": 10000000125,
          "adjustments": [
            \{
              "kind": "rounding",
              "subject": "",
              "basis": "",
              "amount": -125
            }
          ],
          "fiscal_profit": 10000000125,
          "taxable_income": 10000000000,
          "tax": 2200000000,
          "credited": 0,
          "due": 2200000000,
          "overpaid": 0,
          "instalment": 183333333
        }

        """,
    }
  })
}

test "a return has an instalment of zero after a loss, and next year's books keep the sen"
    with scenarios {
  with_tool(() => {
    books = usual_books(costs: 61_000_000_000.99)
    expect run_on(books, "return").stdout.ends_with("\"instalment\": 0\n}\n")
    expect run_on(books, "next-year").stdout.contains(`"amount": 1000000000.99`)
  })
}

test "a listed company's return has an empty list of adjustments, and no instalment"
    with scenarios {
  with_tool(() => {
    printed = run_on(Books { ..usual_books(), regime: "listed" }, "return").stdout
    expect printed.contains(`"adjustments": [],`) and printed.contains(`"tax": 1900000000,`)
    expect not printed.contains("instalment")
  })
}

test "a return as it's printed adds up, in whole rupiah, to the report's tax" (figures: Figures) {
  result = assess(figures.books())
  written = render(result, :return_figures)
  expect written.lines().all(line => line.contains(`"basis"`) or not line.contains("."))

  printed = json.parse(written)
  var total = printed.at("accounting_profit").int()
  for line in printed.at("adjustments").items() { total += line.at("amount").int() }
  expect total == printed.at("taxable_income").int()

  tax = printed.at("tax").int()
  expect amounts_beside("Tax for the year", render(result, :report)) == [Rupiah(tax)]
  expect printed.at("due").int() - printed.at("overpaid").int()
    == tax - printed.at("credited").int()
}

// Books that are refused

test "a mistake in the books is refused, with no figures" with scenarios {
  output = each("report", "json", "next-year", "return")
  (right, wrong, reason) = each(
    (`"losses"`, `"loses"`, "line 21: loses isn't allowed here. Did you mean losses?"),
    (`"losses"`, `"losses": null, "old"`, `"losses": is null`),
    (`, "credit": 29900000000`, "", `"accounts[0]": account Sales needs a debit or a credit`),
    (
      `"last_instalment": 40000000`,
      `"last_instalment": 750.000`,
      `"last_instalment": must have at most 2 digits after the point, and no thousands mark`,
    ),
  )
  with_tool(() => {
    write_file("books.json", example.utf8_lossy().replace(right, wrong))
    expect run_command("rules books.json --print {output}") == refused("the books: {reason}")
  })
}

test "books that are refused for the report are refused for the return" with scenarios {
  output = each("report", "return")
  with_tool(() => {
    expect run_on(Books { ..usual_books(), regime: "unknown" }, output)
      == refused(`the rates table has no rule "unknown" for 2024`)
  })
}

test "an account with an unknown category is refused" with scenarios {
  with_tool(() => {
    expect run_on(books_of([Account { name: "a", category: "gifts", debit: 1 }]))
      == refused(`the accounts table has no rule "gifts" for 2024`)
  })
}

test "a van in its last year can't deduct its whole cost" with scenarios {
  depreciated: Amount = each(0, 599_998_999.99, 600_001_000.01)
  with_tool(() => {
    expect run_on(books_with_van(2021, depreciated)) == refused(
      `asset "Van" has earlier depreciation that's more than 1,000 rupiah from its scheduled `
        + "figure of 600,000,000.00. Correct it, or set is_depreciated_confirmed"
    )
  })
}

test "a gain on a van that's left out of the register doesn't go untaxed" with scenarios {
  with_tool(() => {
    gain = Account { name: "Gain on van", category: "book_disposal_result", credit: 200_000_000 }
    expect run_on(books_of(usual_books().accounts + [gain])) == refused(
      `account "Gain on van" has a result on a disposal, but no asset has a disposal this year`
    )
  })
}

test "a loss from the tax year itself is refused" with scenarios {
  with_tool(() => {
    expect run_on(Books { ..books_of([]), losses: [Loss { year: 2024, amount: 1 }] })
      == refused("the loss of 2024 isn't from an earlier year")
  })
}

test "a return that's filed before its year has ended is refused" with scenarios {
  with_tool(() => {
    filed = YearMonth { year: 2024, month: 9 }
    expect run_on(Books { ..books_of([]), first_month: 10, filed })
      == refused("filed can't be before 2024-10, when the next book year begins")
  })
}

// Tables that are refused, and trouble with files

test "a table that's wrong is refused, and one that's missing exits with 2" with scenarios {
  with_tool(() => {
    write_file("rules/losses.csv", "name,from_year,carry_years,basis\nstandard,1995,-5,\n")
    expect run_command("rules books.json")
      == refused("the losses table: carry_years: must be 0 to 9999, on line 2")
    expect run_command("none books.json") == CommandResult {
      exit_code: 2,
      stderr: "company-tax: \"none/accounts.csv\": no such file or folder\n",
    }
  })
}

test "a row with several mistakes is refused for one of them" with scenarios {
  (row, reason) = each(
    (",2024,0.22,1.000,101,0,0,4,x", "round_down_to: must be written without a thousands mark"),
    (",2024,0.22,1000,101,0,0,4,x", "name: can't be blank"),
    ("resident,2024,0.22,1000,101,0,0,4,x", "relief_percent: must be 0 to 100"),
  )
  with_tool(() => {
    rates = scenarios.read_file("rules/rates.csv") else panic("it's a sample table")
    write_file("rules/rates.csv", concat([rates, "{row}\n"]))
    expect run_on(usual_books()) == refused("the rates table: {reason}, on line 7")
  })
}

test "a rate that's spelled Resident doesn't leave the old rate in force" with scenarios {
  regime = each("resident", "listed")
  with_tool(() => {
    rates = scenarios.read_file("rules/rates.csv") else panic("it's a sample table")
    write_file("rules/rates.csv", rates.replace("resident,2020", "Resident,2020"))
    expect run_command("rules -", input: example.utf8_lossy().replace("resident", regime))
      == refused(`the rates table: "Resident" differs from "resident" only in case, on line 4`)
  })
}

test "output that's lost exits with 3" with scenarios {
  with_tool(() => {
    process = start_command("rules books.json")
    process.close_output()
    expect process.wait_for_exit(1m) == 3
  })
}
