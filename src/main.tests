// These tests run the real main on a simulated machine.
import server/scenarios { CommandResult, run_command, start_command, write_file }

const example: [u8] = embed "../example/books-2024.json"
const example_report: [u8] = embed "../example/report-2024.txt"

fn with_tool(scene: fn()) {
  scenarios.run(main, autostart: false, files: [("rules/README", "")], () => {
    for (name, contents) in company_tax.sample_rule_files { write_file("rules/{name}", contents) }
    write_file("books.json", example)
    scene()
  })
}

fn refused(message: Str) -> CommandResult {
  CommandResult { exit_code: 1, stderr: "company-tax: {message}\n" }
}

fn run_with(fields: Str) -> CommandResult {
  run_command("rules -", input: `{"year":2024,"regime":"resident",` + fields + "}")
}

test "the example's report" with scenarios {
  with_tool(() => {
    expect run_command("rules books.json") == CommandResult { stdout: example_report.utf8_lossy() }
  })
}

test "a report of a loss and an overpayment" with scenarios {
  with_tool(() => {
    accounts = `"accounts":[{"name":"Wages","category":"deductible_expense","debit":500}]`
    expect run_with(accounts + `,"prepayments":[{"kind":"pph_25","amount":30}]`).stdout == """
      Tax year 2024, in rupiah

      Accounting profit    -500.00
      Fiscal profit        -500.00
        Loss of this year   500.00
      Taxable income          0.00

      Tax at 22%              0.00  Art. 17(1)b and 31E
      Tax for the year        0.00
        Prepaid: pph_25     -30.00  Art. 25
      Tax due                 0.00
      Overpaid               30.00

      Loss                       Amount  Used  Expired  Carried
      2024, usable through 2029  500.00  0.00     0.00   500.00

      """
  })
}

test "the example's assessment is printed as JSON" with scenarios {
  with_tool(() => {
    result = json.decode<Assessment>(run_command("rules books.json --print json").stdout)
    expect result.accounting_profit == 3_709_999_249.50 and result.taxable_income == 3_010_499_000
    expect result.charge.tax == 609_324_997 and result.settlement.due == 89_324_997
  })
}

test "next year's books can be read back in" with scenarios {
  with_tool(() => {
    next_year = run_command("rules books.json --print next-year").stdout
    result = json.decode<Assessment>(run_command("rules - --print json", input: next_year).stdout)
    expect result.year == 2025
    expect result.assets.map(entry => (entry.asset.id, entry.depreciation))
      == [("Warehouse", 100_000_000), ("Press", 203_125_000.20)]
  })
}

test "a mistake in the books is refused, with no figures" with scenarios {
  with_tool(() => {
    expect run_with(`"accounts":[],"loses":[]`)
      == refused("the books: line 1: loses isn't allowed here. Did you mean losses?")
    expect run_with(`"accounts":[{"name":"a","category":"revenue","credit":1.005}]`)
      == refused(`the books: "accounts[0].credit": must have at most 2 digits after the point`)
    expect run_with(`"accounts":[{"name":"a","category":"revenue","credit":-1}]`)
      == refused(`the books: "accounts[0].credit": must be at least 0`)
    expect run_with(`"accounts":[{"name":"a","category":"gifts","debit":1}]`)
      == refused(`the accounts table has no rule "gifts" for 2024`)
    expect run_with(`"accounts":[],"losses":[{"year":2024,"amount":1}]`)
      == refused("the loss of 2024 isn't from an earlier year")

    asset = `"id":"a","class":"group_1","method":"straight_line","in_service":"2023-01","cost":1`
    expect run_with(`"accounts":[],"assets":[{` + asset + `,"depreciated":2}]`)
      == refused(`the books: "assets[0]": is depreciated by more than its cost`)
    expect run_with(`"accounts":[],"assets":[{` + asset + "}]")
      == refused(`the books: "assets[0].depreciated": is needed`)
  })
}

test "a table that's wrong is refused, and one that's missing exits with 2" with scenarios {
  with_tool(() => {
    write_file("rules/losses.csv", "name,from_year,carry_years,basis\nstandard,1995,-5,\n")
    expect run_command("rules books.json")
      == refused("the losses table: carry_years: must be 0 to 9999, on line 2")
    expect run_command("none books.json") == CommandResult {
      exit_code: 2,
      stderr: "company-tax: \"none/accounts.csv\": no such file or folder\n",
    }
  })
}

test "output that's lost exits with 3" with scenarios {
  with_tool(() => {
    process = start_command("rules books.json")
    process.close_output()
    expect process.wait_for_exit(1m) == 3
  })
}
