import time { YearMonth }
import ./assets { Asset, Disposal }
import ./losses { Loss }
import ./money { Amount, Rupiah }
import ./prepayments { Prepayment }
import ./samples { Ones, Thousands, sample_rules, tax_under }

// These have every field that books can have.
const full_books = """
  \{
    "year": 2024, "first_month": 4, "regime": "resident", "new_loss_kind": "extended",
    "accounts": [
      \{"name": "Sales", "category": "revenue", "credit": 9000},
      \{"name": "Gifts", "category": "donations", "debit": 750.50}
    ],
    "assets": [
      \{"id": "Van", "class": "group_2", "method": "straight_line", "in_service": "2021-01",
       "cost": 2400, "depreciated": 900, "is_depreciated_confirmed": true,
       "disposal": \{"month": "2024-07", "proceeds": 1250}}
    ],
    "losses": [\{"year": 2018, "amount": 200}, \{"year": 2020, "kind": "extended", "amount": 577}],
    "prepayments": [\{"kind": "pph_23", "amount": 40}],
    "filed": "2025-06", "last_instalment": 30
  }
  """

const sales = `{"name":"Sales","category":"revenue","credit":60000000000}`
const costs = `{"name":"Costs","category":"deductible_expense","debit":50000000000}`
const cash_with_no_amount = `{"name":"Cash","category":"balance_sheet"}`

// Writes books with just the fields that they need, and at most one other.
fn typed_books(accounts: [Str] = [sales, costs], field: Str = "") -> Text {
  other = if field.is_empty() { "" } else { ",{field}" }
  `{"year":2024,"regime":"resident","accounts":[` + accounts.join(",") + "]{other}}"
}

fn refusal(source: Str) -> Text {
  _ = Books.read(source) catch e { return "{e}" }
  "accepted"
}

test "every field of the books is read" {
  van = Asset {
    id: "Van",
    class: "group_2",
    method: :straight_line,
    in_service: YearMonth { year: 2021, month: 1 },
    cost: 2_400,
    depreciated: 900,
    is_depreciated_confirmed: true,
    disposal: Disposal { month: YearMonth { year: 2024, month: 7 }, proceeds: 1_250 },
  }

  expect Books.read(full_books) == Books {
    year: 2024,
    first_month: 4,
    regime: "resident",
    new_loss_kind: "extended",
    accounts: [
      Account { name: "Sales", category: "revenue", credit: 9_000 },
      Account { name: "Gifts", category: "donations", debit: 750.50 },
    ],
    assets: [van],
    losses: [Loss { year: 2018, amount: 200 }, Loss { year: 2020, kind: "extended", amount: 577 }],
    prepayments: [Prepayment { kind: "pph_23", amount: 40 }],
    filed: YearMonth { year: 2025, month: 6 },
    last_instalment: 30,
  }
}

test "a field that's unknown or repeated is refused" {
  expect refusal(typed_books(field: `"loses":[]`))
    == "line 1: loses isn't allowed here. Did you mean losses?"
  expect refusal(typed_books(field: `"year":2025`)) == `"year": appears twice`
}

test "a field that's left out of the books isn't guessed" {
  (field, path) = each(
    (`"year": 2024,`, "year"),
    (`"regime": "resident",`, "regime"),
    (`"category": "revenue",`, "accounts[0].category"),
    (`"class": "group_2",`, "assets[0].class"),
    (`"method": "straight_line",`, "assets[0].method"),
    (`"cost": 2400,`, "assets[0].cost"),
    (`"depreciated": 900,`, "assets[0].depreciated"),
    (`, "proceeds": 1250`, "assets[0].disposal.proceeds"),
    (`, "amount": 577`, "losses[1].amount"),
    (`"kind": "pph_23",`, "prepayments[0].kind"),
    (`, "amount": 40`, "prepayments[0].amount"),
  )
  expect refusal(full_books.replace(field, "")) == "\"{path}\": is needed"
  expect refusal(`{"year":2024,"regime":"resident"}`) == `"accounts": is needed`
}

test "a null isn't taken for an empty list" {
  list = each("assets", "losses", "prepayments")
  expect refusal(typed_books(field: "\"{list}\":null")) == "\"{list}\": is null"
  expect refusal(typed_books([]).replace("[]", "null")) == `"accounts": is null`
}

test "the month of filing and the last instalment may be null" {
  books = Books.read(typed_books(field: each(`"filed":null`, `"last_instalment":null`)))
  expect tax_under(sample_rules(), books) == 2_200_000_000
}

test "no amount in the books may be negative" {
  (field, path) = each(
    (`"credit": `, "accounts[0].credit"),
    (`"debit": `, "accounts[1].debit"),
    (`"cost": `, "assets[0].cost"),
    (`"depreciated": `, "assets[0].depreciated"),
    (`"proceeds": `, "assets[0].disposal.proceeds"),
    (`2018, "amount": `, "losses[0].amount"),
    (`"pph_23", "amount": `, "prepayments[0].amount"),
    (`"last_instalment": `, "last_instalment"),
  )
  expect refusal(full_books.replace(field, "{field}-")) == "\"{path}\": must be at least 0"
}

test "a fraction of a sen is refused, and so is depreciation beyond an asset's cost" {
  expect refusal(full_books.replace("9000", "1000.005"))
    == `"accounts[0].credit": must have at most 2 digits after the point`
  expect refusal(full_books.replace("9000", "1.005")) == `"accounts[0].credit": ` + mark_reason
  expect refusal(full_books.replace("2400", "899"))
    == `"assets[0]": is depreciated by more than its cost`
}

const mark_reason = "must have at most 2 digits after the point, and no thousands mark"

fn prepayment_of(amount: Str) -> Text {
  `"prepayments":[{"kind":"pph_23","amount":` + amount + "}]"
}

test "a prepayment of 750.000 isn't credited as 750 rupiah" {
  amount = each("750.000", `"750.000"`, "750.500", `"750\u002e000"`)
  expect refusal(typed_books(field: prepayment_of(amount)))
    == `"prepayments[0].amount": ` + mark_reason
}

test "a last instalment of 750.000 isn't taken as 750 rupiah" {
  field = `"last_instalment":` + each("750.000", `"750.000"`)
  expect refusal(typed_books(field: field)) == `"last_instalment": ` + mark_reason
}

test "an amount whose point can't be a thousands mark is read" {
  (written, amount) = each(
    ("750", 750),
    ("750.00", 750),
    ("750.0000", 750),
    ("7.5e2", 750),
    ("750000.000", 750_000),
    ("1000.000", 1_000),
    ("1500.000", 1_500),
    ("0.000", 0),
  )
  books = Books.read(typed_books(field: prepayment_of(written)))
  expect books.prepayments[0].amount == Rupiah(amount)
}

test "a name or an id may look like an amount with a thousands mark" {
  var expected = Books.read(full_books)
  expected.accounts[0].name = "410.100"
  expected.assets[0].id = "1.000"
  expect Books.read(full_books.replace("Sales", "410.100").replace("Van", "1.000")) == expected
}

// The amounts are found by how they're printed, so any field that full_books gains is tried too.
test "no amount in the books may have a thousands mark" (thousands: Thousands, ones: Ones) {
  quote = each("", `"`)
  marked = "{quote}{thousands}.{each(ones / 10 * 10, ones).zero_pad(3)}{quote}"
  lines = json.pretty(json.encode(json.decode<Books>(full_books))).lines().map(line => Text(line))
  for at, line in lines {
    (field, some(value)) = line.trim().trim_suffix(",").cut_text(": ") else continue
    if not value.contains(".") or Rupiah.read(value) is none { continue }

    var changed = copy lines
    changed[at] = line.replace(value, marked)
    is_top_level = line.starts_with("  {field}")
    path_end = if is_top_level { field } else { ".{field[1..]}" }
    expect refusal(changed.join("\n")).ends_with("{path_end}: {mark_reason}")
  }
}

test "an account with no amount isn't counted as zero" {
  expect refusal(typed_books([`{"name":"Sales","category":"revenue"}`, costs]))
    == `"accounts[0]": account Sales needs a debit or a credit`
  expect refusal(typed_books([sales, costs, cash_with_no_amount]))
    == `"accounts[2]": account Cash needs a debit or a credit`
}

test "a written 0 is an amount, an account may have both, and there may be no accounts" {
  empty_cash = `{"name":"Cash","category":"balance_sheet","debit":0}`
  net_sales = `{"name":"Sales","category":"revenue","credit":60000000000,"debit":1000000000}`
  (source, tax) = each(
    (typed_books([sales, costs, empty_cash]), 2_200_000_000),
    (typed_books([net_sales, costs]), 1_980_000_000),
    (typed_books([]), 0),
  )
  expect tax_under(sample_rules(), Books.read(source)) == Rupiah(tax)
}

test "a misspelled or null amount is refused as that, and not as missing" {
  expect refusal(typed_books([sales.replace("credit", "credt")]))
    == `"accounts[0]": line 1: credt isn't allowed here. Did you mean credit?`
  expect refusal(typed_books([sales.replace("60000000000", "null")]))
    == `"accounts[0].credit": is null`
}

test "a thousands mark is refused before an account with no amount" {
  source = typed_books([sales, costs, cash_with_no_amount], `"last_instalment":750.000`)
  expect refusal(source) == `"last_instalment": ` + mark_reason
}

data TypedLine { is_on_balance_sheet: Bool, debit: Amount?, credit: Amount? }

test "books are read as they're typed, unless an account has no amount" (lines: List<TypedLine>) {
  var typed = List<Text>(), expected = List<Account>()
  for at, line in lines {
    category = if line.is_on_balance_sheet { "balance_sheet" } else { "revenue" }
    var written = json.object().put("name", "A{at}").put("category", category)
    if line.debit is some(debit) { written = written.put("debit", debit) }
    if line.credit is some(credit) { written = written.put("credit", credit) }
    typed.push(written.finish())
    expected.push(Account {
      name: "A{at}",
      category,
      debit: line.debit else 0,
      credit: line.credit else 0,
    })
  }

  input = typed_books([typed.join(",")])
  if lines.find_where(line => line.debit is none and line.credit is none) is some(at) {
    expect Books.read(input) fails json.Error { path, reason, .. }
      and path == "accounts[{at}]"
      and "{reason}".contains(" A{at} ")
  } else {
    expect Books.read(input).accounts == expected
  }
}

// The amounts are found by being numbers, so any that full_books gains is tried too.
test "no entry in the books can leave out its amount" {
  books = json.parse(full_books).tree()
  for list in books.root().entries() {
    for at, entry in list.value.as_list() else continue {
      for field in entry.entries() {
        if field.value.value() is not :number(_) { continue }

        var changed = copy books
        expect changed.remove_at([list.name, "{at}", field.name]) is not none
        expect Books.read(changed.json()) fails json.Error { .. }
      }
    }
  }
}
