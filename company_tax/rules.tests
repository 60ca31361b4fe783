import ./samples { rules_adding_rows, rules_replacing_cell, rules_without_columns }

test "a life or a step of zero is refused" {
  expect rules_replacing_cell(:assets, "life_years", "0") is none
  expect rules_replacing_cell(:rates, "round_down_to", "0") is none
}

test "tables have all the columns for instalments, or none" {
  expect rules_without_columns([]).has_instalment_columns
  expect not samples.rules_without_instalments().has_instalment_columns
}

test "tables with only some of the columns for instalments are refused, naming a missing one" {
  (table_title, missing, also_missing) = each(
    ("accounts", "is_irregular", each("", "return_month", "lowers_instalment")),
    ("rates", "return_month", each("", "lowers_instalment")),
    ("prepayments", "lowers_instalment", ""),
  )
  expect rules_without_columns([missing, also_missing]) fails BadTable { title, reason }
    and title == table_title
    and reason == "there's no column \"{missing}\""
}

test "a table with no rows still counts as having its column for instalments" {
  expect Rules.read(title => {
    if title == "prepayments" { return "name,from_year,credit,lowers_instalment,basis\n" }
    samples.sample_table_without(title, ["is_irregular", "return_month"])
  }) fails BadTable { title: "accounts", .. }
}

test "a return month is from 1 to 12 or blank, and the other two columns can't be blank" {
  expect rules_replacing_cell(:rates, "return_month", each("1", "12", "")) is not none
  expect rules_replacing_cell(:rates, "return_month", each("0", "13")) is none
  expect rules_replacing_cell(:accounts, "is_irregular", "") is none
  expect rules_replacing_cell(:prepayments, "lowers_instalment", "") is none
}

test "the balance sheet can't be irregular, since it's no part of the profit" {
  expect rules_adding_rows([("accounts", "cash,2009,balance_sheet,,no,yes,")]) fails BadTable {
    reason,
    ..,
  } and reason.contains("the balance sheet can't be irregular")
}
