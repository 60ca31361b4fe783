import ./money { Percent, Percentage, Rupiah }
import ./rates { RateRule }
import ./rule_table { BadTable }
import ./samples {
  Ones, Thousands, Title, expense, rules_adding_rate, rules_adding_rows, rules_replacing_cell,
  sample_rows, tax_under, usual_books,
}
import ./table_csv { read_table }

test "a step of 1.000, which is how Indonesians write a thousand, isn't read as one rupiah" {
  text = """
    name,from_year,percent,round_down_to,relief_percent,relief_turnover,relief_ceiling,basis
    resident,2020,22,1.000,50,4800000000,50000000000,
    """
  expect read_table<RateRule>("rates", text) fails BadTable {
    reason: "round_down_to: must be written without a thousands mark, on line 2",
    ..,
  }
}

// The columns of amounts and years, where a mark before three digits can only be for thousands.
fn number_columns(title: Title) -> List<Text> {
  rows = sample_rows(title)
  var columns = List<Text>()
  for at, column in rows[0] {
    if rows[1][at].to_int() is not none and not column.contains("percent") { columns.push(column) }
  }

  columns
}

test "no table takes a thousands mark for a decimal mark" (thousands: Thousands, ones: Ones) {
  separator: csv.Separator = each(',', ';', '\t')
  cell = "{thousands}{each(".", ",")}{ones.zero_pad(3)}"
  for title in Title.all {
    for column in number_columns(title) {
      expect rules_replacing_cell(title, column, cell, separator) is none
    }
  }
}

test "sen, a percentage with three places, and a name that looks like a number are read" {
  (separator, mark) = each((csv.Separator(','), "."), (';', ","))
  (column, cell) = each(
    ("round_down_to", "1{mark}50"),
    ("round_down_to", "0{mark}010"),
    ("round_down_to", "1000{mark}000"),
    ("percent", "3{mark}125"),
    ("relief_percent", "33{mark}330"),
    ("name", "5{mark}100"),
    ("basis", "4{mark}200"),
  )
  expect rules_replacing_cell(:rates, column, cell, separator) is not none
}

test "a rate may have a percent sign" {
  (cell, separator, tax) = each(
    ("20", ",", 2_000_000_000),
    ("20%", ",", 2_000_000_000),
    (" 20% ", ",", 2_000_000_000),
    ("22.00%", ",", 2_200_000_000),
    ("0.5%", ",", 50_000_000),
    ("1", ",", 100_000_000),
    ("0", ",", 0),
    ("12,5%", ";", 1_250_000_000),
  )
  expect tax_under(rules_adding_rate(cell, separator)) == Rupiah(tax)
}

test "a percent sign goes once, straight after a number from 0 to 100" {
  cell = each("101%", "-1%", "20%%", "%", " %", "20 %", "20\t%", "%20", "0.00001%")
  expect rules_adding_rate(cell) fails BadTable { title: "rates", reason }
    and reason.starts_with("percent: ")
    and reason.ends_with("on line 7")
}

test "half a percent of the donations can be disallowed, and a bare sign doesn't mean all" {
  rules = rules_adding_rows([("accounts", "donations,2010,disallowed,0.5%,no,no,")])
  result = usual_books(more: [expense("donations", 1_000_000_000)]).assess(rules)
  expect result.adjustments.map(line => line.amount) == [5_000_000]
  expect result.charge.tax == 1_981_100_000

  row = "donations,2010,disallowed,{each("%", " % ")},no,no,"
  expect rules_adding_rows([("accounts", row)]) fails BadTable { .. }
}

test "an amount or a number of years takes no percent sign" {
  title = each(Title.all)
  for column in number_columns(title) {
    expect rules_replacing_cell(title, column, "5") is not none
    expect rules_replacing_cell(title, column, "5%") is none
  }
}

test "a rate of 0.22 isn't charged as 0.22%" {
  (cell, separator, choices) = each(
    ("0.22", ",", "22% or 0.22%"),
    ("0.9999", ",", "99.99% or 0.9999%"),
    ("0,22", ";", "22% or 0,22%"),
  )
  expect rules_adding_rate(cell, separator) fails BadTable { title: "rates", reason }
    and reason == "percent: is below 1 and has no percent sign, so write {choices}, on line 7"
}

test "a fraction is refused even in a row that the books don't use" {
  (table_title, row, column) = each(
    ("rates", "listed,2021,19,1000,0.5,0,0,,", "relief_percent"),
    ("assets", "group_1,2000,4,0.25,50,no,", "straight_line_percent"),
    ("assets", "group_1,2000,4,25,0.5,no,", "declining_balance_percent"),
    ("accounts", "donations,2010,disallowed,0.5,no,no,", "percent"),
  )
  expect rules_adding_rows([(table_title, row)]) fails BadTable { title, reason }
    and title == table_title
    and reason.starts_with("{column}: is below 1")
}

// These are found by what they take and not by their headings, so any new one is tried too.
fn percentage_columns() -> List<(Title, Text)> {
  var found = List<(Title, Text)>()
  for title in Title.all {
    for column in sample_rows(title)[0] {
      if rules_replacing_cell(title, column, "1.0001") is not none
          and rules_replacing_cell(title, column, "101") is none {
        found.push((title, column))
      }
    }
  }

  found
}

const percentages = percentage_columns()
expect percentages.size >= 5

fn cell_of<Rule: csv.Csv>(rule: Rule, column: Str) -> Text {
  var writer = csv.Writer.for_programs(',')
  writer.write_header<Rule>()
  writer.write_record(rule)
  rows = csv.rows(writer.take_text(), ',')
  rows[1][rows[0].find(column) else panic("the rule has that column")]
}

// What a cell is taken to mean, or none if it's refused.
fn percent_read(title: Title, column: Str, cell: Str, separator: csv.Separator) -> Percent? {
  rules = try rules_replacing_cell(title, column, cell, separator)
  name = sample_rows(title)[title.full_row()][0]
  held = match title {
    :accounts => cell_of(rules.accounts.in_force(name, 2009), column)
    :assets => cell_of(rules.assets.in_force(name, 2009), column)
    :losses => cell_of(rules.losses.in_force(name, 2009), column)
    :rates => cell_of(rules.rates.in_force(name, 2009), column)
    :prepayments => cell_of(rules.prepayments.in_force(name, 2009), column)
  }

  Percent.of(Percentage.read(held) else panic("it's a number")) else panic("it's in range")
}

type Notation = all_places | shortest | no_leading_zero | padded | plus | exponent

fn Notation.write(self, percent: Percent) -> Text {
  match self {
    :all_places => percent.text()
    :shortest => percent.text().without_trailing_zeros()
    :no_leading_zero => percent.text().trim_prefix("0")
    :padded => " 0{percent}00"
    :plus => "+{percent}"
    :exponent => "{percent.units}E-04"
  }
}

type NearOne = Percentage where 0 <= it <= 1.0001

test "any percentage is read as it's written, and needs its sign just if it's between 0 and 1" (
  large: Percent,
  small: NearOne,
  notation: Notation,
) {
  (separator, mark) = each((csv.Separator(','), "."), (';', ","))
  percent: Percent = each(large, small)
  number = notation.write(percent).replace(".", mark)
  for (title, column) in percentages {
    expect percent_read(title, column, number, separator)
      == if 0 < percent < 1 { none } else { percent }
    expect percent_read(title, column, "{number}%", separator) == percent
  }
}
