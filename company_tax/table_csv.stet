// Reads a table of rules from CSV, as a spreadsheet saves it.
import csv
import ./money { Percentage }
import ./rule_table { BadTable, Row, RowKey, RuleTable }

pub data Reading<Rule: Owned> {
  rules: RuleTable<Rule>,
  // Says that its column for instalments is missing. That's only a fault if another table has one.
  omission: BadTable?,
}

// These are for instalments, and older tables don't have them.
const optional_columns: [Str] = ["is_irregular", "lowers_instalment", "return_month"]

data MissingColumn { column: Text }

MissingColumn is Shown {
  fn text(self) -> Text { "there's no column \"{@column}\"" }
}

data ThousandsMark { column: Text, line: Int }

ThousandsMark is Shown {
  fn text(self) -> Text {
    "{@column}: must be written without a thousands mark, on line {@line}"
  }
}

// A spreadsheet saves 22% as 0.22 once its percent format is taken off, so that could mean either.
data BareFraction { column: Text, line: Int, number: Fraction, mark: Text }
type Fraction = Percentage where 0 < it < 1

BareFraction is Shown {
  fn text(self) -> Text {
    choices = [@number * 100, @number].map(
      percent => percent.text().without_trailing_zeros().replace(".", @mark) + "%"
    )
    "{@column}: is below 1 and has no percent sign, so write {choices.join(" or ")}, "
      + "on line {@line}"
  }
}

// Reads the columns `name`, `from_year` and one for each field of Rule, and ignores any others.
pub fn read_table<Rule: Owned + Copy + csv.Csv>(title: Str, text: Str) -> Reading<Rule> {
  (rows, absent_columns) = read_rows<Rule>(text) catch e { fail BadTable { title, reason: "{e}" } }
  Reading {
    rules: RuleTable<Rule>.of_rows(title, rows),
    omission: absent_columns.first()
      .map(column => BadTable { title, reason: "{MissingColumn { column }}" }),
  }
}

// Returns the rows, and those of Rule's optional columns that the text doesn't have.
fn read_rows<Rule: Owned + csv.Csv>(text: Str) -> (List<Row<Rule>>, List<Text>) {
  columns = csv.column_names<RowKey>() + csv.column_names<Rule>()

  // A spreadsheet with Indonesian settings saves semicolons and decimal commas.
  separator = separator_of(text, columns)
  options = csv.RecordOptions {
    allow_missing: optional_columns,
    trim_cells: true,
    decimal_mark: if separator == ';' { :comma } else { :point },
  }

  var reader = csv.named_reader(text, separator), rows = List<Row<Rule>>()
  reader.rename_columns(name => name.trim())
  absent_columns = columns.filter(column => not reader.names.has(column))
  for column in absent_columns {
    if not optional_columns.has(column) { fail MissingColumn { column } }
  }

  percent_columns = columns.filter(column => is_for_percentages(column))
  while reader.next() {
    if reader.row.all(cell => cell.is_blank()) { continue }
    for column in columns {
      if reader.get(column) is some(cell) and has_thousands_mark(column, cell) {
        fail ThousandsMark { column, line: reader.line }
      }
    }

    key = reader.decode<RowKey>(options)
    rule = decode_with_signs<Rule>(reader, percent_columns, options)
    check_no_bare_fraction(reader, percent_columns, options)
    rows.push(Row { key, rule, line: reader.line })
  }

  (rows, absent_columns)
}

const separators: [csv.Separator] = [',', ';', '\t', '|']

// Picks the one that finds the most of these columns in the header, or else the most headings.
// `csv.guess_separator` looks at the rows too, where the punctuation in a cell can mislead it.
fn separator_of(text: Str, columns: [Text]) -> csv.Separator {
  separators.max_by(separator => {
    var reader = csv.reader(text, separator)

    // If no separator can read the header, reading the table will say why.
    _ = reader.next() catch _ { return (0, 0) }
    (columns.count(column => reader.row.any(heading => heading.trim() == column)), reader.row.size)
  }) else never
}

fn is_for_percentages(column: Str) -> Bool { column.ends_with("percent") }

// The decoder takes no percent sign, so a rule that has one is decoded from a copy of its cells
// without it.
fn decode_with_signs<Rule: Owned + csv.Csv>(
  reader: csv.Reader,
  percent_columns: [Text],
  options: csv.RecordOptions,
) -> Rule {
  if not percent_columns.any(column => reader.get(column)?.has('%') == true) {
    return reader.decode<Rule>(options)
  }

  columns = csv.column_names<Rule>().filter(column => reader.names.has(column))
  var writer = csv.Writer.for_programs(',')
  writer.write_row(columns)
  for column in columns {
    cell = reader.get(column) else continue
    writer.write_cell(if is_for_percentages(column) { without_percent_sign(cell) } else { cell })
  }

  text = writer.take_text()
  var unsigned = csv.named_reader(text, ',')
  _ = unsigned.next()
  unsigned.decode<Rule>(options) catch e { fail csv.RecordError { ..e, line: reader.line } }
}

// A sign that isn't straight after a number stays, to be refused. A bare % mustn't become a blank.
fn without_percent_sign(cell: Str) -> Str {
  if cell.trim().strip_suffix("%") is some(number) and read_number(number) is not none {
    number
  } else {
    cell
  }
}

fn check_no_bare_fraction(reader: csv.Reader, percent_columns: [Text], options: csv.RecordOptions)
    fails BareFraction {
  for column in percent_columns {
    cell = reader.get(column) else continue
    if read_number(cell.trim()) is some(value) and Fraction.of(value) is some(number) {
      mark = if options.decimal_mark == :comma { "," } else { "." }
      fail BareFraction { column, line: reader.line, number, mark }
    }
  }
}

// This takes either decimal mark, and leaves the decoder to refuse the wrong one.
fn read_number(written: Str) -> Percentage? { Percentage.read(written.replace(",", ".")) }

// Text isn't a number, and a percentage can have three decimal places.
fn has_thousands_mark(column: Str, cell: Str) -> Bool {
  if column is "name" | "basis" or is_for_percentages(column) { return false }
  money.has_thousands_mark(cell.trim())
}
