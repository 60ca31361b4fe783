// Reads a table of rules from CSV, as a spreadsheet saves it.
import csv
import ./rule_table { BadTable, Row, RowKey, RuleTable }
import ./table_column { Column }

pub data Reading<Rule: Owned> {
  rules: RuleTable<Rule>,
  // Says that its column for instalments is missing. That's only a fault if another table has one.
  omission: BadTable?,
}

data MissingColumn { heading: Text }

MissingColumn is Shown {
  fn text(self) -> Text { "there's no column \"{@heading}\"" }
}

// Reads the columns `name`, `from_year` and one for each field of Rule, and ignores any others.
pub fn read_table<Rule: Owned + Copy + csv.Csv>(title: Str, text: Str) -> Reading<Rule> {
  (rows, omission) = read_rows<Rule>(text) catch e { fail BadTable { title, reason: "{e}" } }
  Reading {
    rules: RuleTable<Rule>.of_rows(title, rows),
    omission: omission.map(missing => BadTable { title, reason: "{missing}" }),
  }
}

// Returns the rows, and Rule's column for instalments if the text doesn't have it.
fn read_rows<Rule: Owned + csv.Csv>(text: Str) -> (List<Row<Rule>>, MissingColumn?) {
  rule_columns = columns_of<Rule>()
  columns = columns_of<RowKey>() + rule_columns
  separator = separator_of(text, columns)
  var reader = csv.named_reader(text, separator)
  reader.rename_columns(heading => heading.trim())

  missing = columns.filter(column => not reader.names.has(column.heading))
  for column in missing {
    if not column.is_for_instalments { fail MissingColumn { heading: column.heading } }
  }

  // A spreadsheet with Indonesian settings saves semicolons and decimal commas.
  decimal_mark: csv.DecimalMark = if separator == ';' { :comma } else { :point }
  allow_missing: List<Str> = missing.map(column => column.heading[..])
  options = csv.RecordOptions { allow_missing, trim_cells: true, decimal_mark }

  var rows = List<Row<Rule>>()
  while reader.next() {
    if reader.row.all(cell => cell.is_blank()) { continue }

    // This order decides which mistake is named, in a row that has several.
    for column in columns { column.check_no_thousands_mark(reader) }
    key = reader.decode<RowKey>(options)
    rule = decode_with_signs<Rule>(reader, rule_columns, options)
    for column in rule_columns { column.check_no_bare_fraction(reader, decimal_mark) }
    rows.push(Row { key, rule, line: reader.line })
  }

  (rows, missing.first().map(column => MissingColumn { heading: column.heading }))
}

fn columns_of<Record: csv.Csv>() -> List<Column> {
  csv.column_names<Record>().map(heading => Column(heading))
}

const separators: [csv.Separator] = [',', ';', '\t', '|']

// Picks the one that finds the most of these columns in the header, or else the most headings.
// `csv.guess_separator` looks at the rows too, where the punctuation in a cell can mislead it.
fn separator_of(text: Str, columns: [Column]) -> csv.Separator {
  separators.max_by(separator => {
    var reader = csv.reader(text, separator)

    // If no separator can read the header, reading the table will say why.
    _ = reader.next() catch _ { return (0, 0) }
    found = columns.count(column => reader.row.any(cell => cell.trim() == column.heading))
    (found, reader.row.size)
  }) else never
}

// The decoder takes no percent sign, so a rule that has one is decoded from a copy of its cells
// without it.
fn decode_with_signs<Rule: Owned + csv.Csv>(
  reader: csv.Reader,
  rule_columns: [Column],
  options: csv.RecordOptions,
) -> Rule {
  if not rule_columns.any(column => column.has_percent_sign(reader)) {
    return reader.decode<Rule>(options)
  }

  var writer = csv.Writer.for_programs(',')
  for column in rule_columns {
    if reader.names.has(column.heading) { writer.write_cell(column.heading) }
  }

  writer.end_row()
  for column in rule_columns {
    cell = reader.get(column.heading) else continue
    writer.write_cell(column.without_percent_sign(cell))
  }

  text = writer.take_text()
  var unsigned = csv.named_reader(text, ',')
  _ = unsigned.next()
  unsigned.decode<Rule>(options) catch e { fail csv.RecordError { ..e, line: reader.line } }
}
