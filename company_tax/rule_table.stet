// A table of named rules that change over the years.
import csv
import time { Year }
import unicode
import ./money { Percentage }

// Each row holds from its year until a later row with the same name replaces it.
pub type RuleTable<Rule: Owned> {
  title: Text,
  versions: Map<Text, List<Version<Rule>>>,
  absent_columns: List<Text> = [],
}

// These are for instalments, and older tables don't have them.
const optional_columns: [Str] = ["is_irregular", "lowers_instalment", "return_month"]

type Version<Rule: Owned> { from_year: Year, rule: Rule }

// A row with an unseen character in its name would look as if it replaced a rule, and wouldn't.
type Name = Text
  where not it.is_empty(), "can't be blank",
    is_all_visible(it), "has a character that can't be seen"

// These are drawn blank, though Unicode calls them printable and not ignorable. README.md names
// them.
const blank_signs: [Char] = [
  '\u{2800}', '\u{fffc}', '\u{13441}', '\u{13442}', '\u{16fe4}', '\u{1d159}',
]

// The plain space counts as visible, and no other space does.
fn is_all_visible(text: Str) -> Bool {
  text.chars.all(char => {
    unicode.is_printable(char)
      and not unicode.is_default_ignorable(char)
      and not blank_signs.has(char)
  })
}

// The columns that every table has. The rule is decoded apart from these, because with a generic
// `format.Flat` field here, a project that adds this package is told that it isn't fully proved.
data RowKey { name: Name, from_year: Year }
RowKey is csv.Csv

data Row<Rule: Owned> { key: RowKey, rule: Rule, line: Int }

// A table can't be read, or contradicts itself.
pub data BadTable { title: Text, reason: Text }

BadTable is Shown {
  fn text(self) -> Text { "the {@title} table: {@reason}" }
}

data MissingColumn { column: Text }

MissingColumn is Shown {
  fn text(self) -> Text { "there's no column \"{@column}\"" }
}

data ThousandsMark { column: Text, line: Int }

ThousandsMark is Shown {
  fn text(self) -> Text {
    "{@column}: must be written without a thousands mark, on line {@line}"
  }
}

// A spreadsheet saves 22% as 0.22 once its percent format is taken off, so that could mean either.
data BareFraction { column: Text, line: Int, number: Fraction, mark: Text }
type Fraction = Percentage where 0 < it < 1

BareFraction is Shown {
  fn text(self) -> Text {
    choices = [@number * 100, @number].map(
      percent => percent.text().without_trailing_zeros().replace(".", @mark) + "%"
    )
    "{@column}: is below 1 and has no percent sign, so write {choices.join(" or ")}, "
      + "on line {@line}"
  }
}

// An entry names a rule that isn't in force in that year.
pub data NoRule { title: Text, name: Text, year: Year }

NoRule is Shown {
  fn text(self) -> Text { "the {@title} table has no rule \"{@name}\" for {@year}" }
}

// Reads CSV with the columns `name`, `from_year` and one for each field of Rule. The rows may come
// in any order, and other columns are ignored.
pub fn RuleTable.read<Rule: Owned + Copy + csv.Csv>(title: Str, text: Str) -> RuleTable<Rule> {
  (rows, absent_columns) = read_rows<Rule>(text) catch e { fail BadTable { title, reason: "{e}" } }
  RuleTable { ..RuleTable<Rule>.of_rows(title, rows), absent_columns }
}

pub fn RuleTable.has_every_column(self) -> Bool { @absent_columns.is_empty() }

pub fn RuleTable.check_every_column(self) fails BadTable {
  if @absent_columns.first() is some(column) {
    fail BadTable { title: @title, reason: "{MissingColumn { column }}" }
  }
}

fn RuleTable.of_rows<Rule: Owned + Copy>(title: Str, rows: [Row<Rule>]) -> RuleTable<Rule> {
  // Rows are refused only if two of them contradict each other, or spell one name in two ways.
  claim fails == (not rows.all_distinct(row => row.key) or has_two_spellings(rows))

  // Each name has just the rows that were given for it.
  claim if succeeds {
    result.title == title
      and every name: Text { identical(result.history(name), history_in(rows, name)) }
  }

  var versions = Map<Text, List<Version<Rule>>>()
  for at, row in rows {
    invariant rows[..at].all_distinct(earlier => earlier.key)
    invariant every name: Text {
      identical(RuleTable { title, versions }.history(name), history_in(rows[..at], name))
    }

    RowKey { name, from_year } = row.key
    edit history = versions.get_or_insert(name, [])
    if history.any(version => version.from_year == from_year) {
      fail BadTable {
        title,
        reason: "\"{name}\" has a second row from {from_year}, on line {row.line}",
      }
    }

    history.push(Version { from_year, rule: row.rule })
  }

  check_spellings(title, rows)
  RuleTable { title, versions }
}

fn check_spellings<Rule: Owned>(title: Str, rows: [Row<Rule>]) fails BadTable {
  claim fails == has_two_spellings(rows)

  var spellings = Map<Text, Text>()  // Each name as it was first written, by its folded form.
  for at, row in rows {
    invariant every i in 0..at {
      spellings.get(unicode.folded(rows[i].key.name)) == rows[i].key.name
    }

    invariant every folded, spelling in spellings {
      folded == unicode.folded(spelling) and any i in 0..at { rows[i].key.name == spelling }
    }

    name = row.key.name
    spelling = spellings.get_or_insert(unicode.fold_simple(name), name)
    if spelling != name {
      fail BadTable {
        title,
        reason: "\"{name}\" differs from \"{spelling}\" only in case, on line {row.line}",
      }
    }
  }
}

spec fn has_two_spellings<Rule: Owned>(rows: [Row<Rule>]) -> Bool {
  opaque
  any i in 0..rows.size {
    any j in 0..i { differ_only_in_case(rows[i].key.name, rows[j].key.name) }
  }
}

spec fn differ_only_in_case(a: Str, b: Str) -> Bool {
  a != b and unicode.folded(a) == unicode.folded(b)
}

spec fn history_in<Rule: Owned + Copy>(rows: [Row<Rule>], name: Str) -> [Version<Rule>] {
  rows
    .filter(row => row.key.name == name)
    .map(row => Version { from_year: row.key.from_year, rule: row.rule })
}

spec fn RuleTable.history(self, name: Str) -> [Version<Rule>] {
  if @versions.get(name) is some(history) { history } else { [] }
}

// Returns the rows, and those of Rule's optional columns that the text doesn't have.
fn read_rows<Rule: Owned + csv.Csv>(text: Str) -> (List<Row<Rule>>, List<Text>) {
  columns = csv.column_names<RowKey>() + csv.column_names<Rule>()

  // A spreadsheet with Indonesian settings saves semicolons and decimal commas.
  separator = separator_of(text, columns)
  options = csv.RecordOptions {
    allow_missing: optional_columns,
    trim_cells: true,
    decimal_mark: if separator == ';' { :comma } else { :point },
  }

  var reader = csv.named_reader(text, separator), rows = List<Row<Rule>>()
  reader.rename_columns(name => name.trim())
  absent_columns = columns.filter(column => not reader.names.has(column))
  for column in absent_columns {
    if not optional_columns.has(column) { fail MissingColumn { column } }
  }

  percent_columns = columns.filter(column => is_for_percentages(column))
  while reader.next() {
    if reader.row.all(cell => cell.is_blank()) { continue }
    for column in columns {
      if reader.get(column) is some(cell) and has_thousands_mark(column, cell) {
        fail ThousandsMark { column, line: reader.line }
      }
    }

    key = reader.decode<RowKey>(options)
    rule = decode_with_signs<Rule>(reader, percent_columns, options)
    check_no_bare_fraction(reader, percent_columns, options)
    rows.push(Row { key, rule, line: reader.line })
  }

  (rows, absent_columns)
}

const separators: [csv.Separator] = [',', ';', '\t', '|']

// Picks the one that finds the most of these columns in the header, or else the most headings.
// `csv.guess_separator` looks at the rows too, where the punctuation in a cell can mislead it.
fn separator_of(text: Str, columns: [Text]) -> csv.Separator {
  separators.max_by(separator => {
    var reader = csv.reader(text, separator)

    // If no separator can read the header, reading the table will say why.
    _ = reader.next() catch _ { return (0, 0) }
    (columns.count(column => reader.row.any(heading => heading.trim() == column)), reader.row.size)
  }) else never
}

fn is_for_percentages(column: Str) -> Bool { column.ends_with("percent") }

// The decoder takes no percent sign, so a rule that has one is decoded from a copy of its cells
// without it.
fn decode_with_signs<Rule: Owned + csv.Csv>(
  reader: csv.Reader,
  percent_columns: [Text],
  options: csv.RecordOptions,
) -> Rule {
  if not percent_columns.any(column => reader.get(column)?.has('%') == true) {
    return reader.decode<Rule>(options)
  }

  columns = csv.column_names<Rule>().filter(column => reader.names.has(column))
  var writer = csv.Writer.for_programs(',')
  writer.write_row(columns)
  for column in columns {
    cell = reader.get(column) else continue
    writer.write_cell(if is_for_percentages(column) { without_percent_sign(cell) } else { cell })
  }

  text = writer.take_text()
  var unsigned = csv.named_reader(text, ',')
  _ = unsigned.next()
  unsigned.decode<Rule>(options) catch e { fail csv.RecordError { ..e, line: reader.line } }
}

// A sign that isn't straight after a number stays, to be refused. A bare % mustn't become a blank.
fn without_percent_sign(cell: Str) -> Str {
  if cell.trim().strip_suffix("%") is some(number) and read_number(number) is not none {
    number
  } else {
    cell
  }
}

fn check_no_bare_fraction(reader: csv.Reader, percent_columns: [Text], options: csv.RecordOptions)
    fails BareFraction {
  for column in percent_columns {
    cell = reader.get(column) else continue
    if read_number(cell.trim()) is some(value) and Fraction.of(value) is some(number) {
      mark = if options.decimal_mark == :comma { "," } else { "." }
      fail BareFraction { column, line: reader.line, number, mark }
    }
  }
}

// This takes either decimal mark, and leaves the decoder to refuse the wrong one.
fn read_number(written: Str) -> Percentage? { Percentage.read(written.replace(",", ".")) }

// Text isn't a number, and a percentage can have three decimal places.
fn has_thousands_mark(column: Str, cell: Str) -> Bool {
  if column is "name" | "basis" or is_for_percentages(column) { return false }
  money.has_thousands_mark(cell.trim())
}

// Returns the latest rule of this name that starts in the year or before it.
pub fn RuleTable.find<Rule: Owned + Copy>(self, name: Str, year: Year) -> Rule? {
  claim (result is none) == @history(name).all(version => version.from_year > year)
  claim if result is some(rule) {
    any version in @history(name) {
      identical(version.rule, rule)
        and version.from_year <= year
        and @history(name).all(other => not (version.from_year < other.from_year <= year))
    }
  }

  started = (try @versions.get(name)).filter(version => version.from_year <= year)
  started.max_by(version => version.from_year)?.rule
}

// Like `find`, for an entry that can't be assessed without its rule.
pub fn RuleTable.in_force<Rule: Owned + Copy>(self, name: Str, year: Year) -> Rule fails NoRule {
  claim fails == (@find(name, year) is none)
  claim if succeeds { @find(name, year) is some(rule) and identical(result, rule) }

  @find(name, year) else fail NoRule { title: @title, name, year }
}
