// What each column of a table holds, and the ways of writing its cells that could be misread.
import csv
import ./money { Percentage }

// `plain` is an amount, a whole number, or one of a few words such as yes and no.
type Content = text | percentage | plain

pub type Column {
  pub readonly heading: Text,
  content: Content,
  pub readonly is_for_instalments: Bool = false,  // Older tables don't have these columns.
}

// This is the only place that gives a heading its meaning.
pub fn Column.new(heading: Str) -> Column {
  match heading {
    "name" | "basis" => Column { heading, content: :text }
    "is_irregular" | "lowers_instalment" | "return_month" => Column {
      heading,
      content: :plain,
      is_for_instalments: true,
    }
    _ if heading.ends_with("percent") => Column { heading, content: :percentage }
    else => Column { heading, content: :plain }
  }
}

pub data ThousandsMark { heading: Text, line: Int }

ThousandsMark is Shown {
  fn text(self) -> Text {
    "{@heading}: must be written without a thousands mark, on line {@line}"
  }
}

pub fn Column.check_no_thousands_mark(self, reader: csv.Reader) fails ThousandsMark {
  // Text isn't a number, and a percentage can have three decimal places.
  if @content is not :plain { return }
  if reader.get(@heading) is some(cell) and money.has_thousands_mark(cell.trim()) {
    fail ThousandsMark { heading: @heading, line: reader.line }
  }
}

// A spreadsheet saves 22% as 0.22 once its percent format is taken off, so that could mean either.
pub data BareFraction { heading: Text, line: Int, number: Fraction, mark: csv.DecimalMark }
pub type Fraction = Percentage where 0 < it < 1

BareFraction is Shown {
  fn text(self) -> Text {
    mark = if @mark is :comma { "," } else { "." }
    choices = [@number * 100, @number].map(
      percent => percent.text().without_trailing_zeros().replace(".", mark) + "%"
    )
    "{@heading}: is below 1 and has no percent sign, so write {choices.join(" or ")}, "
      + "on line {@line}"
  }
}

pub fn Column.check_no_bare_fraction(self, reader: csv.Reader, mark: csv.DecimalMark)
    fails BareFraction {
  if @content is not :percentage { return }
  cell = reader.get(@heading) else return
  if read_number(cell.trim()) is some(value) and Fraction.of(value) is some(number) {
    fail BareFraction { heading: @heading, line: reader.line, number, mark }
  }
}

pub fn Column.has_percent_sign(self, reader: csv.Reader) -> Bool {
  @content is :percentage and reader.get(@heading)?.has('%') == true
}

// A sign that isn't straight after a number stays, to be refused. A bare % mustn't become a blank.
pub fn Column.without_percent_sign(self, cell: Str) -> Str {
  if @content is not :percentage { return cell }
  number = cell.trim().strip_suffix("%") else return cell
  if read_number(number) is none { cell } else { number }
}

// This takes either decimal mark, and leaves the decoder to refuse the wrong one.
fn read_number(written: Str) -> Percentage? { Percentage.read(written.replace(",", ".")) }
