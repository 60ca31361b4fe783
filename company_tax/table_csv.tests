import time { YearMonth }
import ./assessment { Books }
import ./assets { Asset }
import ./levies { read_levies, refusal }
import ./losses { Loss }
import ./money { Percent, Rupiah }
import ./prepayments { Prepayment }
import ./rules as rule_set { Rules }
import ./samples {
  Title, expense, rules_adding_rows, rules_replacing_table, sample_rows, sample_rules, tax_under,
  usual_books,
}

test "a spreadsheet's semicolons, decimal commas, blank rows and notes are read" {
  rules = read_levies("name;from_year;percent;note\r\n;;;\r\n base ;2020;12,5;see Art. 17, 31E\r\n")
  expect rules.in_force("base", 2020).percent == 12.5
}

test "a byte-order mark and spaces around the headings are ignored" {
  rules = read_levies("\u{feff}name, from_year, percent \nbase, 2020, 22\n")
  expect rules.in_force("base", 2020).percent == 22
}

test "a header with quotes, or a note's heading with other separators, is read" {
  header = each(
    "\u{feff}\"name\";\"from_year\";\"percent\";\"note\"",
    "\n\nname;from_year;percent;law,name,year,article,page",
  )
  expect read_levies("{header}\nbase;2020;12,5;a,b,c,d,e\n").in_force("base", 2020).percent == 12.5
}

test "a long table is read to its last row" {
  var text = "name,from_year,percent\n"
  for row in 0..5_000 { text.add("levy {row / 50},{2000 + row % 50},{row % 101}\n") }
  rules = read_levies(text)
  for row in 0..5_000 {
    expect rules.in_force("levy {row / 50}", 2000 + row % 50).percent == Percent(row % 101)
  }
}

test "a mistake in a table is refused, and the message says where it is" {
  expect refusal("name,from_year,percent\nbase,2020,22\nbase,2020,25\n")
    == `the levies table: "base" has a second row from 2020, on line 3`
  expect refusal("name,from_year,percent\nbase,2020,101\n")
    == "the levies table: percent: must be 0 to 100, on line 2"
  expect refusal("name,from_year,percent\n,2020,10\n")
    == "the levies table: name: can't be blank, on line 2"
  expect refusal("name,from_year,precent\nbase,2020,22\n")
    == `the levies table: there's no column "percent"`
  expect refusal("") == `the levies table: there's no column "name"`
  expect refusal("name;from_year;percent\nbase;2020;1.000\n")
    .contains("should be a comma, on line 2")
}

test "a mistake in the header is named truly, whatever the separator" {
  (header, reason) = each(
    ("name,year,percent", `no column "from_year"`),
    ("Name,from_year,percent", `no column "name"`),
    (`"nama","tahun","persen"`, `no column "name"`),
    ("name,from_year,percent,percent", "on line 1"),
    (`name,from_year,per"cent`, "contains a quote, on line 1"),
  )
  expect refusal(header.replace(",", each(",", ";", "\t", "|"))).contains(reason)
}

test "a row with only one cell filled in is refused, and isn't skipped as blank" {
  title = each(Title.all)
  full = sample_rows(title)[1]
  for at, cell in full {
    if cell.is_empty() { continue }
    row = ",".repeat(at) + cell + ",".repeat(full.size - at - 1)
    expect rules_adding_rows([(title.name, row)]) fails BadTable { .. }
  }
}

test "a row with a percent sign keeps its other cells, and its line in a refusal" {
  text = "name,from_year,percent,old_percent,,\n5%,2020,22%,0.25,\"a,\nb%\",%\n"
  expect read_levies(text).in_force("5%", 2020).percent == 22
  expect refusal(text + "base,2020,101%,,,\n")
    == "the levies table: percent: must be 0 to 100, on line 4"
}

test "a row with a percent sign keeps the signs, commas and quotes in its basis" {
  row = `donations,2024,disallowed,40%,no,no,"40%, see ""PP 93"""`
  rules = rules_adding_rows([("accounts", row)])
  result = usual_books(more: [expense("donations", 1_000_000_000)]).assess(rules)
  expect result.adjustments.map(line => (line.amount, line.basis))
    == [(400_000_000, `40%, see "PP 93"`)]
  expect result.charge.tax == 2_068_000_000
}

const amended_losses = """
  name,from_year,carry_years,basis
  standard,1995,5,"UU 7/1983;
  UU 7/1991;
  UU 10/1994;
  UU 17/2000;
  UU 36/2008;
  UU 7/2021"
  extended,1995,10,Art. 31A(1)c

  """

test "a basis may list a law and its amendments, one to a line" {
  swapped = amended_losses.replace(",", "|").replace(";", ",").replace("|", ";")
  rules = rules_replacing_table(:losses, each(amended_losses, swapped))
  expect tax_under(rules) == 2_200_000_000

  loss = Loss { year: 2021, amount: 1_000_000_000 }
  expect tax_under(rules, Books { ..usual_books(), losses: [loss] }) == 1_980_000_000
}

table Piece | written: Str {
  comma     | ","
  semicolon | ";"
  tab       | "\t"
  bar       | "|"
  quote     | "\""
  percent   | "%"
  lf        | "\n"
  cr        | "\r"
  words     | "UU 7/1983"
  number    | "0.220"
  heading   | "name"
}

// A note is a line that's repeated, as in a list of amendments.
data Note { pieces: List<Piece>, lines: Int where 1 <= it <= 25 }

fn Note.text(self) -> Text {
  List.filled(@lines, @pieces.map(piece => piece.written).join("")).join("\n")
}

// A sample table with the note as each row's basis, and as all of a column of its own.
fn table_with_notes(title: Str, note: Str, is_note_first: Bool, separator: csv.Separator) -> Text {
  var writer = csv.Writer.for_programs(separator)
  for at, row in take sample_rows(Title.from_name(title) else panic("it's a table"), separator) {
    var cells = row
    if at > 0 { cells[cells.size - 1] = note }
    cells.insert(if is_note_first { 0 } else { cells.size }, if at == 0 { "{note}?" } else { note })
    writer.write_row(cells)
  }

  writer.take_text()
}

// The books need a rule from each table.
fn figures_under(rules: Rules) -> List<Rupiah> {
  press = Asset {
    id: "Press",
    class: "group_2",
    method: :straight_line,
    in_service: YearMonth { year: 2024, month: 1 },
    cost: 800_000_000,
    depreciated: 0,
  }

  result = Books {
    ..usual_books(more: [expense("donations", 1_000_000)]),
    assets: [press],
    losses: [Loss { year: 2021, amount: 1_000_000_000 }],
    prepayments: [Prepayment { kind: "pph_25", amount: 5_000_000 }],
  }.assess(rules)

  result.adjustments.map(line => line.amount) + [result.settlement.due]
}

test "no basis or note gets a table refused, or changes a figure" (
  note: Note,
  is_note_first: Bool,
) {
  separator: csv.Separator = each(',', ';', '\t', '|')
  rules = Rules.read(title => table_with_notes(title, note.text(), is_note_first, separator))
  expect figures_under(rules) == figures_under(sample_rules())
}
