// The sample tables and books that the tests share, and ways to vary them.
import csv
import time { Year }
import ./accounts { Account }
import ./assessment { Books }
import ./money { Amount, Rupiah }
import ./rules as rule_set { Rules }

pub const largest: Amount = 92_233_720_368_547_758.07

// The two sides of a thousands mark.
pub type Thousands = Int where 1 <= it <= 999
pub type Ones = Int where 0 <= it <= 999

pub fn income(category: Str, credit: Amount) -> Account {
  Account { name: category, category, credit }
}

pub fn expense(category: Str, debit: Amount) -> Account {
  Account { name: category, category, debit }
}

pub fn books_of(year: Year, take lines: List<Account>) -> Books {
  Books { year, regime: "resident", accounts: lines }
}

// A profit of 10,000,000,000, on a turnover that's too high for any relief. With the sample rules,
// the tax is 2,200,000,000.
pub fn usual_books(
  year: Year = 2024,
  sales: Amount = 60_000_000_000,
  costs: Amount = 50_000_000_000,
  more: [Account] = [],
) -> Books {
  lines: List<Account> = [income("revenue", sales), expense("deductible_expense", costs)]
  books_of(year, lines + more)
}

pub fn tax_under(rules: Rules, books: Books = usual_books()) -> Rupiah {
  books.assess(rules).charge.tax
}

const sample_files = embed "sample_rules/"

pub type Title = accounts | assets | losses | rates | prepayments

// A row that can have something in each of its table's columns.
pub fn Title.full_row(self) -> Int {
  if self is :accounts { 6 } else { 1 }
}

pub fn sample_table(title: Str) -> Text {
  (_, bytes) =
    sample_files.first_where(((name, _)) => name == "{title}.csv") else panic("it's there")
  bytes.utf8_lossy()
}

// A sample table, less any of these columns.
pub fn sample_table_without(title: Str, columns: [Str]) -> Text {
  rows = csv.rows(sample_table(title), ',')
  var writer = csv.Writer.for_programs(',')
  for row in rows {
    for at, cell in row {
      if not columns.has(rows[0][at]) { writer.write_cell(cell) }
    }

    writer.end_row()
  }

  writer.take_text()
}

// The header comes first. With semicolons, the numbers have decimal commas.
pub fn sample_rows(title: Title, separator: csv.Separator = ',') -> List<List<Text>> {
  var rows = csv.rows(sample_table(title.name), ',')
  for edit row in rows {
    for edit cell in row {
      if separator == ';' and cell.to_float() is not none { cell = cell.replace(".", ",") }
    }
  }

  rows
}

pub fn sample_rules() -> Rules { Rules.read(title => sample_table(title)) }

// Each row follows the title of its table.
pub fn rules_adding_rows(rows: [(Str, Str)]) -> Rules {
  Rules.read(title => {
    var text = sample_table(title)
    for (changed, row) in rows {
      if changed == title { text.add("{row}\n") }
    }

    text
  })
}

// The rate is from 2024, and is on line 7.
pub fn rules_adding_rate(percent: Str, separator: Str = ",", name: Str = "resident") -> Rules {
  row = "{name},2024,PERCENT,1000,50,4800000000,50000000000,4,x\n"
  text = (sample_table("rates") + row).replace(",", separator)
  rules_replacing_table(:rates, text.replace("PERCENT", percent))
}

pub fn rules_replacing_table(title: Title, text: Str) -> Rules {
  Rules.read(name => if name == title.name { text } else { sample_table(name) })
}

// The cell is in the table's full row. Returns none if the rules are refused.
pub fn rules_replacing_cell(
  title: Title,
  column: Str,
  cell: Str,
  separator: csv.Separator = ',',
) -> Rules? {
  var rows = sample_rows(title, separator)
  at = rows[0].find(column) else panic("the table has that column")
  rows[title.full_row()][at] = cell

  var writer = csv.Writer.for_programs(separator)
  for row in rows { writer.write_row(row) }
  rules_replacing_table(title, writer.take_text()) catch _ { return none }
}

pub fn rules_without_columns(columns: [Str]) -> Rules {
  Rules.read(title => sample_table_without(title, columns))
}

pub fn rules_without_instalments() -> Rules {
  rules_without_columns(["is_irregular", "lowers_instalment", "return_month"])
}
