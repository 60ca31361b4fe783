// What several tests share.
import csv
import ./money { Amount }
import ./accounts { Account }
import ./assessment { Books }
import ./rules { Rules }

const sample_files = embed "sample_rules/"

pub fn sample_rules() -> Rules { Rules.read(title => sample_table(title)) }

// The sample rules, with more rows. Each row follows the title of its table.
pub fn sample_rules_with(rows: [(Str, Str)]) -> Rules {
  Rules.read(title => {
    var text = sample_table(title)
    for (changed, row) in rows {
      if changed == title { text.add("{row}\n") }
    }

    text
  })
}

pub fn sample_table(title: Str) -> Text {
  (_, bytes) =
    sample_files.first_where(((name, _)) => name == "{title}.csv") else panic("it's there")
  bytes.utf8_lossy()
}

// The sample rules, without the columns for instalments.
pub fn rules_without_instalments() -> Rules {
  columns: [Str] = ["is_irregular", "lowers_instalment", "return_month"]
  Rules.read(title => sample_table_without(title, columns))
}

// A sample table, less any of these columns.
pub fn sample_table_without(title: Str, columns: [Str]) -> Text {
  rows = csv.rows(sample_table(title), ',')
  var writer = csv.Writer.for_programs(',')
  for row in rows {
    for at, cell in row {
      if not columns.has(rows[0][at]) { writer.write_cell(cell) }
    }

    writer.end_row()
  }

  writer.take_text()
}

pub fn income(category: Str, credit: Amount) -> Account {
  Account { name: category, category, credit }
}

pub fn expense(category: Str, debit: Amount) -> Account {
  Account { name: category, category, debit }
}

// With the sample rules, their tax is 2,200,000,000.
pub fn usual_books(
  sales: Amount = 60_000_000_000,
  costs: Amount = 50_000_000_000,
  more: [Account] = [],
) -> Books {
  lines: List<Account> = [income("revenue", sales), expense("deductible_expense", costs)]
  Books { year: 2024, regime: "resident", accounts: lines + more }
}
