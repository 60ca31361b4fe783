// A table of named rules that change over the years.
import csv
import format
import time { Year }

// Each row holds from its year until a later row with the same name replaces it.
pub type RuleTable<Rule: Owned> { title: Text, versions: Map<Text, List<Version<Rule>>> }

type Version<Rule: Owned> { from_year: Year, rule: Rule }

type Name = Text where not it.is_empty(), "can't be blank"

data Row<Rule: Owned> { name: Name, from_year: Year, rule: format.Flat<Rule> }
Row<Rule: Owned + csv.Csv> is csv.Csv

// A table can't be read, or contradicts itself.
pub data BadTable { title: Text, reason: Text }

BadTable is Shown {
  fn text(self) -> Text { "the {@title} table: {@reason}" }
}

// An entry names a rule that isn't in force in that year.
pub data NoRule { title: Text, name: Text, year: Year }

NoRule is Shown {
  fn text(self) -> Text { "the {@title} table has no rule \"{@name}\" for {@year}" }
}

// Reads CSV with the columns `name`, `from_year` and one for each field of Rule. The rows may come
// in any order, and other columns are ignored.
pub fn RuleTable.read<Rule: Owned + Copy + csv.Csv>(title: Str, text: Str) -> RuleTable<Rule> {
  // A spreadsheet with Indonesian settings saves semicolons and decimal commas.
  separator = csv.guess_separator(text)
  options = csv.RecordOptions {
    trim_cells: true,
    decimal_mark: if separator == ';' { :comma } else { :point },
  }

  rows = csv.decode<Row<Rule>>(text, separator, options) catch e {
    fail BadTable { title, reason: "{e}" }
  }

  var versions = Map<Text, List<Version<Rule>>>()
  for row in rows {
    edit history = versions.get_or_insert(row.name, [])
    if history.any(version => version.from_year == row.from_year) {
      fail BadTable { title, reason: "\"{row.name}\" has two rows from {row.from_year}" }
    }

    history.push(Version { from_year: row.from_year, rule: row.rule.value })
  }

  RuleTable { title, versions }
}

// Returns the latest rule of this name that starts in the year or before it.
pub fn RuleTable.find<Rule: Owned + Copy>(self, name: Str, year: Year) -> Rule? {
  started = (try @versions.get(name)).filter(version => version.from_year <= year)
  started.max_by(version => version.from_year)?.rule
}

// Like `find`, for an entry that can't be assessed without its rule.
pub fn RuleTable.in_force<Rule: Owned + Copy>(self, name: Str, year: Year) -> Rule fails NoRule {
  @find(name, year) else fail NoRule { title: @title, name, year }
}
