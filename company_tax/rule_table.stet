// A table of named rules that change over the years.
import csv
import time { Year }
import unicode
import ./rule_name { RuleName }

// Each row holds from its year until a later row with the same name replaces it.
pub type RuleTable<Rule: Owned> { title: Text, versions: Map<Text, List<Version<Rule>>> }

type Version<Rule: Owned> { from_year: Year, rule: Rule }

// The columns that every table has. The rule is decoded apart from these, because with a generic
// `format.Flat` field here, a project that adds this package is told that it isn't fully proved.
pub data RowKey { name: RuleName, from_year: Year }
pub RowKey is csv.Csv

pub data Row<Rule: Owned> { key: RowKey, rule: Rule, line: Int }

// A table can't be read, or contradicts itself.
pub data BadTable { title: Text, reason: Text }

BadTable is Shown {
  fn text(self) -> Text { "the {@title} table: {@reason}" }
}

// An entry names a rule that isn't in force in that year.
pub data NoRule { title: Text, name: Text, year: Year }

NoRule is Shown {
  fn text(self) -> Text { "the {@title} table has no rule \"{@name}\" for {@year}" }
}

// Returns the latest rule of this name that starts in the year or before it.
pub fn RuleTable.find<Rule: Owned + Copy>(self, name: Str, year: Year) -> Rule? {
  claim (result is none) == @history(name).all(version => version.from_year > year)
  claim if result is some(rule) {
    any version in @history(name) {
      identical(version.rule, rule)
        and version.from_year <= year
        and @history(name).all(other => not (version.from_year < other.from_year <= year))
    }
  }

  started = (try @versions.get(name)).filter(version => version.from_year <= year)
  started.max_by(version => version.from_year)?.rule
}

// Like `find`, for an entry that can't be assessed without its rule.
pub fn RuleTable.in_force<Rule: Owned + Copy>(self, name: Str, year: Year) -> Rule fails NoRule {
  claim fails == (@find(name, year) is none)
  claim if succeeds { @find(name, year) is some(rule) and identical(result, rule) }

  @find(name, year) else fail NoRule { title: @title, name, year }
}

// The rows may come in any order.
pub fn RuleTable.of_rows<Rule: Owned + Copy>(title: Str, rows: [Row<Rule>]) -> RuleTable<Rule> {
  // Rows are refused only if two of them contradict each other, or spell one name in two ways.
  claim fails == (not rows.all_distinct(row => row.key) or has_two_spellings(rows))

  // Each name has just the rows that were given for it.
  claim if succeeds {
    result.title == title
      and every name: Text { identical(result.history(name), history_in(rows, name)) }
  }

  var versions = Map<Text, List<Version<Rule>>>()
  for at, row in rows {
    invariant rows[..at].all_distinct(earlier => earlier.key)
    invariant every name: Text {
      identical(RuleTable { title, versions }.history(name), history_in(rows[..at], name))
    }

    RowKey { name, from_year } = row.key
    edit history = versions.get_or_insert(name, [])
    if history.any(version => version.from_year == from_year) {
      fail BadTable {
        title,
        reason: "\"{name}\" has a second row from {from_year}, on line {row.line}",
      }
    }

    history.push(Version { from_year, rule: row.rule })
  }

  check_spellings(title, rows)
  RuleTable { title, versions }
}

fn check_spellings<Rule: Owned>(title: Str, rows: [Row<Rule>]) fails BadTable {
  claim fails == has_two_spellings(rows)

  var spellings = Map<Text, Text>()  // Each name as it was first written, by its folded form.
  for at, row in rows {
    invariant every i in 0..at {
      spellings.get(unicode.folded(rows[i].key.name)) == rows[i].key.name
    }

    invariant every folded, spelling in spellings {
      folded == unicode.folded(spelling) and any i in 0..at { rows[i].key.name == spelling }
    }

    name = row.key.name
    spelling = spellings.get_or_insert(unicode.fold_simple(name), name)
    if spelling != name {
      fail BadTable {
        title,
        reason: "\"{name}\" differs from \"{spelling}\" only in case, on line {row.line}",
      }
    }
  }
}

spec fn has_two_spellings<Rule: Owned>(rows: [Row<Rule>]) -> Bool {
  opaque
  any i in 0..rows.size {
    any j in 0..i { differ_only_in_case(rows[i].key.name, rows[j].key.name) }
  }
}

spec fn differ_only_in_case(a: Str, b: Str) -> Bool {
  a != b and unicode.folded(a) == unicode.folded(b)
}

spec fn history_in<Rule: Owned + Copy>(rows: [Row<Rule>], name: Str) -> [Version<Rule>] {
  rows
    .filter(row => row.key.name == name)
    .map(row => Version { from_year: row.key.from_year, rule: row.rule })
}

spec fn RuleTable.history(self, name: Str) -> [Version<Rule>] {
  if @versions.get(name) is some(history) { history } else { [] }
}
