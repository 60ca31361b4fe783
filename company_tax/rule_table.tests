import ./levies { read_levies, refusal }
import ./money { Percent }

test "a row holds from its year until a later one replaces it, in any order" {
  rules =
    read_levies("name,from_year,percent\nbase,2020,22\nbase,2009,28\nbase,2010,25\nlow,2021,1\n")
  expect rules.in_force("base", 2009).percent == 28
  expect rules.in_force("base", 2019).percent == 25
  expect rules.in_force("base", 2020).percent == 22
  expect rules.in_force("base", 9999).percent == 22
}

test "there's no rule before the first row, or for another name" {
  rules = read_levies("name,from_year,percent\nbase,2020,22\n")
  expect rules.in_force("base", 2019) fails NoRule { title: "levies", name: "base", year: 2019 }
  expect rules.in_force("Base", 2020) fails NoRule { name: "Base", .. }
}

// With so few names and years, rows often share one.
type Word = base | low
type NearYear = Int where 2019 <= it <= 2024
data Line { name: Word, from_year: NearYear, percent: Percent }

test "any rows that are written as CSV give each year the latest rule so far" (lines: List<Line>) {
  var text = "percent,name,from_year\n", written = Map<(Word, Int), Percent>()
  for line in lines {
    row = "{line.percent}%,{line.name},{line.from_year}\n"
    if written.has((line.name, line.from_year)) {
      expect refusal(text + row).contains("has a second row")
      continue
    }

    text.add(row)
    written[(line.name, line.from_year)] = line.percent
  }

  rules = read_levies(text)
  for name in Word.all {
    var latest: Percent? = none
    for year in 2018..=2025 {
      if written.get((name, year)) is some(percent) { latest = percent }
      expect rules.find(name.name, year)?.percent == latest
    }
  }
}

fn with_capitals(name: Str, is_capital: [Bool; 4]) -> Text {
  var spelled = ""
  for at, char in name.char_list() {
    spelled.push_char(if is_capital[at] { unicode.upper_char(char) } else { char })
  }

  spelled
}

test "a name is spelled one way in a table, in any script" (
  first: [Bool; 4],
  second: [Bool; 4],
  year: NearYear,
) {
  name = each("base", "café", "сбор")
  (one, other) = (with_capitals(name, first), with_capitals(name, second))
  answer = refusal("name,from_year,percent\n{one},2021,25\nlow,2021,1\n{other},{year},22\n")
  if one != other {
    expect answer == "the levies table: \"{other}\" differs from \"{one}\" only in case, on line 4"
  } else {
    expect (answer == "accepted") == (year != 2021)
  }
}
