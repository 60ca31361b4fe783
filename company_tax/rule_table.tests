import unicode
import ./money { Percent }
import ./table_csv { read_table }

data Levy { percent: Percent }
Levy is csv.Csv

fn levies(text: Str) -> RuleTable<Levy> { read_table<Levy>("levies", text).rules }

fn refusal(text: Str) -> Text {
  _ = levies(text) catch e { return "{e}" }
  "accepted"
}

test "a row holds from its year until a later one replaces it, in any order" {
  rules = levies("name,from_year,percent\nbase,2020,22\nbase,2009,28\nbase,2010,25\nlow,2021,1\n")
  expect rules.in_force("base", 2009).percent == 28
  expect rules.in_force("base", 2019).percent == 25
  expect rules.in_force("base", 2020).percent == 22
  expect rules.in_force("base", 9999).percent == 22
}

test "there's no rule before the first row, or for another name" {
  rules = levies("name,from_year,percent\nbase,2020,22\n")
  expect rules.in_force("base", 2019) fails NoRule { title: "levies", name: "base", year: 2019 }
  expect rules.in_force("Base", 2020) fails NoRule { name: "Base", .. }
}

// With so few names and years, rows often share one.
type Word = base | low
type NearYear = Int where 2019 <= it <= 2024
data Line { name: Word, from_year: NearYear, percent: Percent }

test "any rows that are written as CSV give each year the latest rule so far" (lines: List<Line>) {
  var text = "percent,name,from_year\n", written = Map<(Word, Int), Percent>()
  for line in lines {
    row = "{line.percent}%,{line.name},{line.from_year}\n"
    if written.has((line.name, line.from_year)) {
      expect refusal(text + row).contains("has a second row")
      continue
    }

    text.add(row)
    written[(line.name, line.from_year)] = line.percent
  }

  rules = levies(text)
  for name in Word.all {
    var latest: Percent? = none
    for year in 2018..=2025 {
      if written.get((name, year)) is some(percent) { latest = percent }
      expect rules.find(name.name, year)?.percent == latest
    }
  }
}

test "a long table is read to its last row" {
  var text = "name,from_year,percent\n"
  for row in 0..5_000 { text.add("levy {row / 50},{2000 + row % 50},{row % 101}\n") }
  rules = levies(text)
  for row in 0..5_000 {
    expect rules.in_force("levy {row / 50}", 2000 + row % 50).percent == Percent(row % 101)
  }
}

test "a spreadsheet's semicolons, decimal commas, blank rows and notes are read" {
  rules = levies("name;from_year;percent;note\r\n;;;\r\n base ;2020;12,5;see Art. 17, 31E\r\n")
  expect rules.in_force("base", 2020).percent == 12.5
}

test "a mistake in a table is refused, and the message says where it is" {
  expect refusal("name,from_year,percent\nbase,2020,22\nbase,2020,25\n")
    == `the levies table: "base" has a second row from 2020, on line 3`
  expect refusal("name,from_year,percent\nbase,2020,101\n")
    == "the levies table: percent: must be 0 to 100, on line 2"
  expect refusal("name,from_year,percent\n,2020,10\n")
    == "the levies table: name: can't be blank, on line 2"
  expect refusal("name,from_year,precent\nbase,2020,22\n")
    == `the levies table: there's no column "percent"`
  expect refusal("") == `the levies table: there's no column "name"`
  expect refusal("name;from_year;percent\nbase;2020;1.000\n")
    .contains("should be a comma, on line 2")
}

test "a new rate whose name was pasted with a no-break space doesn't leave the old one in force" {
  expect refusal("name,from_year,percent\nbase,2010,25\nbase\u{a0},2020,22\n")
    == "the levies table: name: has a character that can't be seen, on line 3"
}

// Unicode classes these as letters, marks or symbols, though they're drawn as nothing or as a gap.
const drawn_blank: [Char] = [
  '\u{34f}',    // Combining grapheme joiner
  '\u{115f}',   // Hangul choseong filler
  '\u{1160}',   // Hangul jungseong filler
  '\u{2800}',   // Braille pattern blank
  '\u{3164}',   // Hangul filler
  '\u{fe0f}',   // Variation selector 16
  '\u{ffa0}',   // Halfwidth Hangul filler
  '\u{fffc}',   // Object replacement character
  '\u{13441}',  // Egyptian hieroglyph full blank
  '\u{13442}',  // Egyptian hieroglyph half blank
  '\u{16fe4}',  // Khitan small script filler
  '\u{1d159}',  // Musical symbol null notehead
]

// Those, and every space, control, formatting and ignorable character.
fn unseen_chars() -> List<Char> {
  var chars = copy drawn_blank
  for property in ["Z", "Cc", "Cf", "Default_Ignorable_Code_Point"] {
    ranges = unicode.property_ranges(property) else panic("it's a property")
    for range in ranges.chunks(2) {
      for code in range[0]..=range[1] { chars.push(Char.of(u32(code)) else panic("it's a Char")) }
    }
  }

  chars
}

test "a row that looks as if it replaces another either does, or is refused" {
  for unseen in unseen_chars() {
    for name in ["{unseen}low rate", "low{unseen}rate", "low rate{unseen}"] {
      rules = levies("name,from_year,percent\nlow rate,2010,25\n\"{name}\",2020,22\n") catch _ {
        continue
      }

      expect (name, rules.in_force("low rate", 2020).percent) == (name, 22)
    }
  }
}

test "a name may have spaces, punctuation and letters of any script" {
  name = each("PPh 4(2) – sewa", "café", "法人税", "⠏⠏⠓")
  expect levies("name,from_year,percent\n{name},2020,22\n").in_force(name, 2020).percent == 22
}

test "a byte-order mark and spaces around the headings are ignored" {
  rules = levies("\u{feff}name, from_year, percent \nbase, 2020, 22\n")
  expect rules.in_force("base", 2020).percent == 22
}

fn with_capitals(name: Str, is_capital: [Bool; 4]) -> Text {
  var spelled = ""
  for at, char in name.char_list() {
    spelled.push_char(if is_capital[at] { unicode.upper_char(char) } else { char })
  }

  spelled
}

test "a name is spelled one way in a table, in any script" (
  first: [Bool; 4],
  second: [Bool; 4],
  year: NearYear,
) {
  name = each("base", "café", "сбор")
  (one, other) = (with_capitals(name, first), with_capitals(name, second))
  answer = refusal("name,from_year,percent\n{one},2021,25\nlow,2021,1\n{other},{year},22\n")
  if one != other {
    expect answer == "the levies table: \"{other}\" differs from \"{one}\" only in case, on line 4"
  } else {
    expect (answer == "accepted") == (year != 2021)
  }
}

test "a row with a percent sign keeps its other cells, and its line in a refusal" {
  text = "name,from_year,percent,old_percent,,\n5%,2020,22%,0.25,\"a,\nb%\",%\n"
  expect levies(text).in_force("5%", 2020).percent == 22
  expect refusal(text + "base,2020,101%,,,\n")
    == "the levies table: percent: must be 0 to 100, on line 4"
}

test "a header with quotes, or a note's heading with other separators, is read" {
  header = each(
    "\u{feff}\"name\";\"from_year\";\"percent\";\"note\"",
    "\n\nname;from_year;percent;law,name,year,article,page",
  )
  expect levies("{header}\nbase;2020;12,5;a,b,c,d,e\n").in_force("base", 2020).percent == 12.5
}

test "a mistake in the header is named truly, whatever the separator" {
  (header, reason) = each(
    ("name,year,percent", `no column "from_year"`),
    ("Name,from_year,percent", `no column "name"`),
    (`"nama","tahun","persen"`, `no column "name"`),
    ("name,from_year,percent,percent", "on line 1"),
    (`name,from_year,per"cent`, "contains a quote, on line 1"),
  )
  expect refusal(header.replace(",", each(",", ";", "\t", "|"))).contains(reason)
}
