import ./assessment { Books }
import ./levies { read_levies, refusal }
import ./rule_table { BadTable }
import ./samples { rules_adding_rate, tax_under, usual_books }

test "a name may have spaces, punctuation and letters of any script" {
  name = each("PPh 4(2) – sewa", "café", "法人税", "⠏⠏⠓")
  expect read_levies("name,from_year,percent\n{name},2020,22\n").in_force(name, 2020).percent == 22
}

test "a regime's name may have a plain space" {
  books = Books { ..usual_books(), regime: "low rate" }
  expect tax_under(rules_adding_rate("20", name: "low rate"), books) == 2_000_000_000
}

test "a new rate whose name was pasted with a no-break space doesn't leave the old one in force" {
  expect refusal("name,from_year,percent\nbase,2010,25\nbase\u{a0},2020,22\n")
    == "the levies table: name: has a character that can't be seen, on line 3"
}

test "a new rate whose name has a blank braille cell doesn't leave the old one in force" {
  blank = each("\u{3164}", "\u{2800}")
  name = each("{blank}resident", "resi{blank}dent", "resident{blank}", Text(blank))
  expect rules_adding_rate("20", name: name) fails BadTable {
    title: "rates",
    reason: "name: has a character that can't be seen, on line 7",
  }
}

// Unicode classes these as letters, marks or symbols, though they're drawn as nothing or as a gap.
const drawn_blank: [Char] = [
  '\u{34f}',    // Combining grapheme joiner
  '\u{115f}',   // Hangul choseong filler
  '\u{1160}',   // Hangul jungseong filler
  '\u{2800}',   // Braille pattern blank
  '\u{3164}',   // Hangul filler
  '\u{fe0f}',   // Variation selector 16
  '\u{ffa0}',   // Halfwidth Hangul filler
  '\u{fffc}',   // Object replacement character
  '\u{13441}',  // Egyptian hieroglyph full blank
  '\u{13442}',  // Egyptian hieroglyph half blank
  '\u{16fe4}',  // Khitan small script filler
  '\u{1d159}',  // Musical symbol null notehead
]

// Those, and every space, control, formatting and ignorable character.
fn unseen_chars() -> List<Char> {
  var chars = copy drawn_blank
  for property in ["Z", "Cc", "Cf", "Default_Ignorable_Code_Point"] {
    ranges = unicode.property_ranges(property) else panic("it's a property")
    for range in ranges.chunks(2) {
      for code in range[0]..=range[1] { chars.push(Char.of(u32(code)) else panic("it's a Char")) }
    }
  }

  chars
}

test "a row that looks as if it replaces another either does, or is refused" {
  for unseen in unseen_chars() {
    for name in ["{unseen}low rate", "low{unseen}rate", "low rate{unseen}"] {
      rules = read_levies(
        "name,from_year,percent\nlow rate,2010,25\n\"{name}\",2020,22\n"
      ) catch _ {
        continue
      }

      expect (name, rules.in_force("low rate", 2020).percent) == (name, 22)
    }
  }
}
