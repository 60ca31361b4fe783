// What a rule may be called.
import unicode

// A row with an unseen character in its name would look as if it replaced a rule, and wouldn't.
pub type RuleName = Text
  where not it.is_empty(), "can't be blank",
    is_all_visible(it), "has a character that can't be seen"

// These are drawn blank, though Unicode calls them printable and not ignorable. README.md names
// them.
const blank_signs: [Char] = [
  '\u{2800}', '\u{fffc}', '\u{13441}', '\u{13442}', '\u{16fe4}', '\u{1d159}',
]

// The plain space counts as visible, and no other space does.
fn is_all_visible(text: Str) -> Bool {
  text.chars.all(char => {
    unicode.is_printable(char)
      and not unicode.is_default_ignorable(char)
      and not blank_signs.has(char)
  })
}
