// When two texts say the same thing to a reader. Names are compared and searched by this alone.
import text_search
import unicode

// Leaves out case, accents, Arabic vowel marks, invisible characters and spacing, and writes a
// subscript or a ligature as plain letters. So "H₂S  Detector" becomes "h2s detector".
pub fn plain(text: Str) -> Text {
  var visible = ""
  for char in text.chars {
    if not is_invisible(char) { visible.push_char(char) }
  }

  unicode.words(text_search.fold(unicode.nfkc(visible))).join(" ")
}

// U+2800 is a braille cell with no dots.
fn is_invisible(char: Char) -> Bool {
  is_control = char is '\u{0}'..='\u{1f}' | '\u{7f}'..='\u{9f}' and not char.is_space()
  is_control or char == '\u{2800}' or unicode.is_default_ignorable(char)
}

// Unlike `is_blank`, this isn't fooled by a mark of direction.
pub fn says_something(text: Str) -> Bool { not plain(text).is_empty() }

pub fn is_same(first: Str, second: Str) -> Bool { plain(first) == plain(second) }

expect plain(" H₂S \u{200f} Detector") == "h2s detector"

expect not says_something(
  each("\u{200f}", "\u{61c} \u{202b}", "\u{ad}", "\u{3164}", "\u{2800}", "\u{1}")
)

expect says_something(each("\u{200f}لا", "0", "✓"))
