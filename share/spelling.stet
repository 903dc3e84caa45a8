// When two texts say the same thing to a reader. Names are compared and searched by this alone.
import text_search
import unicode

// Leaves out case, accents, Arabic vowel marks, invisible characters and spacing, and writes a
// subscript or a ligature as plain letters. So "H₂S  Detector" becomes "h2s detector".
pub fn plain(text: Str) -> Text {
  var visible = ""
  for char in text.chars {
    if not unicode.is_default_ignorable(char) { visible.push_char(char) }
  }

  unicode.words(text_search.fold(unicode.nfkc(visible))).join(" ")
}

pub fn is_same(first: Str, second: Str) -> Bool { plain(first) == plain(second) }

expect plain(" H₂S \u{200f} Detector") == "h2s detector"
