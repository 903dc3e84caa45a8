// When two texts say the same thing to a reader. Names are compared and searched by this alone.
import text_search
import unicode

// Leaves out case, accents, Arabic vowel marks, invisible characters and extra spaces, and writes a
// subscript or a ligature as plain letters, and a dash as a hyphen.
// So "H₂S  Detector" becomes "h2s detector".
pub fn plain(text: Str) -> Text {
  var visible = ""
  for char in text.chars {
    if not is_invisible(char) { visible.push_char(char) }
  }

  unicode.words(text_search.fold(unicode.nfkc(visible))).join(" ")
}

// U+2800 is a braille cell with no dots.
fn is_invisible(char: Char) -> Bool {
  is_control = char is '\u{0}'..='\u{1f}' | '\u{7f}'..='\u{9f}' and not char.is_space()
  is_control or char == '\u{2800}' or unicode.is_default_ignorable(char)
}

// Unlike `is_blank`, this isn't fooled by a mark of direction.
pub fn says_something(text: Str) -> Bool { not plain(text).is_empty() }

// Also leaves out spaces and hyphens, so "Knock-out drum" becomes "knockoutdrum".
pub fn joined(text: Str) -> Text { plain(text).replace(" ", "").replace("-", "") }

pub fn is_same(first: Str, second: Str) -> Bool { joined(first) == joined(second) }

// Whether `name` is refused because another record has `other`. `was` is the name that it replaces.
// Earlier releases saved twins that differ in spaces or hyphens. Those may stay twins, so long as a
// reader can still tell them apart.
pub fn clashes(name: Str, other: Str, was: Str?) -> Bool {
  if was is some(earlier) and is_same(earlier, other) {
    name != earlier and plain(name) == plain(other)
  } else {
    is_same(name, other)
  }
}

// Long text, to search for words that are `joined`. A match can only run across a space if it
// begins a word, or a short search would find nearly any passage, as "gas" is in "leaking as".
pub type Prose { words: Text, run: Text, starts: List<Size> } where starts.all(at => at <= run.size)

pub fn Prose.new(text: Str) -> Prose {
  spelled = plain(text)
  var run = "", starts = List<Size>()
  for word in spelled.replace("-", " ").split(' ') {
    invariant starts.all(at => at <= run.size)

    starts.push(run.size)
    run.add(word)
  }

  Prose { words: spelled.replace("-", ""), run, starts }
}

pub fn Prose.has(self, word: Str) -> Bool {
  @words.contains(word)
    or (@run.contains(word) and @starts.any(at => @run.bytes[at..].starts_with(word)))
}

expect plain(" H₂S \u{200f} Detector") == "h2s detector"
expect joined(each("Knock out drum", "Knockout drum", "Knock–out  drum")) == "knockoutdrum"

expect not says_something(
  each("\u{200f}", "\u{61c} \u{202b}", "\u{ad}", "\u{3164}", "\u{2800}", "\u{1}")
)

expect says_something(each("\u{200f}لا", "0", "✓", "-"))
