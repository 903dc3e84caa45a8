// When two texts say the same thing to a reader. Names are compared and searched by this alone.
import text_search
import unicode

// Leaves out case, accents, Arabic vowel marks, invisible characters and extra spaces, and writes a
// subscript or a ligature as plain letters, and a dash as a hyphen.
// So "H₂S  Detector" becomes "h2s detector".
pub fn plain(text: Str) -> Text {
  var visible = ""
  for char in text.chars {
    if not is_invisible(char) { visible.push_char(char) }
  }

  unicode.words(text_search.fold(unicode.nfkc(visible))).join(" ")
}

// U+2800 is a braille cell with no dots.
fn is_invisible(char: Char) -> Bool {
  is_control = char is '\u{0}'..='\u{1f}' | '\u{7f}'..='\u{9f}' and not char.is_space()
  is_control or char == '\u{2800}' or unicode.is_default_ignorable(char)
}

// Unlike `is_blank`, this isn't fooled by a mark of direction.
pub fn says_something(text: Str) -> Bool { not plain(text).is_empty() }

// Also leaves out spaces and hyphens, so "Knock-out drum" becomes "knockoutdrum".
pub fn joined(text: Str) -> Text { without_hyphens(plain(text)).replace(" ", "") }

fn without_hyphens(spelled: Str) -> Text { spelled.replace("-", "") }

pub fn is_same(first: Str, second: Str) -> Bool { joined(first) == joined(second) }

// Whether `name` is refused because another record has `other`. `was` is the name that it replaces.
// Earlier releases saved twins that differ in spaces or hyphens. Those may stay twins, so long as a
// reader can still tell them apart.
pub fn clashes(name: Str, other: Str, was: Str?) -> Bool {
  if was is some(earlier) and is_same(earlier, other) {
    name != earlier and plain(name) == plain(other)
  } else {
    is_same(name, other)
  }
}

// ## Searching

// A word to look for. It's always `joined`, as the texts below are, or it would never be found.
pub type SearchWord { joined: Text }

pub fn SearchWord.new(typed: Str) -> SearchWord { SearchWord { joined: joined(typed) } }

// Each word is looked for in every lesson, so a repeated one is only listed once.
pub fn search_words(search: Str) -> List<SearchWord> {
  if search.is_blank() { return [] }
  var words = List<SearchWord>(), listed = Set<Text>()
  for word in without_hyphens(plain(search)).split(' ') {
    if listed.add(word) { words.push(SearchWord { joined: word }) }
  }

  words
}

// Short texts, such as a title or tags. A word may be anywhere in one of them, even across a space.
pub type Names { joined: List<Text> }

pub fn Names.new(names: [Text]) -> Names { Names { joined: names.map(name => joined(name)) } }

pub fn Names.has(self, word: SearchWord) -> Bool { @joined.any(name => name.contains(word.joined)) }

// Long text. A word can only run across a space if it begins a word there, or a short search would
// find nearly any passage, as "gas" is in "leaking as". This is how it keeps "A blow-down valve":
pub type Prose {
  spaced: Text,             // "a blowdown valve", for a match inside one word
  joined: Text,             // "ablowdownvalve", for a match across spaces
  word_starts: List<Size>,  // 0, 1, 5 and 9, where each word or part of one begins in `joined`
} where word_starts.all(at => at <= joined.size)

pub fn Prose.new(text: Str) -> Prose {
  spelled = plain(text)
  var so_far = "", word_starts = List<Size>()
  for word in spelled.replace("-", " ").split(' ') {
    invariant word_starts.all(at => at <= so_far.size)

    word_starts.push(so_far.size)
    so_far.add(word)
  }

  Prose { spaced: without_hyphens(spelled), joined: so_far, word_starts }
}

pub fn Prose.has(self, word: SearchWord) -> Bool {
  if @spaced.contains(word.joined) { return true }

  // Most passages don't have it at all, which is quicker to tell than where.
  @joined.contains(word.joined)
    and @word_starts.any(at => @joined.bytes[at..].starts_with(word.joined))
}

expect Prose("A blow-down valve")
  == Prose { spaced: "a blowdown valve", joined: "ablowdownvalve", word_starts: [0, 1, 5, 9] }

expect plain(" H₂S \u{200f} Detector") == "h2s detector"
expect joined(each("Knock out drum", "Knockout drum", "Knock–out  drum")) == "knockoutdrum"

expect not says_something(
  each("\u{200f}", "\u{61c} \u{202b}", "\u{ad}", "\u{3164}", "\u{2800}", "\u{1}")
)

expect says_something(each("\u{200f}لا", "0", "✓", "-"))
