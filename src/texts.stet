// The types refuse blank text, but not one that's made of invisible characters.
import calls
import ../share/spelling

pub fn check_filled_in(text: Str, field: Str) {
  claim succeeds == spelling.says_something(text)

  if not spelling.says_something(text) { fail calls.invalid("Fill this in.", field: field) }
}
