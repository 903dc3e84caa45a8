// The worst that a near miss could have led to.
pub table Severity | label: Str {
  minor            | "Minor potential"
  serious          | "Serious potential"
  fatal            | "Fatal potential"
}
