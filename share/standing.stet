// How one unit stands on one lesson. A settled unit has nothing left to do.
pub table Standing | label: Str           | is_settled: Bool {
  unanswered       | "No reply yet"       | false
  awaiting         | "Needs endorsement"  | false
  challenged       | "Challenged"         | false
  changed          | "Made a change"      | true
  endorsed         | "Dismissal endorsed" | true
  not_equipped     | "No such equipment"  | true
}

// How the whole plant stands on one lesson.
pub table Stage | label: Str  | is_open: Bool {
  open          | "Open"      | true
  overdue       | "Overdue"   | true
  complete      | "Complete"  | false
  withdrawn     | "Withdrawn" | false
}
