// How one unit stands on one lesson. A settled unit has nothing left to do.
pub table Standing | label: Str           | is_settled: Bool {
  unanswered       | "No reply yet"       | false
  awaiting         | "Needs endorsement"  | false
  challenged       | "Challenged"         | false
  changed          | "Made a change"      | true
  endorsed         | "Dismissal endorsed" | true
  not_equipped     | "No such equipment"  | true
}
