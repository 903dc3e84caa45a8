// How one unit stands on one lesson. A settled unit has nothing left to do. Only a change that
// was reported before there were checks stands as `changed`.
pub table Standing | label: Str           | is_settled: Bool {
  unanswered       | "No reply yet"       | false
  sent_back        | "Sent back"          | false
  awaiting         | "Needs endorsement"  | false
  challenged       | "Challenged"         | false
  to_be_checked    | "To be checked"      | false
  plan_agreed      | "Plan agreed"        | false
  changed          | "Made a change"      | true
  verified         | "Change verified"    | true
  endorsed         | "Dismissal endorsed" | true
  not_equipped     | "No such equipment"  | true
}

pub fn Standing.needs_endorsement(self) -> Bool { self is :awaiting | :challenged }

// How the whole plant stands on one lesson.
pub table Stage | label: Str  | is_open: Bool {
  open          | "Open"      | true
  overdue       | "Overdue"   | true
  complete      | "Complete"  | false
  withdrawn     | "Withdrawn" | false
}

// The board's tabs.
pub table Shelf | label: Str {
  open          | "Open"
  complete      | "Complete"
  everything    | "All"
}

pub table Shelf.holds(self, stage: Stage) -> Bool {
  :open       | :open or :overdue => true
  :complete   | :complete         => true
  :everything | _                 => true
  _           | _                 => false
}
