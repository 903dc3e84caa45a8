// What someone is in the plant. An officer's account has a rank that says so, while crew and
// supervisors each have a post in a unit. Everyone else is waiting to be given one.
pub table Role | label: Str       | has_unit: Bool {
  crew         | "Crew"           | true
  supervisor   | "Supervisor"     | true
  officer      | "Safety officer" | false
  waiting      | "No unit yet"    | false
}
