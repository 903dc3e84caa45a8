// The rows that the server saves. A form shows the message that follows each `where`.

pub type UserName = Text
  where not it.is_blank() and it.char_count() <= 100, "Enter a name of up to 100 characters."

pub type Name = Text
  where not it.is_blank() and it.char_count() <= 60, "Enter a name of up to 60 characters."

pub type UnitCode = Text
  where not it.is_blank() and it.char_count() <= 6, "Enter a code of up to 6 characters."

// A unit is never removed, since its replies stay on record. A retired one isn't asked to answer.
pub data Unit { code: UnitCode, name: Name, equipment: List<Text> = [], is_retired: Bool = false }

// Where someone works. Anyone who doesn't supervise their unit is in its crew.
pub data Post { unit_id: Text, is_supervisor: Bool }
