// The rows that the server saves. A form shows the message that follows each `where`.
import time
import ../share/severity { Severity }

pub type UserName = Text
  where not it.is_blank() and it.char_count() <= 100, "Enter a name of up to 100 characters."

pub type Name = Text
  where not it.is_blank() and it.char_count() <= 60, "Enter a name of up to 60 characters."

pub type UnitCode = Text
  where not it.is_blank() and it.char_count() <= 6, "Enter a code of up to 6 characters."

// A unit is never removed, since its replies stay on record. A retired one isn't asked to answer.
pub data Unit { code: UnitCode, name: Name, equipment: List<Text> = [], is_retired: Bool = false }

pub fn Unit.has_any(self, kinds: [Text]) -> Bool {
  // The rules and the code both call this.
  claim result == any kind in @equipment { kinds.has(kind) }

  kinds.any(kind => @equipment.has(kind))
}

// Returns the tagged kinds that the unit has, which are what an endorsement has to cover.
pub fn Unit.tagged_kinds(self, tags: [Text]) -> List<Text> {
  claim every kind: Text {
    result.has(kind) == (tags.has(kind) and @equipment.has(kind))
  }

  tags.filter(tag => @equipment.has(tag))
}

// Where someone works. Anyone who doesn't supervise their unit is in its crew.
pub data Post { unit_id: Text, is_supervisor: Bool }

pub type Title = Text
  where not it.is_blank() and it.char_count() <= 120, "Enter a title of up to 120 characters."

pub type Passage = Text
  where not it.is_blank() and it.char_count() <= 5_000, "Fill this in, with up to 5,000 characters."

pub type Remark = Text
  where not it.is_blank() and it.char_count() <= 1_000, "Fill this in, with up to 1,000 characters."

// The account of a near miss, which is what the units reply to.
pub data Report {
  title: Title,
  story: Passage,
  advice: Passage,
  severity: Severity,
  happened_on: time.Date,
}

// Which officer did something, and when.
pub data Signature { officer_id: Text, signed_at: Moment }

// What an officer did to a unit that had replied to a lesson. `taken_off` has only tagged kinds.
pub data UnitEdit { signature: Signature, taken_off: List<Text>, is_retirement: Bool }

// Returns none if the change can't excuse the unit from anything that a lesson with these tags
// asks.
pub fn unit_edit(was: Unit, now: Unit, tags: [Text], signature: Signature) -> UnitEdit? {
  // The rules and the code both call this.
  spec is_retired = now.is_retired and not was.is_retired
  claim (result is not none)
    == (is_retired or any kind in tags { was.equipment.has(kind) and not now.equipment.has(kind) })
  claim if result is some(it) {
    it.signature == signature and it.is_retirement == is_retired and every kind: Text {
      it.taken_off.has(kind)
        == (tags.has(kind) and was.equipment.has(kind) and not now.equipment.has(kind))
    }
  }

  taken_off = was.tagged_kinds(tags).filter(kind => not now.equipment.has(kind))
  is_retirement = now.is_retired and not was.is_retired
  if taken_off.is_empty() and not is_retirement { return none }
  UnitEdit { signature, taken_off, is_retirement }
}

// `tags` has the ids of the kinds of equipment that were involved. A lesson that was posted in
// error is withdrawn, with a reason, and keeps its number.
pub data Lesson {
  report: Report,
  tags: List<Text>,
  due: time.Date,
  author_id: Text,
  posted_at: Moment,
  withdrawal: Remark? = none,

  // Earlier releases signed neither of these.
  corrections: List<Signature> = [],
  withdrawn_by: Signature? = none,
}

// A comment on the wording that is at `position` in its lesson's record.
pub data Comment { position: Size, author_id: Text, text: Remark, written_at: Moment }
