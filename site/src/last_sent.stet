// The reply that this tab last wrote or adopted. Its arrival is no news here, so it stops no press.
import ../../src/responses { Answer }
import ../../src/unit_replies { UnitReply }

// `wording_count` is how many wordings its unit has once it's saved. That tells it from a
// colleague's later wording that says the same.
data Sent { number: Int, wording_count: Int, answer: Answer? }

var sent: Sent? = none

// Call this before sending, since the new wording arrives with the server's answer.
pub fn note_sending(number: Int, own: UnitReply, answer: Answer?) {
  @sent = Sent { number, wording_count: own.wordings.size + 1, answer }
}

// Whether it's their own unit's reply, and they wrote or adopted its current wording in this tab.
pub fn was_sent_from_here(number: Int, reply: UnitReply) -> Bool {
  answer = reply.wordings.last()?.answer
  reply.is_own and @sent == Sent { number, wording_count: reply.wordings.size, answer }
}
