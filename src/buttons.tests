// The buttons on a lesson's page that act on someone's words. A new one gets a row here, and the
// compiler then asks for the rest.
import test_tabs { BrowserTab, css }
import ./account { signed_in }
import ./responses { Answer }
import ./samples { dismissal, other_dismissal, plan_for, sound_change, weak_change }

// `opener` brings up the button's form, which `form` finds. Noura's first reply and her adoption
// are for Sweetening, and the other buttons are on Inlet's reply or on the lesson.
pub table Button | presser: Str | opener: Str?                        | form: Str            | field: Str?                   | label: Str {
  first_reply    | "Noura"      | "Write your unit's reply"           | "form#reply"         | "What we changed"             | "Send reply"
  reword         | "Faisal"     | "Reword"                            | "form#reply"         | css("form#reply textarea")    | "Send reply"
  withdraw       | "admin"      | "Withdraw"                          | "dialog"             | "Reason"                      | "Withdraw lesson"
  endorse        | "Noura"      | "Endorse Inlet's dismissal"         | "dialog"             | "What you checked (optional)" | "Endorse these words"
  challenge      | "Noura"      | "Challenge Inlet's dismissal"       | "dialog"             | "Why you disagree"            | "Send challenge"
  accept         | "admin"      | "Accept Inlet's reply"              | "dialog"             | "What you checked (optional)" | "Accept these words"
  agree_plan     | "admin"      | "Accept Inlet's reply"              | "dialog"             | "What you checked (optional)" | "Accept these words"
  send_back      | "admin"      | "Send back Inlet's reply"           | "dialog"             | "Why you're sending it back"  | "Send it back"
  adopt          | "Noura"      | "Adopt for our unit: Inlet's reply" | "dialog"             | none                          | "Adopt these words"
  comment        | "Ali"        | none                                | ".crew"              | "Comment on Inlet's reply"    | "Send comment to Inlet"
  mark_as_read   | "Ali"        | none                                | "form:has(.primary)" | none                          | "I've read this"
}

pub const typed = "My own words."

// Inlet's reply, and what Majed may reword it as. Under Faisal's form he changes only the kind of
// answer, so that the form has no clash to ask about.
pub table Button.answers(self) -> (Answer, Answer) {
  :reword     => (weak_change, Answer { ..weak_change, stance: :dismissed })
  :accept     => (weak_change, sound_change)
  :agree_plan => (plan_for("2027-03-31"), plan_for("2028-03-31"))
  else        => (dismissal, other_dismissal)
}

pub fn Button.open_page(self) -> BrowserTab {
  tab = signed_in(@presser).open_tab("/lessons/1")
  tab.click(css("h1"))  // In Chromium, a page that's untouched starts afresh when its session ends.
  tab
}

pub fn Button.open_form(self, tab: BrowserTab) {
  if @opener is some(opener) { tab.click(opener) }
}

pub fn Button.fill_in(self, tab: BrowserTab) {
  if self is :first_reply { tab.click("Yes, so we changed something") }
  if @field is some(field) { tab.type(field, typed) }
}

// Returns the presser's tab, with the form filled in.
pub fn Button.get_ready(self) -> BrowserTab {
  tab = @open_page()
  @open_form(tab)
  @fill_in(tab)
  tab
}

pub fn Button.has_kept_typing(self, tab: BrowserTab) -> Bool {
  tab.value(@field else return true) == typed
}
