// A double click, tap or Enter is one press, so its second half mustn't get past a stop. Stet only
// sees to that for a press that calls the server, and one that deciding.stet stops doesn't.

// Most systems allow this long between the halves of a double click. It's too short for anyone to
// have read why they were stopped.
const double_press_time = 500ms

var stopped_at: MonotonicTime? = none

pub fn note_stop() { @stopped_at = Clock.monotonic() }

fn has_just_stopped() -> Bool {
  @stopped_at is some(moment) and Clock.monotonic() - moment < double_press_time
}

// For each control in which Enter sends a form that may be stopped.
pub fn drop_second_enter(event: KeyEvent) {
  if has_just_stopped() { event.prevent_default() }
}

// The button that sends such a form.
pub view SendButton(children: view(), ...button) {
  <button
    on.click={
      if has_just_stopped() and (event.click_count > 1 or event.touch) { event.prevent_default() }
    }
    on.keydown.enter={drop_second_enter(event)}
    ...
  >
    children()
  </button>
}
