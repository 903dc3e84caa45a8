// Stopping a press once, if the words that it's about were replaced while they were on the screen.
// The server refuses a press that names old words, but can't tell whether new ones were read.
//
// Stet's `calls.deciding_on` isn't enough. It lets a change through if that brought the button,
// came with the answer to any save or sign-in, or is old.
import calls { CallError, Seen }
import ./double_presses

const stopped = "changed_elsewhere"  // Stet's code for such a refusal

// Declare this in a view that's there for as long as the words are, and not in a dialog's. When
// `shown` changes, `is_news` is given its old and new values, and says whether to stop a press.
pub helper deciding_on<T: Owned + Copy + Equal>(shown: T, is_news: fn(T, T) -> Bool) {
  var latest = shown
  var is_unread = false

  task notice_changes {
    restart on shown

    if shown != @latest and is_news(@latest, shown) { @is_unread = true }
    @latest = shown
  }

  pub fn mark_unread() { @is_unread = true }

  pub fn press(save: fn(Seen<T>) fails CallError) {
    if @is_unread {
      @is_unread = false
      double_presses.note_stop()
      fail calls.invalid(
        "That wasn't saved, because this has changed since you opened it. Please check it and try again."
      ).with_code(stopped)
    }

    // allow(unchecked-edit): a change that a refresh brought has stopped the press above.
    await save(Seen.of(shown)) catch error {
      // The server has told them of a change that the page hadn't heard of, so that was their stop.
      if error.code == stopped {
        await next_draw()
        (@latest, @is_unread) = (shown, false)
      }

      fail error
    }
  }
}

pub fn any_change<T: Equal>(was: T, now: T) -> Bool { was != now }
