// Keeps the book in this browser, which other tabs share. A tab can lack another's save in two
// ways, and each has a guard:
//
// - It's *stale* if it was asleep, and didn't hear of the save. A change starts from the newest
//   saved book, so `change_as_shown` can see that this isn't the one on screen. It refuses once,
//   and the tab catches up.
// - It's *overtaken* if it had changes of its own that couldn't be saved. The slot then ignores
//   other tabs, and a change starts from this tab's book, so that comparison would find nothing.
//   `refuse_if_overtaken` looks at the storage itself. Catching up would drop the unsaved changes,
//   so it refuses every time, until the tab is reloaded.
import calls
import storage
import ./rules/book { Book }
import ./sample

const book_key = "book"

pub fn saved_text() -> Text? { Storage.get(:unsent, book_key) }

// `on.outside_change` runs when the book becomes one that another tab has saved.
pub helper saved_book(on.outside_change) {
  live slot = storage.slot(
    book_key,
    sample.sample_book(),
    area: :unsent,
    shows_notice: false,
    on.outside_change: on.outside_change(),
  )

  pub live book: Book = @slot.value
  pub live is_unreadable = @slot.is_unreadable
  pub live is_unsaved = @slot.has_failed
  pub var is_overtaken = false

  // What was in the storage when this tab's latest change failed to save.
  var text_at_failure: Text? = none

  // Nothing reads this, but declaring it starts the watch. Without it, an overtaken tab would warn
  // only at its next change, and would miss a save that had been undone by then.
  live other_tabs = storage.watch(book_key, on.outside_change: notice_if_overtaken())

  fn notice_if_overtaken() {
    if @is_unsaved and saved_text() != @text_at_failure { @is_overtaken = true }
  }

  pub fn refuse_if_overtaken() {
    // A tab that was asleep has heard nothing from its watch.
    notice_if_overtaken()
    if @is_overtaken {
      fail calls.invalid(
        "Another tab has changed the book. Nothing was done. See the warning at the top of the page."
      )
    }
  }

  // This refuses only an overtaken tab, so `make_change` may get a newer book than the one on
  // screen.
  pub fn change_newest<R: Owned, E>(make_change: pure fn(edit Book) -> R fails E) -> R {
    refuse_if_overtaken()
    answer = @slot.change(make_change)
    if @is_unsaved { @text_at_failure = saved_text() }
    answer
  }

  // This refuses a stale tab too, since what's asked of it rests on figures that have changed.
  pub fn change_as_shown<R: Owned, E>(make_change: pure fn(edit Book) -> R fails E) -> R {
    shown = copy @book
    change_newest((edit newest) => {
      if newest != shown {
        fail calls.invalid("Another tab has changed the book. Look it over, and try again.")
      }

      make_change(edit newest)
    })
  }
}

// The slot moves a book that it can't read to a key of its own, when it first saves over it.
pub fn set_aside_text() -> Text? { Storage.get(:unsent, "{book_key}.unread") }
