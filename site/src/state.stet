// The book as it's saved in this browser. Every change goes through here, and can be undone.
import browser
import calls
import storage
import time
import extra/undo
import ./consent { Consent }
import ./rules/book { Book }
import ./rules/design { Design }
import ./rules/job { JobNumber }
import ./rules/step { Step }
import ./sample

// The step that Undo would take back.
var latest: Step? = none
var history = undo.History<Step?>.new(max_steps: 100)

// Undo would erase another tab's work, so a change from one ends the history.
live slot = storage.slot(
  "book",
  sample.sample_book(),
  area: :unsent,
  shows_notice: false,
  on.outside_change: @history.clear(),
)

pub live book: Book = @slot.value
pub live is_unreadable = @slot.is_unreadable
pub live is_unsaved = @slot.has_failed
pub live can_undo = @history.can_undo()
pub live can_redo = @history.can_redo()

// While it has unsaved changes, the slot ignores other tabs, and saves only over the text that
// those changes began from. If that has gone, this tab is overtaken, and stays so until it's
// reloaded.
pub var is_overtaken = false
var began_from: Text? = none
live other_tabs = storage.watch("book", on.outside_change: look_for_other_saves())

fn look_for_other_saves() {
  if @is_unsaved and Storage.get(:unsent, "book") != @began_from { @is_overtaken = true }
}

fn refuse_if_overtaken() {
  look_for_other_saves()
  if @is_overtaken {
    fail calls.invalid(
      "Another tab has changed the book. Nothing was done. See the warning at the top of the page."
    )
  }
}

fn change_slot<R: Owned, E>(make_change: pure fn(edit Book) -> R fails E) -> R {
  refuse_if_overtaken()
  answer = @slot.change(make_change)
  if @is_unsaved { @began_from = Storage.get(:unsent, "book") }
  answer
}

fn remember(take made: Step) {
  if not made.changes_nothing() { @history.record(replace(edit @latest, made)) }
}

// A tab that was asleep may have missed another's save. What's asked of it rests on figures that
// have since changed, so it refuses, and shows the newer book.
fn save<R: Owned, E>(make_step: pure fn(edit Book) -> R fails E) -> R {
  shown = copy @book
  change_slot((edit saved) => {
    if saved != shown {
      fail calls.invalid("Another tab has changed the book. Look it over, and try again.")
    }

    make_step(edit saved)
  })
}

// For any change that leaves sales and installed jobs alone. No other will pass `stet prove`.
pub fn change<R: Owned, E>(make_change: pure fn(edit Book) -> R fails E) -> ignorable R {
  (made, answer) = save((edit saved) => step.amend(edit saved, make_change))
  remember(made)
  answer
}

// A quote's form may still be open when another tab installs the job.
fn refuse_if_installed(number: JobNumber) {
  if @book.jobs.get(number) is some(job) and job.is_installed() {
    fail calls.invalid("Job {number} has been marked as installed, so this wasn't saved.")
  }
}

pub fn redesign(number: JobNumber, make_change: pure fn(edit Design)) {
  refuse_if_installed(number)
  change((edit saved) => saved.redesign(number, make_change))
}

pub fn sell(number: JobNumber) {
  remember(save((edit saved) => step.sell(edit saved, number)))
}

pub fn cancel_sale(number: JobNumber) {
  remember(save((edit saved) => step.cancel_sale(edit saved, number)))
}

pub fn install(number: JobNumber, day: time.Date) {
  refuse_if_installed(number)
  remember(save((edit saved) => step.install(edit saved, number, day)))
}

pub fn delete_job(number: JobNumber, _yes: Consent) {
  remember(save((edit saved) => step.delete_job(edit saved, number)))
}

pub fn replace_book(other: Book, _yes: Consent) {
  remember(save((edit saved) => step.replace_book(edit saved, other)))
}

// The slot moves a book that it can't read to a key of its own, when it first saves over it.
pub fn unreadable_book() -> Text? {
  Storage.get(:unsent, if @is_unreadable { "book" } else { "book.unread" })
}

pub fn download_unreadable() {
  text = unreadable_book() else return
  Files.download(File([text], "unreadable-job-book.json"))
}

pub fn undo_change() {
  refuse_if_overtaken()
  undone = copy (@latest else return)
  if not @history.undo(edit @latest) { return }
  if not change_slot((edit saved) => undone.undo(edit saved)) { @history.clear() }
}

pub fn redo_change() {
  refuse_if_overtaken()
  if not @history.redo(edit @latest) { return }
  redone = copy (@latest else return)
  if not change_slot((edit saved) => redone.redo(edit saved)) { @history.clear() }
}
