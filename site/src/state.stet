// The book that the screens show, and every change that they can make to it. Each change is a step
// from rules/step.stet, which saving.stet saves and history.stet keeps for Undo.
import calls
import time
import ./consent { Consent }
import ./history { History }
import ./rules/book { Book }
import ./rules/design { Design }
import ./rules/job { JobNumber }
import ./rules/step { Step }
import ./saving

var history = History()

// Undo would erase another tab's work, so a change from one ends the history.
live stored = saving.saved_book(on.outside_change: @history.clear())

pub live book: Book = @stored.book
pub live is_unreadable = @stored.is_unreadable
pub live is_unsaved = @stored.is_unsaved
pub live is_overtaken = @stored.is_overtaken
pub live can_undo = @history.can_undo()
pub live can_redo = @history.can_redo()

fn save(make_step: pure fn(edit Book) -> Step) {
  made = @stored.change_as_shown(make_step)
  @history.record(made)
}

// For any change that leaves sales and installed jobs alone. No other will pass `stet prove`.
// `make_change` can't read a view's parameters, so views mostly call this from a plain function.
pub fn change<R: Owned, E>(make_change: pure fn(edit Book) -> R fails E) -> ignorable R {
  (made, answer) = @stored.change_as_shown((edit saved) => step.amend(edit saved, make_change))
  @history.record(made)
  answer
}

// A quote's form may still be open when another tab installs the job.
fn refuse_if_installed(number: JobNumber) {
  if @book.jobs.get(number) is some(job) and job.is_installed() {
    fail calls.invalid("Job {number} has been marked as installed, so this wasn't saved.")
  }
}

pub fn redesign(number: JobNumber, make_change: pure fn(edit Design)) {
  refuse_if_installed(number)
  change((edit saved) => saved.redesign(number, make_change))
}

pub fn sell(number: JobNumber) { save((edit saved) => step.sell(edit saved, number)) }

pub fn cancel_sale(number: JobNumber) { save((edit saved) => step.cancel_sale(edit saved, number)) }

pub fn install(number: JobNumber, day: time.Date) {
  refuse_if_installed(number)
  save((edit saved) => step.install(edit saved, number, day))
}

pub fn delete_job(number: JobNumber, _yes: Consent) {
  save((edit saved) => step.delete_job(edit saved, number))
}

pub fn replace_book(other: Book, _yes: Consent) {
  save((edit saved) => step.replace_book(edit saved, other))
}

pub fn undo_change() {
  // Saving checks this too, but a refusal there would leave the history already moved.
  @stored.refuse_if_overtaken()
  undone = @history.go_back() else return
  retrace((edit saved) => undone.undo(edit saved))
}

pub fn redo_change() {
  // As for Undo, this has to come before the history moves.
  @stored.refuse_if_overtaken()
  redone = @history.go_forward() else return
  retrace((edit saved) => redone.redo(edit saved))
}

// A step refuses any book but its own, so Undo and Redo need no other guard against a stale tab.
fn retrace(try_step: pure fn(edit Book) -> Bool) {
  if not @stored.change_newest(try_step) { @history.clear() }
}
