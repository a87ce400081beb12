// The book as it's saved in this browser. Every change goes through here, and can be undone.
import browser
import storage
import extra/undo
import ./rules/book { Book }
import ./rules/design { Design }
import ./rules/job { JobNumber }
import ./sample

var history = undo.History<Book>.new(max_steps: 100)

// Undo would erase another tab's work, so a change from one ends the history.
live slot =
  storage.slot("book", sample.sample_book(), area: :unsent, on.outside_change: @history.clear())

pub live book: Book = @slot.value
pub live is_unreadable = @slot.is_unreadable
pub live can_undo = @history.can_undo()
pub live can_redo = @history.can_redo()

pub fn change<R: Owned>(make_change: pure fn(edit Book) -> R) -> ignorable R {
  (before, answer) = @slot.change((edit saved) => {
    was = copy saved
    (was, make_change(edit saved))
  })

  if @book != before { @history.record(before) }
  answer
}

pub fn redesign(number: JobNumber, make_change: pure fn(edit Design)) {
  change((edit saved) => saved.redesign(number, make_change))
}

pub fn download_unreadable() {
  text = Storage.get(:unsent, "book") else return
  Files.download(File([text], "unreadable-job-book.json"))
}

pub fn undo_change() {
  var restored = copy @book
  if @history.undo(edit restored) { @slot.set(restored) }
}

pub fn redo_change() {
  var restored = copy @book
  if @history.redo(edit restored) { @slot.set(restored) }
}
