// One change to the book, which can be undone and redone. The claims on Book's methods can't stop
// code from putting another book in its place, so these are about the whole of a change.
import time
import ./book { Book, adds_no_namesakes, keeps_installed, keeps_sales }
import ./design { Design }
import ./job { JobNumber }

// Which installed jobs and which sales a change may add, alter or remove.
type Reach = no_job | one_sale(JobNumber) | one_job(JobNumber) | whole_book

// The two books have the same installed jobs, with the same product figures, conditions, faces and
// strings, and the same sales, apart from any that are within reach.
spec fn Reach.allows(self, one: Book, other: Book) -> Bool {
  @carries_over(one, other) and @carries_over(other, one) and @leaves_sales(one, other)
}

spec fn Reach.leaves_sales(self, one: Book, other: Book) -> Bool {
  every number: JobNumber {
    if self != :whole_book and self != :one_job(number) and self != :one_sale(number) {
      one.sale_of(number) == other.sale_of(number)
    }
  }
}

spec fn Reach.carries_over(self, from: Book, to: Book) -> Bool {
  every number, was in from.jobs {
    if was.installation is not none and self != :whole_book and self != :one_job(number) {
      to.jobs.get(number) is some(now)
        and now.installation == was.installation
        and now.design == was.design
        and now.sale == was.sale
    }
  }
}

pub type Step { reach: Reach, before: Book, after: Book }
  claim @reach.allows(@before, @after)

spec fn Step.records(self, before: Book, after: Book, reach: Reach) -> Bool {
  identical(@before, before) and identical(@after, after) and @reach == reach
}

pub fn Step.changes_nothing(self) -> Bool { @before == @after }

// Makes an ordinary change. Its claim is proved for each closure that a screen passes in.
pub fn amend<R: Owned, E>(edit book: Book, change: pure fn(edit Book) -> R fails E) -> (Step, R) {
  claim if succeeds { result.0.records(old book, book, :no_job) } else { identical(book, old book) }
  claim adds_no_namesakes(old book, book)

  // Deleting a job needs a yes, even if it's only a quote.
  claim every number, _ in old book.jobs { book.jobs.has(number) }

  before = copy book
  answer = change(edit book)
  (Step { reach: :no_job, before, after: book }, answer)
}

pub fn sell(edit book: Book, number: JobNumber) -> Step {
  claim result.records(old book, book, :one_sale(number))
  claim book.differs_only_in(number, old book)

  before = copy book
  book.sell(number)
  Step { reach: :one_sale(number), before, after: book }
}

pub fn cancel_sale(edit book: Book, number: JobNumber) -> Step {
  claim result.records(old book, book, :one_sale(number))
  claim book.differs_only_in(number, old book)

  before = copy book
  book.cancel_sale(number)
  Step { reach: :one_sale(number), before, after: book }
}

pub fn install(edit book: Book, number: JobNumber, day: time.Date) -> Step {
  claim result.records(old book, book, :one_job(number))
  claim keeps_installed(old book, book) and book.differs_only_in(number, old book)
  claim keeps_sales(old book, book)

  before = copy book
  book.install(number, day)
  Step { reach: :one_job(number), before, after: book }
}

pub fn delete_job(edit book: Book, number: JobNumber) -> Step {
  claim result.records(old book, book, :one_job(number))
  claim every other: JobNumber {
    identical(book.jobs.get(other), if other == number { none } else { (old book).jobs.get(other) })
  }

  before = copy book
  book.remove_job(number)
  Step { reach: :one_job(number), before, after: book }
}

pub fn replace_book(edit book: Book, other: Book) -> Step {
  claim result.records(old book, book, :whole_book)

  Step { reach: :whole_book, before: replace(edit book, copy other), after: other }
}

// This and `redo` refuse a book that has been changed since, as it may have been in another tab.
pub fn Step.undo(self, edit book: Book) -> Bool {
  claim result == (old book == @after)
  claim book == if result { @before } else { old book }
  claim @reach.allows(old book, book)

  if book != @after { return false }
  proof equal_books(@reach, book, @after, @before)
  book = copy @before
  true
}

pub fn Step.redo(self, edit book: Book) -> Bool {
  claim result == (old book == @before)
  claim book == if result { @after } else { old book }
  claim @reach.allows(old book, book)

  if book != @before { return false }
  proof equal_books(@reach, book, @before, @after)
  book = copy @after
  true
}

// `==` ignores the order of a Map, so it takes a lemma to put one equal book in another's place.
proof fn equal_books(reach: Reach, one: Book, equal: Book, other: Book) {
  require one == equal and reach.allows(equal, other)
  claim reach.allows(one, other)

  prove every number, job in one.jobs {
    if other.jobs.get(number) is some(theirs) and equal.jobs[number].design == theirs.design {
      job.design == theirs.design
    }
  } by {
    if other.jobs.get(number) is some(theirs) {
      equal_designs(job.design, equal.jobs[number].design, theirs.design)
    }
  }
}

proof fn equal_designs(one: Design, equal: Design, other: Design) {
  require one == equal and equal == other
  claim one == other
}
