// Swapping one product for another in the quotes that need it.
import ./book { Book }
import ./job { Job, JobNumber, ProductId }
import ./products { Kit }
import ./verdict { Leeway, Verdict }

pub data Swap { from: ProductId, to: ProductId, leeway: Leeway }

// What a swap would do to one job.
pub data Outcome { key number: JobNumber, job: Job, before: Kit, after: Kit, verdict: Verdict }

fn Swap.made_in(self, job: Job) -> Job {
  if job.panel == @from { Job { ..job, panel: @to } } else { Job { ..job, inverter: @to } }
}

// Returns none unless the job is a quote that has strings and needs the old product, and the new
// product is of the same kind.
pub fn Swap.outcome(self, book: Book, number: JobNumber) -> Outcome? {
  job = try book.jobs.get(number)
  if not job.awaits(@from) or job.design.strings.is_empty() { return none }

  before = try book.kit_for(job)
  after = try book.kit_for(@made_in(job))
  Outcome { number, job, before, after, verdict: verdict.judge(job.design, after, @leeway) }
}

pub fn Swap.outcomes(self, book: Book, numbers: [JobNumber]) -> List<Outcome> {
  numbers.filter_map(number => @outcome(book, number))
}

// Makes the swap in one job if it's workable, and returns whether it was.
pub fn Swap.apply(self, edit book: Book, number: JobNumber) -> Bool {
  // A swap never leaves a job with a string that fails, and never touches another job.
  claim if result {
    book.jobs.get(number) is some(job)
      and job.awaits(@to)
      and book.kit_for(job) is some(kit)
      and job.design.all_pass(kit)
  } else {
    identical(book, old book)
  }

  claim every other, was in old book.jobs {
    other == number or (book.jobs.get(other) is some(now) and identical(now, was))
  }

  outcome = @outcome(book, number) else return false
  design = match outcome.verdict {
    :fine => outcome.job.design
    :restring(suggested) => suggested
    :unworkable(_) => return false
  }

  swapped = @made_in(outcome.job)
  book.requote(number, swapped.panel, swapped.inverter, design)
  true
}
