// Swapping one product for another in the quotes that need it.
import ./book { Book, keeps_installed, keeps_sales }
import ./design { Design }
import ./job { Job, JobNumber, ProductId }
import ./products { Kit }
import ./sale { Margin }
import ./verdict { Leeway, Verdict }

// Unsold jobs go by the leeway, and sold ones by the margin.
pub data Swap { from: ProductId, to: ProductId, leeway: Leeway, margin: Margin }

// What a swap would do to one job.
pub data Outcome { key number: JobNumber, job: Job, before: Kit, after: Kit, verdict: Verdict }

// The design that the swap would give the job. An unworkable job has none, even with a nearest.
pub fn Outcome.offered(self) -> read Design? {
  match @verdict {
    :fine => @job.design
    :restring(suggested) => suggested
    :unworkable(_) => none
  }
}

fn Swap.made_in(self, job: Job) -> Job {
  if job.panel == @from { Job { ..job, panel: @to } } else { Job { ..job, inverter: @to } }
}

fn Swap.judge(self, job: Job, kit: Kit) -> Verdict {
  claim if job.sale is some(sold) {
    identical(result, verdict.judge_sold(job.design, kit, sold, @margin))
  } else {
    identical(result, verdict.judge(job.design, kit, @leeway))
  }

  match job.sale {
    some(sold) => verdict.judge_sold(job.design, kit, sold, @margin)
    none => verdict.judge(job.design, kit, @leeway)
  }
}

// The new product's figures, with those of the job's other product.
spec fn Swap.new_kit(self, book: Book, job: Job) -> Kit? {
  panel = if job.panel == @from { @to } else { job.panel }
  inverter = if job.panel == @from { job.inverter } else { @to }
  Kit { panel: try book.panels.get(panel), inverter: try book.inverters.get(inverter) }
}

// The job is a quote that has strings and needs the old product, and the new product is of the same
// kind.
spec fn Swap.concerns(self, book: Book, job: Job) -> Bool {
  job.installation is none
    and job.design.strings.size > 0
    and (job.panel == @from or job.inverter == @from)
    and @new_kit(book, job) is not none
}

pub fn Swap.outcome(self, book: Book, number: JobNumber) -> Outcome? {
  claim (result is not none) == (book.jobs.get(number) is some(job) and @concerns(book, job))
  claim if result is some(outcome) {
    outcome.number == number
      and identical(some(outcome.job), book.jobs.get(number))
      and identical(some(outcome.before), book.kit_for(outcome.job))
      and identical(some(outcome.after), @new_kit(book, outcome.job))
      and identical(outcome.verdict, @judge(outcome.job, outcome.after))
  }

  job = try book.jobs.get(number)
  if not job.awaits(@from) or job.design.strings.is_empty() { return none }

  before = try book.kit_for(job)
  after = try book.kit_for(@made_in(job))
  Outcome { number, job, before, after, verdict: @judge(job, after) }
}

pub fn Swap.outcomes(self, book: Book, numbers: [JobNumber]) -> List<Outcome> {
  numbers.filter_map(number => @outcome(book, number))
}

// How many of the new product the workable jobs would take.
pub fn Swap.quantity_for(self, outcomes: [Outcome]) -> Int {
  outcomes.sum(outcome => {
    design = outcome.offered() else return 0
    Job { ..@made_in(outcome.job), design }.quantity_of(@to)
  })
}

// Only the one product and the strings have changed, and no southerly face has gained a panel.
spec fn Swap.keeps_the_site(self, was: Job, now: Job) -> Bool {
  design = Design { ..was.design, strings: now.design.strings }
  has_new_panel = was.panel == @from and identical(now, Job { ..was, panel: @to, design })
  has_new_inverter = was.inverter == @from and identical(now, Job { ..was, inverter: @to, design })
  (has_new_panel or has_new_inverter) and now.design.spares_the_south(was.design)
}

// A sold job is also within its sale's limits, and any other's panel count is within the leeway.
spec fn Swap.keeps_the_quote(self, was: Job, now: Job, kit: Kit) -> Bool {
  keeps_its_size = match was.sale {
    some(sold) => sold.allows(now.design, kit, @margin)
    none => -@leeway <= panels_in(now) - panels_in(was) <= @leeway
  }

  @keeps_the_site(was, now) and keeps_its_size
}

spec fn panels_in(job: Job) -> Int { job.design.strings.values().sum(string => string.panels) }

// Makes the swap in one job if it's workable, and returns whether it was.
pub fn Swap.apply(self, edit book: Book, number: JobNumber) -> Bool {
  // A job is swapped just if its outcome is workable, and gets the design that was offered.
  spec offered = @outcome(old book, number)
  claim result == (offered is some(outcome) and outcome.verdict is not :unworkable(_))
  claim if result and offered is some(outcome) {
    design = if outcome.verdict is :restring(suggested) { suggested } else { outcome.job.design }
    identical(book.jobs[number].design, design)
  }

  // A swap never leaves a job with a string that fails.
  claim if result {
    book.jobs.get(number) is some(job)
      and job.awaits(@to)
      and book.kit_for(job) is some(kit)
      and job.design.all_pass(kit)
  } else {
    identical(book, old book)
  }

  // Nor does it get a pass by changing the site, the size of the job or a product's figures.
  claim if result {
    book.kit_for(book.jobs[number]) is some(kit)
      and @keeps_the_quote((old book).jobs[number], book.jobs[number], kit)
  }

  // Whatever the settings and the job's past, a customer gets within a tenth of what they bought.
  claim if result and (old book).sale_of(number) is some(sold) {
    bought = sold.panels * sold.panel.watts
    fitted = panels_in(book.jobs[number]) * book.panels[book.jobs[number].panel].watts
    bought * 9 <= fitted * 10 <= bought * 11
  }

  claim book.differs_only_in(number, old book)
  claim keeps_installed(old book, book) and keeps_installed(book, old book)
  claim keeps_sales(old book, book)

  outcome = @outcome(book, number) else return false
  design = outcome.offered() else return false
  swapped = @made_in(outcome.job)
  book.requote(number, swapped.panel, swapped.inverter, design)
  true
}

// Gives an unworkable job the nearest wiring that its card showed, whatever the leeway, and returns
// whether it did. A sold job is refused, since its nearest is outside the margin.
pub fn Swap.apply_nearest(self, edit book: Book, shown: Outcome) -> Bool {
  spec number = shown.number
  claim result
    == (@outcome(old book, number) is some(outcome)
      and outcome == shown
      and outcome.verdict.nearest() is not none
      and outcome.job.sale is none)

  // The job gets the new product and the wiring that was shown, which passes.
  claim if result {
    book.jobs.get(number) is some(job)
      and job.awaits(@to)
      and shown.verdict.nearest() is some(nearest)
      and job.design.strings == nearest.strings
      and book.kit_for(job) is some(kit)
      and job.design.all_pass(kit)
      and @keeps_the_site((old book).jobs[number], job)
  } else {
    identical(book, old book)
  }

  // Whatever was shown, it takes nothing from a customer who has bought a system or had it fitted.
  claim every other, was in old book.jobs {
    if was.sale is not none or was.installation is not none { identical(book.jobs[other], was) }
  }

  claim book.differs_only_in(number, old book)
  claim keeps_installed(old book, book) and keeps_installed(book, old book)
  claim keeps_sales(old book, book)

  outcome = @outcome(book, shown.number) else return false
  nearest = outcome.verdict.nearest() else return false
  if outcome.job.sale is not none or outcome != shown { return false }

  // This step and the next spare the prover a long search.
  prove shown.verdict.nearest() is some(drawn) and nearest.strings == drawn.strings

  swapped = @made_in(outcome.job)
  book.requote(shown.number, swapped.panel, swapped.inverter, nearest)
  prove identical(book.jobs[shown.number].design, nearest)
  true
}

// A workable job has the new product and the strings that were offered, which pass. Any other is as
// it was.
spec fn Swap.settles(self, book: Book, was: Job, now: Job) -> Bool {
  if @concerns(book, was) and @new_kit(book, was) is some(kit) {
    match @judge(was, kit) {
      :fine => @gives(was.design, kit, was, now)
      :restring(suggested) => @gives(suggested, kit, was, now)
      :unworkable(_) => identical(now, was)
    }
  } else {
    identical(now, was)
  }
}

spec fn Swap.gives(self, offered: Design, kit: Kit, was: Job, now: Job) -> Bool {
  @keeps_the_quote(was, now, kit) and identical(now.design, offered) and offered.all_pass(kit)
}

// Returns how many of the jobs were swapped.
pub fn Swap.apply_to_all(self, edit book: Book, numbers: Set<JobNumber>) -> Int {
  claim keeps_installed(old book, book) and keeps_installed(book, old book)
  claim keeps_sales(old book, book)
  claim book.differs_only_in_jobs(old book)
  claim every number, was in old book.jobs {
    book.jobs.get(number) is some(now)
      and if numbers.has(number) { @settles(old book, was, now) } else { identical(now, was) }
  }

  var count = 0
  for number in numbers {
    invariant every other, was in old book.jobs {
      is_done = numbers.has(other) and not _rest.has(other)
      book.jobs.get(other) is some(now)
        and if is_done { @settles(old book, was, now) } else { identical(now, was) }
    }

    if @apply(edit book, number) { count += 1 }
  }

  count
}
