// What a swap would do to each job, sorted into three piles.
import calls
import icons { Icon }
import widgets/toasts
import ../rules/job { JobNumber }
import ../rules/ranking { Candidate }
import ../rules/swap { Outcome, Swap }
import ../rules/verdict { Verdict }
import ../state
import ../wording
import ./outcome_card { OutcomeCard }

table Pile   | title: Str                | word: Str {
  fine       | "Fine"                    | "fine"
  restring   | "Needs different strings" | "to restring"
  unworkable | "Unworkable"              | "unworkable"
}

table pile_for(verdict: Verdict) -> Pile {
  :fine          => :fine
  :restring(_)   => :restring
  :unworkable(_) => :unworkable
}

fn Pile.size_with(self, candidate: Candidate) -> Size {
  match self {
    :fine => candidate.fine
    :restring => candidate.restring
    :unworkable => candidate.unworkable
  }
}

// A bar with a piece for each job, to compare one replacement with another.
pub view Tally(candidate: Candidate) {
  <small class="muted tally">
    {Pile.all.map(pile => "{pile.size_with(candidate)} {pile.word}").join(" · ")}
  </small>
  <span class="bar">
    for pile in Pile.all {
      for _ in 0..pile.size_with(candidate) { <span class="piece-{pile.name}"></span> }
    }
  </span>
}

pub view SwapResults(swap: Swap, numbers: [JobNumber]) {
  live outcomes = swap.outcomes(state.book, numbers)
  live workable =
    @outcomes.filter(outcome => outcome.offered() is not none).map(outcome => outcome.number)
  live quantity = swap.quantity_for(@outcomes)
  live total = if state.book.panels.has(swap.to) {
    wording.panels(@quantity)
  } else {
    @quantity.with_noun("inverter", "inverters")
  }

  <div class="row">
    <hgroup>
      <h2>"With the {state.book.product_name(swap.to)}"</h2>
      <p class="quantity">"The workable jobs would take {@total}."</p>
    </hgroup>
    <button
      class="primary end"
      disabled={@workable.is_empty()}
      on.click={make_swap(swap, @workable)}
    >
      <Icon name={icons.arrow_left_right}/>
      "Swap {@workable.size.with_noun("workable job", "workable jobs")}"
    </button>
  </div>
  <div class="piles">
    for pile in Pile.all {
      sorted = @outcomes.filter(outcome => pile_for(outcome.verdict) == pile)
      <div class="stack pile pile-{pile.name}">
        <h3 class="row">{pile.title}<span class="end">"{sorted.size}"</span></h3>
        if sorted.is_empty() { <p class="muted">"None of the selected jobs."</p> }
        for outcome in sorted {
          <OutcomeCard
            swap={swap}
            outcome={outcome}
            on.swap={make_swap(swap, [outcome.number])}
            on.swap_to_nearest={swap_to_nearest(swap, outcome)}
          />
        }
      </div>
    }
  </div>
}

fn make_swap(swap: Swap, take numbers: List<JobNumber>) {
  swapped = state.change((edit book) => swap.apply_to_all(edit book, Set.of(numbers)))
  toasts.show(
    "Swapped {swapped.with_noun("job", "jobs")} to the {state.book.product_name(swap.to)}.",
    kind: :success,
  )
}

fn swap_to_nearest(swap: Swap, take shown: Outcome) {
  if not state.change((edit book) => swap.apply_nearest(edit book, shown)) {
    fail calls.invalid("Job {shown.number} has changed. Look it over, and try again.")
  }

  design = state.book.jobs[shown.number].design
  size = "{wording.panels(design.panel_count())}, {wording.array_kilowatts(design, shown.after)} kW"
  toasts.show(
    "Swapped job {shown.number} to the {state.book.product_name(swap.to)}, with {size}.",
    kind: :success,
  )
}
