import ./fixtures { book_with, day, design_of, inverter_id, panel_id }
import ./products { Inverter, Panel }

test "a swap changes the workable quotes, and nothing else" {
  var book = book_with([
    design_of([20], [(1, 0, 11)]),
    design_of([20], [(1, 0, 13)]),
    design_of([13, 8], [(1, 0, 13), (2, 1, 8)]),
    design_of([20], [(1, 0, 11)]),
    design_of([20], []),
  ])
  book.install(4, day)
  to = book.save_panel(none, Panel { ..fixtures.panel, name: "Other", voc: 50 })
  swap = Swap { from: panel_id, to, leeway: 0, margin: 5 }

  for number in 1..=6 {
    expect swap.apply(edit book, JobNumber(number)) == (number <= 2)
  }

  expect book.jobs.values().map(job => job.panel) == [to, to, panel_id, panel_id, panel_id]
  expect book.jobs[1].design == design_of([20], [(1, 0, 11)])
  expect book.jobs[2].design == design_of([20], [(1, 0, 7), (1, 1, 6)])
}

test "a swap takes or adds panels up to its leeway, and no further" {
  (leeway, change) = (each(0..=5), each(1..=6))

  // With the new panel a string has just 7: it gives 85.14 V cold, and 15.3 V hot.
  quoted = design_of([13], [(1, 0, 7 + each(change, -change))])
  var book = book_with([quoted])
  to = book.save_panel(none, Panel { ..fixtures.panel, name: "Other", voc: 79.2, vmp: 18 })
  expect Swap { from: panel_id, to, leeway, margin: 5 }.apply(edit book, 1) == (change <= leeway)
  expect (book.jobs[1].panel, book.jobs[1].design)
    == if change <= leeway { (to, design_of([13], [(1, 0, 7)])) } else { (panel_id, quoted) }
}

test "an inverter with fewer inputs gets the strings in parallel" {
  var book = book_with([design_of([20], [(1, 0, 8), (1, 1, 8)])])
  single = Inverter { ..fixtures.inverter, name: "Other", inputs: [fixtures.inverter.inputs[0]] }
  to = book.save_inverter(none, single)
  expect Swap { from: inverter_id, to, leeway: 0, margin: 5 }.apply(edit book, 1)
  expect book.jobs[1].inverter == to
  expect book.jobs[1].design == design_of([20], [(1, 0, 8), (1, 0, 8)])
}

test "a panel can't be swapped for an inverter" {
  book = book_with([design_of([20], [(1, 0, 8)])])
  expect Swap { from: panel_id, to: inverter_id, leeway: 0, margin: 5 }.outcome(book, 1) is none
}

test "a sold job ignores the leeway, and an unsold one the margin" {
  (leeway, margin) = (each(0, 5), each(0, 10))
  var book = book_with(List.filled(2, design_of([13], [(1, 0, 12)])))
  book.sell(1)

  // A string has at most 11 of these, and two can't make up 12, since each needs 7.
  to = book.save_panel(none, Panel { ..fixtures.panel, name: "Other", voc: 50, vmp: 18 })
  _ = Swap { from: panel_id, to, leeway, margin }.apply_to_all(edit book, Set.of(book.jobs.keys()))
  expect book.jobs.values().map(job => job.panel == to) == [margin == 10, leeway == 5]
}

// With this a string has just 7.
const seven_only = Panel { ..fixtures.panel, name: "Other", voc: 79.2, vmp: 18 }

fn card_of(swap: Swap, book: Book, number: JobNumber) -> Outcome {
  swap.outcome(book, number) else panic("the job is a quote that needs the old product")
}

test "only an unworkable job is swapped to its nearest, however many panels it gains or loses" {
  (leeway, panels) = (each(0..=5), each(1..=13))
  quoted = design_of([13], [(1, 0, panels)])
  var book = book_with([quoted, quoted])
  to = book.save_panel(none, seven_only)
  (swap, before) = (Swap { from: panel_id, to, leeway, margin: 5 }, copy book)

  is_unworkable = (panels - 7).abs() > leeway
  expect swap.apply_nearest(edit book, card_of(swap, before, 1)) == is_unworkable
  nearest = Job { ..before.jobs[1], panel: to, design: design_of([13], [(1, 0, 7)]) }
  expect book.jobs.values()
    == [if is_unworkable { nearest } else { before.jobs[1] }, before.jobs[2]]
}

test "a sold job isn't swapped to its nearest, and nor is a job that has none" {
  var book = book_with([design_of([13], [(1, 0, 12)]), design_of([6], [(1, 0, 6)])])
  book.sell(1)
  to = book.save_panel(none, seven_only)
  (swap, before) = (Swap { from: panel_id, to, leeway: 5, margin: each(0, 10) }, copy book)

  shown = card_of(swap, book, JobNumber(each(1, 2)))
  expect shown.verdict is :unworkable(_)
    and (shown.verdict.nearest() is none) == (shown.number == 2)
  expect not swap.apply_nearest(edit book, shown) and book == before
}

type Meanwhile = sold | installed | deleted | warmer | rerated | swapped

test "a card that's out of date swaps nothing" {
  var book = book_with([design_of([13], [(1, 0, 12)])])
  to = book.save_panel(none, seven_only)
  swap = Swap { from: panel_id, to, leeway: 0, margin: 5 }
  shown = card_of(swap, book, 1)
  match Meanwhile.all[each(0..Meanwhile.all.size)] {
    :sold => book.sell(1)
    :installed => book.install(1, day)
    :deleted => book.remove_job(1)
    :warmer => book.redesign(1, (edit design) => design.conditions.hottest = 60)
    :rerated => book.save_panel(to, Panel { ..seven_only, watts: 390 })
    :swapped => expect swap.apply_nearest(edit book, shown)
  }

  before = copy book
  expect not swap.apply_nearest(edit book, shown) and book == before
}

type Power = Int where 330 <= it <= 480
type Edit = Int where 4 <= it <= 13

test "however many swaps and edits there have been, a swap leaves a job near its sold size" (
  changes: List<(Power, Margin, Edit?)>,
) {
  var book = book_with([design_of([12, 8], [(1, 0, 8), (2, 1, 6)])])
  book.sell(1)
  sold = copy book.jobs[1].sale
  for i, (watts, margin, length) in changes {
    if length is some(panels) {
      book.redesign(1, (edit design) => design.strings[1].panels = panels)
    }

    to = book.save_panel(none, Panel { ..fixtures.panel, name: "Other {i}", watts })
    is_swapped = Swap { from: book.jobs[1].panel, to, leeway: 5, margin }.apply(edit book, 1)

    // This roof takes any count from 4 to 20, and no size within 10% is too much for the inverter.
    expect is_swapped == any count in 4..=20 { (count * watts - 5600).abs() <= 56 * margin }
    if is_swapped {
      expect (book.jobs[1].design.panel_count() * watts - 5600).abs() <= 56 * margin
    }

    expect book.jobs[1].sale == sold
  }
}
