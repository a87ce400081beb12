// A backup can be edited by hand. Whatever is in it, it has to be refused or else work.
import json
import test_tabs { BrowserTab, css, open_tab, role }
import ../rules/book { Book }
import ../rules/fixtures
import ../rules/job { Customer, JobNumber }
import ../rules/ranking
import ../rules/swap { Swap }
import ../wording
import ./job_list
import ./steps { choose_backup, fill, sample_with_sold, saved_in }

const backup = json.encode(sample_with_sold([3]))

fn edited(part: Str, replacement: Str) -> Text {
  if not backup.contains(part) { panic("the backup has no {part}") }
  backup.replace(part, replacement)
}

// Returns whether the backup was taken.
fn restore(tab: BrowserTab, text: Str) -> Bool {
  choose_backup(tab, text.bytes)
  if not tab.is_visible(css("dialog")) {
    expect tab.has_text(css(".toast"), "Nothing has changed.") and tab.is_disabled("Undo")
    return false
  }

  tab.click("Replace")
  true
}

fn expect_the_book_to_work(tab: BrowserTab) {
  before = saved_in(tab)
  tab.visit("/jobs/3")
  expect tab.is_visible(css(".sale"))
  for label in ["Add string", "More", "Copy to a new quote"] { tab.click(label) }
  expect tab.address() != "/jobs/3" and tab.count(css(".string")) == 3

  for label in [role(:link, "Customers"), "New customer"] { tab.click(label) }
  fill(tab, "Name", "Ada")
  for label in ["Save", role(:link, "Swap")] { tab.click(label) }
  expect tab.count(css(".outcome")) == 7

  after = saved_in(tab)
  expect after.jobs.size == before.jobs.size + 1
    and after.customers.size == before.customers.size + 1
}

test "a backup with an enormous number is refused, or works" with test_tabs {
  set_time_limit(120s)
  (part, replacement) = each(
    (`"next_job":10`, `"next_job":9223372036854775807`),
    (`"next_id":19`, `"next_id":9223372036854775807`),
    (`"sale":{"panels":15`, `"sale":{"panels":10000000000000`),
  )
  tab = open_tab("/settings")
  if restore(tab, edited(part, replacement)) { expect_the_book_to_work(tab) }
}

test "the sample's own backup, with a job sold, restores" with test_tabs {
  tab = open_tab("/settings")
  expect restore(tab, backup) and saved_in(tab) == sample_with_sold([3])
  expect_the_book_to_work(tab)
}

test "a backup with an odd number, id or day is refused, or works" with test_tabs {
  set_time_limit(240s)
  (part, replacement) = each(
    (`"next_job":10`, `"next_job":9223372036854775806`),
    (`"sale":{"panels":15`, `"sale":{"panels":10000000`),
    (`[2,{"face"`, `[9223372036854775807,{"face"`),
    (`[2,{"face"`, `[-9223372036854775808,{"face"`),
    (`[4,{"details"`, `[-9223372036854775808,{"details"`),
    (`[5,{"name":"Mulga`, `[7,{"name":"Mulga`),
    ("2026-08-14", "0000-01-01"),
    ("2026-08-14", "9999-12-31"),
  )
  tab = open_tab("/settings")
  if restore(tab, edited(part, replacement)) {
    expect_the_book_to_work(tab)
    tab.visit("/jobs/1")
    expect tab.is_visible(css(".installed"))
  }
}

// Works out what the screens would, and adds one of everything. Each addition has to be a new
// record.
fn use_every_part_of(take book: Book) {
  before = copy book
  numbers = book.jobs.keys()
  for number, job in before.jobs {
    _ = job_list.job_row(book, number, job)
    kit = book.kit_for(job) else panic("a job's products are always in the book")
    if job.sale is some(sale) {
      _ = (wording.describe_sale(sale), wording.compare_with_sale(job.design, kit, sale))
      _ = wording.explain_breaches(job.design, kit, sale, 10)
    }

    var design = copy job.design
    design.add_string(kit)
    expect design.strings.size == job.design.strings.size + 1
  }

  for product in before.listings() {
    quotes = book.quotes_for(product.id)
    for other in ranking.best_first(book, product.id, 5, 10, quotes) {
      swap = Swap { from: product.id, to: other.product.id, leeway: 5, margin: 10 }
      _ = swap.apply_to_all(edit book, Set.of(quotes))
    }
  }

  book.save_panel(none, fixtures.panel)
  book.save_inverter(none, fixtures.inverter)
  for _ in 0..2 {
    book.save_customer(none, Customer { name: "Ada" })
    expect book.add_quote(copy book.jobs.values()[1]) is not none
  }

  expect Set.of(book.listings().map(product => product.id)).size == before.listings().size + 2
  expect book.customers.size == before.customers.size + 2 and book.jobs.size == numbers.size + 2
  expect json.try_decode<Book>(json.encode(book)) == book
}

const digits = ascii_set("0123456789")

test "whichever number in a backup is changed, it's refused, or every part of the book works" {
  set_time_limit(240s)
  number =
    each(Int.min_value(), -1, 0, 7, 10_000_000, 10.pow(13), Int.max_value() - 1, Int.max_value())

  // This leaves an installed job and a sold one.
  var small = sample_with_sold([3])
  for other in [2, 4, 5, 6, 7, 8, 9] { small.remove_job(JobNumber(other)) }
  text = json.encode(small)

  var opened = 0
  for at in 1..text.size {
    if not digits.has(text[at]) or text[at - 1] is not ':' | '[' { continue }
    changed = "{text[..at]}{number}{text[text.bytes.skip(at, digits)..]}"
    if json.try_decode<Book>(changed) is some(book) {
      use_every_part_of(book)
      opened += 1
    }
  }

  expect opened > 0
}
