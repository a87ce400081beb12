// Every way that the page can change the sample book, for tests of what must be true of them all.
// A new control that saves belongs here. The sample has no sale to replace or cancel, so those two
// are tried in sale_note.tests.
import test_tabs { BrowserTab, css }
import ./steps { fill, wattle_swap }

pub type Move = click(Text) | enter(Text, Text) | fill(Text, Text)

// Nothing is saved until the last move.
pub data Errand { address: Text, moves: List<Move> }

fn errand(address: Str, moves: List<Move>) -> Errand { Errand { address, moves } }

pub const job_forms: List<Errand> = [
  errand("/jobs/3", [
    :click("Edit temperatures and limits"),
    :fill("Hottest", "80"),
    :click("Save"),
  ]),
  errand("/jobs/3", [:click("Edit West roof"), :fill("gutter", "6"), :click("Save")]),
  errand("/jobs/3", [
    :click("Suggest strings"), :fill("wanted", "12"), :click("Use these strings"),
  ]),
  errand("/jobs/3", [
    :click("Mark installed"), :enter("Installed on", "2026-12-01"), :click("Lock the record"),
  ]),
  errand("/jobs/3", [
    :click("More"),
    :click("Edit details and notes"),
    :fill("Notes", "Dog"),
    :click("Save"),
  ]),
]

const other_forms: List<Errand> = [
  errand("/", [
    :click("New job"), :enter(css("[name=customer]"), "Ada"), :fill("Site address", "1 High St"),
    :click("Start the job"),
  ]),
  errand("/products", [:click("Banksia 440"), :fill("Length", "1800"), :click("Save")]),
  errand("/products", [:click("Wren 3K"), :fill("Rated", "3000"), :click("Save")]),
  errand("/customers", [:click("New customer"), :fill("Name", "Ada"), :click("Save")]),
  errand("/settings", [
    :click("Edit temperatures and limits"),
    :fill("Hottest", "80"),
    :click("Save"),
  ]),
]

// Each of these has something typed in a dialog when it gets to its last move.
pub const forms: List<Errand> = job_forms + other_forms

const presses: List<Errand> = [
  errand("/jobs/3", [:click("Add a panel to string 1")]),
  errand("/jobs/3", [:click("Add string")]),
  errand("/jobs/3", [:click("Remove string 1")]),
  errand("/jobs/3", [:enter("Panel", "Wattle 435")]),
  errand("/jobs/3", [:click("Edit West roof"), :click("Remove, with its strings")]),
  errand("/jobs/3", [:click("Mark sold")]),
  errand("/jobs/3", [:click("More"), :click("Copy to a new quote")]),
  errand("/jobs/3", [:click("More"), :click("Delete job"), :click("Delete")]),
  errand("/products", [:click("Wattle 435 is in stock")]),
  errand("/products", [:click("Mulga 370"), :click("Delete")]),
  errand("/swap", [:click("Swap job 4")]),
  errand(wattle_swap, [:click("Swap to the nearest for job 6")]),
  errand("/settings", [:click("Empty the book"), :click("Replace")]),
]

pub const all: List<Errand> = forms + presses

pub fn Errand.prepare(self, tab: BrowserTab) {
  for move in @moves[..@moves.size - 1] { move.make(tab) }
}

pub fn Errand.finish(self, tab: BrowserTab) { @moves[@moves.size - 1].make(tab) }

fn Move.make(self, tab: BrowserTab) {
  match self {
    :click(target) => tab.click(target)
    :enter(target, text) => tab.type(target, text)
    :fill(label, text) => fill(tab, label, text)
  }
}
