// The first screen, which lists every job.
import fields
import icons { Icon }
import extra/data_table { column }
import ../app { Layout }
import ../rules/book { Book }
import ../rules/job { Job, JobNumber }
import ../rules/products { Hundredths }
import ../sample
import ../state
import ../wording { Standing }
import ./new_job_form { NewJobForm }
import ./shortages { Shortages }

pub data JobRow {
  number: Int,
  customer: Text,
  address: Text,
  panel: Text,
  inverter: Text,
  panels: Int,
  kilowatts: Hundredths,
  stage: Text,
  standing: Standing,
}

pub JobRow is fields.Fields

table stage(is_installed: Bool, is_sold: Bool, is_in_stock: Bool) -> Str {
  true  | _     | _     => "Installed"
  false | true  | true  => "Sold"
  false | true  | false => "Sold, awaiting stock"
  false | false | true  => "Quoted"
  false | false | false => "Awaiting stock"
}

pub fn job_row(book: Book, number: JobNumber, job: Job) -> JobRow {
  kit = book.kit_for(job) else panic("a job's products are always in the book")
  is_in_stock = kit.panel.is_in_stock and kit.inverter.is_in_stock
  JobRow {
    number: Int(number),
    customer: book.customers[job.details.customer].name,
    address: job.details.address,
    panel: kit.panel.name,
    inverter: kit.inverter.name,
    panels: job.design.panel_count(),
    kilowatts: wording.array_kilowatts(job.design, kit),
    stage: stage(job.is_installed(), job.sale is not none, is_in_stock),
    standing: wording.standing(job.design, kit),
  }
}

view JobList() at "/" in Layout {
  var is_adding = false
  live rows = state.book.jobs.map((number, job) => job_row(state.book, number, job))
  live columns = [
    column("customer", "Customer", cell_class: "wrap", also_shows: ["address"]),
    column("number", "Job"),
    column("panel", "Products", also_shows: ["inverter"]),
    column("kilowatts", "Array"),
    column("stage", "Stage", filter: true),
    column("standing", "Strings", cell_class: "card-top", searchable: false),
  ]
  live table = data_table.table(@rows, row => "{row.number}", @columns, default_sort: "-number")

  <title>"Rooftop Solar Job Book"</title>
  <header>
    <hgroup>
      <h1>"Jobs"</h1>
      <p>"Every string, checked for its coldest morning and its hottest afternoon."</p>
    </hgroup>
    <button class="primary" on.click={@is_adding = true}><Icon name={icons.plus}/>"New job"</button>
  </header>
  if @is_adding { <NewJobForm on.close={@is_adding = false}/> }
  <Shortages/>
  if sample.is_in(state.book) {
    <p class="muted">
      "This book has invented products and people to try things on. "
      <a href="/settings">"Start your own book"</a>
    </p>
  }
  <data_table.DataTable table={@table} label="Jobs" empty="There are no jobs yet.">
    view cell(row, field) {
      match field {
        "customer" => <div class="two-lines">
          <a class="row-link" href="/jobs/{row.number}">{row.customer}</a>
          <small>{row.address}</small>
        </div>
        "panel" => <div class="two-lines">
          <span>"{row.panels} × {row.panel}"</span><small>{row.inverter}</small>
        </div>
        "kilowatts" => "{row.kilowatts} kW"
        "standing" => <span class="badge {row.standing.tone}">{row.standing.label}</span>
        else => "{@table.cell_text(row, field)}"
      }
    }
  </data_table.DataTable>
}
