// The top of a job's screen, with what can be done to the job as a whole.
import icons { Icon }
import locale
import router
import widgets/menus { Menu, MenuItem }
import widgets/toasts
import ../consent
import ../rules/job { Job, JobNumber }
import ../rules/products { Kit }
import ../state
import ./job_forms { DetailsForm, InstallForm }
import ./sale_note { SaleNote }

pub view JobHeader(number: JobNumber, job: Job, kit: Kit) {
  var is_editing = false
  var is_installing = false
  live customer = state.book.customers.get(job.details.customer)
  live particulars: List<Text> = ["Job {number}", job.details.address, @customer?.phone else ""]

  <header>
    <hgroup>
      <h1>{@customer?.name else ""}</h1>
      <p>{@particulars.filter(part => not part.is_blank()).join(" · ")}</p>
    </hgroup>
    <div class="row screen-only job-actions">
      if not job.is_installed() {
        if job.sale is none {
          <button disabled={job.design.strings.is_empty()} on.click={state.sell(number)}>
            <Icon name={icons.handshake}/>"Mark sold"
          </button>
        }
        <button class="primary" on.click={@is_installing = true}>
          <Icon name={icons.check}/>"Mark installed"
        </button>
      }
      <button on.click={Window.print()}><Icon name={icons.printer}/>"Print"</button>
      <Menu class="icon" aria-label="More">
        view label() { <Icon name={icons.ellipsis}/> }
        <MenuItem on.click={@is_editing = true}>"Edit details and notes"</MenuItem>
        <MenuItem on.click={copy_job(job)}>"Copy to a new quote"</MenuItem>
        <MenuItem on.click={delete_job(number)}>"Delete job"</MenuItem>
      </Menu>
    </div>
  </header>
  if job.installation is some(installed) {
    <p class="alert primary installed">
      <Icon name={icons.lock}/>
      "Installed {locale.date(installed.day)}. This record keeps the product figures that were used at the time."
    </p>
  }
  <SaleNote number={number} job={job} kit={kit}/>
  if not job.details.notes.is_blank() { <p class="notes">{job.details.notes}</p> }
  if @is_editing {
    <DetailsForm number={number} saved={job.details} on.close={@is_editing = false}/>
  }
  if @is_installing {
    <InstallForm
      number={number}
      kit={kit}
      passes={job.design.all_pass(kit)}
      on.close={@is_installing = false}
    />
  }
}

fn copy_job(job: Job) {
  if state.change((edit book) => book.add_quote(job)) is some(number) {
    router.push("/jobs/{number}")
    toasts.show("This is the copy, job {number}.")
  } else {
    toasts.show(
      "This job can't be copied, since one of its products has been deleted.",
      kind: :error,
    )
  }
}

action delete_job(number: JobNumber) {
  skip if running

  if await consent.ask("Delete job {number}?", "Delete") is some(yes) {
    state.delete_job(number, yes)
    router.push("/")
  }
}
