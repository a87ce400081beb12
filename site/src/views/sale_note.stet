// What a job was sold as, and how far its array is from that now.
import widgets/toasts
import ../rules/job { Job, JobNumber }
import ../rules/products { Kit }
import ../state
import ../wording

pub view SaleNote(number: JobNumber, job: Job, kit: Kit) {
  sale = job.sale else return

  <div class="alert row sale">
    <div>
      <p>{wording.describe_sale(sale)}</p>
      <p><b>{wording.compare_with_sale(job.design, kit, sale)}</b></p>
    </div>
    if not job.is_installed() {
      <div class="row end screen-only">
        <button
          class="small"
          disabled={job.design.strings.is_empty()}
          on.click={sell_again(number)}
        >
          "Mark sold again"
        </button>
        <button class="small" on.click={cancel_sale(number)}>"Cancel sale"</button>
      </div>
    }
  </div>
}

fn sell_again(number: JobNumber) {
  state.sell(number)
  toasts.show("The sale has been replaced with the job as it is now.")
}

fn cancel_sale(number: JobNumber) {
  state.cancel_sale(number)
  toasts.show("The sale has been cancelled.")
}
