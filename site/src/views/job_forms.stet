// The forms that correct a job's details, and that mark it as installed.
import calls { Edit }
import editing { Draft }
import form_state
import locale
import time
import ../rules/job { Details, JobNumber }
import ../rules/products { Kit }
import ../state
import ./forms { Field, FormButtons, FormDialog }

pub view DetailsForm(number: JobNumber, saved: Details, on.close) {
  var draft = Draft.of(saved)
  live customers = state.book.customers.map((id, customer) => (Text(customer.name), id)).sorted()

  fn save(change: Edit<Details>) {
    set_details(number, form_state.typed(change))
    on.close()
  }

  <FormDialog title="Job {number}" on.close={on.close()}>
    <form edits={edit @draft} key={number} on.submit={save(form)}>
      <Field label="Customer">
        <select value={edit @draft.customer}>
          for (name, id) in @customers key id { <option value="{id}">{name}</option> }
        </select>
      </Field>
      <Field label="Site address"><input value={edit @draft.address}/></Field>
      <Field label="Notes"><textarea value={edit @draft.notes}></textarea></Field>
      <FormButtons on.cancel={on.close()}/>
    </form>
  </FormDialog>
}

fn set_details(number: JobNumber, details: Details) {
  state.change((edit book) => book.set_details(number, details))
}

pub view InstallForm(number: JobNumber, kit: Kit, passes: Bool, on.close) {
  var today = locale.local_date(Clock.now())
  var entered = @today

  // The form may be left open overnight.
  task follow_the_date {
    loop {
      await sleep(1m)
      @today = locale.local_date(Clock.now())
    }
  }

  fn install(day: time.Date) {
    if @today is some(latest) and day > latest {
      fail calls.invalid("That day hasn't come yet.", field: "day")
    }

    state.install(number, day)
    on.close()
  }

  <FormDialog title="Mark job {number} as installed" on.close={on.close()}>
    <form on.submit={install(form)}>
      <p>"This locks its strings, and keeps a copy of its products' figures as they are now."</p>
      <dl class="facts">
        <dt>"Panel"</dt>
        <dd><b>{kit.panel.name}</b>", {kit.panel.watts} W, Voc {kit.panel.voc} V"</dd>
        <dt>"Inverter"</dt><dd><b>{kit.inverter.name}</b></dd>
      </dl>
      if not passes {
        <p class="alert danger">"This job hasn't passed its check, and its record will say so."</p>
      }
      <Field label="Installed on"><input type="date" name="day" value={edit @entered}/></Field>
      if @entered is some(day) and @today is some(latest) and day < latest {
        <p class="alert warning" role="status">
          "These are today's figures. Check them against what was fitted."
        </p>
      }
      <FormButtons accept="Lock the record" on.cancel={on.close()}/>
    </form>
  </FormDialog>
}
