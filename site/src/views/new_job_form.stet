// The form that starts a quote.
import router
import text_search
import widgets/combobox
import ../rules/design { Design }
import ../rules/electrics { Coldest, Conditions }
import ../rules/job { Customer, Details, Job, ProductId }
import ../rules/products { Name, Volts }
import ../state
import ./forms { Field, FormButtons, FormDialog, Measure }
import ./product_options { InverterOptions, PanelOptions }

pub view NewJobForm(on.close) {
  var typed = ""
  live known = state.book.customers.values()
    .map(customer => Text(customer.name))
    .filter(name => text_search.contains(name, @typed))

  <FormDialog title="New job" on.close={on.close()}>
    if state.book.panels.is_empty() or state.book.inverters.is_empty() {
      <p>"A job needs a panel and an inverter, so enter their figures first."</p>
      <div class="row">
        <button class="end" on.click={on.close()}>"Cancel"</button>
        <a class="button primary" href="/products">"Go to the products"</a>
      </div>
    } else {
      // allow(unchecked-edit): The usual figures are only suggestions for a job that's being added.
      <form on.submit={start_quote(form)}>
        <Field label="Customer" hint="Pick one, or type a new name.">
          <combobox.Combobox
            name="customer"
            text={@typed}
            options={@known[..min(@known.size, 8)]}
            no_options=""
            on.input={@typed = value}
            on.pick={@typed = value}
          >
            view row(name) { {name} }
          </combobox.Combobox>
        </Field>
        <Field label="Site address"><input name="address"/></Field>
        <div class="pairs">
          <Field label="Panel"><select name="panel"><PanelOptions/></select></Field>
          <Field label="Inverter"><select name="inverter"><InverterOptions/></select></Field>
          <Measure label="Coldest morning" unit="°C" hint="The site's record low.">
            <input name="coldest" value={state.book.usual.coldest}/>
          </Measure>
          <Measure label="Site voltage limit" unit="V">
            <input name="max_volts" inputmode="numeric" value={state.book.usual.max_volts}/>
          </Measure>
        </div>
        <FormButtons accept="Start the job" on.cancel={on.close()}/>
      </form>
    }
  </FormDialog>
}

fn start_quote(
  customer: Name,
  address: Name,
  panel: ProductId,
  inverter: ProductId,
  coldest: Coldest,
  max_volts: Volts,
) {
  added = state.change((edit book) => {
    id = book.customer_named(customer) else book.save_customer(none, Customer { name: customer })
    details = Details { customer: id, address }
    conditions = Conditions { ..book.usual, coldest, max_volts }
    book.add_quote(Job { details, panel, inverter, design: Design { conditions } })
  })

  if added is some(number) { router.push("/jobs/{number}") }
}
