// The form that starts a quote.
import router
import text_search
import widgets/combobox
import ../rules/design { Design }
import ../rules/job { Customer, Details, Job, ProductId }
import ../rules/products { Name }
import ../state
import ./forms { Field, FormButtons, FormDialog }
import ./kit_card { InverterOptions, PanelOptions }

pub view NewJobForm(on.close) {
  var typed = ""
  live known = state.book.customers.values()
    .map(customer => Text(customer.name))
    .filter(name => text_search.contains(name, @typed))

  <FormDialog title="New job" on.close={on.close()}>
    if state.book.panels.is_empty() or state.book.inverters.is_empty() {
      <p>"A job needs a panel and an inverter, so enter their figures first."</p>
      <div class="row">
        <button class="end" on.click={on.close()}>"Cancel"</button>
        <a class="button primary" href="/products">"Go to the products"</a>
      </div>
    } else {
      <form on.submit={start_quote(form)}>
        <Field label="Customer" hint="Pick one, or type a new name.">
          <combobox.Combobox
            name="customer"
            text={@typed}
            options={@known[..min(@known.size, 8)]}
            no_options=""
            on.input={@typed = value}
            on.pick={@typed = value}
          >
            view row(name) { {name} }
          </combobox.Combobox>
        </Field>
        <Field label="Site address"><input name="address"/></Field>
        <div class="pairs">
          <Field label="Panel"><select name="panel"><PanelOptions/></select></Field>
          <Field label="Inverter"><select name="inverter"><InverterOptions/></select></Field>
        </div>
        <FormButtons accept="Start the job" on.cancel={on.close()}/>
      </form>
    }
  </FormDialog>
}

fn start_quote(customer: Name, address: Name, panel: ProductId, inverter: ProductId) {
  added = state.change((edit book) => {
    id = book.customer_named(customer) else book.save_customer(none, Customer { name: customer })
    details = Details { customer: id, address }
    book.add_quote(Job { details, panel, inverter, design: Design { conditions: book.usual } })
  })

  if added is some(number) { router.push("/jobs/{number}") }
}
