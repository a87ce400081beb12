// The list of customers, and the form for one.
import calls { Edit }
import editing { Draft }
import fields
import form_state
import icons { Icon }
import extra/data_table { column }
import ../app { Layout }
import ../rules/job { Customer, CustomerId }
import ../state
import ./forms { Field, FormButtons, FormDialog, OpenForm }

data CustomerRow { id: CustomerId, customer: Customer }

pub CustomerRow is fields.Fields

view CustomerList() at "/customers" in Layout {
  var open_form: OpenForm<CustomerId>? = none
  live rows = state.book.customers.map((id, customer) => CustomerRow { id, customer })
  live columns = [
    column("customer.name", "Name"),
    column("customer.phone", "Phone"),
    column("customer.email", "Email"),
    column("jobs", "Jobs", cell_class: "wrap", has_data: false),
  ]
  live table = data_table.table(@rows, row => "{row.id}", @columns, default_sort: "customer.name")

  <title>"Customers"</title>
  <header>
    <h1>"Customers"</h1>
    <button class="primary" on.click={@open_form = :adding}>
      <Icon name={icons.plus}/>"New customer"
    </button>
  </header>
  <data_table.DataTable table={@table} label="Customers" empty="There are no customers yet.">
    view cell(row, field) {
      match field {
        "customer.name" => <button class="link" on.click={@open_form = :editing(row.id)}>
          {row.customer.name}
        </button>
        "jobs" => <JobLinks customer={row.id}/>
        else => "{@table.cell_text(row, field)}"
      }
    }
  </data_table.DataTable>
  if @open_form is some(open) {
    <CustomerForm id={open.id()} on.close={@open_form = none}/>
  }
}

view JobLinks(customer: CustomerId) {
  <div class="two-lines">
    for number, job in state.book.jobs if job.details.customer == customer key number {
      <a href="/jobs/{number}">"Job {number} · {job.details.address}"</a>
    }
  </div>
}

view CustomerForm(id: CustomerId?, on.close) {
  live saved = if id is some(known) { state.book.customers.get(known) } else { none }

  // Switching it on makes a blank form an error, where it would otherwise be none.
  var draft = Draft.of(@saved).preset((edit new) => new.switch(true))

  fn save(change: Edit<Customer?>) {
    save_customer(id, form_state.typed(change) else return)
    on.close()
  }

  fn remove(customer: CustomerId) {
    state.change((edit book) => book.remove_customer(customer))
    on.close()
  }

  <FormDialog
    title={if id is none { "New customer" } else { "Customer" }}
    record={@saved?.name}
    on.close={on.close()}
  >
    <form edits={edit @draft} key={id} on.submit={save(form)}>
      <Field label="Name"><input value={edit @draft.name} autofocus/></Field>
      <div class="pairs">
        <Field label="Phone"><input type="tel" value={edit @draft.phone}/></Field>
        <Field label="Email"><input type="email" value={edit @draft.email}/></Field>
      </div>
      <FormButtons on.cancel={on.close()}>
        if id is some(known) and state.book.jobs.all((_, job) => job.details.customer != known) {
          <button type="button" class="ghost danger" on.click={remove(known)}>"Delete"</button>
        }
      </FormButtons>
    </form>
  </FormDialog>
}

fn save_customer(id: CustomerId?, customer: Customer) {
  if state.book.customer_named(customer.name) is some(other) and id != other {
    fail calls.invalid("Another customer has this name. Add their suburb.", field: "name")
  }

  state.change((edit book) => book.save_customer(id, customer))
}
