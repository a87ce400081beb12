// The lists of panels and inverters.
import fields
import icons { Icon }
import extra/data_table { Column, column }
import ../app { Layout }
import ../rules/job { ProductId }
import ../state
import ./forms { OpenForm }
import ./product_forms { InverterForm, PanelForm }

// `product` is a Panel or an Inverter. Only an inverter has `inputs`, which lists their ratings.
data ProductRow<T> {
  id: ProductId,
  name: Text,
  product: T,
  inputs: Text = "",
  needed: Int,
  is_in_stock: Bool,
}

pub ProductRow<T: fields.Fields> is fields.Fields

view ProductList() at "/products" in Layout {
  <title>"Products"</title>
  <header>
    <hgroup>
      <h1>"Products"</h1>
      <p>
        "Datasheet figures, what's needed for jobs that are sold and not installed, and what the wholesaler has."
      </p>
    </hgroup>
  </header>
  <Panels/>
  <Inverters/>
}

view Panels() {
  var open_form: OpenForm<ProductId>? = none
  live rows = state.book.panels.map((id, panel) => ProductRow {
    id,
    name: panel.name,
    product: panel,
    needed: state.book.needed(id),
    is_in_stock: panel.is_in_stock,
  })

  live figures = [
    column("product.watts", "Power, W"),
    column("product.voc", "Voc, V"),
    column("product.vmp", "Vmp, V"),
    column("product.isc", "Isc, A"),
    column("product.voc_coefficient", "Voc, %/°C"),
  ]

  <section class="stack panels">
    <ProductTable kind="Panel" rows={@rows} figures={@figures} on.open={@open_form = value}/>
    if @open_form is some(open) { <PanelForm id={open.id()} on.close={@open_form = none}/> }
  </section>
}

view Inverters() {
  var open_form: OpenForm<ProductId>? = none
  live rows = state.book.inverters.map((id, inverter) => ProductRow {
    id,
    name: inverter.name,
    product: inverter,
    inputs: inverter.inputs.map(input => "{input.max_amps}").join(" / "),
    needed: state.book.needed(id),
    is_in_stock: inverter.is_in_stock,
  })

  live figures = [
    column("product.watts", "Power, W"),
    column("product.min_volts", "Lowest, V"),
    column("product.max_volts", "Highest, V"),
    column("inputs", "Inputs, A", sortable: false),
  ]

  <section class="stack inverters">
    <ProductTable kind="Inverter" rows={@rows} figures={@figures} on.open={@open_form = value}/>
    if @open_form is some(open) {
      <InverterForm id={open.id()} on.close={@open_form = none}/>
    }
  </section>
}

// `figures` are the columns between a product's name and how many are needed.
view ProductTable<T: fields.Fields + Owned + Copy>(
  kind: Str,
  rows: List<ProductRow<T>>,
  figures: [Column],
  on.open: OpenForm<ProductId>,
) {
  live columns = [column("name", kind)]
    + figures
    + [column("needed", "Needed"), column("is_in_stock", "In stock")]
  live table = data_table.table(rows, row => "{row.id}", @columns, default_sort: "name")
  noun = kind.lower_ascii()

  <header>
    <h2>"{kind}s"</h2>
    <button on.click={on.open(:adding)}><Icon name={icons.plus}/>"New {noun}"</button>
  </header>
  <data_table.Table table={@table} label="{kind}s" empty="There are no {noun}s yet.">
    view cell(row, field) {
      match field {
        "name" => <button class="link" on.click={on.open(:editing(row.id))}>{row.name}</button>
        "is_in_stock" => <Stock id={row.id} name={row.name} is_in_stock={row.is_in_stock}/>
        else => "{@table.cell_text(row, field)}"
      }
    }
  </data_table.Table>
  if @table.page_count > 1 { <data_table.Footer table={@table}/> }
}

view Stock(id: ProductId, name: Str, is_in_stock: Bool) {
  live quotes = state.book.quotes_for(id).size

  <span class="row">
    <input
      type="checkbox"
      role="switch"
      aria-label="{name} is in stock"
      checked={is_in_stock}
      on.change={set_stock(id, checked)}
    />
    if not is_in_stock and @quotes > 0 {
      <a href="/swap?from={id}">"Swap {@quotes.with_noun("quote", "quotes")}"</a>
    }
  </span>
}

fn set_stock(id: ProductId, is_in_stock: Bool) {
  state.change((edit book) => book.set_stock(id, is_in_stock))
}
