// The lists of panels and inverters.
import fields
import icons { Icon }
import extra/data_table { column }
import ../app { Layout }
import ../rules/job { ProductId }
import ../rules/products { Inverter, Panel }
import ../state
import ./product_forms { InverterForm, PanelForm }

data PanelRow { id: ProductId, panel: Panel, needed: Int }
data InverterRow { id: ProductId, inverter: Inverter, needed: Int }

pub PanelRow is fields.Fields
pub InverterRow is fields.Fields

view ProductList() at "/products" in Layout {
  <title>"Products"</title>
  <header>
    <hgroup>
      <h1>"Products"</h1>
      <p>
        "Datasheet figures, what's needed for jobs that are sold and not installed, and what the wholesaler has."
      </p>
    </hgroup>
  </header>
  <Panels/>
  <Inverters/>
}

view Panels() {
  var is_adding = false
  var editing: ProductId? = none
  live rows =
    state.book.panels.map((id, panel) => PanelRow { id, panel, needed: state.book.needed(id) })
  live columns = [
    column("panel.name", "Panel"),
    column("panel.watts", "Power, W"),
    column("panel.voc", "Voc, V"),
    column("panel.vmp", "Vmp, V"),
    column("panel.isc", "Isc, A"),
    column("panel.voc_coefficient", "Voc, %/°C"),
    column("needed", "Needed"),
    column("panel.is_in_stock", "In stock"),
  ]
  live table = data_table.table(@rows, row => "{row.id}", @columns, default_sort: "panel.name")

  <section class="stack panels">
    <header>
      <h2>"Panels"</h2>
      <button on.click={@is_adding = true}><Icon name={icons.plus}/>"New panel"</button>
    </header>
    <data_table.Table table={@table} label="Panels" empty="There are no panels yet.">
      view cell(row, field) {
        match field {
          "panel.name" => <button class="link" on.click={@editing = row.id}>
            {row.panel.name}
          </button>
          "panel.is_in_stock" => <Stock
            id={row.id}
            name={row.panel.name}
            is_in_stock={row.panel.is_in_stock}
          />
          else => "{@table.cell_text(row, field)}"
        }
      }
    </data_table.Table>
    if @table.page_count > 1 { <data_table.Footer table={@table}/> }
    if @is_adding or @editing is not none {
      <PanelForm id={@editing} on.close={(@is_adding, @editing) = (false, none)}/>
    }
  </section>
}

view Inverters() {
  var is_adding = false
  var editing: ProductId? = none
  live rows = state.book.inverters.map((id, inverter) => InverterRow {
    id,
    inverter,
    needed: state.book.needed(id),
  })

  live columns = [
    column("inverter.name", "Inverter"),
    column("inverter.watts", "Power, W"),
    column("inverter.min_volts", "Lowest, V"),
    column("inverter.max_volts", "Highest, V"),
    column("inputs", "Inputs, A", has_data: false),
    column("needed", "Needed"),
    column("inverter.is_in_stock", "In stock"),
  ]
  live table = data_table.table(@rows, row => "{row.id}", @columns, default_sort: "inverter.name")

  <section class="stack inverters">
    <header>
      <h2>"Inverters"</h2>
      <button on.click={@is_adding = true}><Icon name={icons.plus}/>"New inverter"</button>
    </header>
    <data_table.Table table={@table} label="Inverters" empty="There are no inverters yet.">
      view cell(row, field) {
        match field {
          "inverter.name" => <button class="link" on.click={@editing = row.id}>
            {row.inverter.name}
          </button>
          "inputs" => "{row.inverter.inputs.map(input => "{input.max_amps}").join(" / ")}"
          "inverter.is_in_stock" => <Stock
            id={row.id}
            name={row.inverter.name}
            is_in_stock={row.inverter.is_in_stock}
          />
          else => "{@table.cell_text(row, field)}"
        }
      }
    </data_table.Table>
    if @table.page_count > 1 { <data_table.Footer table={@table}/> }
    if @is_adding or @editing is not none {
      <InverterForm id={@editing} on.close={(@is_adding, @editing) = (false, none)}/>
    }
  </section>
}

view Stock(id: ProductId, name: Str, is_in_stock: Bool) {
  live quotes = state.book.quotes_for(id).size

  <span class="row">
    <input
      type="checkbox"
      role="switch"
      aria-label="{name} is in stock"
      checked={is_in_stock}
      on.change={set_stock(id, checked)}
    />
    if not is_in_stock and @quotes > 0 {
      <a href="/swap?from={id}">"Swap {@quotes.with_noun("quote", "quotes")}"</a>
    }
  </span>
}

fn set_stock(id: ProductId, is_in_stock: Bool) {
  state.change((edit book) => book.set_stock(id, is_in_stock))
}
