// The forms that a panel's and an inverter's datasheets are copied into.
import calls { Edit }
import editing { Draft }
import form_state
import icons { Icon }
import ../rules/book { NameTaken }
import ../rules/job { ProductId }
import ../rules/products { Inverter, Panel, max_inputs }
import ../state
import ../wording
import ./forms { Field, FormButtons, FormDialog, Measure }

type Product = panel(Panel) | inverter(Inverter)

fn save_product(id: ProductId?, product: Product) {
  _ = state.change((edit book) => match product {
    :panel(panel) => book.save_panel(id, panel)
    :inverter(inverter) => book.save_inverter(id, inverter)
  }) catch NameTaken { .. } {
    fail calls.invalid("Another panel or inverter has this name.", field: "name")
  }
}

pub view PanelForm(id: ProductId?, on.close) {
  live saved = if id is some(known) { state.book.panels.get(known) } else { none }

  // Switching it on makes a blank form an error, where it would otherwise be none.
  var draft = Draft.of(@saved).preset((edit new) => new.switch(true))

  fn save(change: Edit<Panel?>) {
    save_product(id, :panel(form_state.typed(change) else return))
    on.close()
  }

  <FormDialog
    title={if id is none { "New panel" } else { "Panel" }}
    record={@saved?.name}
    on.close={on.close()}
  >
    <form edits={edit @draft} key={id} on.submit={save(form)}>
      <p class="muted">
        "Use the datasheet's STC figures. Quotes follow them, and installed jobs keep their own."
      </p>
      <div class="pairs">
        <Field label="Make and model"><input value={edit @draft.name} autofocus/></Field>
        <Measure label="Power" unit="W">
          <input inputmode="numeric" value={edit @draft.watts}/>
        </Measure>
        <Measure label="Open circuit, Voc" unit="V">
          <input inputmode="decimal" value={edit @draft.voc}/>
        </Measure>
        <Measure label="Working, Vmp" unit="V">
          <input inputmode="decimal" value={edit @draft.vmp}/>
        </Measure>
        <Measure label="Voc coefficient" unit="%/°C" hint="With its minus sign.">
          <input value={edit @draft.voc_coefficient}/>
        </Measure>
        <Measure label="Vmp coefficient" unit="%/°C" hint="If there's none, use Pmax's.">
          <input value={edit @draft.vmp_coefficient}/>
        </Measure>
        <Measure label="Short circuit, Isc" unit="A">
          <input inputmode="decimal" value={edit @draft.isc}/>
        </Measure>
        <Measure label="Max. system voltage" unit="V">
          <input inputmode="numeric" value={edit @draft.max_volts}/>
        </Measure>
        <Measure label="Length" unit="mm">
          <input inputmode="numeric" value={edit @draft.length}/>
        </Measure>
        <Measure label="Width" unit="mm">
          <input inputmode="numeric" value={edit @draft.width}/>
        </Measure>
      </div>
      <ProductButtons id={id} on.close={on.close()}/>
    </form>
  </FormDialog>
}

pub view InverterForm(id: ProductId?, on.close) {
  live saved = if id is some(known) { state.book.inverters.get(known) } else { none }
  var draft = Draft.of(@saved).preset((edit new) => if id is none { _ = new.inputs.add() })

  fn save(change: Edit<Inverter?>) {
    save_product(id, :inverter(form_state.typed(change) else return))
    on.close()
  }

  <FormDialog
    title={if id is none { "New inverter" } else { "Inverter" }}
    record={@saved?.name}
    on.close={on.close()}
  >
    <form edits={edit @draft} key={id} on.submit={save(form)}>
      <div class="pairs">
        <Field label="Make and model"><input value={edit @draft.name} autofocus/></Field>
        <Measure label="Rated AC power" unit="W">
          <input inputmode="numeric" value={edit @draft.watts}/>
        </Measure>
        <Measure label="Lowest MPPT voltage" unit="V">
          <input inputmode="numeric" value={edit @draft.min_volts}/>
        </Measure>
        <Measure label="Max. DC voltage" unit="V">
          <input inputmode="numeric" value={edit @draft.max_volts}/>
        </Measure>
        for i, _ in @draft.inputs key i {
          <Measure label="{wording.input_name(i)}, max. Isc" unit="A">
            <input inputmode="decimal" value={edit @draft.inputs[i].max_amps}/>
          </Measure>
          <Measure label="{wording.input_name(i)} takes" unit="strings">
            <input inputmode="numeric" value={edit @draft.inputs[i].sockets}/>
          </Measure>
        }
      </div>
      <div class="row">
        <button
          type="button"
          class="small"
          disabled={@draft.inputs.size >= max_inputs}
          on.click={_ = @draft.inputs.add()}
        >
          <Icon name={icons.plus}/>"Add an MPPT input"
        </button>
        <button
          type="button"
          class="small ghost"
          disabled={@draft.inputs.size <= 1}
          on.click={_ = @draft.inputs.pop()}
        >
          "Remove the last"
        </button>
      </div>
      <ProductButtons id={id} on.close={on.close()}/>
    </form>
  </FormDialog>
}

view ProductButtons(id: ProductId?, on.close) {
  fn remove(product: ProductId) {
    state.change((edit book) => book.remove_product(product))
    on.close()
  }

  <FormButtons on.cancel={on.close()}>
    if id is some(product) {
      quotes = state.book.quotes_for(product).size
      if quotes == 0 {
        <button type="button" class="ghost danger" on.click={remove(product)}>"Delete"</button>
      } else {
        <small class="muted">"Used in {quotes.with_noun("quote", "quotes")}"</small>
      }
    }
  </FormButtons>
}
