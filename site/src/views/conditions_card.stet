// Temperatures and limits, and the form that changes them.
import calls { Edit }
import editing { Draft }
import form_state
import ../rules/electrics { Conditions }
import ./forms { FormButtons, FormDialog, Measure }

pub view ConditionsCard(
  title: Str,
  conditions: Conditions,
  is_locked: Bool = false,
  on.change: Conditions,
) {
  var is_editing = false

  <section class="card stack conditions">
    <div class="row">
      <h2>{title}</h2>
      if not is_locked {
        <button
          class="small end screen-only"
          aria-label="Edit temperatures and limits"
          on.click={@is_editing = true}
        >
          "Edit"
        </button>
      }
    </div>
    <dl class="facts">
      <dt>"Coldest morning"</dt><dd>"{conditions.coldest} °C"</dd>
      <dt>"Hottest cells"</dt><dd>"{conditions.hottest} °C"</dd>
      <dt>"Site voltage limit"</dt><dd>"{conditions.max_volts} V"</dd>
      <dt>"Current safety factor"</dt><dd>"× {conditions.current_factor}"</dd>
    </dl>
    if @is_editing {
      <FormDialog title={title} on.close={@is_editing = false}>
        <ConditionsForm
          saved={conditions}
          on.save={
            await on.change(value)
            @is_editing = false
          }
          on.cancel={@is_editing = false}
        />
      </FormDialog>
    }
  </section>
}

// The temperatures have no `inputmode`, since some phones' number pads lack a minus sign.
view ConditionsForm(saved: Conditions, on.save: Conditions, on.cancel) {
  var draft = Draft.of(saved)

  fn save(change: Edit<Conditions>) { await on.save(form_state.typed(change)) }

  <form edits={edit @draft} key={1} on.submit={await save(form)}>
    <div class="pairs">
      <Measure
        label="Coldest morning"
        unit="°C"
        hint="The site's record low. Cold raises the voltage."
      >
        <input value={edit @draft.coldest} autofocus/>
      </Measure>
      <Measure
        label="Hottest cells"
        unit="°C"
        hint="Cells in full sun run some 30 °C above the air."
      >
        <input value={edit @draft.hottest}/>
      </Measure>
      <Measure
        label="Site voltage limit"
        unit="V"
        hint="The products' own limits apply too, if they're lower."
      >
        <input inputmode="numeric" value={edit @draft.max_volts}/>
      </Measure>
      <Measure
        label="Current safety factor"
        unit="× Isc"
        hint="For sun that's stronger than the datasheet's."
      >
        <input inputmode="decimal" value={edit @draft.current_factor}/>
      </Measure>
    </div>
    <FormButtons on.cancel={on.cancel()}/>
  </form>
}
