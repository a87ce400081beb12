// Asks how many panels are wanted, and shows the suggested strings before they're used.
import ../rules/array_size
import ../rules/design { Design }
import ../rules/planner
import ../rules/products { Kit }
import ../rules/verdict
import ../wording
import ./forms { FormDialog }

type Wanted = Int where 1 <= it <= 999, "Enter from 1 to 999 panels."

// A job with no strings starts from the largest array that's usual for its inverter.
fn first_guess(design: Design, kit: Kit) -> Wanted? {
  if not design.strings.is_empty() { return Wanted.of(design.panel_count()) }
  Wanted.of(array_size.usual_limit(kit.inverter.watts) / kit.panel.watts)
}

pub view SuggestForm(design: Design, kit: Kit, on.accept: Design, on.close) {
  var wanted = first_guess(design, kit)
  live suggestion = if @wanted is some(count) {
    planner.suggest(design, kit, :panels(count), :new_layout)
  } else {
    none
  }

  <FormDialog title="Suggested strings" on.close={on.close()}>
    <form on.submit={if @suggestion is some(suggested) { await on.accept(suggested) }}>
      <label>"Panels wanted" <input inputmode="numeric" value={edit @wanted} autofocus/></label>
      <div class="stack suggestion" role="status">
        match (@wanted, @suggestion) {
          (none, _) => <p class="muted">"Enter from 1 to 999 panels."</p>
          (some(count), some(suggested)) => <Suggestion
            suggested={suggested}
            wanted={count}
            kit={kit}
          />
          (some(_), none) => <p class="alert danger">
            {wording.explain_obstacle(verdict.obstacle(design, kit), design, kit)}
          </p>
        }
      </div>
      <footer>
        <button type="button" on.click={on.close()}>"Cancel"</button>
        <button class="primary" disabled={@suggestion is none}>"Use these strings"</button>
      </footer>
    </form>
  </FormDialog>
}

view Suggestion(suggested: Design, wanted: Int, kit: Kit) {
  if suggested.panel_count() != wanted {
    <p class="alert warning">
      "{wording.panels(wanted)} can't be wired here. The nearest is {suggested.panel_count()}."
    </p>
  }
  <ul class="list">
    for label, string in suggested.strings key label {
      <li>
        <div>{wording.describe_string(suggested, string)}</div>
        <span class="muted">"{wording.cold_figure(suggested.cold_volts(kit, string))} V cold"</span>
      </li>
    }
  </ul>
  <p class="muted">
    "That makes {wording.array_kilowatts(suggested, kit)} kW, in place of any strings that the job has now."
  </p>
}
