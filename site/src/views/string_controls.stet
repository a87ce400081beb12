// The controls for one string's length, face and input.
import icons { Icon }
import router
import tab
import widgets/toasts
import ../rules/design { Design, Length, PanelString, max_length }
import ../rules/products { Kit }
import ../wording
import ./steady

pub view StringControls(
  label: Int,
  string: PanelString,
  design: Design,
  kit: Kit,
  // What's in the length's field, which is saved at Enter or when the field is left.
  edit typed: Length?,
  on.change: PanelString,
) {
  live unsaved = if @typed != string.panels { @typed } else { none }

  // Back and a reload take the field away without leaving it.
  task guard_typing {
    run while @unsaved is not none

    await router.ask_before_leaving("String {label}'s new length hasn't been saved. Leave anyway?")
  }

  // A phone may close a hidden tab, and can't ask first.
  task save_when_hidden {
    run while not tab.visible

    if @unsaved is some(count) { set_length(count) }
  }

  fn set_length(count: Int) {
    panels = Length.of(count) else return
    steady.hold_pressed_control()
    on.change(PanelString { ..string, panels })
  }

  fn put_back_length() {
    @typed = string.panels
    toasts.show(
      "Enter a whole number from 1 to {max_length}. String {label} is back to {wording.panels(string.panels)}.",
      kind: :warning,
    )
  }

  <div class="stepper">
    <button
      class="icon"
      aria-label="Take a panel from string {label}"
      disabled={string.panels == 1}
      on.click={set_length(string.panels - 1)}
    >
      <Icon name={icons.minus}/>
    </button>
    <input
      inputmode="numeric"
      aria-label="Panels in string {label}"
      value={edit @typed}
      on.change={if @typed is some(count) { set_length(count) }}
      on.blur={if @typed is none { put_back_length() }}
    />
    <button
      class="icon"
      aria-label="Add a panel to string {label}"
      disabled={string.panels == max_length}
      on.click={set_length(string.panels + 1)}
    >
      <Icon name={icons.plus}/>
    </button>
  </div>
  <select
    aria-label="Face of string {label}"
    value={string.face}
    on.change={on.change(PanelString { ..string, face: value })}
  >
    for id, face in design.faces key id { <option value="{id}">{face.name}</option> }
  </select>
  <select
    aria-label="Input of string {label}"
    value={string.input}
    on.change={on.change(PanelString { ..string, input: value })}
  >
    for input in 0..kit.inverter.inputs.size {
      <option value="{input}">{wording.input_name(input)}</option>
    }
    if string.input >= kit.inverter.inputs.size {
      <option value="{string.input}">"{wording.input_name(string.input)} (missing)"</option>
    }
  </select>
}
