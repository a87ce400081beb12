// The controls for one string's length, face and input. A length that's typed lives here alone:
//
// - It's saved at Enter, when its field is left, or when the tab is hidden.
// - Until then, Back and a reload ask first.
// - If it isn't valid, it's never saved or asked about, and leaving the field puts the saved one
//   back.
// - Valid or not, its string and its job are unchecked while it differs from the saved one.
import icons { Icon }
import router
import tab
import widgets/toasts
import ../rules/design { Design, Length, PanelString, max_length }
import ../rules/products { Kit }
import ../wording
import ./steady

// What's in a length's field.
type Entry = saved | unsaved(Length) | invalid

fn entry_for(typed: Length?, saved: Length) -> Entry {
  length = typed else return :invalid
  if length == saved { :saved } else { :unsaved(length) }
}

// The strings on a sheet whose fields don't hold their saved lengths. Each card and the job's
// String check go by this, so they can't disagree.
pub helper unchecked_strings() {
  pub var labels = Set<Int>()

  pub fn add(label: Int) { @labels.add(label) }

  pub fn remove(label: Int) { @labels.swap_remove(label) }
}

pub view StringControls(
  label: Int,
  string: PanelString,
  design: Design,
  kit: Kit,
  // An installed job has no controls, and is checked as it's saved.
  is_locked: Bool,
  unchecked: unchecked_strings,
  on.change: PanelString,
) {
  var typed: Length? = string.panels
  live entry = if is_locked { Entry.saved } else { entry_for(@typed, string.panels) }

  task follow_saved_length {
    restart on string.panels

    @typed = string.panels
  }

  // This also stops when the string is removed, so no label outlasts its string.
  task mark_unchecked {
    run while @entry != :saved

    unchecked.add(label)
    _unmark = on_exit(() => unchecked.remove(label))
    await until false
  }

  // Back and a reload take the field away without leaving it.
  task guard_typing {
    run while @entry is :unsaved(_)

    await router.ask_before_leaving("String {label}'s new length hasn't been saved. Leave anyway?")
  }

  // A phone may close a hidden tab, and can't ask first.
  task save_when_hidden {
    run while not tab.visible

    if @entry is :unsaved(length) { set_length(length) }
  }

  fn set_length(count: Int) {
    panels = Length.of(count) else return
    steady.hold_pressed_control()
    on.change(PanelString { ..string, panels })
  }

  fn put_back_length() {
    @typed = string.panels
    toasts.show(
      "Enter a whole number from 1 to {max_length}. String {label} is back to {wording.panels(string.panels)}.",
      kind: :warning,
    )
  }

  if is_locked { return }
  <div class="row screen-only string-controls">
    <div class="stepper">
      <button
        class="icon"
        aria-label="Take a panel from string {label}"
        disabled={string.panels == 1}
        on.click={set_length(string.panels - 1)}
      >
        <Icon name={icons.minus}/>
      </button>
      <input
        inputmode="numeric"
        aria-label="Panels in string {label}"
        value={edit @typed}
        on.change={if @typed is some(count) { set_length(count) }}
        on.blur={if @typed is none { put_back_length() }}
      />
      <button
        class="icon"
        aria-label="Add a panel to string {label}"
        disabled={string.panels == max_length}
        on.click={set_length(string.panels + 1)}
      >
        <Icon name={icons.plus}/>
      </button>
    </div>
    <FaceAndInput
      label={label}
      string={string}
      design={design}
      kit={kit}
      on.change={on.change(value)}
    />
  </div>
}

view FaceAndInput(
  label: Int,
  string: PanelString,
  design: Design,
  kit: Kit,
  on.change: PanelString,
) {
  <select
    aria-label="Face of string {label}"
    value={string.face}
    on.change={on.change(PanelString { ..string, face: value })}
  >
    for id, face in design.faces key id { <option value="{id}">{face.name}</option> }
  </select>
  <select
    aria-label="Input of string {label}"
    value={string.input}
    on.change={on.change(PanelString { ..string, input: value })}
  >
    for input in 0..kit.inverter.inputs.size {
      <option value="{input}">{wording.input_name(input)}</option>
    }
    if string.input >= kit.inverter.inputs.size {
      <option value="{string.input}">"{wording.input_name(string.input)} (missing)"</option>
    }
  </select>
}
