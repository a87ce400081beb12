// The parts that every form shares.
import widgets/dialog

// A click outside does nothing, so that a slip of the hand can't lose a half-copied datasheet.
pub view FormDialog(title: Str, on.close, children: view()) {
  <dialog.AlertDialog class="form-dialog" aria-label={title} on.close={on.close()}>
    <h2>{title}</h2>
    children()
  </dialog.AlertDialog>
}

// A label for the control that's between its tags. The <div> keeps an error beside its field.
pub view Field(label: Str, hint: Str = "", children: view()) {
  <div>
    <label>
      {label}
      children()
      if not hint.is_empty() { <small>{hint}</small> }
    </label>
  </div>
}

pub view Measure(label: Str, unit: Str, hint: Str = "", children: view()) {
  <Field label={label} hint={hint}>
    <span class="input">children()<span class="muted">{unit}</span></span>
  </Field>
}

// `children` is for a button that's set apart from these, such as Delete.
pub view FormButtons(accept: Str = "Save", on.cancel, children: view()) {
  <footer>
    <span class="apart">children()</span>
    <button type="button" on.click={on.cancel()}>"Cancel"</button>
    <button class="primary">{accept}</button>
  </footer>
}
