// The parts that every form shares.
import router
import widgets/dialog
import widgets/toasts
import ../rules/products { Name }

const discard_question = "Discard what you've typed?"

// What a list's open form is for. A list keeps an optional one, which is none while it's closed.
pub type OpenForm<Id> = adding | editing(Id)

pub fn OpenForm.id<Id: Copy>(self) -> Id? {
  match self {
    :adding => none
    :editing(id) => id
  }
}

// A slip of the hand can't lose a half-copied datasheet: a click outside does nothing, and Escape,
// Back and a reload all ask first. `record` is the name of what's being edited, while that's there.
pub view FormDialog(title: Str, record: Name? = none, on.close, children: view()) {
  var has_typing = false
  var opened_for = record

  // The message stays, since she may still be in the other tab.
  task close_if_gone {
    run while record is none

    name = @opened_for else return
    toasts.show(
      "{name} has gone, since another tab removed it. Its form has closed, and changed nothing.",
      kind: :warning,
      duration: 0s,
    )
    on.close()
  }

  task guard_typing {
    run while @has_typing

    await router.ask_before_leaving(discard_question)
  }

  action escape() {
    skip if running

    if not @has_typing
        or await dialog.confirm(
          discard_question,
          accept: "Discard",
          decline: "Keep editing",
          is_destructive: true,
        ) {
      await on.close()
    }
  }

  <dialog.AlertDialog
    class="form-dialog"
    aria-label={title}
    on.input={@has_typing = true}
    on.close={escape()}
  >
    <h2>{title}</h2>
    children()
  </dialog.AlertDialog>
}

// A label for the control that's between its tags. The <div> keeps an error beside its field.
pub view Field(label: Str, hint: Str = "", children: view()) {
  <div>
    <label>
      {label}
      children()
      if not hint.is_empty() { <small>{hint}</small> }
    </label>
  </div>
}

pub view Measure(label: Str, unit: Str, hint: Str = "", children: view()) {
  <Field label={label} hint={hint}>
    <span class="input">children()<span class="muted">{unit}</span></span>
  </Field>
}

// `children` is for a button that's set apart from these, such as Delete.
pub view FormButtons(accept: Str = "Save", on.cancel, children: view()) {
  <footer>
    <span class="apart">children()</span>
    <button type="button" on.click={on.cancel()}>"Cancel"</button>
    <button class="primary">{accept}</button>
  </footer>
}
