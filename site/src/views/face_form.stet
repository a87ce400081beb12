// The form that adds a roof face to a quote, or changes one.
import calls { Edit }
import editing { Draft }
import form_state
import ../rules/design { FaceId, new_face_id }
import ../rules/job { JobNumber }
import ../rules/roof { Direction, Face }
import ../state
import ./forms { Field, FormButtons, FormDialog, Measure }

pub view FaceForm(number: JobNumber, id: FaceId?, saved: Face?, on.close) {
  // Switching it on makes a blank form an error, where it would otherwise be none.
  var draft = Draft.of(saved).preset((edit new) => new.switch(true))

  fn save(change: Edit<Face?>) {
    save_face(number, id, form_state.typed(change) else return)
    on.close()
  }

  <FormDialog
    title={if id is none { "New roof face" } else { "Roof face" }}
    record={saved?.name}
    on.close={on.close()}
  >
    <form edits={edit @draft} key={id} on.submit={save(form)}>
      <p class="muted">"Measure the rectangle that panels may cover, inside the edge zones."</p>
      <div class="pairs">
        <Field label="Name"><input value={edit @draft.name} placeholder="Garage" autofocus/></Field>
        <Field label="Facing">
          <select value={edit @draft.direction}>
            for direction in Direction.all {
              <option value={direction.name}>{direction.label}</option>
            }
          </select>
        </Field>
        <Measure label="Along the gutter" unit="m">
          <input inputmode="decimal" value={edit @draft.width}/>
        </Measure>
        <Measure label="Up the slope" unit="m">
          <input inputmode="decimal" value={edit @draft.slope}/>
        </Measure>
      </div>
      <FormButtons on.cancel={on.close()}>
        if id is some(known) {
          <button
            type="button"
            class="ghost danger"
            on.click={
              remove_face(number, known)
              on.close()
            }
          >
            "Remove, with its strings"
          </button>
        }
      </FormButtons>
    </form>
  </FormDialog>
}

fn save_face(number: JobNumber, id: FaceId?, face: Face) {
  if id is some(known) {
    state.redesign(number, (edit design) => design.replace_face(known, face))
  } else {
    added = new_face_id()
    state.redesign(number, (edit design) => design.faces[added] = face)
  }
}

fn remove_face(number: JobNumber, id: FaceId) {
  state.redesign(number, (edit design) => design.remove_face(id))
}
