// The form that adds a roof face to a quote, or changes one.
import editing { Draft }
import ../rules/design { FaceId }
import ../rules/job { JobNumber }
import ../rules/roof { Direction, Face }
import ../state
import ./forms { FormButtons, FormDialog, Measure }

pub view FaceForm(number: JobNumber, id: FaceId?, saved: Face?, on.close) {
  var draft = Draft.of(saved)

  fn save(face: Face) {
    save_face(number, id, face)
    on.close()
  }

  <FormDialog title={if id is none { "New roof face" } else { "Roof face" }} on.close={on.close()}>
    <form edits={edit @draft} key={id} on.submit={save(form)}>
      <p class="muted">"Measure the rectangle that panels may cover, inside the edge zones."</p>
      <div class="pairs">
        <label>"Name" <input value={edit @draft.name} placeholder="Garage" autofocus/></label>
        <label>
          "Facing"
          <select value={edit @draft.direction}>
            for direction in Direction.all {
              <option value={direction.name}>{direction.label}</option>
            }
          </select>
        </label>
        <Measure label="Along the gutter" unit="m">
          <input inputmode="decimal" value={edit @draft.width}/>
        </Measure>
        <Measure label="Up the slope" unit="m">
          <input inputmode="decimal" value={edit @draft.slope}/>
        </Measure>
      </div>
      <FormButtons on.cancel={on.close()}>
        if id is some(known) {
          <button
            type="button"
            class="ghost danger"
            on.click={
              remove_face(number, known)
              on.close()
            }
          >
            "Remove, with its strings"
          </button>
        }
      </FormButtons>
    </form>
  </FormDialog>
}

fn save_face(number: JobNumber, id: FaceId?, face: Face) {
  state.redesign(number, (edit design) => design.save_face(id, face))
}

fn remove_face(number: JobNumber, id: FaceId) {
  state.redesign(number, (edit design) => design.remove_face(id))
}
