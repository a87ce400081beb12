// A job's roof faces, side by side and to one scale.
import icons { Icon }
import ../rules/design { Design, FaceId }
import ../rules/job { Job, JobNumber }
import ../rules/products { Kit }
import ../rules/roof { Face }
import ./face_form { FaceForm }
import ./forms { OpenForm }
import ./roof_drawing { FaceDrawing }

// How many metres the section's width stands for. Faces that need more than that wrap.
fn span(design: Design) -> F64 {
  faces = design.faces.values()
  side_by_side = (faces.sum(face => F64(face.width)) * 1.15).clamp(12.0, 24.0)
  largest = faces.map(face => max(face.width, face.slope * 2)).max() else 0
  max(side_by_side, F64(largest))
}

pub view RoofSection(number: JobNumber, job: Job, kit: Kit) {
  var open_form: OpenForm<FaceId>? = none

  <section class="stack">
    <header class="row">
      <h2>"Roof"</h2>
      if not job.is_installed() {
        <button class="end screen-only" on.click={@open_form = :adding}>
          <Icon name={icons.plus}/>"Add face"
        </button>
      }
    </header>
    <div class="sky">
      if job.design.faces.is_empty() {
        <p class="empty">"Start by adding each roof face that could take panels."</p>
      }
      for id, face in job.design.faces key id {
        <figure style.--share="{F64(face.width) / span(job.design) * 100.0}%">
          <FaceDrawing id={id} face={face} design={job.design} kit={kit}/>
          <Caption face={face} used={job.design.panels_on(id)} room={face.room(kit.panel)}>
            if not job.is_installed() {
              <button
                class="icon ghost small screen-only"
                aria-label="Edit {face.name}"
                data-tip="Edit"
                on.click={@open_form = :editing(id)}
              >
                <Icon name={icons.pencil}/>
              </button>
            }
          </Caption>
        </figure>
      }
    </div>
    if @open_form is some(open) {
      saved = if open is :editing(id) { job.design.faces.get(id) } else { none }
      <FaceForm number={number} id={open.id()} saved={saved} on.close={@open_form = none}/>
    }
  </section>
}

view Caption(face: Face, used: Int, room: Int, children: view()) {
  <figcaption>
    <span
      class="compass"
      role="img"
      aria-label="Faces {face.direction.label}"
      data-tip="Faces {face.direction.label}"
      style.rotate="{face.direction.bearing}deg"
    >
      <Icon name={icons.navigation_2}/>
    </span>
    <div>
      <b>{face.name}</b>
      <span class="size">"{face.width} by {face.slope} m"</span>
      <small class.overfull={used > room}>
        if used > room { "No room for {used - room} of {used}" } else { "{used} of {room} places" }
      </small>
    </div>
    children()
  </figcaption>
}
