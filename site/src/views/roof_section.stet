// A job's roof faces, side by side and to one scale.
import icons { Icon }
import ../rules/design { Design }
import ../rules/job { Job }
import ../rules/products { Kit }
import ./roof_drawing { FaceDrawing }

// How many metres the section's width stands for. Faces that need more than that wrap.
fn span(design: Design) -> F64 {
  faces = design.faces.values()
  side_by_side = (faces.sum(face => F64(face.width)) * 1.15).clamp(12.0, 24.0)
  largest = faces.map(face => max(face.width, face.slope * 2)).max() else 0
  max(side_by_side, F64(largest))
}

pub view RoofSection(job: Job, kit: Kit) {
  <section class="stack">
    <header class="row"><h2>"Roof"</h2></header>
    <div class="sky">
      for id, face in job.design.faces key id {
        (used, room) = (job.design.panels_on(id), face.room(kit.panel))
        <figure style.--share="{F64(face.width) / span(job.design) * 100.0}%">
          <FaceDrawing id={id} face={face} design={job.design} kit={kit}/>
          <figcaption>
            <span
              class="compass"
              role="img"
              aria-label="Faces {face.direction.label}"
              style.rotate="{face.direction.bearing}deg"
            >
              <Icon name={icons.navigation_2}/>
            </span>
            <div>
              <b>{face.name}</b>
              <small class.overfull={used > room}>
                if used > room {
                  "No room for {used - room} of {used}"
                } else {
                  "{used} of {room} places"
                }
              </small>
            </div>
          </figcaption>
        </figure>
      }
    </div>
  </section>
}
