// A job's strings, and the ways to add them.
import icons { Icon }
import ../rules/design { Design, PanelString }
import ../rules/job { Job, JobNumber }
import ../rules/products { Kit }
import ../state
import ../wording
import ./string_card { StringCard }
import ./string_controls { StringControls, unchecked_strings }
import ./suggest_form { SuggestForm }

pub view StringsSection(number: JobNumber, job: Job, kit: Kit, unchecked: unchecked_strings) {
  var is_suggesting = false

  <section class="stack">
    <header class="row">
      <h2>"Strings"</h2>
      if not job.is_installed() {
        <div class="row end screen-only">
          <button disabled={job.design.faces.is_empty()} on.click={@is_suggesting = true}>
            <Icon name={icons.wand_sparkles}/>"Suggest strings"
          </button>
          <button disabled={job.design.faces.is_empty()} on.click={add_string(number, kit)}>
            <Icon name={icons.plus}/>"Add string"
          </button>
        </div>
      }
    </header>
    if job.design.strings.is_empty() {
      <p class="empty">
        "A string is a chain of panels on one roof face, wired to an inverter input. This job has none yet."
      </p>
    }
    for label, string in job.design.strings key label {
      <JobString
        number={number}
        job={job}
        kit={kit}
        label={label}
        string={string}
        unchecked={unchecked}
      />
    }
    if @is_suggesting {
      <SuggestForm
        design={job.design}
        kit={kit}
        on.accept={
          use_strings(number, value)
          @is_suggesting = false
        }
        on.close={@is_suggesting = false}
      />
    }
  </section>
}

view JobString(
  number: JobNumber,
  job: Job,
  kit: Kit,
  label: Int,
  string: PanelString,
  unchecked: unchecked_strings,
) {
  <StringCard
    label={label}
    string={string}
    design={job.design}
    kit={kit}
    is_unchecked={unchecked.labels.has(label)}
  >
    <span class="wiring" class.print-only={not job.is_installed()}>
      {wording.describe_string(job.design, string)}
    </span>
    <StringControls
      label={label}
      string={string}
      design={job.design}
      kit={kit}
      is_locked={job.is_installed()}
      unchecked={unchecked}
      on.change={replace_string(number, label, value)}
    />
    if not job.is_installed() {
      <button
        class="icon ghost screen-only"
        aria-label="Remove string {label}"
        data-tip="Remove"
        on.click={remove_string(number, label)}
      >
        <Icon name={icons.trash_2}/>
      </button>
    }
  </StringCard>
}

fn use_strings(number: JobNumber, suggested: Design) {
  state.redesign(number, (edit design) => design.strings = copy suggested.strings)
}

fn add_string(number: JobNumber, kit: Kit) {
  state.redesign(number, (edit design) => design.add_string(kit))
}

fn replace_string(number: JobNumber, label: Int, string: PanelString) {
  state.redesign(number, (edit design) => design.replace_string(label, string))
}

fn remove_string(number: JobNumber, label: Int) {
  state.redesign(number, (edit design) => design.remove_string(label))
}
