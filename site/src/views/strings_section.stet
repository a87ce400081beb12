// A job's strings, and the ways to add them.
import icons { Icon }
import ../rules/design { Design, Length, PanelString }
import ../rules/job { Job, JobNumber }
import ../rules/products { Kit }
import ../state
import ../wording
import ./string_card { StringCard }
import ./string_controls { StringControls }
import ./suggest_form { SuggestForm }

pub view StringsSection(number: JobNumber, job: Job, kit: Kit, edit unchecked: Set<Int>) {
  var is_suggesting = false

  <section class="stack">
    <header class="row">
      <h2>"Strings"</h2>
      if not job.is_installed() {
        <div class="row end screen-only">
          <button disabled={job.design.faces.is_empty()} on.click={@is_suggesting = true}>
            <Icon name={icons.wand_sparkles}/>"Suggest strings"
          </button>
          <button disabled={job.design.faces.is_empty()} on.click={add_string(number, kit)}>
            <Icon name={icons.plus}/>"Add string"
          </button>
        </div>
      }
    </header>
    if job.design.strings.is_empty() {
      <p class="empty">
        "A string is a chain of panels on one roof face, wired to an inverter input. This job has none yet."
      </p>
    }
    for label, string in job.design.strings key label {
      <JobString
        number={number}
        job={job}
        kit={kit}
        label={label}
        string={string}
        unchecked={edit @unchecked}
      />
    }
    if @is_suggesting {
      <SuggestForm
        design={job.design}
        kit={kit}
        on.accept={
          use_strings(number, value)
          @is_suggesting = false
        }
        on.close={@is_suggesting = false}
      />
    }
  </section>
}

view JobString(
  number: JobNumber,
  job: Job,
  kit: Kit,
  label: Int,
  string: PanelString,
  edit unchecked: Set<Int>,
) {
  var typed: Length? = string.panels
  live is_typing = @typed != string.panels and not job.is_installed()

  task follow_saved_length {
    restart on string.panels

    @typed = string.panels
  }

  // The card and the job's String check both go by `unchecked`, so they can't disagree.
  task mark_unchecked {
    restart on @is_typing

    if @is_typing { @unchecked.add(label) } else { @unchecked.swap_remove(label) }
  }

  <StringCard
    label={label}
    string={string}
    design={job.design}
    kit={kit}
    is_typing={@unchecked.has(label)}
  >
    <span class="wiring" class.print-only={not job.is_installed()}>
      {wording.describe_string(job.design, string)}
    </span>
    if not job.is_installed() {
      <div class="row screen-only string-controls">
        <StringControls
          label={label}
          string={string}
          design={job.design}
          kit={kit}
          typed={edit @typed}
          on.change={replace_string(number, label, value)}
        />
      </div>
      <button
        class="icon ghost screen-only"
        aria-label="Remove string {label}"
        data-tip="Remove"
        on.click={remove_string(number, label)}
      >
        <Icon name={icons.trash_2}/>
      </button>
    }
  </StringCard>
}

fn use_strings(number: JobNumber, suggested: Design) {
  state.redesign(number, (edit design) => design.strings = copy suggested.strings)
}

fn add_string(number: JobNumber, kit: Kit) {
  state.redesign(number, (edit design) => design.add_string(kit))
}

fn replace_string(number: JobNumber, label: Int, string: PanelString) {
  state.redesign(number, (edit design) => design.replace_string(label, string))
}

fn remove_string(number: JobNumber, label: Int) {
  state.redesign(number, (edit design) => design.remove_string(label))
}
