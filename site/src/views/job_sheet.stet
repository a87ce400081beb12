// One job's screen: its roof, its strings and the working behind them.
import ../app { Layout }
import ../rules/design { Design }
import ../rules/electrics { Conditions }
import ../rules/job { Job, JobNumber }
import ../rules/products { Kit }
import ../state
import ../wording
import ./conditions_card { ConditionsCard }
import ./job_header { JobHeader }
import ./kit_card { KitCard }
import ./roof_section { RoofSection }
import ./steady { PressWatcher }
import ./string_controls
import ./strings_section { StringsSection }
import ./working { Working }

view JobScreen(id: Int) at "/jobs/{id}" in Layout {
  <title>"Job {id}"</title>
  if state.book.jobs.get(JobNumber(id)) is some(job) and state.book.kit_for(job) is some(kit) {
    <JobSheet number={JobNumber(id)} job={job} kit={kit}/>
  } else {
    <div class="empty"><h1>"There's no job {id}"</h1><a href="/">"Back to the jobs"</a></div>
  }
}

view JobSheet(number: JobNumber, job: Job, kit: Kit) {
  live unchecked = string_controls.unchecked_strings()

  <PressWatcher/>
  <JobHeader number={number} job={job} kit={kit}/>
  <Totals design={job.design} kit={kit} is_unchecked={not @unchecked.labels.is_empty()}/>
  <div class="job-columns">
    <div class="stack job-main">
      <RoofSection number={number} job={job} kit={kit}/>
      <StringsSection number={number} job={job} kit={kit} unchecked={@unchecked}/>
    </div>
    <div class="stack job-side">
      <KitCard number={number} job={job} kit={kit}/>
      <ConditionsCard
        title="Temperatures and limits"
        conditions={job.design.conditions}
        is_locked={job.is_installed()}
        on.change={set_conditions(number, value)}
      />
      <Working design={job.design} kit={kit}/>
    </div>
  </div>
}

fn set_conditions(number: JobNumber, conditions: Conditions) {
  state.redesign(number, (edit design) => design.conditions = conditions)
}

view Totals(design: Design, kit: Kit, is_unchecked: Bool) {
  live standing = wording.standing(design, kit)

  <dl class="stats totals">
    <div>
      <dt>"String check"</dt>
      if is_unchecked {
        <dd class="muted">"Unchecked"</dd>
      } else {
        <dd class={@standing.tone}>{@standing.label}</dd>
      }
    </div>
    <div>
      <dt>"Array of {wording.panels(design.panel_count())}"</dt>
      <dd>"{wording.array_kilowatts(design, kit)} kW"</dd>
    </div>
    <div><dt>"String length allowed"</dt><dd>{wording.lengths_allowed(design, kit)}</dd></div>
    <div><dt>"Array to inverter"</dt><dd>"{wording.array_percent(design, kit)}%"</dd></div>
  </dl>
  if wording.oversize_note(design, kit) is some(note) {
    <p class="alert warning oversize">{note}</p>
  }
}
