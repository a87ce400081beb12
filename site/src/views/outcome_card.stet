// One job in a swap's results, with its roof as it would be.
import ../rules/design { Design }
import ../rules/products { Kit }
import ../rules/swap { Outcome, Swap }
import ../state
import ../wording
import ./roof_drawing { FaceDrawing }

pub view OutcomeCard(swap: Swap, outcome: Outcome, on.swap, on.swap_to_nearest) {
  customer = state.book.customers.get(outcome.job.details.customer)?.name else ""

  <article class="card stack outcome">
    <div class="two-lines">
      <a href="/jobs/{outcome.number}">{customer}</a>
      <small>"Job {outcome.number} · {outcome.job.details.address}"</small>
    </div>
    if outcome.offered() is some(offered) {
      <Roofs design={offered} kit={outcome.after}/>
      <Reasons swap={swap} outcome={outcome}/>
      <Changes outcome={outcome} now={offered}/>
      <button class="small" aria-label="Swap job {outcome.number}" on.click={on.swap()}>
        "Swap this job"
      </button>
    } else if outcome.verdict.nearest() is some(nearest) {
      <b class="danger only-nearest">"Only the nearest wiring"</b>
      <Roofs design={nearest} kit={outcome.after}/>
      <Reasons swap={swap} outcome={outcome}/>
      <Changes outcome={outcome} now={nearest}/>
      <NearestButton outcome={outcome} nearest={nearest} on.press={on.swap_to_nearest()}/>
    } else {
      <Roofs design={outcome.job.design} kit={outcome.after}/>
      <Reasons swap={swap} outcome={outcome}/>
    }
  </article>
}

view Roofs(design: Design, kit: Kit) {
  <div class="roofs">
    for id, face in design.faces key id {
      <div style.flex-basis="{F64(face.width) * 1.3}rem">
        <FaceDrawing id={id} face={face} design={design} kit={kit}/>
      </div>
    }
  </div>
}

// Any size that was sold, what's wrong with the present strings, and why no others will do.
view Reasons(swap: Swap, outcome: Outcome) {
  (was, kit) = (outcome.job.design, outcome.after)

  if outcome.job.sale is some(sale) {
    <b class="sold">"Sold at {wording.kilowatts(sale.watts())} kW"</b>
    for breach in wording.explain_breaches(was, kit, sale, swap.margin) {
      <small class="muted breach">{breach}</small>
    }
  }
  if first_fault(was, kit, state.book.product_name(swap.to)) is some(fault) {
    <small class="muted why">{fault}</small>
  }
  if outcome.verdict is :unworkable(obstacle) {
    <p class="obstacle">{wording.explain_unworkable(obstacle, was, kit)}</p>
  }
}

// The job's wiring and figures as they are, beside those that `now` would give it.
view Changes(outcome: Outcome, now: Design) {
  (was, kit) = (outcome.job.design, outcome.after)

  <dl class="facts">
    for id, face in now.faces key id {
      <Change
        label={face.name}
        was={wording.face_wiring(was, id)}
        now={wording.face_wiring(now, id)}
      />
    }
    <Change label="Highest voltage" was={peak(was, outcome.before)} now={peak(now, kit)}/>
    <Change label="Panels" was="{was.panel_count()}" now="{now.panel_count()}"/>
    <Change
      label="Array"
      was="{wording.array_kilowatts(was, outcome.before)} kW"
      now="{wording.array_kilowatts(now, kit)} kW"
    />
  </dl>
  if wording.oversize_note(now, kit) is some(note) {
    <small class="warning oversize">{note}</small>
  }
}

// A sold job's nearest is outside its margin, so its button is disabled.
view NearestButton(outcome: Outcome, nearest: Design, on.press) {
  <button
    class="small"
    aria-label="Swap to the nearest for job {outcome.number}"
    disabled={outcome.job.sale is not none}
    on.click={on.press()}
  >
    "Swap to the nearest"
  </button>
  if outcome.job.sale is some(sale) {
    <small class="muted held">{wording.explain_sold_nearest(nearest, outcome.after, sale)}</small>
  }
}

view Change(label: Str, was: Str, now: Str) {
  <dt>{label}</dt>
  <dd>
    if was == now { {now} } else { <span class="muted">"{was} → "</span><b>{now}</b> }
  </dd>
}

fn peak(design: Design, kit: Kit) -> Text {
  volts = design.strings.values().map(string => design.cold_volts(kit, string)).max() else 0
  "{wording.cold_figure(volts)} V"
}

fn first_fault(design: Design, kit: Kit, replacement: Str) -> Text? {
  for label, string in design.strings {
    fault = design.faults(kit, string).first() else continue
    reason = wording.explain_fault(fault, design, kit, string)
    return "String {label} fails with the {replacement}. {reason}"
  }

  none
}
