// One job in a swap's results, with its roof as it would be.
import ../rules/design { Design }
import ../rules/products { Kit }
import ../rules/swap { Outcome, Swap }
import ../state
import ../wording
import ./roof_drawing { FaceDrawing }

pub view OutcomeCard(swap: Swap, outcome: Outcome, on.swap, on.swap_to_nearest) {
  (was, kit) = (outcome.job.design, outcome.after)
  nearest = outcome.verdict.nearest()
  now = if outcome.verdict is :restring(suggested) { suggested } else { nearest else was }
  is_workable = outcome.verdict is not :unworkable(_)
  customer = state.book.customers.get(outcome.job.details.customer)?.name else ""

  <article class="card stack outcome">
    <div class="two-lines">
      <a href="/jobs/{outcome.number}">{customer}</a>
      <small>"Job {outcome.number} · {outcome.job.details.address}"</small>
    </div>
    if nearest is not none { <b class="danger only-nearest">"Only the nearest wiring"</b> }
    <div class="roofs">
      for id, face in now.faces key id {
        <div style.flex-basis="{F64(face.width) * 1.3}rem">
          <FaceDrawing id={id} face={face} design={now} kit={kit}/>
        </div>
      }
    </div>
    if outcome.job.sale is some(sale) {
      <b class="sold">"Sold at {wording.kilowatts(sale.watts())} kW"</b>
      for breach in wording.explain_breaches(was, kit, sale, swap.margin) {
        <small class="muted breach">{breach}</small>
      }
    }
    if first_fault(was, kit, state.book.product_name(swap.to)) is some(fault) {
      <small class="muted why">{fault}</small>
    }
    if outcome.verdict is :unworkable(obstacle) {
      <p class="obstacle">{wording.explain_unworkable(obstacle, was, kit)}</p>
    }
    if is_workable or nearest is not none {
      <dl class="facts">
        for id, face in now.faces key id {
          <Change
            label={face.name}
            was={wording.face_wiring(was, id)}
            now={wording.face_wiring(now, id)}
          />
        }
        <Change label="Highest voltage" was={peak(was, outcome.before)} now={peak(now, kit)}/>
        <Change label="Panels" was="{was.panel_count()}" now="{now.panel_count()}"/>
        <Change
          label="Array"
          was="{wording.array_kilowatts(was, outcome.before)} kW"
          now="{wording.array_kilowatts(now, kit)} kW"
        />
      </dl>
      if wording.oversize_note(now, kit) is some(note) {
        <small class="warning oversize">{note}</small>
      }
    }
    if is_workable {
      <button class="small" aria-label="Swap job {outcome.number}" on.click={on.swap()}>
        "Swap this job"
      </button>
    } else if nearest is not none {
      <button
        class="small"
        aria-label="Swap to the nearest for job {outcome.number}"
        disabled={outcome.job.sale is not none}
        on.click={on.swap_to_nearest()}
      >
        "Swap to the nearest"
      </button>
      if outcome.job.sale is some(sale) {
        <small class="muted held">{wording.explain_sold_nearest(now, kit, sale)}</small>
      }
    }
  </article>
}

view Change(label: Str, was: Str, now: Str) {
  <dt>{label}</dt>
  <dd>
    if was == now { {now} } else { <span class="muted">"{was} → "</span><b>{now}</b> }
  </dd>
}

fn peak(design: Design, kit: Kit) -> Text {
  volts = design.strings.values().map(string => design.cold_volts(kit, string)).max() else 0
  "{wording.cold_figure(volts)} V"
}

fn first_fault(design: Design, kit: Kit, replacement: Str) -> Text? {
  for label, string in design.strings {
    fault = design.faults(kit, string).first() else continue
    reason = wording.explain_fault(fault, design, kit, string)
    return "String {label} fails with the {replacement}. {reason}"
  }

  none
}
