// A job's panel and inverter, with the figures that it's checked against.
import ../rules/job { Job, JobNumber, ProductId }
import ../rules/products { Kit }
import ../state
import ../wording
import ./product_options { InverterOptions, PanelOptions }

pub view KitCard(number: JobNumber, job: Job, kit: Kit) {
  (panel, inverter) = (kit.panel, kit.inverter)

  <section class="card stack kit">
    <h2>"Products"</h2>
    if not job.is_installed() {
      <select
        class="screen-only"
        aria-label="Panel"
        value={job.panel}
        on.change={choose(number, value, job.inverter)}
      >
        <PanelOptions/>
      </select>
    }
    <b class.print-only={not job.is_installed()}>{panel.name}</b>
    <dl class="facts">
      <dt>"Power"</dt><dd>"{panel.watts} W"</dd>
      <dt>"Voc, Vmp"</dt><dd>"{panel.voc} V, {panel.vmp} V"</dd>
      <dt>"Isc"</dt><dd>"{panel.isc} A"</dd>
      <dt>"Max. system voltage"</dt><dd>"{panel.max_volts} V"</dd>
      <dt>"Size"</dt><dd>"{panel.length} × {panel.width} mm"</dd>
    </dl>
    if not job.is_installed() {
      <select
        class="screen-only"
        aria-label="Inverter"
        value={job.inverter}
        on.change={choose(number, job.panel, value)}
      >
        <InverterOptions/>
      </select>
    }
    <b class.print-only={not job.is_installed()}>{inverter.name}</b>
    <dl class="facts">
      <dt>"Rated power"</dt><dd>"{inverter.watts} W"</dd>
      <dt>"Voltage"</dt><dd>"{inverter.min_volts} to {inverter.max_volts} V"</dd>
      for i, input in inverter.inputs key i {
        <dt>{wording.input_name(i)}</dt>
        <dd>"{input.max_amps} A, {input.sockets.with_noun("string", "strings")}"</dd>
      }
    </dl>
  </section>
}

fn choose(number: JobNumber, panel: ProductId, inverter: ProductId) {
  state.change((edit book) => {
    if book.jobs.get(number) is some(job) { book.requote(number, panel, inverter, copy job.design) }
  })
}
