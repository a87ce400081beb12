// One string, with its figures and whatever is wrong with it.
import icons { Icon }
import ../rules/design { Design, PanelString }
import ../rules/electrics
import ../rules/products { Kit }
import ../wording

// An unchecked string's verdict and figures are hidden, since they aren't for the length in its
// field.
pub view StringCard(
  label: Int,
  string: PanelString,
  design: Design,
  kit: Kit,
  is_unchecked: Bool,
  children: view(),
) {
  live faults = design.faults(kit, string)
  live hot = wording.hot_figure(design.hot_volts(kit, string))
  live cold = wording.cold_figure(design.cold_volts(kit, string))
  live limit = electrics.volt_limit(kit, design.conditions)

  <article
    class="card stack string"
    class.failing={not @faults.is_empty()}
    class.unchecked={is_unchecked}
    aria-label="String {label}"
  >
    <header class="row">
      <h3 class="wire-{label.floor_mod(6)}">"String {label}"</h3>
      children()
      if is_unchecked {
        <span class="badge end">"Unchecked"</span>
      } else if @faults.is_empty() {
        <span class="badge success end">"Passes"</span>
      } else {
        <span class="badge danger end">"Fails"</span>
      }
    </header>
    <Gauge hot={F64(@hot)} cold={F64(@cold)} lowest={kit.inverter.min_volts} limit={@limit}/>
    <dl class="figures">
      <div class="hot" class.over={@faults.has(:under_voltage)}>
        <dt><Icon name={icons.sun}/>"Hottest"</dt>
        <dd><b>"{@hot} V"</b><small>"needs {kit.inverter.min_volts} V"</small></dd>
      </div>
      <div class="cold" class.over={@faults.has(:over_voltage)}>
        <dt><Icon name={icons.snowflake}/>"Coldest"</dt>
        <dd><b>"{@cold} V"</b><small>"limit {@limit} V"</small></dd>
      </div>
      <div class.over={@faults.has(:over_current)}>
        <dt><Icon name={icons.zap}/>"Current"</dt>
        <dd>
          <b>"{wording.amps_figure(electrics.string_amps(kit.panel, design.conditions))} A"</b>
          <small>{current_note(string, design, kit)}</small>
        </dd>
      </div>
    </dl>
    for fault in @faults {
      <p class="alert danger fault">{wording.explain_fault(fault, design, kit, string)}</p>
    }
  </article>
}

fn current_note(string: PanelString, design: Design, kit: Kit) -> Text {
  input = kit.inverter.inputs.get(string.input) else return "no input"
  if design.strings_on(string.input) == 1 { return "limit {input.max_amps} A" }
  "{wording.amps_figure(design.input_amps(kit, string.input))} A in parallel, limit {input.max_amps} A"
}

// The string's swing from hot to cold, over the window that it has to stay in. The figures below it
// say the same, so screen readers skip it.
view Gauge(hot: F64, cold: F64, lowest: Int, limit: Int) {
  live volts_in_percent = max(F64(max(limit, lowest)) * 1.25, cold) / 100.0

  <div class="gauge" aria-hidden="true">
    <div class="too-low" style.width="{(F64(lowest) / @volts_in_percent)}%">
      <span>"{lowest} V"</span>
    </div>
    <div class="too-high" style.left="{F64(limit) / @volts_in_percent}%">
      <span>"{limit} V"</span>
    </div>
    <div
      class="swing"
      style.left="{hot / @volts_in_percent}%"
      style.width="{(cold - hot) / @volts_in_percent}%"
    ></div>
  </div>
}
