// The sums behind a job's figures, set out so that they can be checked with a calculator.
import ../rules/design { Design }
import ../rules/electrics
import ../rules/products { Coefficient, Kit }
import ../wording

pub view Working(design: Design, kit: Kit) {
  (panel, conditions) = (kit.panel, design.conditions)
  cold = without_zeros("{electrics.cold_volts(panel, conditions)}")
  hot = without_zeros("{electrics.hot_volts(panel, conditions)}")

  <section class="card stack working">
    <h2>"The working"</h2>
    <Sum title="One panel, coldest" answer="{cold} V">
      "{panel.voc} V × (1 + {percent(panel.voc_coefficient)} × {25 - conditions.coldest} °C below 25)"
    </Sum>
    <Sum title="Longest string" answer={wording.panels(electrics.longest_string(kit, conditions))}>
      "{electrics.volt_limit(kit, conditions)} V ÷ {cold} V, rounded down"
    </Sum>
    <Sum title="One panel, hottest" answer="{hot} V">
      "{panel.vmp} V × (1 − {percent(panel.vmp_coefficient)} × {conditions.hottest - 25} °C above 25)"
    </Sum>
    <Sum
      title="Shortest string"
      answer={wording.panels(electrics.shortest_string(kit, conditions))}
    >
      "{kit.inverter.min_volts} V ÷ {hot} V, rounded up"
    </Sum>
    <Sum
      title="String current"
      answer="{without_zeros("{electrics.string_amps(panel, conditions)}")} A"
    >
      "{panel.isc} A × {conditions.current_factor}"
    </Sum>
  </section>
}

view Sum(title: Str, answer: Str, children: view()) {
  <div>
    <div class="row"><span>{title}</span><b class="end">{answer}</b></div>
    <small class="muted">children()</small>
  </div>
}

fn percent(coefficient: Coefficient) -> Text { "{without_zeros("{-coefficient}")}%" }

fn without_zeros(decimal: Str) -> Text {
  var digits = decimal
  while digits.strip_suffix("0") is some(shorter) { digits = shorter }
  digits.strip_suffix(".") else digits
}

expect without_zeros("40.000") == "40" and without_zeros("42.0500") == "42.05"
