// How figures and findings are put into words.
import ./rules/array_size
import ./rules/design { Design, FaceId, Fault, PanelString, max_length }
import ./rules/electrics { ExactAmps, ExactVolts, Tenths }
import ./rules/products { Hundredths, Kit }
import ./rules/sale { Margin, Sale, max_margin }
import ./rules/verdict { Obstacle }

pub fn kilowatts(watts: Int) -> Hundredths { Hundredths.units((watts + 5) / 10) }

pub fn array_kilowatts(design: Design, kit: Kit) -> Hundredths {
  kilowatts(array_size.of(design, kit))
}

pub fn describe_sale(sale: Sale) -> Text {
  panel = "{sale.panels} × {sale.panel.name} ({sale.panel.watts} W)"
  inverter = "{sale.inverter.name} ({sale.inverter.watts} W)"
  "Sold as {panel} with the {inverter}, {kilowatts(sale.watts())} kW."
}

pub fn compare_with_sale(design: Design, kit: Kit, sale: Sale) -> Text {
  excess = array_size.of(design, kit) - sale.watts()
  if excess == 0 { return "The array is the size that was sold." }

  gap = kilowatts(excess.abs())
  amount = if gap == 0 { "less than 0.01" } else { "{gap}" }
  "The array is now {amount} kW {if excess > 0 { "over" } else { "under" }}."
}

pub table Standing | label: Str   | tone: Literal {
  failing          | "Fails"      | "danger"
  unstrung         | "No strings" | "warning"
  passing          | "Passes"     | "success"
}

pub fn standing(design: Design, kit: Kit) -> Standing {
  claim (result == :passing) == design.all_pass(kit)

  if design.strings.is_empty() { return :unstrung }
  if design.all_pass(kit) { :passing } else { :failing }
}

// Each figure is rounded toward its limit, so one that fails never looks as if it passes.
pub fn cold_figure(volts: ExactVolts) -> Tenths {
  claim 0 <= result.units * 10_000_000 - volts.units < 10_000_000

  Tenths.units(volts.units.ceil_div(10_000_000))
}

pub fn hot_figure(volts: ExactVolts) -> Tenths {
  claim 0 <= volts.units - result.units * 10_000_000 < 10_000_000

  Tenths.units(volts.units.floor_div(10_000_000))
}

pub fn amps_figure(amps: ExactAmps) -> Hundredths {
  claim 0 <= result.units * 100 - amps.units < 100

  Hundredths.units(amps.units.ceil_div(100))
}

// Someone who sets a printed figure beside its printed limit comes to the check's own answer.
pub proof fn figures_agree_with_the_check(design: Design, kit: Kit, string: PanelString) {
  faults = design.faults(kit, string)
  cold = cold_figure(design.cold_volts(kit, string))
  hot = hot_figure(design.hot_volts(kit, string))
  amps = amps_figure(design.input_amps(kit, string.input))
  claim faults.has(:over_voltage) == (cold > Tenths(electrics.volt_limit(kit, design.conditions)))
  claim faults.has(:under_voltage) == (hot < Tenths(kit.inverter.min_volts))
  claim if kit.inverter.inputs.get(string.input) is some(input) {
    faults.has(:over_current) == (amps > input.max_amps)
  }
}

pub fn panels(count: Int) -> Text { count.with_noun("panel", "panels") }

const input_letters: List<Text> = ["A", "B", "C", "D", "E", "F"]

pub fn input_name(index: Int) -> Text { "Input {input_letters[index]}" }

pub fn describe_string(design: Design, string: PanelString) -> Text {
  face = design.faces.get(string.face)?.name else "No face"
  "{panels(string.panels)} · {face} · {input_name(string.input)}"
}

// Names the lowest of the three limits on a string's voltage.
pub fn limit_name(design: Design, kit: Kit) -> Text {
  limit = electrics.volt_limit(kit, design.conditions)
  if limit == kit.inverter.max_volts { return "the inverter's {limit} V limit" }
  if limit == kit.panel.max_volts { return "the panel's {limit} V limit" }
  "the site's {limit} V limit"
}

pub fn lengths_allowed(design: Design, kit: Kit) -> Text {
  shortest = electrics.shortest_string(kit, design.conditions)
  longest = electrics.longest_string(kit, design.conditions)
  if shortest > longest {
    "None"
  } else if shortest == longest {
    "{longest}"
  } else {
    "{shortest} to {longest}"
  }
}

pub fn explain_fault(fault: Fault, design: Design, kit: Kit, string: PanelString) -> Text {
  input = input_name(string.input)
  match fault {
    :over_voltage => {
      longest = electrics.longest_string(kit, design.conditions)
      "On the coldest morning it's over {limit_name(design, kit)}, which allows {panels(longest)}."
    }
    :under_voltage => {
      shortest = electrics.shortest_string(kit, design.conditions)
      "On the hottest afternoon it's too low for the inverter, which needs {panels(shortest)}."
    }
    :over_current => "{input} isn't rated for this much current."
    :no_such_input => "{input} isn't on the {kit.inverter.name}."
    :too_few_sockets => "{input} can't take {design.strings_on(string.input)} strings."
    :mismatched_parallel =>
      "Strings that share an input need the same length and the same roof face."
    :no_room => {
      face = design.faces.get(string.face) else return "Its roof face is missing."
      "{face.name} has room for {panels(face.room(kit.panel))}, not {design.panels_on(string.face)}."
    }
  }
}

pub fn explain_obstacle(obstacle: Obstacle, design: Design, kit: Kit) -> Text {
  match obstacle {
    :no_length(shortest, longest) => "A string needs {panels(shortest)} in the heat, but {limit_name(design, kit)} allows {longest} in the cold."
    :too_long(shortest) => "A string needs {panels(shortest)} in the heat, but this book takes strings of up to {max_length}."
    :too_much_current => {
      amps = amps_figure(electrics.string_amps(kit.panel, design.conditions))
      "One string carries {amps} A, which is more than any input on the {kit.inverter.name} can take."
    }
    :no_room(shortest) => "No roof face has room for the shortest string, of {panels(shortest)}."
    :too_far(nearest) => "No wiring of {panels(design.panel_count())} fits this roof and inverter. The nearest has {nearest.panel_count()}."
    :outside_margin(nearest, margin, ceiling) => {
      size = array_kilowatts(nearest, kit)
      "No wiring within {margin}% of the sold size fits this roof and inverter, whose array may be up to {ceiling} W. The nearest is {size} kW."
    }
    :over_ceiling(fewest, ceiling) => "The smallest wiring that passes has {panels(fewest)}, or {array_size.of_panels(fewest, kit)} W, but the array on the {kit.inverter.name} may only be up to {ceiling} W."
  }
}

// A swap's roof may seem to have room to spare, so this also names the faces that it can't add to.
pub fn explain_unworkable(obstacle: Obstacle, design: Design, kit: Kit) -> Text {
  reason = explain_obstacle(obstacle, design, kit)
  southerly = design.faces.values()
    .filter(face => face.direction.is_southerly())
    .map(face => "the {face.direction.label.lower_ascii()} face ({face.name})")

  if obstacle is :no_room(_) | :too_far(_) | :outside_margin(_, _, _) and not southerly.is_empty() {
    "{reason} A swap adds no panels to {southerly.join(" or ")}."
  } else {
    reason
  }
}

// Says why a sold job can't be swapped to its nearest, and how it could get that size.
pub fn explain_sold_nearest(nearest: Design, kit: Kit, sale: Sale) -> Text {
  way = if sale.is_near(array_size.of(nearest, kit), max_margin) {
    "widen the margin"
  } else {
    "change the job on its sheet and mark it as sold again"
  }

  "A swap can't take a sold job outside its margin. If the customer agrees to this size, {way}."
}

// The limits that a sold job's present strings would break with the new kit, if they'd pass.
pub fn explain_breaches(design: Design, kit: Kit, sale: Sale, margin: Margin) -> List<Text> {
  if not design.all_pass(kit) { return [] }

  sale.breaches(design, kit, margin).map(breach => match breach {
    :outside_margin => "Its present strings would give {array_kilowatts(design, kit)} kW, which is outside the {margin}% margin."
    :over_four_thirds => explain_excess(design, kit, "four thirds")
    :over_sold_ratio => explain_excess(design, kit, "the ratio that it was sold at")
  })
}

fn explain_excess(design: Design, kit: Kit, limit: Str) -> Text {
  "Its present strings would be {array_percent(design, kit)}% of the inverter's rating, which is over {limit}."
}

// The lengths and inputs of one face's strings, as in "7 (A) + 6 (B)".
pub fn face_wiring(design: Design, face: FaceId) -> Text {
  strings = design.strings.values().filter(string => string.face == face)
  if strings.is_empty() { return "none" }
  strings.map(string => "{string.panels} ({input_letters[string.input]})").join(" + ")
}

pub fn array_percent(design: Design, kit: Kit) -> Int {
  // It's out by less than one, and is over 133 just when the array is over four thirds.
  spec watts = design.panel_count() * kit.panel.watts
  claim (result - 1) * kit.inverter.watts < watts * 100 < (result + 1) * kit.inverter.watts
  claim (result > 133) == (watts * 3 > kit.inverter.watts * 4)

  size = array_size.of(design, kit)
  percent = (size * 100).ceil_div(kit.inverter.watts)
  if array_size.is_oversize(size, kit.inverter.watts) { percent } else { min(percent, 133) }
}

pub fn oversize_note(design: Design, kit: Kit) -> Text? {
  if not array_size.is_oversize(array_size.of(design, kit), kit.inverter.watts) { return none }
  "The array is {array_percent(design, kit)}% of the inverter's rating, over the usual 133%."
}
