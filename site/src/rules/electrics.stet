// A string's voltages and current, and the lengths that they allow. The arithmetic is exact, so
// nothing is rounded before it's compared with a limit.
import ./products { Hundredths, Input, Kit, Panel, PanelVolts, Coefficient, Volts }

pub type Tenths = Decimal(1)
pub type ExactVolts = Decimal(8)
pub type ExactAmps = Decimal(4)

pub type Celsius = Tenths where -40 <= it <= 120
pub type Coldest = Tenths where -40 <= it <= 25, "Enter from -40 to 25 °C."
pub type Hottest = Tenths where 25 <= it <= 120, "Enter from 25 to 120 °C."
pub type SafetyFactor = Hundredths where 1 <= it <= 2, "Enter a factor from 1 to 2."

// The temperatures and limits that the installer enters for a job. Both temperatures are the
// cells'.
pub data Conditions {
  coldest: Coldest,
  hottest: Hottest,
  max_volts: Volts,
  current_factor: SafetyFactor,
}

// rated × (1 + coefficient ÷ 100 × (cells − 25)), in hundred-millionths of a volt. The claims use
// this in place of the code below, so that a slip in that can't make them true.
spec fn formula(rated: PanelVolts, coefficient: Coefficient, cells: Celsius) -> Int {
  rated.units * (1_000_000 + coefficient.units * (cells.units - 250))
}

pub spec fn cold_formula(panels: Int, panel: Panel, coldest: Coldest) -> Int {
  panels * formula(panel.voc, panel.voc_coefficient, coldest)
}

pub spec fn hot_formula(panels: Int, panel: Panel, hottest: Hottest) -> Int {
  panels * formula(panel.vmp, panel.vmp_coefficient, hottest)
}

// strings × Isc × the safety factor, in ten-thousandths of an amp.
pub spec fn amps_formula(strings: Int, panel: Panel, factor: SafetyFactor) -> Int {
  strings * (panel.isc.units * factor.units)
}

pub spec fn exceeds_when_cold(panels: Int, panel: Panel, coldest: Coldest, limit: Int) -> Bool {
  cold_formula(panels, panel, coldest) > limit * 100_000_000
}

pub spec fn exceeds_any_limit(panels: Int, kit: Kit, conditions: Conditions) -> Bool {
  exceeds_when_cold(panels, kit.panel, conditions.coldest, conditions.max_volts)
    or exceeds_when_cold(panels, kit.panel, conditions.coldest, kit.inverter.max_volts)
    or exceeds_when_cold(panels, kit.panel, conditions.coldest, kit.panel.max_volts)
}

// On the hottest day, the string is under the lowest voltage that the inverter can track.
pub spec fn sags_when_hot(panels: Int, kit: Kit, conditions: Conditions) -> Bool {
  hot_formula(panels, kit.panel, conditions.hottest) < kit.inverter.min_volts * 100_000_000
}

const datasheet_temperature: Tenths = 25

fn at_temperature(rated: PanelVolts, coefficient: Coefficient, cells: Celsius) -> ExactVolts {
  claim result > 0

  // Thousandths of a percent times tenths of a degree are millionths.
  change = coefficient.units * (cells.units - datasheet_temperature.units)
  ExactVolts.units(rated.units * (1_000_000 + change))
}

// One panel's open-circuit voltage on the coldest morning, which is the highest that it reaches.
pub fn cold_volts(panel: Panel, conditions: Conditions) -> ExactVolts {
  claim result.units == cold_formula(1, panel, conditions.coldest)

  // No entry can make a panel look safer than its datasheet says.
  claim result.units >= panel.voc.units * 1_000_000

  at_temperature(panel.voc, panel.voc_coefficient, conditions.coldest)
}

// One panel's working voltage on the hottest afternoon, which is the lowest that it works at.
pub fn hot_volts(panel: Panel, conditions: Conditions) -> ExactVolts {
  claim result.units == hot_formula(1, panel, conditions.hottest)
  claim 0 < result.units <= panel.vmp.units * 1_000_000

  at_temperature(panel.vmp, panel.vmp_coefficient, conditions.hottest)
}

// Panels in a chain all carry the same current, so a string's doesn't depend on its length.
pub fn string_amps(panel: Panel, conditions: Conditions) -> ExactAmps {
  claim result.units == amps_formula(1, panel, conditions.current_factor)

  ExactAmps.units(panel.isc.units * conditions.current_factor.units)
}

pub fn volt_limit(kit: Kit, conditions: Conditions) -> Volts {
  min(conditions.max_volts, min(kit.inverter.max_volts, kit.panel.max_volts))
}

// The maximum panel count. It rounds down: this many are within every limit, and one more isn't.
pub fn longest_string(kit: Kit, conditions: Conditions) -> Int {
  claim not exceeds_any_limit(result, kit, conditions)
  claim exceeds_any_limit(result + 1, kit, conditions)
  claim every panels: Int {
    exceeds_any_limit(panels, kit, conditions) == (panels > result)
  }

  ExactVolts(volt_limit(kit, conditions)).units / cold_volts(kit.panel, conditions).units
}

// The minimum panel count, which rounds up.
pub fn shortest_string(kit: Kit, conditions: Conditions) -> Int {
  claim not sags_when_hot(result, kit, conditions)
  claim sags_when_hot(result - 1, kit, conditions)
  claim every panels: Int { sags_when_hot(panels, kit, conditions) == (panels < result) }

  ExactVolts(kit.inverter.min_volts).units.ceil_div(hot_volts(kit.panel, conditions).units)
}

// How many strings in parallel an input has the current rating for.
pub fn strings_within_amps(input: Input, panel: Panel, conditions: Conditions) -> Int {
  spec each_string = panel.isc.units * conditions.current_factor.units
  claim result * each_string <= input.max_amps.units * 100 < (result + 1) * each_string
  claim every strings: Int {
    (amps_formula(strings, panel, conditions.current_factor) > input.max_amps.units * 100)
      == (strings > result)
  }

  input.max_amps.units * 100 / string_amps(panel, conditions).units
}
