// The figures that are copied from a product's datasheet. Their ranges are far wider than any real
// product needs, and are there to catch a slip such as the wrong unit or a missing minus sign.

// The search for strings tries every way to share out the inputs, which limits how many there are.
pub const max_inputs = 6
pub const max_sockets = 8

pub type Hundredths = Decimal(2)
pub type Thousandths = Decimal(3)

pub type Name = Text where not it.is_blank(), "Fill this in."
pub type Watts = Int where 50 <= it <= 500_000, "Enter whole watts, from 50 to 500,000."
pub type Volts = Int where 1 <= it <= 1500, "Enter whole volts, from 1 to 1,500."
pub type PanelVolts = Hundredths where 1 <= it <= 300, "Enter from 1 to 300 volts."
pub type Amps = Hundredths where 0.1 <= it <= 500, "Enter from 0.1 to 500 amps."
pub type Millimetres = Int where 300 <= it <= 4000, "Enter from 300 to 4,000 millimetres."
pub type Sockets = Int where 1 <= it <= max_sockets, "Enter from 1 to 8 strings."

// The percentage by which a voltage changes for each degree of warming. A positive one would make
// a cold string look safer than it is.
pub type Coefficient = Thousandths
  where -1 <= it <= -0.05, "Enter a negative percentage from -1 to -0.05, such as -0.25."

pub data Panel {
  name: Name,
  watts: Watts,
  // The open-circuit voltage, the voltage at full power and the short-circuit current, at 25 °C.
  voc: PanelVolts,
  vmp: PanelVolts,
  isc: Amps,
  voc_coefficient: Coefficient,
  vmp_coefficient: Coefficient,
  max_volts: Volts,
  length: Millimetres,
  width: Millimetres,
  is_in_stock: Bool = true,
} where vmp < voc, "Vmp has to be lower than Voc. Are they the wrong way round?"

// One of an inverter's trackers (MPPTs). `max_amps` is the short-circuit current that it can take.
pub data Input { max_amps: Amps, sockets: Sockets = 1 }

pub type Inputs = List<Input> where 1 <= it.size <= max_inputs, "An inverter has 1 to 6 inputs."

pub data Inverter {
  name: Name,
  watts: Watts,
  // The lowest voltage that it can track, and the highest that it can survive.
  min_volts: Volts,
  max_volts: Volts,
  inputs: Inputs,
  is_in_stock: Bool = true,
} where min_volts < max_volts, "The lowest MPPT voltage has to be under the maximum voltage."

// The products that one job uses.
pub data Kit { panel: Panel, inverter: Inverter }
