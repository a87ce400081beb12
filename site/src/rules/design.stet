// A job's roof faces and strings, and the check that each string has to pass.
import ./electrics { Conditions, ExactAmps, ExactVolts }
import ./numbering { lowest_free }
import ./products { Kit }
import ./roof { Face }

pub const max_length = 99

pub type FaceId = distinct Int
pub type Length = Int where 1 <= it <= max_length, "Enter from 1 to 99 panels."
pub type InputIndex = Int where 0 <= it < products.max_inputs

// A chain of panels that's wired to one input. It has a single face, so it can't span two.
pub data PanelString { face: FaceId, input: InputIndex, panels: Length }

pub data Design {
  conditions: Conditions,
  faces: Map<FaceId, Face> = Map(),
  // Each string is under the number on its label.
  strings: Map<Int, PanelString> = Map(),
}

pub type Fault =
  | over_voltage
  | under_voltage
  | over_current
  | no_such_input
  | too_few_sockets
  | mismatched_parallel
  | no_room

pub fn Design.panel_count(self) -> Int { @strings.values().sum(string => string.panels) }

pub fn Design.panels_on(self, face: FaceId) -> Int {
  @strings.values().sum(string => if string.face == face { string.panels } else { 0 })
}

pub fn Design.strings_on(self, input: InputIndex) -> Int {
  @strings.count((_, string) => string.input == input)
}

pub fn Design.cold_volts(self, kit: Kit, string: PanelString) -> ExactVolts {
  claim result.units == electrics.cold_formula(string.panels, kit.panel, @conditions.coldest)

  electrics.cold_volts(kit.panel, @conditions) * string.panels
}

pub fn Design.hot_volts(self, kit: Kit, string: PanelString) -> ExactVolts {
  claim result.units == electrics.hot_formula(string.panels, kit.panel, @conditions.hottest)

  electrics.hot_volts(kit.panel, @conditions) * string.panels
}

// Strings in parallel add their currents.
pub fn Design.input_amps(self, kit: Kit, input: InputIndex) -> ExactAmps {
  claim result.units
    == electrics.amps_formula(@wired_to(input), kit.panel, @conditions.current_factor)

  electrics.string_amps(kit.panel, @conditions) * @strings_on(input)
}

fn Design.has_room(self, kit: Kit, id: FaceId) -> Bool {
  @faces.get(id) is some(face) and @panels_on(id) <= face.room(kit.panel)
}

// One tracker holds its strings at one voltage, so they need the same length and the same sun.
fn Design.matches_parallel(self, string: PanelString) -> Bool {
  @strings.all((_, other) => other.input != string.input or other == string)
}

// Everything that's wrong with a string. It passes if there's nothing.
pub fn Design.faults(self, kit: Kit, string: PanelString) -> List<Fault> {
  claim result.has(:over_voltage) == electrics.exceeds_any_limit(string.panels, kit, @conditions)
  claim result.has(:under_voltage) == electrics.sags_when_hot(string.panels, kit, @conditions)
  claim result.has(:no_such_input) == (string.input >= kit.inverter.inputs.size)
  claim result.has(:over_current) == @overloads(kit, string.input)
  claim result.has(:too_few_sockets) == @lacks_sockets(kit, string.input)
  claim result.has(:mismatched_parallel) == not @is_like_its_parallels(string)
  claim result.has(:no_room) == not @fits_on(kit, string.face)

  var faults = List<Fault>()
  limit = ExactVolts(electrics.volt_limit(kit, @conditions))
  if @cold_volts(kit, string) > limit { faults.push(:over_voltage) }
  if @hot_volts(kit, string) < ExactVolts(kit.inverter.min_volts) { faults.push(:under_voltage) }

  if kit.inverter.inputs.get(string.input) is some(input) {
    max_amps = ExactAmps.units(input.max_amps.units * 100)
    if @input_amps(kit, string.input) > max_amps { faults.push(:over_current) }
    if @strings_on(string.input) > input.sockets { faults.push(:too_few_sockets) }
  } else {
    faults.push(:no_such_input)
  }

  if not @matches_parallel(string) { faults.push(:mismatched_parallel) }
  if not @has_room(kit, string.face) { faults.push(:no_room) }
  faults
}

pub fn Design.passes(self, kit: Kit, string: PanelString) -> Bool {
  claim result == @is_safe(kit, string)

  // Whatever temperature was entered, the datasheet's own voltages can't add up past the
  // inverter's.
  claim if result {
    string.panels * kit.panel.voc.units <= kit.inverter.max_volts * 100
  }

  @faults(kit, string).is_empty()
}

// A design with no strings hasn't passed anything.
pub fn Design.all_pass(self, kit: Kit) -> Bool {
  claim result == (@strings.size > 0 and every _, string in @strings { @is_safe(kit, string) })

  not @strings.is_empty() and @strings.all((_, string) => @passes(kit, string))
}

// Every rule that a string has to meet. These are stated apart from the check, so that a slip in
// that can't make its claims true.
pub spec fn Design.is_safe(self, kit: Kit, string: PanelString) -> Bool {
  not electrics.exceeds_any_limit(string.panels, kit, @conditions)
    and not electrics.sags_when_hot(string.panels, kit, @conditions)
    and string.input < kit.inverter.inputs.size
    and not @overloads(kit, string.input)
    and not @lacks_sockets(kit, string.input)
    and @is_like_its_parallels(string)
    and @fits_on(kit, string.face)
}

pub spec fn Design.wired_to(self, input: InputIndex) -> Int {
  @strings.values().count(string => string.input == input)
}

pub spec fn Design.laid_on(self, face: FaceId) -> Int {
  @strings.values().filter(string => string.face == face).sum(string => string.panels)
}

// No face that looks south, south-east or south-west has more panels than it was quoted with.
pub spec fn Design.spares_the_south(self, quoted: Design) -> Bool {
  every id, face in quoted.faces {
    if face.direction is :south_east | :south | :south_west { @laid_on(id) <= quoted.laid_on(id) }
  }
}

pub spec fn Design.overloads(self, kit: Kit, index: InputIndex) -> Bool {
  amps = electrics.amps_formula(@wired_to(index), kit.panel, @conditions.current_factor)
  kit.inverter.inputs.get(index) is some(input) and amps > input.max_amps.units * 100
}

spec fn Design.lacks_sockets(self, kit: Kit, index: InputIndex) -> Bool {
  kit.inverter.inputs.get(index) is some(input) and @wired_to(index) > input.sockets
}

spec fn Design.is_like_its_parallels(self, string: PanelString) -> Bool {
  every _, other in @strings {
    if other.input == string.input { other.panels == string.panels and other.face == string.face }
  }
}

spec fn Design.fits_on(self, kit: Kit, id: FaceId) -> Bool {
  @faces.get(id) is some(face) and @laid_on(id) <= face.room(kit.panel)
}

// Adds a string on the face with the most room left and the input with the fewest strings. It's as
// long as the voltage and the room allow, though it may still need changing before it passes.
pub fn Design.add_string(edit self, kit: Kit) {
  spare_room = @faces.map((id, face) => (id, face.room(kit.panel) - @panels_on(id)))
  (face, room) = spare_room.min_by(((_, spare)) => -spare) else return

  var input = 0
  for other in 0..kit.inverter.inputs.size {
    if @strings_on(other) < @strings_on(input) { input = other }
  }

  panels = min(room, electrics.longest_string(kit, @conditions)).clamp(1, max_length)
  highest = @strings.keys().max() else 0
  label = highest.checked_add(1) else lowest_free(other => @strings.has(other))
  @strings[label] = PanelString { face, input, panels }
}

pub fn Design.replace_string(edit self, label: Int, string: PanelString) {
  if @strings.has(label) { @strings[label] = string }
}

pub fn Design.remove_string(edit self, label: Int) { @strings.retain((other, _) => other != label) }

// A form may still be open for a face that has gone, so no face may get an id that another once
// had. A counter would be wound back by Undo or a backup, so the id is drawn at random.
pub fn new_face_id() -> FaceId { FaceId(Random.below(1 << 50)) }

pub fn Design.replace_face(edit self, id: FaceId, face: Face) {
  if @faces.has(id) { @faces[id] = face }
}

// A face's strings go with it.
pub fn Design.remove_face(edit self, id: FaceId) {
  @faces.retain((other, _) => other != id)
  @strings.retain((_, string) => string.face != id)
}
