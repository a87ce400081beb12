// Examples that were worked out by hand. slow_model.tests tries the search on generated roofs.
import ./fixtures { design_of, kit_with_inputs }
import ./products { Input, Panel }

fn strings_for(design: Design, wanted: Int, kit: Kit = fixtures.kit) -> List<(Int, Int, Int)> {
  suggested = suggest(design, kit, :panels(wanted), :new_layout) else return []
  suggested.strings.values()
    .map(string => (Int(string.face), Int(string.input), Int(string.panels)))
}

test "a string that's too long is split evenly" {
  expect strings_for(design_of([20], [(1, 0, 15)]), 15) == [(1, 0, 8), (1, 1, 7)]
}

test "strings go in parallel when the other input is needed elsewhere" {
  design = design_of([20, 20], [(1, 1, 14), (2, 0, 5)])
  expect strings_for(design, 19) == [(1, 0, 7), (1, 0, 7), (2, 1, 5)]
}

test "a panel moves to another face before one is given up" {
  strings = [(1, 0, 15), (2, 1, 5)]
  expect strings_for(design_of([15, 6], strings), 20) == [(1, 0, 7), (1, 0, 7), (2, 1, 6)]
  expect strings_for(design_of([15, 5], strings), 20) == [(1, 0, 7), (1, 0, 7), (2, 1, 5)]
}

test "two small faces are never joined to make one string" {
  expect strings_for(design_of([3, 3], []), 6) == []
  expect strings_for(design_of([8, 3], []), 11) == [(1, 0, 8)]
}

test "a face keeps its input" {
  expect strings_for(design_of([9, 9], [(2, 0, 5), (1, 1, 8)]), 13) == [(2, 0, 5), (1, 1, 8)]
}

test "the sunnier face fills first" {
  var design = design_of([10, 10], [])
  design.faces[FaceId(1)].direction = :south
  expect strings_for(design, 15).map(((face, _, panels)) => (face, panels)).sorted()
    == [(1, 5), (2, 10)]
}

test "a commercial roof with six inputs is planned" {
  var kit = copy fixtures.kit
  kit.inverter.max_volts = 1000
  kit.inverter.inputs = List.filled(6, Input { max_amps: 40, sockets: 2 })
  expect strings_for(design_of([60, 60, 50, 45], []), 200, kit).sum(string => string.2) == 200
}

test "an input with three sockets takes three strings" {
  kit = kit_with_inputs([Input { max_amps: 40, sockets: 3 }])
  expect strings_for(design_of([30], []), 30, kit) == [(1, 0, 10), (1, 0, 10), (1, 0, 10)]
}

test "every socket of every input can be filled" {
  (inputs, sockets) = (each(1..=6), each(1..=8))
  kit = kit_with_inputs(List.filled(inputs, Input { max_amps: 100, sockets }), min_volts: 300)
  var design = design_of(List.filled(inputs, 90), [])
  design.conditions.max_volts = 500

  // Between 300 V hot and 500 V cold, a string has just 11 panels.
  expect strings_for(design, 999, kit).map(string => string.2) == List.filled(inputs * sockets, 11)
}

test "the shortest string is suggested, however few panels are wanted" {
  (min_volts, shortest) = each((200, 8), (360, 13))
  kit = kit_with_inputs([Input { max_amps: 20 }], min_volts: min_volts)
  expect strings_for(design_of([20], []), each(1, 3), kit) == [(1, 0, shortest)]
}

test "eight strings in parallel all gain a panel, if that's nearer" {
  kit = kit_with_inputs([Input { max_amps: 100, sockets: 8 }], min_volts: 20)
  var design = design_of([60], [])
  design.faces[FaceId(1)].slope = 3.6
  expect strings_for(design, 101, kit) == List.filled(8, (1, 0, 13))
}

test "the fewer of two counts that are as near is suggested" {
  kit = kit_with_inputs([Input { max_amps: 25, sockets: 2 }])
  expect strings_for(design_of([20], []), 15, kit) == [(1, 0, 7), (1, 0, 7)]
}

test "a string has up to 99 panels, though its voltage would allow more" {
  var kit = kit_with_inputs([Input { max_amps: 20 }])
  kit.panel = Panel { ..fixtures.panel, voc: 4, vmp: 3.3, width: 300 }
  expect strings_for(design_of([90], []), 120, kit) == [(1, 0, 99)]
}
