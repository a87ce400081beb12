import ./fixtures { design_of }

fn faults_of(design: Design, kit: Kit = fixtures.kit) -> List<List<Fault>> {
  design.strings.values().map(string => design.faults(kit, string))
}

test "strings of 4 to 13 panels pass, and no others" {
  panels = each(1..20)
  expect design_of([20], [(1, 0, panels)]).all_pass(fixtures.kit) == (4 <= panels <= 13)
}

test "each string answers for its own voltage" {
  expect faults_of(design_of([20], [(1, 0, 14), (1, 1, 3)])) == [[:over_voltage], [:under_voltage]]
}

test "a string may reach the limit, but not pass it by a hundredth of a volt" {
  var design = design_of([20], [(1, 0, 13)])
  design.conditions.max_volts = 559
  expect design.all_pass(fixtures.kit)

  // 13 × 40.01 × 1.07475 is 559.0097.
  var kit = copy fixtures.kit
  kit.panel.voc = 40.01
  design.conditions.coldest = -4.9
  expect faults_of(design, kit) == [[:over_voltage]]
}

test "strings in parallel add their currents, and need a socket each" {
  expect design_of([20], [(1, 0, 8), (1, 0, 8)]).all_pass(fixtures.kit)
  expect faults_of(design_of([20], [(1, 1, 8), (1, 1, 8)]))[0] == [:over_current, :too_few_sockets]
}

test "strings in parallel have the same length and the same face" {
  second = each((1, 0, 7), (2, 0, 8))
  expect faults_of(design_of([20, 20], [(1, 0, 8), second]))
    == [[:mismatched_parallel], [:mismatched_parallel]]
}

test "a string needs an input that the inverter has" {
  expect faults_of(design_of([20], [(1, 2, 8)])) == [[:no_such_input]]
}

test "the strings on a face share its room" {
  expect design_of([12, 20], [(1, 0, 8), (1, 1, 4)]).all_pass(fixtures.kit)
  expect faults_of(design_of([12, 20], [(1, 0, 8), (1, 1, 5)])) == [[:no_room], [:no_room]]
  expect faults_of(design_of([12], [(2, 0, 8)])) == [[:no_room]]
}

expect not design_of([20], []).all_pass(fixtures.kit)
