import ./fixtures { design_of, panel }
import ./products { Panel }

fn kit_with(other: Panel) -> Kit { Kit { ..fixtures.kit, panel: other } }

// This gives 53.75 V cold, so a string has 11 at most.
const high_volts = kit_with(Panel { ..panel, voc: 50 })

test "a job whose strings still pass is fine" {
  expect judge(design_of([20], [(1, 0, 11)]), high_volts, 0) == :fine
}

test "a job with a spare input is restrung with all of its panels" {
  expect judge(design_of([20], [(1, 0, 13)]), high_volts, 0)
    == :restring(design_of([20], [(1, 0, 7), (1, 1, 6)]))
}

test "the leeway decides whether a job may lose a panel" {
  design = design_of([13, 8], [(1, 0, 13), (2, 1, 8)])
  expect judge(design, high_volts, 0) == :unworkable(:too_far(20))
  expect judge(design, high_volts, 1)
    == :restring(design_of([13, 8], [(1, 0, 6), (1, 0, 6), (2, 1, 8)]))
}

test "or gain one" {
  design = design_of([9], [(1, 0, 4)])
  low_volts = kit_with(Panel { ..panel, vmp: 25 })
  expect judge(design, low_volts, 0) == :unworkable(:too_far(5))
  expect judge(design, low_volts, 1) == :restring(design_of([9], [(1, 0, 5)]))
}

test "a job that can't have any string says why" {
  design = design_of([5], [(1, 0, 5)])
  expect judge(design, kit_with(Panel { ..panel, voc: 200 }), 5) == :unworkable(:no_length(4, 2))
  expect judge(design, kit_with(Panel { ..panel, isc: 21 }), 5) == :unworkable(:too_much_current)
  expect judge(design, kit_with(Panel { ..panel, length: 2000 }), 5) == :unworkable(:no_room(4))
}

test "a string that would need over 99 panels isn't blamed on the roof" {
  // Each gives 0.85 V hot, and the face has room for 287.
  tile = kit_with(Panel { ..panel, voc: 1.2, vmp: 1, width: 300 })
  expect judge(design_of([90], [(1, 0, 5)]), tile, 5) == :unworkable(:too_long(118))
}

test "the roof is blamed if just one length and one input would do" {
  var design = design_of([3], [(1, 0, 3)])
  design.conditions.max_volts = 172
  expect judge(design, kit_with(Panel { ..panel, isc: 20 }), 5) == :unworkable(:no_room(4))
}
