import ./fixtures { design_of, panel }
import ./products { Panel }

fn kit_with(other: Panel) -> Kit { Kit { ..fixtures.kit, panel: other } }

// This gives 53.75 V cold, so a string has 11 at most.
const high_volts = kit_with(Panel { ..panel, voc: 50 })

test "a job whose strings still pass is fine" {
  expect judge(design_of([20], [(1, 0, 11)]), high_volts, 0) == :fine
}

test "a job with a spare input is restrung with all of its panels" {
  expect judge(design_of([20], [(1, 0, 13)]), high_volts, 0)
    == :restring(design_of([20], [(1, 0, 7), (1, 1, 6)]))
}

test "the leeway decides whether a job may lose a panel" {
  design = design_of([13, 8], [(1, 0, 13), (2, 1, 8)])
  twenty = design_of([13, 8], [(1, 0, 6), (1, 0, 6), (2, 1, 8)])
  expect judge(design, high_volts, 0) == :unworkable(:too_far(twenty))
  expect judge(design, high_volts, 1) == :restring(twenty)
}

test "the leeway decides whether a job may gain a panel" {
  design = design_of([9], [(1, 0, 4)])
  low_volts = kit_with(Panel { ..panel, vmp: 25 })
  expect judge(design, low_volts, 0) == :unworkable(:too_far(design_of([9], [(1, 0, 5)])))
  expect judge(design, low_volts, 1) == :restring(design_of([9], [(1, 0, 5)]))
}

test "a job that can't have any string says why" {
  design = design_of([5], [(1, 0, 5)])
  expect judge(design, kit_with(Panel { ..panel, voc: 200 }), 5) == :unworkable(:no_length(4, 2))
  expect judge(design, kit_with(Panel { ..panel, isc: 21 }), 5) == :unworkable(:too_much_current)
  expect judge(design, kit_with(Panel { ..panel, length: 2000 }), 5) == :unworkable(:no_room(4))
}

test "a string that would need over 99 panels isn't blamed on the roof" {
  // Each gives 0.85 V hot, and the face has room for 287.
  tile = kit_with(Panel { ..panel, voc: 1.2, vmp: 1, width: 300 })
  expect judge(design_of([90], [(1, 0, 5)]), tile, 5) == :unworkable(:too_long(118))
}

test "the roof is blamed if just one length and one input would do" {
  var design = design_of([3], [(1, 0, 3)])
  design.conditions.max_volts = 172
  expect judge(design, kit_with(Panel { ..panel, isc: 20 }), 5) == :unworkable(:no_room(4))
}

// The sale is of so many of the plain 400 W panels, with the plain 5,000 W inverter.
fn sale_of(count: Int) -> Sale {
  Sale.of(design_of([30], [(1, 0, count)]), fixtures.kit) else panic("it has a string")
}

fn with_power(watts: Int) -> Kit { kit_with(Panel { ..panel, watts }) }

test "a sold job may be exactly at its margin, over or under, and no further" {
  full = design_of([10], [(1, 0, 10)])
  expect judge_sold(full, with_power(each(380, 420)), sale_of(10), 5) == :fine
  expect judge_sold(full, with_power(379), sale_of(10), 5)
    == :unworkable(:outside_margin(full, 5, 6666))
  expect judge_sold(full, with_power(423), sale_of(10), 5)
    == :restring(design_of([10], [(1, 0, 9)]))
}

test "of two sizes that are as near the sold one, the smaller is taken" {
  // 12 and 13 panels of 416 W are each 208 W from 5,200 W.
  expect judge_sold(design_of([20], [(1, 0, 5)]), with_power(416), sale_of(13), 5)
    == :restring(design_of([20], [(1, 0, 12)]))
}

test "a sold job may be exactly four thirds of its inverter, or at the ratio that was sold" {
  (sold, rating, count) = each((12, 3600, 12), (20, 3000, 12), (20, 5000, 20))
  design = design_of([20], [(1, 0, count / 2), (1, 1, count / 2)])
  var kit = copy fixtures.kit
  kit.inverter.watts = rating
  expect sale_of(sold).ceiling(kit.inverter) == count * 400
  expect (judge_sold(design, kit, sale_of(sold), 0) == :fine) == (sold == count)

  kit.inverter.watts = rating - 1
  expect judge_sold(design, kit, sale_of(sold), 0) is :unworkable(:outside_margin(nearest, _, _))
    and nearest.panel_count() == count - 1
}

test "a sold job with no size at all blames the inverter's rating only if that's the cause" {
  design = design_of([5], [(1, 0, 5)])
  var kit = copy fixtures.kit
  kit.inverter.watts = 1199
  expect judge_sold(design, kit, sale_of(5), 10) == :unworkable(:over_ceiling(4, 1598))
  kit.panel.length = 2000
  expect judge_sold(design, kit, sale_of(5), 10) == :unworkable(:no_room(4))
}
