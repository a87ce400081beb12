import ./rules/fixtures { design_of }
import ./rules/roof { Direction }

const plain = design_of([20, 20], [(1, 0, 7), (1, 1, 6)])
const eleven = design_of([20, 20], [(1, 0, 11)])

fn limited_to(volts: Int) -> Design {
  var limited = copy plain
  limited.conditions.max_volts = volts
  limited
}

test "the lowest of the three voltage limits is the one that's named" {
  var kit = copy fixtures.kit
  expect limit_name(plain, kit) == "the inverter's 600 V limit"
  kit.panel.max_volts = 599
  expect limit_name(plain, kit) == "the panel's 599 V limit"
  expect limit_name(limited_to(598), kit) == "the site's 598 V limit"
}

test "the lengths allowed may be a range, one length or none" {
  // A string needs 4 panels, which give 172 V cold.
  expect [215, 214, 172, 171].map(volts => lengths_allowed(limited_to(volts), fixtures.kit))
    == ["4 to 5", "4", "4", "None"]
}

test "each obstacle is explained with its own figures" {
  (obstacle, words) = each(
    (
      Obstacle.no_length(4, 2),
      "A string needs 4 panels in the heat, but the inverter's 600 V limit allows 2 in the cold.",
    ),
    (
      Obstacle.too_long(118),
      "A string needs 118 panels in the heat, but this book takes strings of up to 99.",
    ),
    (
      Obstacle.too_much_current,
      "One string carries 12.50 A, which is more than any input on the Plain 5K can take.",
    ),
    (Obstacle.no_room(4), "No roof face has room for the shortest string, of 4 panels."),
    (
      Obstacle.too_far(eleven),
      "No wiring of 13 panels fits this roof and inverter. The nearest has 11.",
    ),
    (
      Obstacle.outside_margin(eleven, 4, 6666),
      "No wiring within 4% of the sold size fits this roof and inverter, whose array may be up to 6666 W. The nearest is 4.40 kW.",
    ),
    (
      Obstacle.over_ceiling(4, 1333),
      "The smallest wiring that passes has 4 panels, or 1600 W, but the array on the Plain 5K may only be up to 1333 W.",
    ),
  )
  expect explain_obstacle(obstacle, plain, fixtures.kit) == words
}

test "a swap's card names the southerly faces, if it blames the roof or the size" {
  var roof = design_of(List.filled(8, 9), [])
  for i, direction in Direction.all { roof.faces[FaceId(i + 1)].direction = direction }

  note = " A swap adds no panels to the south-east face (Face 4) or the south face (Face 5) or the south-west face (Face 6)."
  (obstacle, added) = each(
    (Obstacle.no_room(4), note),
    (Obstacle.too_far(eleven), note),
    (Obstacle.outside_margin(eleven, 4, 6666), note),
    (Obstacle.over_ceiling(4, 1333), ""),
    (Obstacle.no_length(4, 2), ""),
    (Obstacle.too_long(118), ""),
    (Obstacle.too_much_current, ""),
  )
  kit = fixtures.kit
  expect explain_unworkable(obstacle, roof, kit) == explain_obstacle(obstacle, roof, kit) + added
  expect explain_unworkable(obstacle, plain, kit) == explain_obstacle(obstacle, plain, kit)
}

test "a wider margin is suggested only if the widest would allow a sold job's nearest" {
  sold = Sale.of(design_of([20], [(1, 0, 11)]), fixtures.kit) else panic("it has a string")
  (watts, would_do) = each((359, false), (360, true), (440, true), (441, false))
  var kit = copy fixtures.kit
  kit.panel.watts = watts
  expect explain_sold_nearest(eleven, kit, sold).ends_with("widen the margin.") == would_do
}

test "an array is pointed out only once it's over four thirds of its inverter" {
  var kit = copy fixtures.kit
  kit.inverter.watts = 3900
  expect oversize_note(plain, kit) is none
  kit.inverter.watts = 3899
  expect oversize_note(plain, kit)
    == "The array is 134% of the inverter's rating, over the usual 133%."
}

test "6.66 kW on a 5 kW inverter is within the usual 133%, and reads so" {
  var kit = copy fixtures.kit
  kit.panel.watts = 370
  eighteen = design_of([20], [(1, 0, 9), (1, 1, 9)])
  expect oversize_note(eighteen, kit) is none
  expect array_percent(eighteen, kit) == 133
}

expect face_wiring(plain, 1) == "7 (A) + 6 (B)" and face_wiring(plain, 2) == "none"

test "an array's difference from its sale is rounded, but never to nothing" {
  sold = Sale.of(design_of([9], [(1, 0, 1)]), fixtures.kit) else panic("it has a string")
  (watts, words) = each(
    (400, "The array is the size that was sold."),
    (404, "The array is now less than 0.01 kW over."),
    (399, "The array is now less than 0.01 kW under."),
    (395, "The array is now 0.01 kW under."),
    (1400, "The array is now 1.00 kW over."),
  )
  var kit = copy fixtures.kit
  kit.panel.watts = watts
  expect compare_with_sale(design_of([9], [(1, 0, 1)]), kit, sold) == words
}
