import ./fixtures { frosty }

test "a panel's voltage rises in the cold and falls in the heat" {
  expect cold_volts(fixtures.panel, frosty) == 43
  expect hot_volts(fixtures.panel, frosty) == 28.05
  expect string_amps(fixtures.panel, frosty) == 12.5
}

test "no digit is lost" {
  panel = Panel { ..fixtures.panel, voc: 39.57, voc_coefficient: -0.253 }
  expect cold_volts(panel, Conditions { ..frosty, coldest: -2.3 }) == 42.30306033
}

test "the longest string rounds down, however near the next panel is" {
  // 600 ÷ 43 is 13.95.
  expect longest_string(fixtures.kit, frosty) == 13
  expect longest_string(fixtures.kit, Conditions { ..frosty, max_volts: 559 }) == 13
  expect longest_string(fixtures.kit, Conditions { ..frosty, max_volts: 558 }) == 12
  expect longest_string(fixtures.kit, Conditions { ..frosty, max_volts: 42 }) == 0
}

test "the panel's own system voltage is a limit too" {
  kit = Kit { ..fixtures.kit, panel: Panel { ..fixtures.panel, max_volts: 300 } }
  expect longest_string(kit, frosty) == 6
}

test "the shortest string rounds up" {
  // 100 ÷ 33 is 3.03.
  mild = Conditions { ..frosty, hottest: 25 }
  expect shortest_string(fixtures.kit, mild) == 4

  var kit = copy fixtures.kit
  kit.inverter.min_volts = 99
  expect shortest_string(kit, mild) == 3
}

test "an input takes as many strings as its current rating covers" {
  expect strings_within_amps(Input { max_amps: 25 }, fixtures.panel, frosty) == 2
  expect strings_within_amps(Input { max_amps: 24.99 }, fixtures.panel, frosty) == 1
  expect strings_within_amps(Input { max_amps: 12.49 }, fixtures.panel, frosty) == 0
}
