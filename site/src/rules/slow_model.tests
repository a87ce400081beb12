// A slow model of the search for strings and of a swap's verdicts, sold and unsold, which tries
// every wiring. It repeats their rules on purpose, so don't have it share their helpers.
import random
import ./design { Design, PanelString }
import ./fixtures { design_of, kit_with_inputs }
import ./planner { suggest }
import ./products { Hundredths, Input, Kit }
import ./roof { Direction }
import ./sale { Sale, SoldProduct }
import ./verdict

// Tries everything that each input could be given, and asks only the check which of them pass. No
// inverter here allows a string of 15, and adding a string never mends a wiring that fails.
fn passing_wirings(design: Design, kit: Kit, input: Int = 0) -> List<Design> {
  if input == kit.inverter.inputs.size {
    return if design.strings.is_empty() { [] } else { [design] }
  }

  var wirings = passing_wirings(design, kit, input: input + 1)
  for face, _ in design.faces {
    for panels in 1..15 {
      var tried = copy design
      loop {
        tried.strings[tried.strings.size + 1] = PanelString { face, input, panels }
        if not tried.all_pass(kit) { break }
        wirings += passing_wirings(tried, kit, input: input + 1)
      }
    }
  }

  wirings
}

// The order of preference that README.md gives, with the best wiring lowest.
fn rank(wiring: Design, quoted: Design, wanted: Int) -> List<Int> {
  (now, was) = (wiring.strings.values(), quoted.strings.values())
  total = now.sum(string => string.panels)
  moved = quoted.faces.keys().sum(face => (wiring.panels_on(face) - quoted.panels_on(face)).abs())
  from_north = now.sum(string => {
    bearing = quoted.faces[string.face].direction.bearing
    string.panels * min(bearing, 360 - bearing)
  })

  rewired =
    now.filter(string => not was.any(had => had.input == string.input and had.face == string.face))
  inputs_rewired = Set.of(rewired.map(string => string.input)).size
  unevenness = now.sum(string => string.panels * string.panels)
  [(total - wanted).abs(), total, moved, from_north, now.size, inputs_rewired, unevenness]
}

fn expect_the_best(design: Design, kit: Kit, wanted: Int) {
  wirings = passing_wirings(Design { ..design, strings: Map() }, kit)
  expect suggest(design, kit, :panels(wanted), :new_layout)
      .map(found => rank(found, design, wanted))
    == wirings.map(wiring => rank(wiring, design, wanted)).min()
  expect_the_best_swap(design, kit, wirings)
  expect_the_best_when_sold(design, kit, wirings, wanted)
}

fn adds_to_the_south(wiring: Design, quoted: Design) -> Bool {
  quoted.faces.any((id, face) => {
    face.direction.label.starts_with("South") and wiring.panels_on(id) > quoted.panels_on(id)
  })
}

// A swap gets the best wiring that adds nothing to a southerly face. It's unworkable just if none
// of those is within the leeway, and then the best one is its nearest.
fn expect_the_best_swap(quoted: Design, kit: Kit, wirings: [Design]) {
  wanted = quoted.panel_count()
  best = wirings
    .filter(wiring => not adds_to_the_south(wiring, quoted))
    .map(wiring => rank(wiring, quoted, wanted))
    .min()

  for leeway in 0..=5 {
    match verdict.judge(quoted, kit, leeway) {
      :fine => expect quoted.all_pass(kit)
      :restring(found) => {
        expect not adds_to_the_south(found, quoted)
        expect best is some(ranks) and ranks[0] <= leeway and ranks == rank(found, quoted, wanted)
      }
      :unworkable(:too_far(nearest)) => {
        expect nearest.all_pass(kit) and not adds_to_the_south(nearest, quoted)
        expect best is some(ranks) and ranks[0] > leeway and ranks == rank(nearest, quoted, wanted)
      }
      :unworkable(_) => expect best is none
    }
  }
}

// The job may have been sold with other products, and edited since. The figures are mostly round,
// so that ties and sizes that are exactly at a limit are common.
fn expect_the_best_when_sold(quoted: Design, kit: Kit, wirings: [Design], wanted: Int) {
  // Of the wirings of one size, a swap chooses as it does for an unsold job.
  var best_by_size = Map<Int, List<Int>>()
  for wiring in wirings.filter(wiring => not adds_to_the_south(wiring, quoted)) {
    ranks = rank(wiring, quoted, 0)
    edit best = best_by_size.get_or_insert(wiring.panel_count() * kit.panel.watts, copy ranks)
    if ranks < best { best = ranks }
  }

  var dice = random.new(u32(wanted * 1000 + wirings.size % 1000))
  for _ in 0..3 {
    count = [wanted, max(1, quoted.panel_count()), 1 + dice.below(20)][dice.below(3)]
    watts = [400, 400, 300, 380, 420, 500, 350 + dice.below(100)][dice.below(7)]
    rated = max(50, count * watts * [50, 70, 75, 80, 100][dice.below(5)] / 100)
    var rerated = copy kit
    rerated.inverter.watts = [rated, rated, max(50, rated / 2), rated + 300][dice.below(4)]
    sold = Sale(
      count,
      SoldProduct { name: "Old panel", watts },
      SoldProduct { name: "Old inverter", watts: rated },
    )

    expect_its_verdicts(quoted, rerated, sold, best_by_size)
  }
}

fn keeps_the_ratio(size: Int, kit: Kit, sold: Sale) -> Bool {
  sold_size = sold.panels * sold.panel.watts
  (array, rating) = if sold_size * 3 > sold.inverter.watts * 4 {
    (sold_size, Int(sold.inverter.watts))
  } else {
    (4, 3)
  }

  size * rating <= kit.inverter.watts * array
}

// A sold job is fine if its strings pass and keep the margin and the ratio. Otherwise it gets the
// size that keeps the ratio and is nearest the sold one, which is only its nearest if that's
// outside the margin. `best_by_size` has every size that passes and adds nothing to a southerly
// face.
fn expect_its_verdicts(quoted: Design, kit: Kit, sold: Sale, best_by_size: Map<Int, List<Int>>) {
  (sold_size, present) = (sold.panels * sold.panel.watts, quoted.panel_count() * kit.panel.watts)
  sizes = best_by_size.keys()
    .filter(size => keeps_the_ratio(size, kit, sold))
    .sorted_by(size => ((size - sold_size).abs(), size))

  for margin in 0..=10 {
    (least, most) = (sold_size * (100 - margin), sold_size * (100 + margin))
    allowed = sizes.filter(size => least <= size * 100 <= most)
    is_fine = quoted.all_pass(kit)
      and least <= present * 100 <= most
      and keeps_the_ratio(present, kit, sold)

    judged = verdict.judge_sold(quoted, kit, sold, margin)
    expect (judged is :fine) == is_fine
    match judged {
      :fine => {}
      :restring(found) => {
        expect found.all_pass(kit) and not adds_to_the_south(found, quoted)
        expect allowed.first() is some(size) and rank(found, quoted, 0) == best_by_size[size]
      }
      :unworkable(:outside_margin(nearest, _, _)) => {
        expect allowed.is_empty()
          and nearest.all_pass(kit)
          and not adds_to_the_south(nearest, quoted)
        expect sizes.first() is some(size) and rank(nearest, quoted, 0) == best_by_size[size]
      }
      :unworkable(:over_ceiling(fewest, _)) =>
        expect sizes.is_empty() and best_by_size.keys().min() == fewest * kit.panel.watts
      :unworkable(_) => expect best_by_size.is_empty()
    }
  }
}

type Room = Int where 0 <= it <= 12
type Rating = Int where 10 <= it <= 30
type Limit = Int where 150 <= it <= 320
type Wanted = Int where 1 <= it <= 30
type Few<T> = List<T> where 1 <= it.size <= 3

test "the search agrees with trying every wiring, on a small roof" (
  rooms: Few<Room>,
  inputs: Few<(Rating, Bool)>,
  limit: Limit,
  wanted: Wanted,
) {
  var design = design_of(rooms.map(room => Int(room)), []), kit = copy fixtures.kit
  design.conditions.max_volts = limit
  kit.inverter.inputs = inputs.map(((amps, is_double)) => Input {
    max_amps: Hundredths(amps),
    sockets: if is_double { 2 } else { 1 },
  })

  expect_the_best(design, kit, wanted)
}

// A seed spreads the figures evenly, where generated ones would mostly be too small to wire.
test "the search agrees with trying every wiring, with many sockets and long strings" (seed: u32) {
  var dice = random.new(seed)
  rooms = List.filled_by(1 + dice.below(3), _ => dice.below(60))
  inputs = List.filled_by(1 + dice.below(2), _ => Input {
    max_amps: Hundredths(10 + dice.below(110)),
    sockets: 1 + dice.below(8),
  })

  quoted = List.filled_by(
    dice.below(4),
    _ => (1 + dice.below(rooms.size), dice.below(3), 1 + dice.below(14)),
  )
  var design = design_of(rooms, quoted)
  for _, edit face in design.faces { face.direction = Direction.all[dice.below(8)] }

  shortest = 1 + dice.below(13)
  design.conditions.max_volts = 43 * (shortest + dice.below(4))
  expect_the_best(design, kit_with_inputs(inputs, min_volts: 28 * shortest), 1 + dice.below(70))
}

test "the search agrees with trying every wiring, on up to six inputs and five faces" (seed: u32) {
  set_time_limit(240s)
  var dice = random.new(seed)
  inputs = List.filled_by(4 + dice.below(3), _ => Input {
    max_amps: Hundredths(10 + dice.below(25)),
    sockets: 1 + dice.below(2),
  })

  // Small faces and few lengths keep the wirings few enough to try.
  rooms = List.filled_by(2 + dice.below(4), _ => 2 + dice.below(9))
  quoted = List.filled_by(
    dice.below(6),
    _ => (1 + dice.below(rooms.size), dice.below(6), 1 + dice.below(8)),
  )
  var design = design_of(rooms, quoted)
  for _, edit face in design.faces { face.direction = Direction.all[dice.below(8)] }

  shortest = 4 + dice.below(3)
  design.conditions.max_volts = 43 * (shortest + dice.below(2))
  expect_the_best(design, kit_with_inputs(inputs, min_volts: 28 * shortest), 1 + dice.below(40))
}

test "the search agrees with trying every wiring, when a quote has outgrown its faces" (seed: u32) {
  set_time_limit(120s)
  var dice = random.new(seed)
  rooms = List.filled_by(2 + dice.below(2), _ => 3 + dice.below(12))
  inputs = List.filled_by(3, _ => Input { max_amps: 25, sockets: 1 + dice.below(2) })

  // A face may be empty, have places to spare, or be up to three places short.
  var quoted = List<(Int, Int, Int)>()
  for i, room in rooms {
    if i == 0 or dice.below(3) > 0 { quoted.push((i + 1, i, max(1, room + 3 - dice.below(7)))) }
  }

  var design = design_of(rooms, quoted)
  for _, edit face in design.faces { face.direction = Direction.all[dice.below(8)] }

  shortest = 3 + dice.below(4)
  design.conditions.max_volts = 43 * (shortest + dice.below(5))
  expect_the_best(design, kit_with_inputs(inputs, min_volts: 28 * shortest), design.panel_count())
}
