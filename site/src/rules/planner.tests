import ./fixtures { design_of }
import ./products { Hundredths, Input }

fn strings_for(design: Design, wanted: Int, kit: Kit = fixtures.kit) -> List<(Int, Int, Int)> {
  suggested = suggest(design, kit, wanted) else return []
  suggested.strings.values()
    .map(string => (Int(string.face), Int(string.input), Int(string.panels)))
}

test "a string that's too long is split evenly" {
  expect strings_for(design_of([20], [(1, 0, 15)]), 15) == [(1, 0, 8), (1, 1, 7)]
}

test "strings go in parallel when the other input is needed elsewhere" {
  design = design_of([20, 20], [(1, 1, 14), (2, 0, 5)])
  expect strings_for(design, 19) == [(1, 0, 7), (1, 0, 7), (2, 1, 5)]
}

test "a panel moves to another face before one is given up" {
  strings = [(1, 0, 15), (2, 1, 5)]
  expect strings_for(design_of([15, 6], strings), 20) == [(1, 0, 7), (1, 0, 7), (2, 1, 6)]
  expect strings_for(design_of([15, 5], strings), 20) == [(1, 0, 7), (1, 0, 7), (2, 1, 5)]
}

test "two small faces are never joined to make one string" {
  expect strings_for(design_of([3, 3], []), 6) == []
  expect strings_for(design_of([8, 3], []), 11) == [(1, 0, 8)]
}

test "a face keeps its input" {
  expect strings_for(design_of([9, 9], [(2, 0, 5), (1, 1, 8)]), 13) == [(2, 0, 5), (1, 1, 8)]
}

test "the sunnier face fills first" {
  var design = design_of([10, 10], [])
  design.faces[FaceId(1)].direction = :south
  expect strings_for(design, 15).map(((face, _, panels)) => (face, panels)).sorted()
    == [(1, 5), (2, 10)]
}

test "a commercial roof with six inputs is planned" {
  var kit = copy fixtures.kit
  kit.inverter.max_volts = 1000
  kit.inverter.inputs = List.filled(6, Input { max_amps: 40, sockets: 2 })
  expect strings_for(design_of([60, 60, 50, 45], []), 200, kit).sum(string => string.2) == 200
}

// Tries everything that each input could be given, and asks only the check which of them pass.
fn passing_totals(design: Design, kit: Kit, input: Int) -> List<Int> {
  if not design.strings.is_empty() and not design.all_pass(kit) { return [] }
  if input == kit.inverter.inputs.size { return [design.panel_count()] }

  var totals = passing_totals(design, kit, input + 1)
  for face, _ in design.faces {
    for panels in 1..=7 {
      var tried = copy design
      for _ in 0..2 {
        tried.strings[tried.strings.size + 1] = PanelString { face, input, panels }
        totals += passing_totals(tried, kit, input + 1)
      }
    }
  }

  totals
}

type Room = Int where 0 <= it <= 12
type Rating = Int where 10 <= it <= 30
type Limit = Int where 150 <= it <= 320
type Wanted = Int where 1 <= it <= 30
type Few<T> = List<T> where 1 <= it.size <= 3

test "the suggestion is as near as trying every wiring gets" (
  rooms: Few<Room>,
  inputs: Few<(Rating, Bool)>,
  limit: Limit,
  wanted: Wanted,
) {
  var design = design_of(rooms.map(room => Int(room)), []), kit = copy fixtures.kit
  design.conditions.max_volts = limit
  kit.inverter.inputs = inputs.map(((amps, is_double)) => Input {
    max_amps: Hundredths(amps),
    sockets: if is_double { 2 } else { 1 },
  })

  totals = passing_totals(design, kit, 0).filter(total => total > 0)
  nearest = totals.min_by(total => ((total - wanted).abs(), total))
  expect suggest(design, kit, wanted).map(found => found.panel_count()) == nearest
}
