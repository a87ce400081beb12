// Suggests strings for a job. A search proposes them, and the check in design.stet has the last
// word, so the search itself needs no proof.
import ./design { Design, FaceId, PanelString }
import ./electrics
import ./feeds { Feed, InputSet }
import ./products { Kit }

// What's wrong with a plan, from most to least important.
data Cost {
  // Panels that are added to a face or taken off one.
  moved: Int = 0,
  shade: Int = 0,
  strings: Int = 0,
  // Inputs that now go to a different face.
  rewired: Int = 0,
  unevenness: Int = 0,
}

Cost is Ordered

data Plan { cost: Cost = Cost {}, feeds: List<(FaceId, Feed)> = [] }

// The cheapest plan for each set of inputs that it uses and number of panels that it has.
type Plans = Map<(InputSet, Int), Plan>

// Restrings a design with as near to `wanted` panels as can pass, or the fewer of two that are as
// near. Returns none if not even one string can pass.
pub fn suggest(design: Design, kit: Kit, wanted: Int) -> Design? {
  claim if result is some(suggested) {
    suggested.all_pass(kit)
      and identical(suggested, Design { ..design, strings: suggested.strings })
  }

  // Each string lies on one of the job's faces, which has room for it, and shares its input with no
  // string from another face.
  claim if result is some(suggested) {
    every _, string in suggested.strings {
      design.faces.get(string.face) is some(face)
        and suggested.panels_on(string.face) <= face.room(kit.panel)
        and every _, other in suggested.strings {
          other.input != string.input or other.face == string.face
        }
    }
  }

  suggested = Design { ..design, strings: number_strings(try best_plan(design, kit, wanted)) }
  if not suggested.all_pass(kit) { panic("the search proposed a string that doesn't pass") }
  suggested
}

fn best_plan(design: Design, kit: Kit, wanted: Int) -> Plan? {
  // A plan with more panels than this could drop a string, or shorten one input's, and be nearer.
  most = wanted + max(electrics.shortest_string(kit, design.conditions), products.max_sockets)
  ways = feeds.ways(kit, design.conditions, most)

  var plans = Plans()
  plans[(0, 0)] = Plan {}
  for id, _ in design.faces { plans = add_face(plans, design, kit, id, ways, most) }

  var best: ((Int, Int, Cost), Plan)? = none
  for (_, panels), plan in plans {
    rank = ((panels - wanted).abs(), panels, plan.cost)
    if panels == 0 or (best is some((best_rank, _)) and best_rank <= rank) { continue }
    best = (rank, plan)
  }

  best?.1
}

// Extends each plan with every way to wire one more face to the inputs that it has left.
fn add_face(
  plans: Plans,
  design: Design,
  kit: Kit,
  id: FaceId,
  ways: [feeds.Ways],
  most: Int,
) -> Plans {
  face = design.faces[id]
  (room, had) = (face.room(kit.panel), design.panels_on(id))
  old_inputs =
    design.strings.values().filter(string => string.face == id).map(string => string.input)

  var extended = Plans()
  for inputs, choices in ways {
    for panels, way in choices {
      if panels > room { continue }
      added = Cost {
        moved: (panels - had).abs(),
        shade: panels * face.direction.shade,
        strings: way.strings,
        rewired: way.feeds.count(feed => not old_inputs.has(feed.input)),
        unevenness: way.unevenness,
      }

      for (used, total), plan in plans {
        if (used & inputs) != 0 or total + panels > most { continue }
        key = (used | inputs, total + panels)
        cost = plan.cost.plus(added)
        if extended.get(key) is some(rival) and rival.cost <= cost { continue }
        extended[key] = Plan { cost, feeds: plan.feeds + way.feeds.map(feed => (id, feed)) }
      }
    }
  }

  extended
}

fn Cost.plus(self, other: Cost) -> Cost {
  Cost {
    moved: @moved + other.moved,
    shade: @shade + other.shade,
    strings: @strings + other.strings,
    rewired: @rewired + other.rewired,
    unevenness: @unevenness + other.unevenness,
  }
}

fn number_strings(plan: Plan) -> Map<Int, PanelString> {
  var strings = Map<Int, PanelString>()
  for (face, feed) in plan.feeds.sorted_by(((_, feed)) => feed.input) {
    for _ in 0..feed.strings {
      strings[strings.size + 1] = PanelString { face, input: feed.input, panels: feed.length }
    }
  }

  strings
}
