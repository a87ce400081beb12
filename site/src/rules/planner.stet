// Suggests strings for a job. A search proposes them, and the check in design.stet has the last
// word, so the search itself needs no proof.
import ./array_size
import ./design { Design, FaceId, PanelString }
import ./electrics
import ./feeds { Feed }
import ./products { Kit }

// A new layout may use any face. A swap changes one that the customer has agreed to, so it adds no
// panels to a southerly face.
pub type Purpose = new_layout | swap

// The array to get as near to as possible. One that's given in watts is never over its ceiling.
pub type Aim = panels(Int) | watts(wanted: Int, ceiling: Int)

// What's wrong with a plan, from most to least important.
data Cost {
  // Panels that are added to a face or taken off one.
  moved: Int = 0,
  shade: Int = 0,
  strings: Int = 0,
  // Inputs that now go to a different face.
  rewired: Int = 0,
  unevenness: Int = 0,
}

Cost is Ordered

data Plan { panels: Int = 0, cost: Cost = Cost {}, feeds: List<(FaceId, Feed)> = [] }

// The cheapest plan for each number of panels, of those that use one set of inputs.
type Plans = Map<Int, Plan>

// Restrings a design as near to its aim as can pass, or with the smaller of two arrays that are as
// near. Returns none if not even one string can pass, within any ceiling.
pub fn suggest(design: Design, kit: Kit, aim: Aim, purpose: Purpose) -> Design? {
  claim if result is some(suggested) {
    suggested.all_pass(kit)
      and identical(suggested, Design { ..design, strings: suggested.strings })
  }

  // Each string lies on one of the job's faces, which has room for it, and shares its input with no
  // string from another face.
  claim if result is some(suggested) {
    every _, string in suggested.strings {
      design.faces.get(string.face) is some(face)
        and suggested.panels_on(string.face) <= face.room(kit.panel)
        and every _, other in suggested.strings {
          other.input != string.input or other.face == string.face
        }
    }
  }

  claim if purpose == :swap and result is some(suggested) { suggested.spares_the_south(design) }
  claim if aim is :watts(_, ceiling) and result is some(suggested) {
    suggested.panel_count() * kit.panel.watts <= ceiling
  }

  plan = try best_plan(design, kit, aim, purpose)
  suggested = Design { ..design, strings: number_strings(plan) }
  if not suggested.all_pass(kit) { panic("the search proposed a string that doesn't pass") }
  if design.faces.any((id, _) => suggested.panels_on(id) > allowance(design, kit, id, purpose)) {
    panic("the search proposed more panels than a face may have")
  }

  if aim is :watts(_, ceiling) and array_size.of(suggested, kit) > ceiling {
    panic("the search proposed an array that's over its ceiling")
  }

  suggested
}

// The most panels that a face may be given.
fn allowance(design: Design, kit: Kit, id: FaceId, purpose: Purpose) -> Int {
  face = design.faces[id]
  room = face.room(kit.panel)
  if purpose == :swap and face.direction.is_southerly() {
    min(room, design.panels_on(id))
  } else {
    room
  }
}

fn best_plan(design: Design, kit: Kit, aim: Aim, purpose: Purpose) -> Plan? {
  panel_watts = kit.panel.watts
  wanted_watts = match aim {
    :panels(count) => array_size.of_panels(count, kit)
    :watts(wanted, _) => wanted
  }

  // A plan with more panels than this could drop a string, or shorten one input's, and be nearer.
  var most = wanted_watts.ceil_div(panel_watts)
    + max(electrics.shortest_string(kit, design.conditions), products.max_sockets)
  if aim is :watts(_, ceiling) { most = min(most, ceiling / panel_watts) }
  ways = feeds.ways(kit, design.conditions, most)

  var by_inputs = List.filled(ways.size, Plans())
  by_inputs[0][0] = Plan {}
  for id, _ in design.faces {
    allowed = allowance(design, kit, id, purpose)
    next_face = ways.map(choices => face_plans(design, id, allowed, choices))
    by_inputs = combine(by_inputs, next_face, most)
  }

  by_inputs.flat_map(plans => plans.values()).filter(plan => plan.panels > 0).min_by(plan => {
    miss = (array_size.of_panels(plan.panels, kit) - wanted_watts).abs()
    (miss, plan.panels, plan.cost)
  })
}

// Prices each of the ways to put up to `allowed` panels on one face.
fn face_plans(design: Design, id: FaceId, allowed: Int, ways: feeds.Ways) -> Plans {
  (face, had) = (design.faces[id], design.panels_on(id))
  old_inputs =
    design.strings.values().filter(string => string.face == id).map(string => string.input)

  var plans = Plans()
  for panels, way in ways {
    if panels > allowed { continue }
    cost = Cost {
      moved: (panels - had).abs(),
      shade: panels * face.direction.shade,
      strings: way.strings,
      rewired: way.feeds.count(feed => not old_inputs.has(feed.input)),
      unevenness: way.unevenness,
    }

    plans[panels] = Plan { panels, cost, feeds: way.feeds.map(feed => (id, feed)) }
  }

  plans
}

// Joins the plans so far to one more face's, wherever they share no input. Each list has an item
// for every set of inputs, as in `feeds.ways`.
fn combine(so_far: [Plans], next_face: [Plans], most: Int) -> List<Plans> {
  var joined = List.filled(so_far.size, Plans())
  for inputs, additions in next_face {
    for used, plans in so_far {
      if (used & inputs) == 0 {
        keep_cheapest(edit joined[used | inputs], plans, additions, most)
      }
    }
  }

  joined
}

fn keep_cheapest(edit joined: Plans, plans: Plans, additions: Plans, most: Int) {
  for _, plan in plans {
    for _, added in additions {
      panels = plan.panels + added.panels
      if panels > most { continue }

      cost = plan.cost.plus(added.cost)
      if joined.get(panels) is some(rival) and rival.cost <= cost { continue }
      joined[panels] = Plan { panels, cost, feeds: plan.feeds + added.feeds }
    }
  }
}

fn Cost.plus(self, other: Cost) -> Cost {
  Cost {
    moved: @moved + other.moved,
    shade: @shade + other.shade,
    strings: @strings + other.strings,
    rewired: @rewired + other.rewired,
    unevenness: @unevenness + other.unevenness,
  }
}

fn number_strings(plan: Plan) -> Map<Int, PanelString> {
  var strings = Map<Int, PanelString>()
  for (face, feed) in plan.feeds.sorted_by(((_, feed)) => feed.input) {
    for _ in 0..feed.strings {
      strings[strings.size + 1] = PanelString { face, input: feed.input, panels: feed.length }
    }
  }

  strings
}
