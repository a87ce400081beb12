// Decides whether a job's design survives a change of product.
import ./array_size
import ./design { Design, max_length }
import ./electrics
import ./planner
import ./products { Kit }
import ./sale { Margin, Sale }

// How many panels an unsold job may gain or lose, and still be the job that was quoted.
pub type Leeway = Int where 0 <= it <= 5

pub type Verdict = fine | restring(Design) | unworkable(Obstacle)

pub type Obstacle =
  | no_length(shortest: Int, longest: Int)
  | too_long(shortest: Int)
  | too_much_current
  | no_room(shortest: Int)
  | too_far(nearest: Design)
  // These are a sold job's. `fewest` counts panels, and `ceiling` is in watts.
  | outside_margin(nearest: Design, margin: Margin, ceiling: Int)
  | over_ceiling(fewest: Int, ceiling: Int)

// The wiring that an unworkable job would get, but for its leeway or its margin.
pub fn Verdict.nearest(self) -> Design? {
  match self {
    :unworkable(:too_far(nearest)) | :unworkable(:outside_margin(nearest, _, _)) => nearest
    else => none
  }
}

// Judges a job that isn't sold. `kit` has the new products.
pub fn judge(design: Design, kit: Kit, leeway: Leeway) -> Verdict {
  claim (result is :fine) == design.all_pass(kit)
  claim if result is :restring(suggested) {
    suggested.all_pass(kit)
      and identical(suggested, Design { ..design, strings: suggested.strings })
      and -leeway <= suggested.panel_count() - design.panel_count() <= leeway
      and suggested.spares_the_south(design)
  }

  claim if result.nearest() is some(nearest) {
    nearest.all_pass(kit)
      and identical(nearest, Design { ..design, strings: nearest.strings })
      and nearest.spares_the_south(design)
  }

  // A job isn't given up if the search has a suggestion within the leeway.
  claim if planner.suggest(design, kit, :panels(design.panel_count()), :swap) returns some(
    suggested
  ) and -leeway <= suggested.panel_count() - design.panel_count() <= leeway {
    result is not :unworkable(_)
  }

  if design.all_pass(kit) { return :fine }

  wanted = design.panel_count()
  suggested = planner.suggest(design, kit, :panels(wanted), :swap)
    else return :unworkable(obstacle(design, kit))
  if (suggested.panel_count() - wanted).abs() > leeway { return :unworkable(:too_far(suggested)) }
  :restring(suggested)
}

// A sold job is held to the size that was sold, whatever its size is now.
pub fn judge_sold(design: Design, kit: Kit, sale: Sale, margin: Margin) -> Verdict {
  claim (result is :fine) == (design.all_pass(kit) and sale.allows(design, kit, margin))
  claim if result is :restring(suggested) {
    suggested.all_pass(kit)
      and identical(suggested, Design { ..design, strings: suggested.strings })
      and sale.allows(suggested, kit, margin)
      and suggested.spares_the_south(design)
  }

  // The nearest keeps every limit but the margin, which it always breaks.
  claim if result.nearest() is some(nearest) {
    nearest.all_pass(kit)
      and identical(nearest, Design { ..design, strings: nearest.strings })
      and nearest.spares_the_south(design)
      and sale.ratio_allows(nearest.panel_count() * kit.panel.watts, kit.inverter)
      and not sale.margin_allows(nearest.panel_count() * kit.panel.watts, margin)
  }

  // A job isn't given up if the search has a suggestion that keeps the limits.
  claim if planner.suggest(
    design,
    kit,
    :watts(sale.watts(), sale.ceiling(kit.inverter)),
    :swap,
  ) returns some(suggested) and sale.allows(suggested, kit, margin) {
    result is not :unworkable(_)
  }

  if design.all_pass(kit) and sale.breaches(design, kit, margin).is_empty() { return :fine }

  ceiling = sale.ceiling(kit.inverter)
  if planner.suggest(design, kit, :watts(sale.watts(), ceiling), :swap) is some(suggested) {
    if sale.is_near(array_size.of(suggested, kit), margin) { return :restring(suggested) }
    return :unworkable(:outside_margin(suggested, margin, ceiling))
  }

  // The ceiling is to blame if there's any wiring without it.
  smallest =
    planner.suggest(design, kit, :panels(1), :swap) else return :unworkable(obstacle(design, kit))
  :unworkable(:over_ceiling(smallest.panel_count(), ceiling))
}

// Says why a design has no suggestion at all.
pub fn obstacle(design: Design, kit: Kit) -> Obstacle {
  // If it blames the voltages or the current, no wiring of any roof could pass.
  claim if result is not :no_room(_) {
    every other: Design {
      other.conditions != design.conditions or not other.all_pass(kit)
    }
  }

  conditions = design.conditions
  shortest = electrics.shortest_string(kit, conditions)
  longest = electrics.longest_string(kit, conditions)
  if shortest > longest { return :no_length(shortest, longest) }
  if shortest > max_length { return :too_long(shortest) }

  inputs = kit.inverter.inputs
  if inputs.all(input => electrics.strings_within_amps(input, kit.panel, conditions) == 0) {
    return :too_much_current
  }

  :no_room(shortest)
}
