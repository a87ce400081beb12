// Decides whether a job's design survives a change of product.
import ./design { Design, max_length }
import ./electrics
import ./planner
import ./products { Kit }

// How many panels a job may gain or lose, and still be the job that was quoted.
pub type Leeway = Int where 0 <= it <= 5

pub type Verdict = fine | restring(Design) | unworkable(Obstacle)

pub type Obstacle =
  | no_length(shortest: Int, longest: Int)
  | too_long(shortest: Int)
  | too_much_current
  | no_room(shortest: Int)
  | too_far(nearest: Int)

// `kit` has the new products.
pub fn judge(design: Design, kit: Kit, leeway: Leeway) -> Verdict {
  claim (result is :fine) == design.all_pass(kit)
  claim if result is :restring(suggested) {
    suggested.all_pass(kit)
      and identical(suggested, Design { ..design, strings: suggested.strings })
      and -leeway <= suggested.panel_count() - design.panel_count() <= leeway
      and suggested.spares_the_south(design)
  }

  // A job isn't given up if the search has a suggestion within the leeway.
  claim if planner.suggest(design, kit, design.panel_count(), :swap) returns some(suggested)
      and -leeway <= suggested.panel_count() - design.panel_count() <= leeway {
    result is not :unworkable(_)
  }

  if design.all_pass(kit) { return :fine }

  wanted = design.panel_count()
  suggested =
    planner.suggest(design, kit, wanted, :swap) else return :unworkable(obstacle(design, kit))
  nearest = suggested.panel_count()
  if (nearest - wanted).abs() > leeway { return :unworkable(:too_far(nearest)) }
  :restring(suggested)
}

// Says why a design has no suggestion at all.
pub fn obstacle(design: Design, kit: Kit) -> Obstacle {
  // If it blames the voltages or the current, no wiring of any roof could pass.
  claim if result is not :no_room(_) {
    every other: Design {
      other.conditions != design.conditions or not other.all_pass(kit)
    }
  }

  conditions = design.conditions
  shortest = electrics.shortest_string(kit, conditions)
  longest = electrics.longest_string(kit, conditions)
  if shortest > longest { return :no_length(shortest, longest) }
  if shortest > max_length { return :too_long(shortest) }

  inputs = kit.inverter.inputs
  if inputs.all(input => electrics.strings_within_amps(input, kit.panel, conditions) == 0) {
    return :too_much_current
  }

  :no_room(shortest)
}
