// An array is all of a job's panels, and its size is in watts. The claims write these sums out for
// themselves, so that a slip here can't make them true.
import ./design { Design }
import ./products { Kit, Watts }

pub fn of_panels(count: Int, kit: Kit) -> Int { count * kit.panel.watts }

pub fn of(design: Design, kit: Kit) -> Int { of_panels(design.panel_count(), kit) }

// Australian practice keeps an array within four thirds of its inverter's rating. That isn't about
// strings and has exceptions, so only a swap of a sold job is held to it.
pub fn usual_limit(rating: Watts) -> Int { rating * 4 / 3 }

pub fn is_oversize(size: Int, rating: Watts) -> Bool { size > usual_limit(rating) }
