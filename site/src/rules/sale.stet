// What a customer agreed to buy, and the limits that this puts on a swap.
import json { Json }
import ./array_size
import ./design { Design }
import ./products { Inverter, Kit, Name, Watts }

pub type PanelCount = Int where it >= 1

// This keeps a sale's sums from overflowing. It would take a job of over 100,000 strings to reach
// it.
const max_sold_panels = 10_000_000

// The percentage by which a swap may leave an array over or under its sold size.
pub const max_margin = 10
pub type Margin = Int where 0 <= it <= max_margin

// A product as it was at the sale. It's a copy, so it outlasts edits to the product, and deletion.
pub data SoldProduct { name: Name, watts: Watts }

pub type Sale {
  pub readonly panels: PanelCount,
  pub readonly panel: SoldProduct,
  pub readonly inverter: SoldProduct,
}
  claim @panels <= max_sold_panels

pub Sale is Json

pub fn Sale.new(panels: PanelCount, panel: SoldProduct, inverter: SoldProduct) -> Sale {
  if panels > max_sold_panels { panic("no sheet can show that many strings") }
  Sale { panels, panel, inverter }
}

// A design with no strings has nothing to sell.
pub fn Sale.of(design: Design, kit: Kit) -> Sale? {
  Sale(
    try PanelCount.of(design.panel_count()),
    SoldProduct { name: kit.panel.name, watts: kit.panel.watts },
    SoldProduct { name: kit.inverter.name, watts: kit.inverter.watts },
  )
}

pub spec fn Sale.describes(self, design: Design, kit: Kit) -> Bool {
  @panels == design.strings.values().sum(string => string.panels)
    and (@panel.name == kit.panel.name and @panel.watts == kit.panel.watts)
    and (@inverter.name == kit.inverter.name and @inverter.watts == kit.inverter.watts)
}

// The sold size.
pub fn Sale.watts(self) -> Int {
  claim never panics

  @panels * @panel.watts
}

pub fn Sale.is_near(self, watts: Int, margin: Margin) -> Bool {
  claim result == @margin_allows(watts, margin)

  (watts - @watts()).abs() * 100 <= @watts() * margin
}

fn Sale.was_sold_oversize(self) -> Bool { array_size.is_oversize(@watts(), @inverter.watts) }

// The most watts that a swap may put on this inverter.
pub fn Sale.ceiling(self, inverter: Inverter) -> Int {
  claim every watts: Int { (watts <= result) == @ratio_allows(watts, inverter) }
  claim never panics

  if @was_sold_oversize() {
    inverter.watts * @watts() / @inverter.watts
  } else {
    array_size.usual_limit(inverter.watts)
  }
}

pub type Breach = outside_margin | over_four_thirds | over_sold_ratio

// The limits of this sale that a design's size would break.
pub fn Sale.breaches(self, design: Design, kit: Kit, margin: Margin) -> List<Breach> {
  claim result.is_empty() == @allows(design, kit, margin)

  var breaches = List<Breach>()
  size = array_size.of(design, kit)
  if not @is_near(size, margin) { breaches.push(:outside_margin) }
  if size > @ceiling(kit.inverter) {
    breaches.push(if @was_sold_oversize() { :over_sold_ratio } else { :over_four_thirds })
  }

  breaches
}

// The claims use these in place of the code above, so that a slip in that can't make them true.
pub spec fn Sale.margin_allows(self, watts: Int, margin: Margin) -> Bool {
  sold = @panels * @panel.watts
  sold * (100 - margin) <= watts * 100 <= sold * (100 + margin)
}

// The array is within four thirds of the inverter's rating, or the ratio that it was sold at.
pub spec fn Sale.ratio_allows(self, watts: Int, inverter: Inverter) -> Bool {
  watts * 3 <= inverter.watts * 4
    or watts * @inverter.watts <= @panels * @panel.watts * inverter.watts
}

pub spec fn Sale.allows(self, design: Design, kit: Kit, margin: Margin) -> Bool {
  watts = design.strings.values().sum(string => string.panels) * kit.panel.watts
  @margin_allows(watts, margin) and @ratio_allows(watts, kit.inverter)
}
