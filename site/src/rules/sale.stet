// What a customer agreed to buy.
import ./design { Design }
import ./products { Kit, Name, Watts }

pub type PanelCount = Int where it >= 1

// A product as it was at the sale. It's a copy, so it outlasts edits to the product, and deletion.
pub data SoldProduct { name: Name, watts: Watts }

pub data Sale { panels: PanelCount, panel: SoldProduct, inverter: SoldProduct }

// A design with no strings has nothing to sell.
pub fn Sale.of(design: Design, kit: Kit) -> Sale? {
  Sale {
    panels: try PanelCount.of(design.panel_count()),
    panel: SoldProduct { name: kit.panel.name, watts: kit.panel.watts },
    inverter: SoldProduct { name: kit.inverter.name, watts: kit.inverter.watts },
  }
}

pub spec fn Sale.describes(self, design: Design, kit: Kit) -> Bool {
  @panels == design.strings.values().sum(string => string.panels)
    and (@panel.name == kit.panel.name and @panel.watts == kit.panel.watts)
    and (@inverter.name == kit.inverter.name and @inverter.watts == kit.inverter.watts)
}

// The sold size.
pub fn Sale.watts(self) -> Int { @panels * @panel.watts }
