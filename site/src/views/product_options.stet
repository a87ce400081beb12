// The book's products, as the options of a <select>.
import ../state

pub view PanelOptions() {
  for id, panel in state.book.panels key id {
    <option value="{id}">{with_stock(panel.name, panel.is_in_stock)}</option>
  }
}

pub view InverterOptions() {
  for id, inverter in state.book.inverters key id {
    <option value="{id}">{with_stock(inverter.name, inverter.is_in_stock)}</option>
  }
}

fn with_stock(name: Str, is_in_stock: Bool) -> Text {
  if is_in_stock { name } else { "{name} (out of stock)" }
}
