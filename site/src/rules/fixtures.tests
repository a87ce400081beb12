// Products with round figures, so that the tests' answers can be worked out by hand.
import time
import ./book { Book }
import ./design { Design, FaceId, PanelString }
import ./electrics { Conditions }
import ./job { Customer, CustomerId, Details, Job, ProductId }
import ./products { Hundredths, Input, Inverter, Kit, Panel }
import ./roof { Face }

// In `frosty`, this gives 43 V cold, 28.05 V hot and 12.5 A.
pub const panel = Panel {
  name: "Plain 400",
  watts: 400,
  voc: 40,
  vmp: 33,
  isc: 10,
  voc_coefficient: -0.25,
  vmp_coefficient: -0.3,
  max_volts: 1000,
  length: 1700,
  width: 1000,
}

// This takes strings of 4 to 13 of those panels: two on its first input, and one on its second.
pub const inverter = Inverter {
  name: "Plain 5K",
  watts: 5000,
  min_volts: 100,
  max_volts: 600,
  inputs: [Input { max_amps: 25, sockets: 2 }, Input { max_amps: 20, sockets: 1 }],
}

pub const kit = Kit { panel, inverter }
pub const frosty = Conditions { coldest: -5, hottest: 75, max_volts: 1000, current_factor: 1.25 }

pub fn kit_with_inputs(inputs: List<Input>, min_volts: Int = 100) -> Kit {
  Kit { ..kit, inverter: Inverter { ..inverter, inputs, min_volts } }
}

// Builds a design whose faces are numbered from 1, and each hold one row of so many panels. A
// string is written as (face, input, panels).
pub fn design_of(rooms: [Int], strings: [(Int, Int, Int)]) -> Design {
  var built = Design { conditions: frosty }
  for i, room in rooms {
    width = Hundredths.units(room * 102 + 10)
    built.faces[FaceId(i + 1)] = Face { name: "Face {i + 1}", width, slope: 1.8 }
  }

  for i, (face, input, panels) in strings {
    built.strings[i + 1] = PanelString { face: FaceId(face), input, panels }
  }

  built
}

pub const day = time.Date.parse("2026-11-20") else panic("this is a date")
pub const panel_id = ProductId(1)
pub const inverter_id = ProductId(2)
pub const customer_id = CustomerId(3)

// The jobs are numbered from 1.
pub fn book_with(designs: [Design]) -> Book {
  var book = Book()
  book.save_panel(none, panel)
  book.save_inverter(none, inverter)
  book.save_customer(none, Customer { name: "Ada" })
  details = Details { customer: customer_id, address: "1 High St" }
  for design in designs {
    _ = book.add_quote(Job { details, panel: panel_id, inverter: inverter_id, design })
  }

  book
}
