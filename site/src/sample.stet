// The book that a first visit opens with. Its products and people are invented.
import time
import ./rules/book { Book }
import ./rules/design { Design, FaceId, PanelString }
import ./rules/electrics { Coldest, Conditions }
import ./rules/job { Customer, Details, Job, JobNumber, ProductId }
import ./rules/products { Amps, Input, Inverter, Panel, Volts }
import ./rules/roof { Direction, Face, Metres }

const banksia = Panel {
  name: "Banksia 440",
  watts: 440,
  voc: 39.4,
  vmp: 32.8,
  isc: 13.9,
  voc_coefficient: -0.25,
  vmp_coefficient: -0.29,
  max_volts: 1500,
  length: 1762,
  width: 1134,
}

const panels: List<Panel> = [
  Panel { ..banksia, is_in_stock: false },
  Panel { ..banksia, name: "Wattle 435", watts: 435, voc: 52.6, vmp: 44.3, isc: 10.7 },
  Panel { ..banksia, name: "Mallee 455", watts: 455, voc: 41.1, vmp: 34.5, isc: 13.95 },
  Panel {
    ..banksia,
    name: "Jarrah 475",
    watts: 475,
    voc: 42.5,
    vmp: 35.2,
    isc: 14.2,
    length: 1903,
  },
  Panel { ..banksia, name: "Mulga 370", watts: 370, voc: 40.9, vmp: 34.4, isc: 11.5, width: 1038 },
]

const inverters: List<Inverter> = [
  Inverter {
    name: "Kestrel 5K",
    watts: 5000,
    min_volts: 90,
    max_volts: 600,
    inputs: singles(2, 20),
  },
  Inverter {
    name: "Kestrel 8K",
    watts: 8000,
    min_volts: 90,
    max_volts: 600,
    inputs: singles(3, 20),
  },
  Inverter {
    name: "Wren 3K",
    watts: 3100,
    min_volts: 80,
    max_volts: 500,
    inputs: singles(1, 17.5),
  },
  Inverter {
    name: "Brolga 10K",
    watts: 10_000,
    min_volts: 160,
    max_volts: 1000,
    inputs: [Input { max_amps: 40, sockets: 2 }, Input { max_amps: 20 }],
  },
]

fn singles(count: Size, max_amps: Amps) -> List<Input> { List.filled(count, Input { max_amps }) }

// Each face is (direction, width, slope, panels), and has one string on an input of its own.
data Sketch {
  customer: Text,
  address: Text,
  panel: Text = "Banksia 440",
  inverter: Text = "Kestrel 5K",
  coldest: Coldest,
  max_volts: Volts = 600,
  faces: List<(Direction, Metres, Metres, Int)>,
  notes: Text = "",
  installed: Text = "",
}

const sketches: List<Sketch> = [
  Sketch {
    customer: "Moira Kelly",
    address: "3 Wharf St, Echuca VIC",
    panel: "Mulga 370",
    coldest: -5,
    faces: [(:north, 5.5, 3.8, 10), (:west, 4.4, 3.7, 7)],
    installed: "2026-08-14",
  },
  Sketch {
    customer: "Dev Raman",
    address: "71 Kurrajong Ave, Wagga Wagga NSW",
    coldest: -6,
    faces: [(:north, 6, 3.8, 9), (:east, 3.6, 3.7, 6)],
    installed: "2026-11-20",
  },
  Sketch {
    customer: "Linh Nguyen",
    address: "14 Sturt St, Ballarat VIC",
    coldest: -5,
    faces: [(:north, 6, 4, 8), (:west, 4.8, 3.9, 7)],
  },
  Sketch {
    customer: "Pat O'Brien",
    address: "208 Ophir Rd, Orange NSW",
    coldest: -7,
    faces: [(:north, 9.4, 4, 14)],
    notes: "Tin roof. The switchboard is in the carport.",
  },
  Sketch {
    customer: "Eleni Pappas",
    address: "9 Quartz Ct, Bendigo VIC",
    inverter: "Kestrel 8K",
    coldest: -5,
    faces: [(:north, 7.1, 3.7, 12), (:east, 4.8, 3.7, 6), (:west, 4.8, 3.7, 5)],
  },
  Sketch {
    customer: "Harpreet Singh",
    address: "52 Snowgum Dr, Cooma NSW",
    inverter: "Wren 3K",
    coldest: -11,
    faces: [(:north_west, 6, 3.7, 9)],
  },
  Sketch {
    customer: "Hall Orchards",
    address: "640 Rockvale Rd, Armidale NSW",
    inverter: "Brolga 10K",
    coldest: -9,
    max_volts: 1000,
    faces: [(:north, 11.8, 4.2, 20), (:west, 6, 4.2, 9)],
    notes: "Packing shed, three-phase.",
  },
  Sketch {
    customer: "Josie Tran",
    address: "27 Range St, Toowoomba QLD",
    coldest: -2,
    faces: [(:north_east, 6, 3.9, 10), (:north_west, 7.1, 2, 5)],
  },
  Sketch {
    customer: "Col Whitlock",
    address: "5 Derwent Tce, New Norfolk TAS",
    panel: "Jarrah 475",
    coldest: -6,
    faces: [(:north, 8.3, 4, 14)],
    notes: "Quoted over the phone as one string.",
  },
]

pub fn is_in(other: Book) -> Bool {
  other.panels.any((_, theirs) => panels.any(panel => panel.name == theirs.name))
}

pub fn sample_book() -> Book {
  var made = Book(), ids = Map<Text, ProductId>()
  {
    for panel in panels { ids[panel.name] = made.save_panel(none, panel) }
    for inverter in inverters { ids[inverter.name] = made.save_inverter(none, inverter) }
  } catch _ {
    panic("the sample's products all have names of their own")
  }

  for i, sketch in sketches {
    // Numbers that begin with 5550 are set aside for fiction.
    customer = made.save_customer(none, Customer { name: sketch.customer, phone: "02 5550 01{i}4" })
    job = Job {
      details: Details { customer, address: sketch.address, notes: sketch.notes },
      panel: ids[sketch.panel],
      inverter: ids[sketch.inverter],
      design: sketch.design(made.usual),
    }

    number = made.add_quote(job) else panic("its customer and products were just added")
    if time.Date.parse(sketch.installed) is some(day) { made.install(number, day) }
  }

  made
}

fn Sketch.design(self, usual: Conditions) -> Design {
  var drawn = Design {
    conditions: Conditions { ..usual, coldest: @coldest, max_volts: @max_volts },
  }

  for input, (direction, width, slope, count) in @faces {
    face = FaceId(input + 1)
    drawn.faces[face] = Face { name: "{direction.label} roof", direction, width, slope }
    drawn.strings[input + 1] = PanelString { face, input, panels: count }
  }

  drawn
}
