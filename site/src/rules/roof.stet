// Roof faces, and how many panels fit on one.
import ./products { Hundredths, Name, Panel }

// The millimetres that a clamp takes between two panels.
pub const gap = 20

pub type Metres = Hundredths where 0.1 <= it <= 100, "Enter from 0.1 to 100 metres."

// `shade` ranks the directions for Australia, where the sun is in the north.
pub table Direction | label: Str   | bearing: Int | shade: Int {
  north             | "North"      | 0            | 0
  north_east        | "North-east" | 45           | 1
  east              | "East"       | 90           | 2
  south_east        | "South-east" | 135          | 3
  south             | "South"      | 180          | 4
  south_west        | "South-west" | 225          | 3
  west              | "West"       | 270          | 2
  north_west        | "North-west" | 315          | 1
}

// The rectangle of one roof plane that panels may cover, along the gutter and up the slope.
pub data Face { name: Name, direction: Direction = :north, width: Metres, slope: Metres }

pub data Grid { columns: Size, rows: Size, is_portrait: Bool }

pub fn Grid.room(self) -> Int { @columns * @rows }

fn panels_along(span: Metres, side: products.Millimetres) -> Size {
  claim result * side + (result - 1) * gap <= span.units * 10
  claim (result + 1) * side + result * gap > span.units * 10

  (span.units * 10 + gap) / (side + gap)
}

// The panels all stand in portrait, unless more of them fit in landscape.
pub fn Face.grid(self, panel: Panel) -> Grid {
  // No panel overhangs the face.
  spec across = if result.is_portrait { panel.width } else { panel.length }
  spec upward = if result.is_portrait { panel.length } else { panel.width }
  claim result.columns * across <= @width.units * 10 and result.rows * upward <= @slope.units * 10

  portrait = Grid {
    columns: panels_along(@width, panel.width),
    rows: panels_along(@slope, panel.length),
    is_portrait: true,
  }

  landscape = Grid {
    columns: panels_along(@width, panel.length),
    rows: panels_along(@slope, panel.width),
    is_portrait: false,
  }

  if landscape.room() > portrait.room() { landscape } else { portrait }
}

pub fn Face.room(self, panel: Panel) -> Int { @grid(panel).room() }
