// Roof faces, and how many panels fit on one.
import ./products { Hundredths, Name, Panel }

// The millimetres that a clamp takes between two panels.
pub const gap = 20

pub type Metres = Hundredths where 0.1 <= it <= 100, "Enter from 0.1 to 100 metres."

// `shade` ranks the directions for Australia, where the sun is in the north.
pub table Direction | label: Str   | bearing: Int | shade: Int {
  north             | "North"      | 0            | 0
  north_east        | "North-east" | 45           | 1
  east              | "East"       | 90           | 2
  south_east        | "South-east" | 135          | 3
  south             | "South"      | 180          | 4
  south_west        | "South-west" | 225          | 3
  west              | "West"       | 270          | 2
  north_west        | "North-west" | 315          | 1
}

pub fn Direction.is_southerly(self) -> Bool {
  claim result == (self is :south_east | :south | :south_west)

  90 < @bearing < 270
}

// The rectangle of one roof plane that panels may cover, along the gutter and up the slope.
pub data Face { name: Name, direction: Direction = :north, width: Metres, slope: Metres }

pub data Grid { columns: Size, rows: Size, is_portrait: Bool }

pub fn Grid.room(self) -> Int { @columns * @rows }

fn panels_along(span: Metres, side: products.Millimetres) -> Size {
  claim result * side + (result - 1) * gap <= span.units * 10
  claim (result + 1) * side + result * gap > span.units * 10

  (span.units * 10 + gap) / (side + gap)
}

// No panel overhangs the face, with a gap between each and the next.
spec fn Face.holds(self, grid: Grid, panel: Panel) -> Bool {
  across = if grid.is_portrait { panel.width } else { panel.length }
  upward = if grid.is_portrait { panel.length } else { panel.width }
  grid.columns * across + (grid.columns - 1) * gap <= @width.units * 10
    and grid.rows * upward + (grid.rows - 1) * gap <= @slope.units * 10
}

// The panels all stand in portrait, unless more of them fit in landscape.
pub fn Face.grid(self, panel: Panel) -> Grid {
  claim @holds(result, panel)

  portrait = Grid {
    columns: panels_along(@width, panel.width),
    rows: panels_along(@slope, panel.length),
    is_portrait: true,
  }

  landscape = Grid {
    columns: panels_along(@width, panel.length),
    rows: panels_along(@slope, panel.width),
    is_portrait: false,
  }

  if landscape.room() > portrait.room() { landscape } else { portrait }
}

pub fn Face.room(self, panel: Panel) -> Int {
  claim result == @grid(panel).columns * @grid(panel).rows

  @grid(panel).room()
}

pub proof fn no_grid_holds_more(face: Face, panel: Panel, grid: Grid) {
  require face.holds(grid, panel)
  claim grid.columns * grid.rows <= face.room(panel)

  columns = panels_along(face.width, if grid.is_portrait { panel.width } else { panel.length })
  rows = panels_along(face.slope, if grid.is_portrait { panel.length } else { panel.width })

  // No row or column of the grid is longer than the face's own, with the panels the same way up.
  prove grid.columns <= columns and grid.rows <= rows
  prove grid.columns * grid.rows <= columns * rows
}
