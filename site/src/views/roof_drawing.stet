// A roof face drawn to scale, with a coloured wire through the panels of each string. The drawing's
// unit is the millimetre.
import ../rules/design { Design, FaceId }
import ../rules/products { Kit, Panel }
import ../rules/roof { Face, gap }

// Spare places aren't outlined past this many, since a warehouse roof has thousands.
const most_outlines = 200

data Place { x: Int, y: Int, width: Int, height: Int }

data Run { key label: Int, places: List<Place>, passes: Bool }

// Places are numbered back and forth along the rows, so that a wire always goes to a neighbour.
fn place_at(index: Int, face: Face, panel: Panel) -> Place {
  grid = face.grid(panel)
  (width, height) = if grid.is_portrait {
    (panel.width, panel.length)
  } else {
    (panel.length, panel.width)
  }

  (row, step) = (index / grid.columns, index % grid.columns)
  column = if row % 2 == 0 { step } else { grid.columns - 1 - step }
  left = (face.width.units * 10 + gap - grid.columns * (width + gap)) / 2
  top = (face.slope.units * 10 + gap - grid.rows * (height + gap)) / 2
  Place { x: left + column * (width + gap), y: top + row * (height + gap), width, height }
}

// Lays out a face's strings one after another. Panels that don't fit are left out.
fn runs_on(id: FaceId, face: Face, design: Design, kit: Kit) -> List<Run> {
  var runs = List<Run>(), used = 0
  for label, string in design.strings {
    fitting = min(Int(string.panels), face.room(kit.panel) - used)
    if string.face != id or fitting == 0 { continue }

    places = List.filled_by(fitting, i => place_at(used + i, face, kit.panel))
    runs.push(Run { label, places, passes: design.passes(kit, string) })
    used += fitting
  }

  runs
}

fn Place.middle(self) -> (Int, Int) { (@x + @width / 2, @y + @height / 2) }

pub view FaceDrawing(id: FaceId, face: Face, design: Design, kit: Kit) {
  (width, height) = (face.width.units * 10, face.slope.units * 10)

  <svg
    viewBox="0 0 {width} {height}"
    role="img"
    aria-label="{face.name}, with {design.panels_on(id)} panels"
  >
    <rect class="sheeting" width={width} height={height}/>
    for x in 150..width by 300 { <line class="rib" x1={x} x2={x} y1="0" y2={height}/> }
    for index in design.panels_on(id)..min(face.room(kit.panel), most_outlines) {
      <Tile class="spare" place={place_at(index, face, kit.panel)}/>
    }
    for run in runs_on(id, face, design, kit) { <RunDrawing run={run}/> }
  </svg>
}

view RunDrawing(run: Run) {
  middles = run.places.map(place => place.middle())
  (x, y) = middles[0]

  <g class="run wire-{run.label.floor_mod(6)}" class.failing={not run.passes}>
    for i, place in run.places key i { <Tile class="module" place={place}/> }
    for i, (to_x, to_y) in middles key i {
      (from_x, from_y) = middles[max(i - 1, 0)]
      <line class="wire" x1={from_x} y1={from_y} x2={to_x} y2={to_y}/>
      <circle cx={to_x} cy={to_y} r="85"/>
    }
    <circle cx={x} cy={y} r="270"/>
    <text x={x} y={y}>"{run.label}"</text>
  </g>
}

view Tile(place: Place, ...rect) {
  <rect
    x={place.x + 15}
    y={place.y + 15}
    width={place.width - 30}
    height={place.height - 30}
    rx="40"
    ...
  />
}
