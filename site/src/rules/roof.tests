import ./fixtures { panel }

fn face(width: Metres, slope: Metres) -> Face { Face { name: "Roof", width, slope } }

test "a row needs a gap between panels, but none at its ends" {
  expect face(5.08, 1.7).room(panel) == 5
  expect face(5.07, 1.7).room(panel) == 4
}

test "panels lie in landscape only if more fit that way" {
  expect face(3.42, 3.04).grid(panel) == Grid { columns: 2, rows: 3, is_portrait: false }
  expect face(3.42, 3.42).grid(panel) == Grid { columns: 3, rows: 2, is_portrait: true }
}

expect face(0.9, 9).room(panel) == 0
