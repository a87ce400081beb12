import test_tabs { css, open_tab }
import ../rules/fixtures { design_of, kit }

test "a wire snakes along the rows, and the next string starts where it ends" {
  face = Face { name: "Roof", width: 3.24, slope: 3.42 }
  runs = runs_on(1, face, design_of([9, 9], [(1, 0, 4), (2, 0, 5), (1, 1, 3)]), kit)
  expect runs.map(run => run.label) == [1, 3]
  expect runs[0].places.map(place => (place.x, place.y))
    == [(100, 0), (1120, 0), (2140, 0), (2140, 1720)]
  expect runs[1].places.map(place => (place.x, place.y)) == [(1120, 1720), (100, 1720)]
}

test "each face draws its own panels and its spare places" with test_tabs {
  tab = open_tab("/jobs/3")
  expect tab.count(css("figure:first-child .module")) == 8
  expect tab.count(css("figure:first-child .spare")) == 2
  expect tab.count(css("figure:last-child .module")) == 7
  expect tab.texts(css("figcaption small")) == ["8 of 10 places", "7 of 8 places"]
  expect tab.count(css(".failing .module")) == 0

  tab.visit("/jobs/9")
  expect tab.count(css(".failing .module")) == 14
}
