import ./samples { Cell, at, edge }

test "the hull keeps the points along its sides" {
  grid = List.filled_by(9, i => at(i / 3, i % 3))
  expect convex_hull(grid)
    == [at(0, 0), at(1, 0), at(2, 0), at(2, 1), at(2, 2), at(1, 2), at(0, 2), at(0, 1)]
}

test "no point is outside a side of the hull, or partway along one" (cells: List<Cell>) {
  points = Set.of(cells.map(cell => cell.point())).keys().sorted()
  if points.size < 3 or points.all(p => edge(points[0], points[1]).leftward(p) == 0) { return }
  hull = convex_hull(points)
  expect hull[0] == points[0] and hull.size >= 3 and Set.of(hull).size == hull.size
  for i, corner in hull {
    side = edge(corner, hull[(i + 1) % hull.size])
    expect points.has(corner)
    expect points.all(point => side.leftward(point) >= 0 and not side.passes_through(point))
  }
}

expect twice_area([at(1, 1), at(2, 1), at(4, 1), at(4, 2), at(1, 3)]) == 9
