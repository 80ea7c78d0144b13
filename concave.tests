data Sighting { name: Text, x: Int, y: Int }

fn wrap(points: [(Int, Int)], max_edge: Int) -> Outline<(Int, Int)> {
  outline(points, max_edge, point => point)
}

test "the boundary, the digs and the stuck edges are the caller's items" {
  sightings = [
    Sighting { name: "heron", x: 0, y: 0 },
    Sighting { name: "otter", x: 12, y: 0 },
    Sighting { name: "crane", x: 12, y: 10 },
    Sighting { name: "stoat", x: 0, y: 10 },
    Sighting { name: "vole", x: 6, y: 2 },
  ]

  found = outline(sightings, 10, sighting => (sighting.x, sighting.y))
  [heron, otter, crane, stoat, vole] = sightings
  expect found == Outline<Sighting> {
    shape: :polygon,
    boundary: [heron, vole, otter, crane, stoat],
    digs: [Dig { from: heron, through: vole, to: otter }],
    stuck: [Edge { from: crane, to: stoat }],
    twice_area: 216,
  }
}

expect wrap([], 1) == Outline { shape: :empty, boundary: [] }
expect wrap([(3, 4), (3, 4)], 1) == Outline { shape: :point, boundary: [(3, 4)] }

test "points in one line come back as a segment" {
  (dx, dy) = each((5, 0), (0, 5), (3, 4), (3, -4))
  points = [1, 3, 0, 2, 3].map(step => (step * dx, step * dy))
  end = (3 * dx, 3 * dy)
  expect wrap(points, 15) == Outline { shape: :segment, boundary: [(0, 0), end] }
  expect wrap(points, 14).stuck == [Edge { from: (0, 0), to: end }]
}

test "the first item at a position stands for the others" {
  points = [(4, 0), (0, 0), (4, 0), (0, 4), (0, 0)]
  expect outline([0, 1, 2, 3, 4], 9, index => points[index]).boundary == [1, 0, 3]
}

test "an edge that's exactly as long as the setting is kept" {
  points = [(0, 0), (8, 0), (0, 6), (3, 2)]
  expect wrap(points, each(10, Int.max_value())).digs.is_empty()
  expect wrap(points, 9).digs == [Dig { from: (8, 0), through: (3, 2), to: (0, 6) }]
}

test "every edge is longer than a setting of zero or less" {
  points = [(0, 0), (8, 0), (0, 6), (3, 2)]
  expect wrap(points, 0).stuck.size == 4
  expect wrap(points, each(-1, -100, Int.min_value())) == wrap(points, 0)
}

test "a bay with straight walls is dug out to its end" {
  grid = List.filled_by(15 * 30, i => (i % 15, i / 15))
  found = wrap(grid.filter(((x, y)) => x <= 2 or x >= 12 or y <= 2), 2)
  expect found.stuck.is_empty()

  // The whole floor ties for nearest, so its left corner is dug. A short edge cuts off the right
  // one.
  expect found.boundary.has((2, 2)) and not found.boundary.has((12, 2))
  expect found.twice_area == 2 * (14 * 29 - 10 * 27) + 1
}

test "the largest coordinates are exact, and larger ones are refused" {
  far = 10.pow(18)
  found = wrap([(-far, -far), (far, -far), (far, far), (-far, far), (0, 1 - far)], 0)
  expect found.digs == [Dig { from: (-far, -far), through: (0, 1 - far), to: (far, -far) }]
  expect found.twice_area == i128(far) * far * 8 - 2 * far

  beyond = each(far + 1, -far - 1, Int.min_value())
  expect wrap([(0, 0), each((beyond, 0), (0, beyond))], 0) fails OutOfRange { index: 1 }
}

test "a refusal names the first item that's out of range" {
  far = 10.pow(18) + 1
  expect wrap([(0, 0), (1, 1), (far, 0), (0, far)], 0) fails OutOfRange { index: 2 }
  expect "{OutOfRange { index: 2 }}"
    == "item 2 has a coordinate that isn't between -10^18 and 10^18"
}
