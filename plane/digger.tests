import ./samples { at, edge }

// A 12 by 10 rectangle, whose floor is the first edge to be dug.
fn room_with(inner: [Point]) -> Digger {
  var points: List<Point> = [at(0, 0), at(12, 0), at(12, 10), at(0, 10)]
  points.extend(inner)
  Digger.new(points.sorted())
}

const floor = edge(at(0, 0), at(12, 0))
const ceiling = edge(at(12, 10), at(0, 10))
const left_wall = edge(at(0, 10), at(0, 0))

test "the longest edge is dug, and one with no point to go to is stuck" {
  var room = room_with([at(6, 2)])
  room.dig_down_to(10)
  expect room.boundary() == [at(0, 0), at(6, 2), at(12, 0), at(12, 10), at(0, 10)]
  expect room.digs == [Notch { base: floor, tip: at(6, 2) }]
  expect room.stuck == [ceiling]
  expect room.twice_area == 240 - 24
}

test "a dig that would strand a point is rejected" {
  room = room_with([at(6, 2), at(6, 4)])
  expect is_sound(room.tree, Notch { base: floor, tip: at(6, 2) })
  expect not is_sound(room.tree, Notch { base: floor, tip: at(6, 4) })
}

test "a dig that would cross or touch the outline is rejected" {
  (tip, is_clear) = each((at(11, 3), false), (at(9, 7), false), (at(9, 8), true))
  var room = room_with([at(6, 8), tip])
  room.tree.link(edge(at(0, 0), at(6, 8)))
  room.tree.link(edge(at(6, 8), at(12, 0)))
  expect is_sound(room.tree, Notch { base: ceiling, tip }) == is_clear
  expect not is_sound(room.tree, Notch { base: left_wall, tip })
}

// Each hidden point has a short wall of its own, and none is behind another.
test "a dig is found past any number of obstacles" {
  count = each(1, max_obstacles, max_obstacles + 1, 30)
  hidden = List.filled_by(count, i => at(4_000_000 + 60_000 * i, 20_000))
  far = at(100_000, 20_002)
  walls = hidden.map(point => edge(at(point.x, 19_990), at(point.x + 1, 20_001)))
  var tree = Tree.of(hidden + walls.map(wall => wall.from) + [far])
  for wall in walls { tree.link(wall) }

  base = edge(at(0, 0), at(10_000_000, 0))
  expect choose_notch(tree, base) == Notch { base, tip: far }
}
