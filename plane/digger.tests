import ./samples { at, edge }

// A 12 by 10 rectangle, whose floor is the first edge to be dug.
fn room_with(inner: [Point]) -> Digger {
  var points: List<Point> = [at(0, 0), at(12, 0), at(12, 10), at(0, 10)]
  points.extend(inner)
  Digger.new(points.sorted())
}

const floor = edge(at(0, 0), at(12, 0))
const ceiling = edge(at(12, 10), at(0, 10))
const left_wall = edge(at(0, 10), at(0, 0))

test "the longest edge is dug, and one with no point to go to is stuck" {
  var room = room_with([at(6, 2)])
  room.dig_down_to(10)
  expect room.boundary() == [at(0, 0), at(6, 2), at(12, 0), at(12, 10), at(0, 10)]
  expect room.digs == [Notch { base: floor, tip: at(6, 2) }]
  expect room.stuck == [ceiling]
  expect room.twice_area == 240 - 24
}

test "a dig that would strand a point is rejected" {
  room = room_with([at(6, 2), at(6, 4)])
  expect is_sound(room.tree, Notch { base: floor, tip: at(6, 2) })
  expect not is_sound(room.tree, Notch { base: floor, tip: at(6, 4) })
}

test "a dig that would cross or touch the outline is rejected" {
  (tip, is_clear) = each((at(11, 3), false), (at(9, 7), false), (at(9, 8), true))
  var room = room_with([at(6, 8), tip])
  room.tree.link(edge(at(0, 0), at(6, 8)))
  room.tree.link(edge(at(6, 8), at(12, 0)))
  expect is_sound(room.tree, Notch { base: ceiling, tip }) == is_clear
  expect not is_sound(room.tree, Notch { base: left_wall, tip })
}
