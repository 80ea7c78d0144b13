// Why an edge can't get out of a triangle without running into one of its sides.
import ../geometry { Edge, Notch, Point }
import ../terms { is_covered, is_partway, turn }
import ./edges { collide, crossing_weights, meeting_touches, separates, touch_is_a_collision }
import ./lines { can_cancel, ranks_balance, terms_cancel, three_on_a_line }

pub proof fn leaving_collides(notch: Notch, edge: Edge) {
  spec (from, to) = (notch.base.from, notch.base.to)

  require turn(from, to, notch.tip) > 0
  require is_covered(notch, edge.from), not is_covered(notch, edge.to)
  require edge.from != from, edge.from != to, edge.from != notch.tip

  claim collide(edge, notch.base) or collide(edge, notch.way_in()) or collide(edge, notch.way_out())

  two_sides_fix_a_corner(from, to, notch.tip, edge.from)
  line_meets_triangle(from, to, notch.tip, edge)
}

// Pasch's axiom: an edge that goes in through the base, and doesn't end inside, goes out again.
pub proof fn entering_collides(notch: Notch, edge: Edge) {
  spec (from, to) = (notch.base.from, notch.base.to)

  require turn(from, to, notch.tip) > 0, separates(edge, notch.base)
  require turn(from, to, edge.from) < 0 < turn(from, to, edge.to), not is_covered(notch, edge.to)

  claim collide(edge, notch.way_in()) or collide(edge, notch.way_out())

  line_meets_triangle(from, to, notch.tip, edge)
}

// The signs that relate an edge to a counterclockwise triangle. The rest is a search through cases.
proof fn line_meets_triangle(a: Point, b: Point, c: Point, edge: Edge) {
  spec (from, to) = (edge.from, edge.to)

  require turn(a, b, c) > 0

  claim is_related(a, b, c, edge) and is_related(b, c, a, edge) and is_related(c, a, b, edge)
  claim can_cancel(
    turn(b, c, from),
    turn(from, to, a),
    turn(c, a, from),
    turn(from, to, b),
    turn(a, b, from),
    turn(from, to, c),
  )
  claim can_cancel(
    turn(b, c, to),
    turn(from, to, a),
    turn(c, a, to),
    turn(from, to, b),
    turn(a, b, to),
    turn(from, to, c),
  )

  // The other sides, and the edge's other end, follow by symmetry.
  side_is_related(a, b, c, edge)
  weights_balance(a, b, c, from, edge)
}

spec fn is_related(a: Point, b: Point, c: Point, edge: Edge) -> Bool {
  Edge { from, to } = edge
  turn(a, b, from) - turn(a, b, to) == turn(from, to, b) - turn(from, to, a)
    and can_cancel(
      -turn(a, b, c),
      turn(from, to, c),
      turn(b, c, from),
      turn(c, a, to),
      -turn(b, c, to),
      turn(c, a, from),
    )
    and (not goes_out(edge, a, b) or collide(edge, Edge { from: a, to: b }))
}

proof fn side_is_related(a: Point, b: Point, c: Point, edge: Edge) {
  spec (from, to) = (edge.from, edge.to)

  require a != b

  claim is_related(a, b, c, edge)

  terms_cancel(
    -turn(a, b, c),
    turn(from, to, c),
    turn(b, c, from),
    turn(c, a, to),
    -turn(b, c, to),
    turn(c, a, from),
  )
  if goes_out(edge, a, b) { going_out_collides(edge, a, b) }
}

// Whether an edge passes between `a` and `b`, to end on the right of the line through them.
spec fn goes_out(edge: Edge, a: Point, b: Point) -> Bool {
  Edge { from, to } = edge
  turn(a, b, to) < 0 <= turn(a, b, from)
    and turn(from, to, a) <= 0 <= turn(from, to, b)
    and (turn(a, b, from) > 0 or turn(from, to, a) < 0 < turn(from, to, b))
}

proof fn going_out_collides(edge: Edge, a: Point, b: Point) {
  require goes_out(edge, a, b)

  claim collide(edge, Edge { from: a, to: b })

  spec side = Edge { from: a, to: b }
  meeting_touches(side, edge, crossing_weights(side, edge))
  touch_is_a_collision(edge, side)
}

// A point is a mean of a triangle's corners, each weighted by the area that's opposite it. So if
// it's on an edge's line, the corners' weighted distances from that line cancel out.
proof fn weights_balance(a: Point, b: Point, c: Point, point: Point, edge: Edge) {
  spec (from, to) = (edge.from, edge.to)

  require point == from or point == to

  claim can_cancel(
    turn(b, c, point),
    turn(from, to, a),
    turn(c, a, point),
    turn(from, to, b),
    turn(a, b, point),
    turn(from, to, c),
  )

  terms_cancel(
    turn(b, c, point),
    turn(from, to, a),
    turn(c, a, point),
    turn(from, to, b),
    turn(a, b, point),
    turn(from, to, c),
  )
}

// Only a corner is on two sides' lines.
proof fn two_sides_fix_a_corner(a: Point, b: Point, c: Point, point: Point) {
  require turn(a, b, c) > 0, point != a, point != b, point != c

  claim Int(turn(a, b, point) == 0) + Int(turn(b, c, point) == 0) + Int(turn(c, a, point) == 0) <= 1

  if turn(a, b, point) == 0 and turn(a, c, point) == 0 { three_on_a_line(a, point, a, b, c) }
  if turn(b, a, point) == 0 and turn(b, c, point) == 0 { three_on_a_line(b, point, a, b, c) }
  if turn(c, a, point) == 0 and turn(c, b, point) == 0 { three_on_a_line(c, point, a, b, c) }
}

// A point in a triangle that's on the edge of a half-plane around that triangle is on its border.
pub proof fn border_point_is_partway(notch: Notch, edge: Edge) {
  spec (from, to) = (notch.base.from, notch.base.to)
  spec point = edge.from

  require turn(from, to, notch.tip) > 0, is_covered(notch, point), edge.from != edge.to
  require point != from, point != to, point != notch.tip
  require turn(point, edge.to, from) >= 0,
    turn(point, edge.to, to) >= 0,
    turn(point, edge.to, notch.tip) >= 0

  claim is_partway(notch.base, point)
    or is_partway(notch.way_in(), point)
    or is_partway(notch.way_out(), point)

  weights_balance(from, to, notch.tip, point, edge)
  if turn(point, edge.to, from) == 0
      and turn(point, edge.to, to) == 0
      and turn(point, edge.to, notch.tip) == 0 {
    three_on_a_line(point, edge.to, from, to, notch.tip)
  }

  ranks_balance(from, to, notch.tip, point)
}
