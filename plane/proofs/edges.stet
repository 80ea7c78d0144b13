// Why the code's test of whether two edges collide agrees with what it means for them to touch.
import ../geometry { Edge, Point }
import ../terms { Weights, is_partway, meet_at, touches, turn }
import ./lines { rank }

// Whether each edge has its ends on opposite sides of the other's line, or an end is partway along
// the other edge.
pub spec fn collide(a: Edge, b: Edge) -> Bool {
  (separates(a, b) and separates(b, a))
    or is_partway(a, b.from)
    or is_partway(a, b.to)
    or is_partway(b, a.from)
    or is_partway(b, a.to)
}

pub spec fn separates(line: Edge, edge: Edge) -> Bool {
  start = turn(line.from, line.to, edge.from)
  end = turn(line.from, line.to, edge.to)
  start < 0 < end or end < 0 < start
}

pub proof fn collision_is_a_touch(a: Edge, b: Edge) {
  require a.collides_with(b)

  claim touches(a, b)

  prove collide(a, b)

  if is_partway(a, b.from) { end_touches(a, b, b.from) }
  if is_partway(a, b.to) { end_touches(a, b, b.to) }
  if is_partway(b, a.from) { end_touches(b, a, a.from) }
  if is_partway(b, a.to) { end_touches(b, a, a.to) }
  if separates(a, b) and separates(b, a) { crossing_touches(a, b) }
}

proof fn end_touches(a: Edge, b: Edge, end: Point) {
  require is_partway(a, end), end == b.from or end == b.to

  claim touches(a, b) and touches(b, a)

  spec is_rising = rank(a.from, true) < rank(a.to, true)
  spec ahead = rank(a.to, is_rising) - rank(end, is_rising)
  spec behind = rank(end, is_rising) - rank(a.from, is_rising)

  // The end is a mean of `a`'s ends, each weighted by how far away the other is.
  prove ahead * a.from.x + behind * a.to.x == (ahead + behind) * end.x
    and ahead * a.from.y + behind * a.to.y == (ahead + behind) * end.y

  if end == b.from {
    meeting_touches(a, b, Weights { a_from: ahead, a_to: behind, b_from: ahead + behind, b_to: 0 })
  } else {
    meeting_touches(a, b, Weights { a_from: ahead, a_to: behind, b_from: 0, b_to: ahead + behind })
  }
}

proof fn crossing_touches(a: Edge, b: Edge) {
  require separates(a, b), separates(b, a)

  claim touches(a, b)

  spec at = crossing_weights(a, b)
  if at.a_from > 0 {
    meeting_touches(a, b, at)
  } else {
    meeting_touches(a, b, Weights {
      a_from: -at.a_from,
      a_to: -at.a_to,
      b_from: -at.b_from,
      b_to: -at.b_to,
    })
  }
}

// Where two edges' lines cross. Each end is weighted by how far the other is from the other line.
pub spec fn crossing_weights(a: Edge, b: Edge) -> Weights {
  claim result.a_from + result.a_to == result.b_from + result.b_to
  claim result.a_from * a.from.x + result.a_to * a.to.x
    == result.b_from * b.from.x + result.b_to * b.to.x
  claim result.a_from * a.from.y + result.a_to * a.to.y
    == result.b_from * b.from.y + result.b_to * b.to.y

  Weights {
    a_from: turn(b.from, b.to, a.to),
    a_to: -turn(b.from, b.to, a.from),
    b_from: -turn(a.from, a.to, b.to),
    b_to: turn(a.from, a.to, b.from),
  }
}

pub proof fn meeting_touches(a: Edge, b: Edge, at: Weights) {
  require meet_at(a, b, at)

  claim touches(a, b) and touches(b, a)

  prove meet_at(b, a, Weights {
    a_from: at.b_from,
    a_to: at.b_to,
    b_from: at.a_from,
    b_to: at.a_to,
  })
}

// The exception is for an edge and itself, whichever way it runs.
pub proof fn touch_is_a_collision(a: Edge, b: Edge) {
  require a.from != a.to, b.from != b.to, a != b, a.from != b.to or a.to != b.from

  claim if touches(a, b) or touches(b, a) { collide(a, b) and a.collides_with(b) }

  prove every at: Weights {
    if meet_at(a, b, at) { collide(a, b) }
  } by {
    meeting_collides(a, b, at)
  }
}

proof fn meeting_collides(a: Edge, b: Edge, at: Weights) {
  require a.from != a.to, b.from != b.to, a != b, a.from != b.to or a.to != b.from
  require meet_at(a, b, at)

  claim collide(a, b)

  meeting_is_on_one_side(a, a, b, at)
  means_overlap(0, 0, turn(a.from, a.to, b.from), turn(a.from, a.to, b.to), at)
  means_overlap(turn(b.from, b.to, a.from), turn(b.from, b.to, a.to), 0, 0, at)
  means_overlap(rank(a.from, true), rank(a.to, true), rank(b.from, true), rank(b.to, true), at)
}

// The point where two edges meet is equally far from a line, whichever edge it's worked out from.
pub proof fn meeting_is_on_one_side(line: Edge, a: Edge, b: Edge, at: Weights) {
  require meet_at(a, b, at)

  spec p = line.from
  spec q = line.to

  claim at.a_from * turn(p, q, a.from) + at.a_to * turn(p, q, a.to)
    == at.b_from * turn(p, q, b.from) + at.b_to * turn(p, q, b.to)
}

// Two weighted means can only be equal if neither pair of values is all above the other.
pub proof fn means_overlap(a_from: Int, a_to: Int, b_from: Int, b_to: Int, at: Weights) {
  require at.is_partway()
  require at.a_from * a_from + at.a_to * a_to == at.b_from * b_from + at.b_to * b_to

  // A value that has no weight doesn't count.
  spec a = if at.a_from == 0 { a_to } else { a_from }
  spec b = if at.a_to == 0 { a_from } else { a_to }
  spec c = if at.b_from == 0 { b_to } else { b_from }
  spec d = if at.b_to == 0 { b_from } else { b_to }

  claim (a == b == c == d) or (min(a, b) < max(c, d) and min(c, d) < max(a, b))

  mean_is_inside(a, b, at.a_from, at.a_to)
  order_survives_scaling(min(a, b), max(c, d), at.a_from + at.a_to)
}

proof fn mean_is_inside(a: Int, b: Int, of_a: Int, of_b: Int) {
  require a == b or min(of_a, of_b) > 0

  claim if a == b {
    a * (of_a + of_b) == of_a * a + of_b * b
  } else {
    min(a, b) * (of_a + of_b) < of_a * a + of_b * b < max(a, b) * (of_a + of_b)
  }
}

proof fn order_survives_scaling(a: Int, b: Int, scale: Int) {
  require scale > 0

  claim (a < b) == (a * scale < b * scale) and (a == b) == (a * scale == b * scale)
}
