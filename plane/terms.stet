// The terms in which the package's rules are claimed. They're for proofs alone, and their
// arithmetic is exact. They mustn't call the code that they judge, or one slip would change both.
import ./geometry { Edge, Notch, Point }

// Twice the area of a triangle. It's positive if the corners run counterclockwise, negative if they
// run clockwise, and zero if they're in one line.
pub spec fn turn(a: Point, b: Point, c: Point) -> Int {
  opaque

  (b.x - a.x) * (c.y - a.y) - (b.y - a.y) * (c.x - a.x)
}

// Every proof about `turn` gets these facts, so that few have to look inside it.
pub proof fn turn_is_alternating(a: Point, b: Point, c: Point) {
  about turn(a, b, c)

  claim turn(a, b, c) == turn(b, c, a) and turn(a, b, c) == -turn(b, a, c)
  claim if a == b or b == c or c == a { turn(a, b, c) == 0 }
}

// Whether `a` has the lower x, or the same x and the lower y. Points that are in one line come in
// this order along it.
pub spec fn precedes(a: Point, b: Point) -> Bool { a.x < b.x or (a.x == b.x and a.y < b.y) }

// Whether the points are sorted and distinct.
pub spec fn is_ascending(points: [Point]) -> Bool {
  every j in 0..points.size {
    every i in 0..j { precedes(points[i], points[j]) }
  }
}

// Whether two lists are the same, apart from their order and any repeats.
pub spec fn has_same_points(points: [Point], others: [Point]) -> Bool {
  (every point in points { others.has(point) }) and every point in others { points.has(point) }
}

// Whether the parts have just what the whole has, as many times as it does, and none is empty.
pub spec fn is_partition<T: Exact>(parts: [List<T>], whole: [T]) -> Bool {
  opaque

  is_permutation(parts.flat_map(part => part), whole)
    and every part in parts { not part.is_empty() }
}

// Whether no three of the points make a triangle.
pub spec fn is_in_line(points: [Point]) -> Bool {
  every a in points {
    every b in points {
      every c in points { turn(a, b, c) == 0 }
    }
  }
}

// Whether a point is on the segment from `first` to `last`, where `first` is the lower end.
pub spec fn is_on_segment(first: Point, last: Point, point: Point) -> Bool {
  turn(first, last, point) == 0 and not precedes(point, first) and not precedes(last, point)
}

// The square of an edge's length.
pub spec fn squared(edge: Edge) -> Int {
  opaque

  claim result >= 0

  run = edge.to.x - edge.from.x
  rise = edge.to.y - edge.from.y
  run * run + rise * rise
}

pub spec fn is_too_long(edge: Edge, max_edge: Int) -> Bool {
  max_edge < 0 or squared(edge) > max_edge * max_edge
}

// Whether no step of at most `gap` leads from a point in the group to one that's outside it.
pub spec fn is_closed(group: [Point], points: [Point], gap: Int) -> Bool {
  opaque

  every from in group {
    every to in points { group.has(to) or is_too_long(Edge { from, to }, gap) }
  }
}

// Whether the list has each of the edges that's too long, once, and nothing else.
pub spec fn lists_long_edges(list: [Edge], edges: [Edge], max_edge: Int) -> Bool {
  opaque

  every edge: Edge {
    list.count_of(edge) == Int(edges.has(edge) and is_too_long(edge, max_edge))
  }
}

// Whether a point is on an edge, and isn't one of its ends.
pub spec fn is_partway(edge: Edge, point: Point) -> Bool {
  turn(edge.from, edge.to, point) == 0
    and ((precedes(edge.from, point) and precedes(point, edge.to))
      or (precedes(edge.to, point) and precedes(point, edge.from)))
}

// Names a point on each of two edges, as a weighted mean of its ends. It needn't have whole
// coordinates.
pub spec data Weights { a_from: Int, a_to: Int, b_from: Int, b_to: Int }

// Whether the weights are valid, and at least one of the points that they name isn't an end.
pub spec fn Weights.is_partway(self) -> Bool {
  min(min(@a_from, @a_to), min(@b_from, @b_to)) >= 0
    and @a_from + @a_to == @b_from + @b_to
    and (min(@a_from, @a_to) > 0 or min(@b_from, @b_to) > 0)
}

pub spec fn meet_at(a: Edge, b: Edge, at: Weights) -> Bool {
  at.is_partway()
    and at.a_from * a.from.x + at.a_to * a.to.x == at.b_from * b.from.x + at.b_to * b.to.x
    and at.a_from * a.from.y + at.a_to * a.to.y == at.b_from * b.from.y + at.b_to * b.to.y
}

// Whether two edges have a point in common, other than one that's an end of both. So they touch if
// they cross or overlap, or if one runs into the other.
pub spec fn touches(a: Edge, b: Edge) -> Bool {
  opaque

  any at: Weights { meet_at(a, b, at) }
}

// The edges that join each corner to the next, and the last to the first.
pub spec fn sides(corners: [Point]) -> [Edge] {
  opaque

  claim result.size == corners.size
  claim every i in 0..corners.size {
    result[i].from == corners[i]
      and result[i].to == corners[if i + 1 < corners.size { i + 1 } else { 0 }]
  }

  range_list(0, corners.size)
    .map(i => Edge { from: corners[i], to: corners[if i + 1 < corners.size { i + 1 } else { 0 }] })
}

// Whether the corners are the convex hull of the points, counterclockwise. No point is outside a
// side, and any that's on a side is a corner.
pub spec fn is_hull(corners: [Point], points: [Point]) -> Bool {
  opaque

  corners.size >= 3
    and corners.all_distinct(corner => corner)
    and (every corner in corners { points.has(corner) })
    and every side in sides(corners) {
      every point in points {
        turn(side.from, side.to, point) >= 0 and not is_partway(side, point)
      }
    }
}

// Whether the corners make a polygon that never crosses or touches itself.
pub spec fn is_simple(corners: [Point]) -> Bool {
  opaque

  corners.size >= 3 and corners.all_distinct(corner => corner) and every a in sides(corners) {
    every b in sides(corners) { a == b or not touches(a, b) }
  }
}

// How an edge crosses the ray that runs down from a point: 1 if it goes from left to right, -1 if
// it goes from right to left, and 0 if it misses. The ray leans so slightly to the right that it
// meets no other point with whole coordinates, and the points that precede its start are those on
// its left.
pub spec fn crossing(edge: Edge, point: Point) -> Int {
  opaque

  Edge { from, to } = edge
  if precedes(from, point) and precedes(point, to) and turn(from, to, point) > 0 { return 1 }
  if precedes(to, point) and precedes(point, from) and turn(from, to, point) < 0 { return -1 }
  0
}

// How many times a polygon goes counterclockwise around a point. It's 0 for one that's outside.
pub spec fn winding(corners: [Point], point: Point) -> Int {
  sides(corners).sum(side => crossing(side, point))
}

// Whether each point is a corner, or is inside the polygon.
pub spec fn encloses(corners: [Point], points: [Point]) -> Bool {
  opaque

  every point in points { corners.has(point) or winding(corners, point) == 1 }
}

// Twice a polygon's area, by the shoelace formula. It's negative if the corners run clockwise.
pub spec fn shoelace(corners: [Point]) -> Int { sides(corners).sum(side => swept(side)) }

// Twice the area of the triangle that an edge makes with the origin.
pub spec fn swept(edge: Edge) -> Int {
  opaque

  edge.from.x * edge.to.y - edge.to.x * edge.from.y
}

// Whether a point is in a notch's triangle or on its border. The tip has to be left of the base.
pub spec fn is_covered(notch: Notch, point: Point) -> Bool {
  Edge { from, to } = notch.base
  turn(from, to, point) >= 0
    and turn(to, notch.tip, point) >= 0
    and turn(notch.tip, from, point) >= 0
}

// Whether a notch goes inward, and its triangle holds none of the points but its own three corners.
pub spec fn is_vacant(notch: Notch, points: [Point]) -> Bool {
  opaque

  Edge { from, to } = notch.base
  turn(from, to, notch.tip) > 0 and every point in points {
    point == from or point == to or point == notch.tip or not is_covered(notch, point)
  }
}

// Whether a notch's base could be dug into two shorter edges, without cutting away a point or
// making the outline touch itself.
pub spec fn can_shorten(notch: Notch, corners: [Point], points: [Point]) -> Bool {
  opaque

  way_in = Edge { from: notch.base.from, to: notch.tip }
  way_out = Edge { from: notch.tip, to: notch.base.to }
  max(squared(way_in), squared(way_out)) < squared(notch.base)
    and is_vacant(notch, points)
    and not corners.has(notch.tip)
    and every side in sides(corners) { not touches(way_in, side) and not touches(way_out, side) }
}

pub spec fn is_stuck(edge: Edge, corners: [Point], points: [Point]) -> Bool {
  opaque

  every tip in points { not can_shorten(Notch { base: edge, tip }, corners, points) }
}

// The corners after a dig, which puts its tip between the ends of its base.
pub spec fn dug(corners: [Point], notch: Notch) -> [Point] {
  opaque

  at = sides(corners).find(notch.base) else return corners
  corners[..at + 1] + [notch.tip] + corners[at + 1..]
}

// The corners after some digs, made in order.
pub spec fn replayed(corners: [Point], digs: [Notch]) -> [Point] {
  last = digs.last() else return corners
  dug(replayed(corners, digs[..digs.size - 1]), last)
}

// Whether the digs lead from `start` to `end`. Each has to add a corner, so none can be skipped.
pub spec fn digs_lead(start: [Point], digs: [Notch], end: [Point]) -> Bool {
  opaque

  end == replayed(start, digs) and end.size == start.size + digs.size
}

// Whether `digs` are the first of `all`, and the next, if there is one, isn't of an edge that's too
// long.
pub spec fn stops_short(digs: [Notch], all: [Notch], max_edge: Int) -> Bool {
  opaque

  digs.is_prefix_of(all)
    and not (all.get(digs.size) is some(next) and is_too_long(next.base, max_edge))
}
