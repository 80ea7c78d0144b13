// Why the monotone chain finds the convex hull.
part of hull

import ../terms { crossing, is_partway, sides, turn, winding }
import ./lines { one_line_holds_all, rank, turns_are_in_order }

spec fn is_ranked(points: [Point], is_rising: Bool) -> Bool {
  every j in 0..points.size {
    every i in 0..j { rank(points[i], is_rising) < rank(points[j], is_rising) }
  }
}

// Whether a point is neither to the right of an edge nor partway along it.
spec fn supports(from: Point, to: Point, point: Point, is_rising: Bool) -> Bool {
  turn(from, to, point) >= Int(rank(from, is_rising) < rank(point, is_rising) < rank(to, is_rising))
}

// Whether the path starts at the first of the points, goes through some others in order, and
// supports them all.
spec fn is_chain(path: [Point], points: [Point], is_rising: Bool) -> Bool {
  is_ranked(path, is_rising)
    and path.first() == points.first()
    and (every corner in path { points.has(corner) })
    and every i in 1..path.size {
      every point in points { supports(path[i - 1], path[i], point, is_rising) }
    }
}

// Whether an edge from the path's end to `next` would have every point beyond that end on its left.
spec fn passes_under(path: [Point], next: Point, points: [Point], is_rising: Bool) -> Bool {
  every point in points {
    if path.last() is some(end) and rank(end, is_rising) < rank(point, is_rising) {
      turn(end, next, point) > 0
    }
  }
}

proof fn popping_keeps_chain(path: [Point], next: Point, points: [Point], is_rising: Bool) {
  require is_chain(path, points, is_rising), passes_under(path, next, points, is_rising)
  require every point in points { rank(point, is_rising) < rank(next, is_rising) }
  require path.size >= 2, turn(path[path.size - 2], path[path.size - 1], next) < 0

  claim is_chain(path[..path.size - 1], points, is_rising)
  claim passes_under(path[..path.size - 1], next, points, is_rising)

  spec from = path[path.size - 2]
  spec to = path[path.size - 1]
  prove every point in points {
    if rank(from, is_rising) < rank(point, is_rising) { turn(from, next, point) > 0 }
  } by {
    shortcut_passes_under(from, to, next, point, is_rising)
  }
}

proof fn shortcut_passes_under(from: Point, to: Point, next: Point, point: Point, is_rising: Bool) {
  require rank(from, is_rising) < rank(to, is_rising) < rank(next, is_rising)
  require rank(from, is_rising) < rank(point, is_rising) < rank(next, is_rising)
  require turn(from, to, next) < 0, turn(from, to, point) >= 0
  require if rank(to, is_rising) < rank(point, is_rising) { turn(to, next, point) > 0 }

  claim turn(from, next, point) > 0

  if rank(point, is_rising) < rank(to, is_rising) {
    turns_are_in_order(from, point, to, next, is_rising)
  }
}

proof fn pushing_keeps_chain(path: [Point], next: Point, points: [Point], is_rising: Bool) {
  require is_chain(path, points, is_rising), passes_under(path, next, points, is_rising)
  require is_ranked(points + [next], is_rising)
  require if path.size >= 2 { turn(path[path.size - 2], path[path.size - 1], next) >= 0 }

  claim is_chain(path + [next], points + [next], is_rising)

  if path.size > 0 {
    spec end = path[path.size - 1]
    prove every point in points { rank(point, is_rising) < rank(next, is_rising) }
    prove every point in points { supports(end, next, point, is_rising) } by {
      if rank(point, is_rising) < rank(end, is_rising) {
        left_turn_supports_earlier(path[path.size - 2], end, next, point, is_rising)
      }
    }

    prove every i in 1..path.size { supports(path[i - 1], path[i], next, is_rising) } by {
      if i < path.size - 1 {
        earlier_edge_supports_next(path[i - 1], path[i], end, next, is_rising)
      }
    }
  }
}

proof fn left_turn_supports_earlier(
  from: Point,
  end: Point,
  next: Point,
  point: Point,
  is_rising: Bool,
) {
  require rank(from, is_rising) < rank(end, is_rising) < rank(next, is_rising),
    rank(point, is_rising) < rank(end, is_rising)
  require turn(from, end, next) >= 0, turn(from, end, point) >= 0

  claim turn(end, next, point) >= 0

  if rank(point, is_rising) < rank(from, is_rising) {
    turns_are_in_order(point, from, end, next, is_rising)
  }

  if rank(from, is_rising) < rank(point, is_rising) {
    turns_are_in_order(from, point, end, next, is_rising)
  }
}

proof fn earlier_edge_supports_next(
  from: Point,
  to: Point,
  end: Point,
  next: Point,
  is_rising: Bool,
) {
  require rank(from, is_rising) < rank(to, is_rising) < rank(end, is_rising) < rank(next, is_rising)
  require turn(from, to, end) >= 0, turn(end, next, to) >= 0

  claim turn(from, to, next) >= 0

  turns_are_in_order(from, to, end, next, is_rising)
}

// The edges that join each point of a path to the next.
spec fn steps(path: [Point]) -> [Edge] {
  opaque

  claim result.size == max(path.size - 1, 0)
  claim every i in 0..result.size { result[i].from == path[i] and result[i].to == path[i + 1] }

  range_list(0, max(path.size - 1, 0)).map(i => Edge { from: path[i], to: path[i + 1] })
}

// Whether the path is a chain from one end of the points to the other, in whatever order they are.
spec fn is_half(
  path: [Point],
  first: Point,
  last: Point,
  points: [Point],
  is_rising: Bool,
) -> Bool {
  path.size >= 2
    and path[0] == first
    and path[path.size - 1] == last
    and is_ranked(path, is_rising)
    and (every corner in path { points.has(corner) })
    and every edge in steps(path) {
      every point in points { supports(edge.from, edge.to, point, is_rising) }
    }
}

spec fn joined(lower: [Point], upper: [Point]) -> [Point] {
  require lower.size > 0, upper.size > 0

  lower[..lower.size - 1] + upper[..upper.size - 1]
}

proof fn chains_make_hull(points: [Point], lower: [Point], upper: [Point]) {
  require is_ascending(points), not is_in_line(points), points.size > 1
  require is_chain(lower, points, true), lower.last() == points.last()
  require is_chain(upper, points.reversed(), false), upper.last() == points.first()

  claim is_hull(joined(lower, upper), points) and encloses(joined(lower, upper), points)

  spec first = points[0]
  spec last = points[points.size - 1]
  halves_make_hull(points, lower, upper, first, last)
  prove every point in points {
    if not joined(lower, upper).has(point) { winding(joined(lower, upper), point) == 1 }
  } by {
    halves_go_around(points, lower, upper, first, last, point)
  }
}

proof fn halves_make_hull(
  points: [Point],
  lower: [Point],
  upper: [Point],
  first: Point,
  last: Point,
) {
  require not is_in_line(points),
    is_half(lower, first, last, points, true),
    is_half(upper, last, first, points, false)

  claim is_hull(joined(lower, upper), points)

  prove every i in 1..lower.size - 1 {
    every j in 1..upper.size - 1 { lower[i] != upper[j] }
  } by {
    halves_are_apart(points, lower, upper, first, last, i, j)
  }

  prove joined(lower, upper).all_distinct(corner => corner)
  prove joined(lower, upper).size >= 3 by {
    if lower.size == 2 and upper.size == 2 {
      prove steps(lower)[0] == Edge { from: first, to: last }
        and steps(upper)[0] == Edge { from: last, to: first }
      one_line_holds_all(points, first, last)
    }
  }

  sides_of_joined(lower, upper)
  prove every side in steps(lower) + steps(upper) {
    every point in points {
      turn(side.from, side.to, point) >= 0 and not is_partway(side, point)
    }
  }
}

proof fn sides_of_joined(lower: [Point], upper: [Point]) {
  require lower.size >= 2,
    upper.size >= 2,
    lower.first() == upper.last(),
    lower.last() == upper.first()

  claim sides(joined(lower, upper)) == steps(lower) + steps(upper)
}

// If the halves shared a corner besides their ends, all the points would be in one line.
proof fn halves_are_apart(
  points: [Point],
  lower: [Point],
  upper: [Point],
  first: Point,
  last: Point,
  i: Int,
  j: Int,
) {
  require not is_in_line(points),
    is_half(lower, first, last, points, true),
    is_half(upper, last, first, points, false)
  require 0 < i < lower.size - 1, 0 < j < upper.size - 1

  claim lower[i] != upper[j]

  if lower[i] == upper[j] {
    spec below = steps(lower)[i - 1]
    spec above = steps(upper)[j - 1]
    prove every point in points { turn(first, last, point) == 0 } by {
      pinch_is_flat(first, below.from, lower[i], above.from, last, point)
    }

    one_line_holds_all(points, first, last)
  }
}

proof fn pinch_is_flat(
  first: Point,
  below: Point,
  pinch: Point,
  above: Point,
  last: Point,
  point: Point,
) {
  require rank(first, true)
    <= rank(below, true)
    < rank(pinch, true)
    < rank(above, true)
    <= rank(last, true)
  require turn(below, pinch, first) >= 0,
    turn(below, pinch, last) >= 0,
    turn(below, pinch, point) >= 0
  require turn(above, pinch, first) >= 0,
    turn(above, pinch, last) >= 0,
    turn(above, pinch, point) >= 0

  claim turn(first, last, point) == 0

  if first != below { turns_are_in_order(first, below, pinch, last, true) }
  if above != last { turns_are_in_order(first, pinch, above, last, true) }
  same_line_same_side(first, last, below, pinch, point)
  same_line_same_side(first, last, pinch, above, point)
}

proof fn same_line_same_side(a: Point, b: Point, c: Point, d: Point, point: Point) {
  require rank(a, true) < rank(b, true),
    rank(c, true) < rank(d, true),
    turn(a, b, c) == 0,
    turn(a, b, d) == 0

  claim turn(a, b, point).sign() == turn(c, d, point).sign()

  prove turn(c, d, point) * (rank(b, true) - rank(a, true))
    == turn(a, b, point) * (rank(d, true) - rank(c, true))
      + turn(a, b, c) * (rank(point, true) - rank(d, true))
      + turn(a, b, d) * (rank(c, true) - rank(point, true))
}

// The ray from an inner point crosses the lower half once, and misses the upper one.
proof fn halves_go_around(
  points: [Point],
  lower: [Point],
  upper: [Point],
  first: Point,
  last: Point,
  point: Point,
) {
  require is_half(lower, first, last, points, true), is_half(upper, last, first, points, false)
  require points.has(point), not joined(lower, upper).has(point)
  require rank(first, true) <= rank(point, true) <= rank(last, true)

  claim winding(joined(lower, upper), point) == 1

  prove point != last by { prove joined(lower, upper)[lower.size - 1] == last }

  // A step of the lower chain crosses the ray just when it passes the point.
  prove every i in 0..lower.size - 1 {
    crossing(steps(lower)[i], point)
      == Int(precedes(lower[i], point)) - Int(precedes(lower[i + 1], point))
  }

  crossings_telescope(lower, point, lower.size - 1)
  prove every i in 0..upper.size - 1 { crossing(steps(upper)[i], point) == 0 }
  sides_of_joined(lower, upper)
}

proof fn crossings_telescope(path: [Point], point: Point, count: Int) {
  require 0 <= count < path.size
  require every i in 0..count {
    crossing(steps(path)[i], point)
      == Int(precedes(path[i], point)) - Int(precedes(path[i + 1], point))
  }

  claim steps(path)[..count].sum(side => crossing(side, point))
    == Int(precedes(path[0], point)) - Int(precedes(path[count], point))

  if count > 0 { crossings_telescope(path, point, count - 1) }
}
