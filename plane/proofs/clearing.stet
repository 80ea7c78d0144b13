// Why a dig's triangle holds no corner of the outline, though the code only looks for inner points.
//
// No side runs into the triangle, so if it held one corner, it would hold them all. But one of them
// is on the hull, and no triangle of the points can have that inside it.
import ../geometry { Edge, Notch, Point }
import ../terms { is_covered, is_hull, is_simple, sides, turn }
import ./edges { collide, collision_is_a_touch }
import ./rings { fits }
import ./triangles { border_point_is_partway, leaving_collides }

spec fn is_clear_of(notch: Notch, side: Edge) -> Bool {
  not (collide(side, notch.base) or collide(side, notch.way_in()) or collide(side, notch.way_out()))
}

spec fn is_an_end(edge: Edge, point: Point) -> Bool { point == edge.from or point == edge.to }

pub proof fn dig_covers_no_corner(corners: [Point], notch: Notch, band: [Point], points: [Point]) {
  require is_simple(corners),
    fits(corners, notch),
    turn(notch.base.from, notch.base.to, notch.tip) > 0
  require every side in sides(corners) { not notch.collides_with(side) }
  require is_hull(band, points), every corner in band { corners.has(corner) }
  require points.has(notch.tip), every corner in corners { points.has(corner) }

  claim every corner in corners {
    is_an_end(notch.base, corner) or not is_covered(notch, corner)
  }

  prove every side in sides(corners) { is_clear_of(notch, side) } by {
    if side != notch.base and collide(side, notch.base) { collision_is_a_touch(side, notch.base) }
  }

  prove every side in sides(corners) {
    if not is_an_end(notch.base, side.from) and not is_an_end(notch.base, side.to) {
      is_covered(notch, side.from) == is_covered(notch, side.to)
    }
  } by {
    side_stays_in_or_out(notch, side)
  }

  if sides(corners).find(notch.base) is some(at) {
    all_corners_are_alike(corners, at, corner => is_covered(notch, corner))
  }

  spec outer = if not is_an_end(notch.base, band[0]) {
    0
  } else if not is_an_end(notch.base, band[1]) {
    1
  } else {
    2
  }

  hull_corner_is_not_covered(corners, notch, band, points, outer)
}

proof fn side_stays_in_or_out(notch: Notch, side: Edge) {
  require turn(notch.base.from, notch.base.to, notch.tip) > 0, is_clear_of(notch, side)
  require not is_an_end(notch.base, side.from),
    not is_an_end(notch.base, side.to),
    not is_an_end(side, notch.tip)

  claim is_covered(notch, side.from) == is_covered(notch, side.to)

  if is_covered(notch, side.from) and not is_covered(notch, side.to) {
    leaving_collides(notch, side)
  }

  if is_covered(notch, side.to) and not is_covered(notch, side.from) {
    leaving_collides(notch, Edge { from: side.to, to: side.from })
  }
}

// Without the ends of one side, a ring is still a path.
proof fn all_corners_are_alike(corners: [Point], at: Int, passes: fn(Point) -> Bool) {
  require corners.size >= 3, corners.all_distinct(corner => corner), 0 <= at < corners.size

  spec base = sides(corners)[at]

  require every side in sides(corners) {
    if not is_an_end(base, side.from) and not is_an_end(base, side.to) {
      passes(side.from) == passes(side.to)
    }
  }

  claim every a in corners {
    every b in corners {
      is_an_end(base, a) or is_an_end(base, b) or passes(a) == passes(b)
    }
  }

  spec last = corners.size - 1
  spec first = if at == last { 1 } else { 0 }

  run_is_alike(corners, first, at, passes)
  run_is_alike(corners, at + 2, corners.size, passes)
  prove if 0 < at < last - 1 { passes(corners[last]) == passes(corners[0]) }
}

proof fn run_is_alike(corners: [Point], start: Int, end: Int, passes: fn(Point) -> Bool) {
  require start >= 0,
    end <= corners.size,
    every i in start + 1..end { passes(corners[i - 1]) == passes(corners[i]) }

  claim every i in start..end { passes(corners[i]) == passes(corners[start]) }
}

proof fn hull_corner_is_not_covered(
  corners: [Point],
  notch: Notch,
  band: [Point],
  points: [Point],
  outer: Int,
) {
  require is_hull(band, points),
    0 <= outer < band.size,
    turn(notch.base.from, notch.base.to, notch.tip) > 0
  require corners.has(band[outer]), not is_an_end(notch.base, band[outer]), band[outer] != notch.tip
  require points.has(notch.base.from), points.has(notch.base.to), points.has(notch.tip)
  require every side in sides(corners) { is_clear_of(notch, side) }

  claim not is_covered(notch, band[outer])

  if is_covered(notch, band[outer]) { border_point_is_partway(notch, sides(band)[outer]) }
}
