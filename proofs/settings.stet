// Compares two calls that differ only in their setting.
part of concave

import ../plane/terms { has_same_points, is_too_long, stops_short }

// Whether the points, once they're sorted and distinct, are given this outline.
internal spec fn is_outline_of(points: [Point], max_edge: Int, found: Figure) -> Bool {
  opaque

  any sorted: List<Point> { is_outline_by(sorted, points, max_edge, found) }
}

spec fn is_outline_by(sorted: [Point], points: [Point], max_edge: Int, found: Figure) -> Bool {
  opaque

  sorted.size <= 1 << 48
    and is_ascending(sorted)
    and has_same_points(sorted, points)
    and outline_of_points(sorted, max_edge) returns _
    and figure(outline_of_points(sorted, max_edge), point => point) == found
}

spec fn is_drawn_by(digger: Digger, found: Figure) -> Bool {
  found.digs == digger.digs and found.corners == digger.corners
}

// Whether `roomy` is what there is of `snug` before its first dig that `loose` doesn't call for.
spec fn is_loosened(snug: Figure, roomy: Figure, loose: Int) -> Bool {
  snug.twice_area <= roomy.twice_area
    and stops_short(roomy.digs, snug.digs, loose)
    and (every dig in roomy.digs { is_too_long(dig.base, loose) })
    and roomy.corners.size - roomy.digs.size == snug.corners.size - snug.digs.size
}

internal proof fn looser_stops_sooner(
  points: [Point],
  tight: Int,
  loose: Int,
  snug: Figure,
  roomy: Figure,
) {
  require tight <= loose, is_outline_of(points, tight, snug), is_outline_of(points, loose, roomy)

  claim is_loosened(snug, roomy, loose)

  prove every a: List<Point> {
    every b: List<Point> {
      if is_outline_by(a, points, tight, snug) and is_outline_by(b, points, loose, roomy) {
        is_loosened(snug, roomy, loose)
      }
    }
  } by {
    there_is_one_order(a, b)

    // So both calls start from the same hull.
    tighter_digs_further(a, tight, loose)
  }
}

proof fn there_is_one_order(a: [Point], b: [Point]) {
  require is_ascending(a), is_ascending(b), has_same_points(a, b)

  claim a == b
}

proof fn tighter_digs_further(points: [Point], tight: Int, loose: Int) {
  require is_ascending(points), tight <= loose

  claim if outline_of_points(points, tight) returns snug {
    if outline_of_points(points, loose) returns roomy {
      is_loosened(figure(snug, point => point), figure(roomy, point => point), loose)
    }
  }
}

// The items and the setting leave no choice of positions, or of the items that stand for them.
internal proof fn there_is_one_outline<T: Owned + Copy>(
  a: Outline<T>,
  b: Outline<T>,
  items: [T],
  max_edge: Int,
  position: fn(T) -> (Int, Int),
) {
  require a.is_fitted(items, max_edge, position), b.is_fitted(items, max_edge, position)

  claim identical(a, b)

  there_is_one_figure(
    items.map(item => placed(position(item))),
    max_edge,
    figure(a, item => placed(position(item))),
    figure(b, item => placed(position(item))),
  )
}

proof fn there_is_one_figure(points: [Point], max_edge: Int, found: Figure, other: Figure) {
  require is_outline_of(points, max_edge, found), is_outline_of(points, max_edge, other)

  claim found == other

  prove every a: List<Point> {
    every b: List<Point> {
      if is_outline_by(a, points, max_edge, found) and is_outline_by(b, points, max_edge, other) {
        found == other
      }
    }
  } by {
    there_is_one_order(a, b)
  }
}
