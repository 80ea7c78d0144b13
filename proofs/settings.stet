// Compares two calls that differ only in their setting.
part of concave

import ../plane/terms { has_same_points, is_too_long, lists_long_edges, sides, stops_short }

// Whether the points, once they're sorted and distinct, are given this outline.
internal spec fn is_outline_of(points: [Point], max_edge: Int, found: Figure) -> Bool {
  opaque

  any sorted: List<Point> { is_outline_by(sorted, points, max_edge, found) }
}

spec fn is_outline_by(sorted: [Point], points: [Point], max_edge: Int, found: Figure) -> Bool {
  opaque

  sorted.size <= 1 << 48
    and is_ascending(sorted)
    and has_same_points(sorted, points)
    and is_outline_at(sorted, max_edge, found)
}

spec fn is_outline_at(sorted: [Point], max_edge: Int, found: Figure) -> Bool {
  sorted.size <= 1 << 48
    and is_ascending(sorted)
    and flat_outline(sorted, max_edge) returns _
    and if flat_outline(sorted, max_edge) is some(flat) {
      figure(flat, point => point) == found
    } else {
      any digger: Digger { is_dug_by(digger, sorted, max_edge, found) }
    }
}

spec fn is_dug_by(digger: Digger, sorted: [Point], max_edge: Int, found: Figure) -> Bool {
  digger.points == sorted
    and digger.is_done_at(max_edge)
    and is_drawn_by(digger, found)
    and every dig in found.digs { is_too_long(dig.base, max_edge) }
}

spec fn is_drawn_by(digger: Digger, found: Figure) -> Bool {
  found.shape == :polygon
    and found.corners == digger.corners
    and found.digs == digger.digs
    and found.stuck == digger.stuck
    and found.twice_area == digger.twice_area
}

// Whether this is the outline of some sorted, distinct points.
spec fn is_fitted_to(found: Outline<Point>, sorted: [Point], max_edge: Int) -> Bool {
  figure(found, point => point).keeps_rules(sorted, max_edge)
    and all_items(found, point => sorted.has(point))
    and is_outline_at(sorted, max_edge, figure(found, point => point))
}

proof fn dug_polygon_is_fitted(
  found: Outline<Point>,
  digger: Digger,
  sorted: [Point],
  max_edge: Int,
) {
  require sorted.size <= 1 << 48, is_ascending(sorted), flat_outline(sorted, max_edge) is none
  require is_dug_by(digger, sorted, max_edge, figure(found, point => point))
  require all_items(found, point => sorted.has(point)),
    lists_long_edges(digger.stuck, sides(digger.corners), max_edge)

  claim is_fitted_to(found, sorted, max_edge)
}

proof fn named_outline_is_fitted<T: Owned + Copy>(
  named: Outline<T>,
  found: Outline<Point>,
  items: [T],
  sorted: [Point],
  max_edge: Int,
  position: fn(T) -> (Int, Int),
) {
  spec points = items.map(item => placed(position(item)))
  spec drawn = figure(found, point => point)

  require is_fitted_to(found, sorted, max_edge), has_same_points(sorted, points)
  require all_items(named, item => is_first_there(items, item, position))
  require named.shape == found.shape, named.twice_area == found.twice_area
  require figure(named, item => placed(position(item))).corners == drawn.corners
  require figure(named, item => placed(position(item))).digs == drawn.digs
  require figure(named, item => placed(position(item))).stuck == drawn.stuck

  claim named.is_fitted(items, max_edge, position)

  order_and_repeats_are_ignored(drawn, sorted, points, max_edge)
}

// Whether `roomy` is what there is of `snug` before its first dig that `loose` doesn't call for.
spec fn is_loosened(snug: Figure, roomy: Figure, loose: Int) -> Bool {
  snug.twice_area <= roomy.twice_area
    and stops_short(roomy.digs, snug.digs, loose)
    and (every dig in roomy.digs { is_too_long(dig.base, loose) })
    and roomy.corners.size - roomy.digs.size == snug.corners.size - snug.digs.size
}

internal proof fn looser_stops_sooner(
  points: [Point],
  tight: Int,
  loose: Int,
  snug: Figure,
  roomy: Figure,
) {
  require tight <= loose, is_outline_of(points, tight, snug), is_outline_of(points, loose, roomy)

  claim is_loosened(snug, roomy, loose)

  prove every a: List<Point> {
    every b: List<Point> {
      if is_outline_by(a, points, tight, snug) and is_outline_by(b, points, loose, roomy) {
        is_loosened(snug, roomy, loose)
      }
    }
  } by {
    there_is_one_order(a, b)

    // So both calls start from the same hull.
    tighter_digs_further(a, tight, loose, snug, roomy)
  }
}

proof fn there_is_one_order(a: [Point], b: [Point]) {
  require is_ascending(a), is_ascending(b), has_same_points(a, b)

  claim a == b
}

proof fn tighter_digs_further(
  sorted: [Point],
  tight: Int,
  loose: Int,
  snug: Figure,
  roomy: Figure,
) {
  require is_outline_at(sorted, tight, snug), is_outline_at(sorted, loose, roomy), tight <= loose

  claim is_loosened(snug, roomy, loose) and (tight < loose or snug == roomy)

  prove every a: Digger {
    every b: Digger {
      if is_dug_by(a, sorted, tight, snug) and is_dug_by(b, sorted, loose, roomy) {
        is_loosened(snug, roomy, loose) and (tight < loose or snug == roomy)
      }
    }
  } by {
    tighter_takes_more_turns(a, b, tight, loose)
  }
}

// The items and the setting leave no choice of positions, or of the items that stand for them.
internal proof fn there_is_one_outline<T: Owned + Copy>(
  a: Outline<T>,
  b: Outline<T>,
  items: [T],
  max_edge: Int,
  position: fn(T) -> (Int, Int),
) {
  require a.is_fitted(items, max_edge, position), b.is_fitted(items, max_edge, position)

  claim identical(a, b)

  there_is_one_figure(
    items.map(item => placed(position(item))),
    max_edge,
    figure(a, item => placed(position(item))),
    figure(b, item => placed(position(item))),
  )
}

proof fn there_is_one_figure(points: [Point], max_edge: Int, found: Figure, other: Figure) {
  require is_outline_of(points, max_edge, found), is_outline_of(points, max_edge, other)

  claim found == other

  prove every a: List<Point> {
    every b: List<Point> {
      if is_outline_by(a, points, max_edge, found) and is_outline_by(b, points, max_edge, other) {
        found == other
      }
    }
  } by {
    there_is_one_order(a, b)
    tighter_digs_further(a, max_edge, max_edge, found, other)
  }
}
