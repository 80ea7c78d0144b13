// Compares two calls that differ only in their setting.
part of concave

import ../plane/terms { has_same_points, is_too_long, lists_long_edges, sides, stops_short }

// Whether `roomy` is what there is of `snug` before its first dig that `loose` doesn't call for.
spec fn is_loosened(snug: Figure, roomy: Figure, loose: Int) -> Bool {
  snug.twice_area <= roomy.twice_area
    and stops_short(roomy.digs, snug.digs, loose)
    and (every dig in roomy.digs { is_too_long(dig.base, loose) })
    and roomy.corners.size - roomy.digs.size == snug.corners.size - snug.digs.size
}

internal proof fn looser_stops_sooner(
  points: [Point],
  tight: Int,
  loose: Int,
  snug: Figure,
  roomy: Figure,
) {
  require tight <= loose, is_outline_of(points, tight, snug), is_outline_of(points, loose, roomy)

  claim is_loosened(snug, roomy, loose)

  prove every a: List<Point> {
    every b: List<Point> {
      if sorts_and_gives(a, points, tight, snug) and sorts_and_gives(b, points, loose, roomy) {
        is_loosened(snug, roomy, loose)
      }
    }
  } by {
    there_is_one_order(a, b)

    // So both calls start from the same hull.
    tighter_digs_further(a, tight, loose, snug, roomy)
  }
}

proof fn there_is_one_order(a: [Point], b: [Point]) {
  require is_ascending(a), is_ascending(b), has_same_points(a, b)

  claim a == b
}

proof fn tighter_digs_further(
  sorted: [Point],
  tight: Int,
  loose: Int,
  snug: Figure,
  roomy: Figure,
) {
  require digging_gives(sorted, tight, snug), digging_gives(sorted, loose, roomy), tight <= loose

  claim is_loosened(snug, roomy, loose) and (tight < loose or snug == roomy)

  prove every a: Digger {
    every b: Digger {
      if has_finished_with(a, sorted, tight, snug) and has_finished_with(b, sorted, loose, roomy) {
        is_loosened(snug, roomy, loose) and (tight < loose or snug == roomy)
      }
    }
  } by {
    tighter_takes_more_turns(a, b, tight, loose)
  }
}

// The items and the setting leave no choice of positions, or of the items that stand for them.
internal proof fn there_is_one_outline<T: Owned + Copy>(
  a: Outline<T>,
  b: Outline<T>,
  items: [T],
  max_edge: Int,
  position: fn(T) -> (Int, Int),
) {
  require is_right_for_items(a, items, max_edge, position),
    is_right_for_items(b, items, max_edge, position)

  claim identical(a, b)

  there_is_one_figure(
    items.map(item => placed(position(item))),
    max_edge,
    figure(a, item => placed(position(item))),
    figure(b, item => placed(position(item))),
  )
}

proof fn there_is_one_figure(points: [Point], max_edge: Int, found: Figure, other: Figure) {
  require is_outline_of(points, max_edge, found), is_outline_of(points, max_edge, other)

  claim found == other

  prove every a: List<Point> {
    every b: List<Point> {
      if sorts_and_gives(a, points, max_edge, found)
          and sorts_and_gives(b, points, max_edge, other) {
        found == other
      }
    }
  } by {
    there_is_one_order(a, b)
    tighter_digs_further(a, max_edge, max_edge, found, other)
  }
}
