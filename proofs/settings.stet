// Compares two calls that differ only in their setting.
part of concave

import ../plane/terms { has_same_points }

// Whether the points, once they're sorted and distinct, are given this area.
internal spec fn is_area_of(points: [Point], max_edge: Int, twice_area: Int) -> Bool {
  opaque

  any sorted: List<Point> { is_area_by(sorted, points, max_edge, twice_area) }
}

spec fn is_area_by(sorted: [Point], points: [Point], max_edge: Int, twice_area: Int) -> Bool {
  opaque

  sorted.size <= 1 << 48
    and is_ascending(sorted)
    and has_same_points(sorted, points)
    and outline_of_points(sorted, max_edge) returns _
    and outline_of_points(sorted, max_edge).twice_area == twice_area
}

internal proof fn areas_follow_settings(
  points: [Point],
  tight: Int,
  loose: Int,
  snug: Int,
  roomy: Int,
) {
  require tight <= loose, is_area_of(points, tight, snug), is_area_of(points, loose, roomy)

  claim snug <= roomy

  prove every a: List<Point> {
    every b: List<Point> {
      if is_area_by(a, points, tight, snug) and is_area_by(b, points, loose, roomy) {
        snug <= roomy
      }
    }
  } by {
    there_is_one_order(a, b)

    // So both calls start from the same hull.
    tighter_digs_further(a, tight, loose)
  }
}

proof fn there_is_one_order(a: [Point], b: [Point]) {
  require is_ascending(a), is_ascending(b), has_same_points(a, b)

  claim a == b
}

proof fn tighter_digs_further(points: [Point], tight: Int, loose: Int) {
  require is_ascending(points), tight <= loose

  claim if outline_of_points(points, tight) returns snug {
    if outline_of_points(points, loose) returns roomy { snug.twice_area <= roomy.twice_area }
  }
}
