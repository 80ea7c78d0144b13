// Outlines some points. Nothing here knows about a caller's items.

part proofs/drawings

import ./figure_rules { as_figure, has_finished_with, is_right_for_points }
import ./plane/digger { Digger, new_digger_is_bound }
import ./plane/geometry { Edge, Notch, Point }
import ./plane/proofs/lines { one_line_holds_all }
import ./plane/terms { is_ascending, lists_long_edges, sides }

// Fewer than three points, or any that are all in one line, don't make a polygon.
pub type Shape = empty | point | segment | polygon

// An Outline of points. Its fields mean what they do there.
pub data Drawing {
  shape: Shape,
  boundary: List<Point>,
  digs: List<Notch> = [],
  stuck: List<Edge> = [],
  twice_area: i128 = 0,
}

// The points have to be sorted and distinct.
internal fn draw(points: [Point], max_edge: Int) -> Drawing {
  proved require is_ascending(points)
  claim is_right_for_points(result, points, max_edge)

  if draw_flat(points, max_edge) is some(flat) { return flat }
  var digger = Digger.new(points)
  proof new_digger_is_bound(points, digger, max_edge)
  digger.dig_down_to(max_edge)
  found = draw_polygon(digger)
  proof dug_polygon_is_right(found, digger, points, max_edge)
  found
}

// Returns none if the points make a polygon.
internal fn draw_flat(points: [Point], max_edge: Int) -> Drawing? {
  proved require is_ascending(points)
  claim if result is some(flat) {
    as_figure(flat).keeps_rules(points, max_edge) and as_figure(flat).uses_only(points)
  }

  if points.is_empty() { return Drawing { shape: :empty, boundary: [] } }
  if points is [only] { return Drawing { shape: :point, boundary: [only] } }

  span = Edge { from: points[0], to: points[points.size - 1] }
  if points.any(point => span.leftward(point) != 0) { return none }
  proof one_line_holds_all(points, span.from, span.to)
  Drawing {
    shape: :segment,
    boundary: [span.from, span.to],
    stuck: if span.is_longer_than(max_edge) { [span] } else { [] },
  }
}

internal fn draw_polygon(digger: Digger) -> Drawing {
  claim as_figure(result).is_snapshot_of(digger) and as_figure(result).uses_only(digger.points)

  Drawing {
    shape: :polygon,
    boundary: digger.boundary(),
    digs: digger.digs,
    stuck: digger.stuck,
    twice_area: digger.twice_area,
  }
}
