// The rules in NOTES.md that are about a single outline, as `outline` claims them.
import ./concave { Outline, Shape }
import ./plane/geometry { Edge, Notch, Point }
import ./plane/terms {
  digs_lead, encloses, has_same_points, is_hull, is_in_line, is_on_segment, is_simple, is_stuck,
  is_too_long, is_vacant, lists_long_edges, precedes, shoelace, sides,
}

// An outline in which each item has been replaced with its position.
pub spec data Figure {
  shape: Shape,
  corners: [Point],
  digs: [Notch],
  stuck: [Edge],
  twice_area: Int,
}

pub spec fn figure<T: Owned>(outline: Outline<T>, place: fn(T) -> Point) -> Figure {
  Figure {
    shape: outline.shape,
    corners: outline.boundary.map(place),
    digs: outline.digs.map(dig => Notch {
      base: Edge { from: place(dig.from), to: place(dig.to) },
      tip: place(dig.through),
    }),
    stuck: outline.stuck.map(edge => Edge { from: place(edge.from), to: place(edge.to) }),
    twice_area: outline.twice_area,
  }
}

// Whether every item that an outline names passes a test.
pub spec fn all_items<T: Owned>(outline: Outline<T>, passes: fn(T) -> Bool) -> Bool {
  (every item in outline.boundary { passes(item) })
    and (every dig in outline.digs { passes(dig.from) and passes(dig.through) and passes(dig.to) })
    and every edge in outline.stuck { passes(edge.from) and passes(edge.to) }
}

pub spec fn Figure.keeps_rules(self, points: [Point], max_edge: Int) -> Bool {
  opaque

  match @shape {
    :empty => points.is_empty() and @corners.is_empty() and @is_flat() and @stuck.is_empty()
    :point => @is_point_of(points) and @is_flat() and @stuck.is_empty()
    :segment => @is_segment_of(points)
      and @is_flat()
      and lists_long_edges(@stuck, sides(@corners)[..1], max_edge)
    :polygon => not is_in_line(points)
      and @is_polygon_of(points)
      and @is_dug_from_hull(points)
      and (every dig in @digs { is_too_long(dig.base, max_edge) })
      and lists_long_edges(@stuck, sides(@corners), max_edge)
      and every edge in @stuck { is_stuck(edge, @corners, points) }
  }
}

spec fn Figure.is_flat(self) -> Bool { @twice_area == 0 and @digs.is_empty() }

spec fn Figure.is_point_of(self, points: [Point]) -> Bool {
  @corners is [only] and points.has(only) and every point in points { point == only }
}

// The ends are two of the points, and all the rest lie between them.
spec fn Figure.is_segment_of(self, points: [Point]) -> Bool {
  @corners is [first, last]
    and precedes(first, last)
    and points.has(first)
    and points.has(last)
    and every point in points { is_on_segment(first, last, point) }
}

spec fn Figure.is_polygon_of(self, points: [Point]) -> Bool {
  is_simple(@corners)
    and encloses(@corners, points)
    and @twice_area == shoelace(@corners)
    and every corner in @corners { points.has(corner) }
}

// The boundary starts at the lowest point, and is what the digs make of the convex hull. No dig
// cuts away a point.
spec fn Figure.is_dug_from_hull(self, points: [Point]) -> Bool {
  @corners.first() is some(start)
    and (every point in points { not precedes(point, start) })
    and (every dig in @digs { is_vacant(dig, points) })
    and any band: List<Point> { is_hull(band, points) and digs_lead(band, @digs, @corners) }
}

pub proof fn order_and_repeats_are_ignored(
  found: Figure,
  points: [Point],
  others: [Point],
  max_edge: Int,
) {
  require found.keeps_rules(points, max_edge), has_same_points(points, others)

  claim found.keeps_rules(others, max_edge)

  prove every band: List<Point> {
    if is_hull(band, points) { is_hull(band, others) }
  }
}
