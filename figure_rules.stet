// The terms for an outline of points, in which `outline` claims the rules in NOTES.md.
import ./drawings { Drawing, Shape, draw_flat }
import ./plane/digger { Digger }
import ./plane/geometry { Edge, Notch, Point }
import ./plane/terms {
  digs_lead, encloses, has_same_points, is_ascending, is_hull, is_in_line, is_on_segment, is_simple,
  is_stuck, is_too_long, is_vacant, lists_long_edges, precedes, shoelace, sides,
}

// An outline in which each item has been replaced with its position.
pub spec data Figure {
  shape: Shape,
  corners: [Point],
  digs: [Notch],
  stuck: [Edge],
  twice_area: Int,
}

pub spec fn as_figure(drawing: Drawing) -> Figure {
  Drawing { shape, boundary, digs, stuck, twice_area } = drawing
  Figure { shape, corners: boundary, digs, stuck, twice_area }
}

// Whether this is the drawing that some sorted, distinct points should get.
pub spec fn is_right_for_points(found: Drawing, sorted: [Point], max_edge: Int) -> Bool {
  as_figure(found).keeps_rules(sorted, max_edge)
    and as_figure(found).uses_only(sorted)
    and digging_gives(sorted, max_edge, as_figure(found))
}

// Whether every point that it names is one of these.
pub spec fn Figure.uses_only(self, points: [Point]) -> Bool {
  (every corner in @corners { points.has(corner) })
    and (every dig in @digs {
      points.has(dig.base.from) and points.has(dig.tip) and points.has(dig.base.to)
    })
    and every edge in @stuck { points.has(edge.from) and points.has(edge.to) }
}

// The rules in NOTES.md that are about a single outline.
pub spec fn Figure.keeps_rules(self, points: [Point], max_edge: Int) -> Bool {
  opaque

  match @shape {
    :empty => points.is_empty() and @corners.is_empty() and @is_flat() and @stuck.is_empty()
    :point => @is_point_of(points) and @is_flat() and @stuck.is_empty()
    :segment => @is_segment_of(points)
      and @is_flat()
      and lists_long_edges(@stuck, sides(@corners)[..1], max_edge)
    :polygon => not is_in_line(points)
      and @is_polygon_of(points)
      and @is_dug_from_hull(points)
      and (every dig in @digs { is_too_long(dig.base, max_edge) })
      and lists_long_edges(@stuck, sides(@corners), max_edge)
      and every edge in @stuck { is_stuck(edge, @corners, points) }
  }
}

spec fn Figure.is_flat(self) -> Bool { @twice_area == 0 and @digs.is_empty() }

spec fn Figure.is_point_of(self, points: [Point]) -> Bool {
  @corners is [only] and points.has(only) and every point in points { point == only }
}

// The ends are two of the points, and all the rest lie between them.
spec fn Figure.is_segment_of(self, points: [Point]) -> Bool {
  @corners is [first, last]
    and precedes(first, last)
    and points.has(first)
    and points.has(last)
    and every point in points { is_on_segment(first, last, point) }
}

spec fn Figure.is_polygon_of(self, points: [Point]) -> Bool {
  is_simple(@corners)
    and encloses(@corners, points)
    and @twice_area == shoelace(@corners)
    and every corner in @corners { points.has(corner) }
}

// The boundary starts at the lowest point, and is what the digs make of the convex hull. No dig
// cuts away a point.
spec fn Figure.is_dug_from_hull(self, points: [Point]) -> Bool {
  @corners.first() is some(start)
    and (every point in points { not precedes(point, start) })
    and (every dig in @digs { is_vacant(dig, points) })
    and any band: List<Point> { is_hull(band, points) and digs_lead(band, @digs, @corners) }
}

// Many outlines would keep the rules above. The terms below say which one the package gives, so
// that two calls can be compared. Unlike those above, they have to refer to its code.

// Whether this is the one outline that the points have, whatever their order and their repeats.
pub spec fn is_outline_of(points: [Point], max_edge: Int, found: Figure) -> Bool {
  opaque

  any sorted: List<Point> { sorts_and_gives(sorted, points, max_edge, found) }
}

// Whether `sorted` has each of the points once, in order, and digging it gives this outline.
pub spec fn sorts_and_gives(
  sorted: [Point],
  points: [Point],
  max_edge: Int,
  found: Figure,
) -> Bool {
  opaque

  has_same_points(sorted, points) and digging_gives(sorted, max_edge, found)
}

// Whether some sorted, distinct points come out as this, either flat or dug down to `max_edge`.
pub spec fn digging_gives(sorted: [Point], max_edge: Int, found: Figure) -> Bool {
  // A proof's lists may be of any size, but code can only be given one that a List could hold.
  sorted.size <= Size.max_items()
    and is_ascending(sorted)
    and draw_flat(sorted, max_edge) returns _
    and if draw_flat(sorted, max_edge) is some(flat) {
      as_figure(flat) == found
    } else {
      any digger: Digger { has_finished_with(digger, sorted, max_edge, found) }
    }
}

// Whether the digger has dug these points all the way down to `max_edge`, and left this outline.
pub spec fn has_finished_with(
  digger: Digger,
  sorted: [Point],
  max_edge: Int,
  found: Figure,
) -> Bool {
  digger.points == sorted
    and digger.is_done_at(max_edge)
    and found.is_snapshot_of(digger)
    and every dig in found.digs { is_too_long(dig.base, max_edge) }
}

// Whether this is the digger's polygon as it now stands, finished or not.
pub spec fn Figure.is_snapshot_of(self, digger: Digger) -> Bool {
  @shape == :polygon
    and @corners == digger.corners
    and @digs == digger.digs
    and @stuck == digger.stuck
    and @twice_area == digger.twice_area
}
