// The terms in which `outline` makes its claims. The other three calls use them for each outline.
import ./concave { Outline, Shape, flat_outline }
import ./plane/digger { Digger }
import ./plane/geometry { Edge, Notch, Point }
import ./plane/terms {
  digs_lead, encloses, has_same_points, is_ascending, is_hull, is_in_line, is_on_segment, is_simple,
  is_stuck, is_too_long, is_vacant, lists_long_edges, precedes, shoelace, sides,
}

// Whether an outline has all that `outline` claims for these items.
pub spec fn is_right_for_items<T: Owned>(
  found: Outline<T>,
  items: [T],
  max_edge: Int,
  position: fn(T) -> (Int, Int),
) -> Bool {
  opaque

  points = items.map(item => placed(position(item)))
  figure(found, item => placed(position(item))).keeps_rules(points, max_edge)
    and all_items(found, item => is_first_there(items, item, position))
    and is_outline_of(points, max_edge, figure(found, item => placed(position(item))))
}

// The same for some sorted, distinct points, before they're replaced with items.
pub spec fn is_right_for_points(found: Outline<Point>, sorted: [Point], max_edge: Int) -> Bool {
  figure(found, point => point).keeps_rules(sorted, max_edge)
    and all_items(found, point => sorted.has(point))
    and digging_gives(sorted, max_edge, figure(found, point => point))
}

// Whether this is one of the items, and no earlier one has its position.
pub spec fn is_first_there<T>(items: [T], item: T, position: fn(T) -> (Int, Int)) -> Bool {
  any index in 0..items.size {
    identical(items[index], item) and is_first_at(items, index, placed(position(item)), position)
  }
}

pub spec fn is_first_at<T>(
  items: [T],
  index: Int,
  point: Point,
  position: fn(T) -> (Int, Int),
) -> Bool {
  0 <= index < items.size
    and placed(position(items[index])) == point
    and every earlier in 0..index { placed(position(items[earlier])) != point }
}

pub spec fn is_in_range(position: (Int, Int)) -> Bool {
  limit = 1_000_000_000_000_000_000
  -limit <= position.0 <= limit and -limit <= position.1 <= limit
}

// A position as a Point. No claim depends on what this gives for one that's out of range.
pub spec fn placed(position: (Int, Int)) -> Point {
  if is_in_range(position) { Point { x: position.0, y: position.1 } } else { Point { x: 0, y: 0 } }
}

// An outline in which each item has been replaced with its position.
pub spec data Figure {
  shape: Shape,
  corners: [Point],
  digs: [Notch],
  stuck: [Edge],
  twice_area: Int,
}

pub spec fn figure<T: Owned>(outline: Outline<T>, place: fn(T) -> Point) -> Figure {
  Figure {
    shape: outline.shape,
    corners: outline.boundary.map(place),
    digs: outline.digs.map(dig => Notch {
      base: Edge { from: place(dig.from), to: place(dig.to) },
      tip: place(dig.through),
    }),
    stuck: outline.stuck.map(edge => Edge { from: place(edge.from), to: place(edge.to) }),
    twice_area: outline.twice_area,
  }
}

// Whether every item that an outline names passes a test.
pub spec fn all_items<T: Owned>(outline: Outline<T>, passes: fn(T) -> Bool) -> Bool {
  (every item in outline.boundary { passes(item) })
    and (every dig in outline.digs { passes(dig.from) and passes(dig.through) and passes(dig.to) })
    and every edge in outline.stuck { passes(edge.from) and passes(edge.to) }
}

// The rules in NOTES.md that are about a single outline.
pub spec fn Figure.keeps_rules(self, points: [Point], max_edge: Int) -> Bool {
  opaque

  match @shape {
    :empty => points.is_empty() and @corners.is_empty() and @is_flat() and @stuck.is_empty()
    :point => @is_point_of(points) and @is_flat() and @stuck.is_empty()
    :segment => @is_segment_of(points)
      and @is_flat()
      and lists_long_edges(@stuck, sides(@corners)[..1], max_edge)
    :polygon => not is_in_line(points)
      and @is_polygon_of(points)
      and @is_dug_from_hull(points)
      and (every dig in @digs { is_too_long(dig.base, max_edge) })
      and lists_long_edges(@stuck, sides(@corners), max_edge)
      and every edge in @stuck { is_stuck(edge, @corners, points) }
  }
}

spec fn Figure.is_flat(self) -> Bool { @twice_area == 0 and @digs.is_empty() }

spec fn Figure.is_point_of(self, points: [Point]) -> Bool {
  @corners is [only] and points.has(only) and every point in points { point == only }
}

// The ends are two of the points, and all the rest lie between them.
spec fn Figure.is_segment_of(self, points: [Point]) -> Bool {
  @corners is [first, last]
    and precedes(first, last)
    and points.has(first)
    and points.has(last)
    and every point in points { is_on_segment(first, last, point) }
}

spec fn Figure.is_polygon_of(self, points: [Point]) -> Bool {
  is_simple(@corners)
    and encloses(@corners, points)
    and @twice_area == shoelace(@corners)
    and every corner in @corners { points.has(corner) }
}

// The boundary starts at the lowest point, and is what the digs make of the convex hull. No dig
// cuts away a point.
spec fn Figure.is_dug_from_hull(self, points: [Point]) -> Bool {
  @corners.first() is some(start)
    and (every point in points { not precedes(point, start) })
    and (every dig in @digs { is_vacant(dig, points) })
    and any band: List<Point> { is_hull(band, points) and digs_lead(band, @digs, @corners) }
}

// Many outlines would keep the rules above. The terms below say which one the package gives, so
// that two calls can be compared. Unlike those above, they have to refer to its code.

// Whether this is the one outline that the points have, whatever their order and their repeats.
pub spec fn is_outline_of(points: [Point], max_edge: Int, found: Figure) -> Bool {
  opaque

  any sorted: List<Point> { sorts_and_gives(sorted, points, max_edge, found) }
}

// Whether `sorted` has each of the points once, in order, and digging it gives this outline.
pub spec fn sorts_and_gives(
  sorted: [Point],
  points: [Point],
  max_edge: Int,
  found: Figure,
) -> Bool {
  opaque

  has_same_points(sorted, points) and digging_gives(sorted, max_edge, found)
}

// Whether some sorted, distinct points come out as this, either flat or dug down to `max_edge`.
pub spec fn digging_gives(sorted: [Point], max_edge: Int, found: Figure) -> Bool {
  // A proof's lists may be of any size, but code can only be given one that a List could hold.
  sorted.size <= Size.max_items()
    and is_ascending(sorted)
    and flat_outline(sorted, max_edge) returns _
    and if flat_outline(sorted, max_edge) is some(flat) {
      figure(flat, point => point) == found
    } else {
      any digger: Digger { has_finished_with(digger, sorted, max_edge, found) }
    }
}

// Whether the digger has dug these points all the way down to `max_edge`, and left this outline.
pub spec fn has_finished_with(
  digger: Digger,
  sorted: [Point],
  max_edge: Int,
  found: Figure,
) -> Bool {
  digger.points == sorted
    and digger.is_done_at(max_edge)
    and found.is_snapshot_of(digger)
    and every dig in found.digs { is_too_long(dig.base, max_edge) }
}

// Whether this is the digger's polygon as it now stands, finished or not.
pub spec fn Figure.is_snapshot_of(self, digger: Digger) -> Bool {
  @shape == :polygon
    and @corners == digger.corners
    and @digs == digger.digs
    and @stuck == digger.stuck
    and @twice_area == digger.twice_area
}
