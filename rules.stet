// The terms in which `outline` makes its claims. The other three calls use them for each outline.
// These are about items and their positions, and figure_rules.stet has those about the points.
import ./concave { Outline }
import ./figure_rules { Figure, is_outline_of }
import ./plane/geometry { Edge, Notch, Point }

// Whether an outline has all that `outline` claims for these items.
pub spec fn is_right_for_items<T: Owned>(
  found: Outline<T>,
  items: [T],
  max_edge: Int,
  position: fn(T) -> (Int, Int),
) -> Bool {
  opaque

  points = items.map(item => placed(position(item)))
  figure(found, item => placed(position(item))).keeps_rules(points, max_edge)
    and all_items(found, item => is_first_there(items, item, position))
    and is_outline_of(points, max_edge, figure(found, item => placed(position(item))))
}

// Whether this is one of the items, and no earlier one has its position.
pub spec fn is_first_there<T>(items: [T], item: T, position: fn(T) -> (Int, Int)) -> Bool {
  any index in 0..items.size {
    identical(items[index], item) and is_first_at(items, index, placed(position(item)), position)
  }
}

pub spec fn is_first_at<T>(
  items: [T],
  index: Int,
  point: Point,
  position: fn(T) -> (Int, Int),
) -> Bool {
  0 <= index < items.size
    and placed(position(items[index])) == point
    and every earlier in 0..index { placed(position(items[earlier])) != point }
}

pub spec fn is_in_range(position: (Int, Int)) -> Bool {
  limit = 1_000_000_000_000_000_000
  -limit <= position.0 <= limit and -limit <= position.1 <= limit
}

// A position as a Point. No claim depends on what this gives for one that's out of range.
pub spec fn placed(position: (Int, Int)) -> Point {
  if is_in_range(position) { Point { x: position.0, y: position.1 } } else { Point { x: 0, y: 0 } }
}

pub spec fn figure<T: Owned>(outline: Outline<T>, place: fn(T) -> Point) -> Figure {
  Figure {
    shape: outline.shape,
    corners: outline.boundary.map(place),
    digs: outline.digs.map(dig => Notch {
      base: Edge { from: place(dig.from), to: place(dig.to) },
      tip: place(dig.through),
    }),
    stuck: outline.stuck.map(edge => Edge { from: place(edge.from), to: place(edge.to) }),
    twice_area: outline.twice_area,
  }
}

// Whether every item that an outline names passes a test.
pub spec fn all_items<T: Owned>(outline: Outline<T>, passes: fn(T) -> Bool) -> Bool {
  (every item in outline.boundary { passes(item) })
    and (every dig in outline.digs { passes(dig.from) and passes(dig.through) and passes(dig.to) })
    and every edge in outline.stuck { passes(edge.from) and passes(edge.to) }
}
