// Wraps a scatter of points in one snug, simple outline, by digging inward from the convex hull.

pub module

import ./plane/digger { Digger }
import ./plane/geometry { Coordinate, Point }

// The items at fewer than three positions, or all in one line, don't make a polygon.
pub type Shape = empty | point | segment | polygon

pub data Edge<T: Owned> { from: T, to: T }

// The edge between `from` and `to` was replaced with two edges that meet at `through`.
pub data Dig<T: Owned> { from: T, through: T, to: T }

pub data Outline<T: Owned> {
  shape: Shape,

  // The items on the outline, from the one with the lowest x and then the lowest y. A polygon runs
  // counterclockwise if y points up, and doesn't repeat its first item. A segment has just its
  // ends.
  boundary: List<T>,

  // The digs that lead from the convex hull to the boundary, in the order they were made.
  digs: List<Dig<T>> = [],

  // The boundary's edges that are still too long, in the order they were tried.
  stuck: List<Edge<T>> = [],

  // The area is doubled so that it's a whole number.
  twice_area: i128 = 0,
}

// The item at this index has a coordinate that's below -10^18 or above 10^18.
pub data OutOfRange { index: Size }

OutOfRange is Shown {
  fn text(self) -> Text {
    "item {@index} has a coordinate that isn't between -10^18 and 10^18"
  }
}

// Returns the outline of some items, each of which is at the (x, y) that `position` gives.
//
// `max_edge` is the longest edge that you'd like to keep, so a smaller one gives a tighter fit. Of
// several items at one position, the first stands for them all.
pub fn outline<T: Owned + Copy>(
  items: [T],
  max_edge: Int,
  position: fn(T) -> (Int, Int),
) -> Outline<T> fails OutOfRange {
  var first_at = Map<Point, Size>()
  for index, item in items {
    (x, y) = position(item)
    point = point_at(x, y) else fail OutOfRange { index }
    _ = first_at.get_or_insert(point, index)
  }

  outline_of_points(first_at.keys().sorted(), max_edge).map(point => {
    items[first_at.get(point) else panic("an outline has only the points that it was given")]
  })
}

fn point_at(x: Int, y: Int) -> Point? { Point { x: try Coordinate.of(x), y: try Coordinate.of(y) } }

// The points have to be sorted and distinct.
fn outline_of_points(points: [Point], max_edge: Int) -> Outline<Point> {
  if points.is_empty() { return Outline { shape: :empty, boundary: [] } }
  if points is [only] { return Outline { shape: :point, boundary: [only] } }

  span = geometry.Edge { from: points[0], to: points[points.size - 1] }
  if points.all(point => span.leftward(point) == 0) {
    return Outline {
      shape: :segment,
      boundary: [span.from, span.to],
      stuck: if span.is_longer_than(max_edge) {
        [Edge { from: span.from, to: span.to }]
      } else {
        []
      },
    }
  }

  var digger = Digger.new(points)
  digger.dig_down_to(max_edge)
  Outline {
    shape: :polygon,
    boundary: digger.boundary(),
    digs: digger.digs.map(notch => Dig {
      from: notch.base.from,
      through: notch.tip,
      to: notch.base.to,
    }),
    stuck: digger.stuck.map(edge => Edge { from: edge.from, to: edge.to }),
    twice_area: digger.twice_area,
  }
}

fn Outline.map<T: Owned, U: Owned>(self, convert: fn(T) -> U) -> Outline<U> {
  Outline {
    shape: @shape,
    boundary: @boundary.map(convert),
    digs: @digs.map(dig => Dig {
      from: convert(dig.from),
      through: convert(dig.through),
      to: convert(dig.to),
    }),
    stuck: @stuck.map(edge => Edge { from: convert(edge.from), to: convert(edge.to) }),
    twice_area: @twice_area,
  }
}
