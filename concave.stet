// Wraps a scatter of points in one snug, simple outline, by digging inward from the convex hull.

pub module

part limits, patches, pins
part proofs/limits, proofs/outlines, proofs/patch_settings
part proofs/patches, proofs/pins, proofs/settings

import ./plane/digger {
  Digger, looser_is_on_the_way, new_digger_is_bound, tighter_takes_more_turns,
}
import ./plane/geometry { Coordinate, Notch, Point }
import ./plane/hull { add_area }
import ./plane/proofs/lines { one_line_holds_all }
import ./plane/terms { is_ascending, is_hull }
import ./rules {
  Figure, all_items, digging_gives, figure, has_finished_with, is_first_at, is_first_there,
  is_in_range, is_outline_of, is_right_for_items, is_right_for_points, placed, sorts_and_gives,
}

// The items at fewer than three positions, or all in one line, don't make a polygon.
pub type Shape = empty | point | segment | polygon

pub data Edge<T: Owned> { from: T, to: T }

// The edge between `from` and `to` was replaced with two edges that meet at `through`.
pub data Dig<T: Owned> { from: T, through: T, to: T }

pub data Outline<T: Owned> {
  shape: Shape,

  // The items on the outline, from the one with the lowest x and then the lowest y. A polygon runs
  // counterclockwise if y points up, and doesn't repeat its first item. A segment has just its
  // ends.
  boundary: List<T>,

  // The digs that lead from the convex hull to the boundary, in the order they were made.
  digs: List<Dig<T>> = [],

  // The boundary's edges that are still too long, in the order they were tried.
  stuck: List<Edge<T>> = [],

  // The area is doubled so that it's a whole number.
  twice_area: i128 = 0,
}

// The item at this index has a coordinate that's below -10^18 or above 10^18.
pub data OutOfRange { index: Size }

OutOfRange is Shown {
  fn text(self) -> Text {
    "item {@index} has a coordinate that isn't between -10^18 and 10^18"
  }
}

// Returns the outline of some items, each of which is at the (x, y) that `position` gives.
//
// `max_edge` is the longest edge that you'd like to keep, so a smaller one gives a tighter fit. Of
// several items at one position, the first stands for them all.
pub fn outline<T: Owned + Copy>(
  items: [T],
  max_edge: Int,
  position: fn(T) -> (Int, Int),
) -> Outline<T> fails OutOfRange {
  spec points = items.map(item => placed(position(item)))

  claim succeeds == every item in items { is_in_range(position(item)) }
  claim if fails far {
    items.find_where(item => not is_in_range(position(item))) == far.index
  }

  claim if succeeds {
    figure(result, item => placed(position(item))).keeps_rules(points, max_edge)
  }

  claim if succeeds {
    all_items(result, item => is_first_there(items, item, position))
  }

  // The outline depends only on which positions there are. See `tighter_is_never_larger`.
  claim if succeeds {
    is_outline_of(points, max_edge, figure(result, item => placed(position(item))))
  }

  first_at = first_indexes(items, position)
  distinct = first_at.keys().sorted()
  found = outline_of_points(distinct, max_edge)
  named = name(found, items, first_at)
  proof named_outline_is_right(named, found, items, distinct, max_edge, position)
  named
}

inline fn name<T: Owned + Copy>(
  found: Outline<Point>,
  items: [T],
  first_at: Map<Point, Size>,
) -> Outline<T> {
  found.map(point => {
    items[first_at.get(point) else panic("an outline has only the points that it was given")]
  })
}

// Maps each position to the index of the first item that's there.
fn first_indexes<T>(items: [T], position: fn(T) -> (Int, Int)) -> Map<Point, Size>
    fails OutOfRange {
  claim succeeds == every item in items { is_in_range(position(item)) }
  claim if fails far {
    items.find_where(item => not is_in_range(position(item))) == far.index
  }

  claim if succeeds {
    every item in items { result.has(placed(position(item))) }
  }

  claim if succeeds {
    every point, index in result { is_first_at(items, index, point, position) }
  }

  var first_at = Map<Point, Size>()
  for index, item in items {
    (x, y) = position(item)
    point = point_at(x, y) else fail OutOfRange { index }
    _ = first_at.get_or_insert(point, index)
  }

  first_at
}

fn point_at(x: Int, y: Int) -> Point? { Point { x: try Coordinate.of(x), y: try Coordinate.of(y) } }

internal fn outline_of_points(points: [Point], max_edge: Int) -> Outline<Point> {
  proved require is_ascending(points)
  claim is_right_for_points(result, points, max_edge)

  if flat_outline(points, max_edge) is some(flat) { return flat }
  var digger = Digger.new(points)
  proof new_digger_is_bound(points, digger, max_edge)
  digger.dig_down_to(max_edge)
  found = polygon_of(digger)
  proof dug_polygon_is_right(found, digger, points, max_edge)
  found
}

// The outline of points that don't make a polygon.
internal fn flat_outline(points: [Point], max_edge: Int) -> Outline<Point>? {
  proved require is_ascending(points)
  claim if result is some(flat) {
    figure(flat, point => point).keeps_rules(points, max_edge)
      and all_items(flat, point => points.has(point))
  }

  if points.is_empty() { return Outline { shape: :empty, boundary: [] } }
  if points is [only] { return Outline { shape: :point, boundary: [only] } }

  span = geometry.Edge { from: points[0], to: points[points.size - 1] }
  if points.any(point => span.leftward(point) != 0) { return none }
  proof one_line_holds_all(points, span.from, span.to)
  Outline {
    shape: :segment,
    boundary: [span.from, span.to],
    stuck: if span.is_longer_than(max_edge) { [Edge { from: span.from, to: span.to }] } else { [] },
  }
}

fn polygon_of(digger: Digger) -> Outline<Point> {
  claim figure(result, point => point).is_snapshot_of(digger)
  claim all_items(result, point => digger.points.has(point))

  Outline {
    shape: :polygon,
    boundary: digger.boundary(),
    digs: digger.digs.map(notch => Dig {
      from: notch.base.from,
      through: notch.tip,
      to: notch.base.to,
    }),
    stuck: digger.stuck.map(edge => Edge { from: edge.from, to: edge.to }),
    twice_area: digger.twice_area,
  }
}

fn Outline.map<T: Owned, U: Owned>(self, convert: fn(T) -> U) -> Outline<U> {
  Outline {
    shape: @shape,
    boundary: @boundary.map(convert),
    digs: @digs.map(dig => Dig {
      from: convert(dig.from),
      through: convert(dig.through),
      to: convert(dig.to),
    }),
    stuck: @stuck.map(edge => Edge { from: convert(edge.from), to: convert(edge.to) }),
    twice_area: @twice_area,
  }
}
