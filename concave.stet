// Wraps a scatter of points in one snug, simple outline, by digging inward from the convex hull.

pub module

part limits, patches, pins
part proofs/limits, proofs/naming, proofs/patch_settings
part proofs/patches, proofs/pins, proofs/settings

import ./drawings { Drawing, draw, draw_flat, draw_polygon, dug_polygon_is_right }
import ./figure_rules {
  Figure, as_figure, digging_gives, has_finished_with, is_outline_of, is_right_for_points,
  sorts_and_gives,
}
import ./plane/digger {
  Digger, looser_is_on_the_way, new_digger_is_bound, tighter_takes_more_turns,
}
import ./plane/geometry { Coordinate, Notch, Point }
import ./plane/hull { add_area }
import ./plane/terms { is_ascending, is_hull }
import ./rules {
  all_items, figure, is_first_at, is_first_there, is_in_range, is_right_for_items, placed,
}

// One of `:empty`, `:point`, `:segment` and `:polygon`.
pub type Shape = drawings.Shape

pub data Edge<T: Owned> { from: T, to: T }

// The edge between `from` and `to` was replaced with two edges that meet at `through`.
pub data Dig<T: Owned> { from: T, through: T, to: T }

pub data Outline<T: Owned> {
  shape: Shape,

  // The items on the outline, from the one with the lowest x and then the lowest y. A polygon runs
  // counterclockwise if y points up, and doesn't repeat its first item. A segment has just its
  // ends.
  boundary: List<T>,

  // The digs that lead from the convex hull to the boundary, in the order they were made.
  digs: List<Dig<T>> = [],

  // The boundary's edges that are still too long, in the order they were tried.
  stuck: List<Edge<T>> = [],

  // The area is doubled so that it's a whole number.
  twice_area: i128 = 0,
}

// The item at this index has a coordinate that's below -10^18 or above 10^18.
pub data OutOfRange { index: Size }

OutOfRange is Shown {
  fn text(self) -> Text {
    "item {@index} has a coordinate that isn't between -10^18 and 10^18"
  }
}

// Returns the outline of some items, each of which is at the (x, y) that `position` gives.
//
// `max_edge` is the longest edge that you'd like to keep, so a smaller one gives a tighter fit. Of
// several items at one position, the first stands for them all.
pub fn outline<T: Owned + Copy>(
  items: [T],
  max_edge: Int,
  position: fn(T) -> (Int, Int),
) -> Outline<T> fails OutOfRange {
  spec points = items.map(item => placed(position(item)))

  claim succeeds == every item in items { is_in_range(position(item)) }
  claim if fails far {
    items.find_where(item => not is_in_range(position(item))) == far.index
  }

  claim if succeeds {
    figure(result, item => placed(position(item))).keeps_rules(points, max_edge)
  }

  claim if succeeds {
    all_items(result, item => is_first_there(items, item, position))
  }

  // The outline depends only on which positions there are. See `tighter_is_never_larger`.
  claim if succeeds {
    is_outline_of(points, max_edge, figure(result, item => placed(position(item))))
  }

  first_at = first_indexes(items, position)
  distinct = first_at.keys().sorted()
  found = draw(distinct, max_edge)
  named = name(found, items, first_at)
  proof named_outline_is_right(named, found, items, distinct, max_edge, position)
  named
}

// Replaces each point with the first item that's there.
inline fn name<T: Owned + Copy>(
  found: Drawing,
  items: [T],
  first_at: Map<Point, Size>,
) -> Outline<T> {
  Outline.of(found, point => {
    items[first_at.get(point) else panic("an outline has only the points that it was given")]
  })
}

fn Outline.of(drawing: Drawing, item_at: fn(Point) -> T) -> Outline<T> {
  Outline {
    shape: drawing.shape,
    boundary: drawing.boundary.map(item_at),
    digs: drawing.digs.map(notch => Dig {
      from: item_at(notch.base.from),
      through: item_at(notch.tip),
      to: item_at(notch.base.to),
    }),
    stuck: drawing.stuck.map(edge => Edge { from: item_at(edge.from), to: item_at(edge.to) }),
    twice_area: drawing.twice_area,
  }
}

// Maps each position to the index of the first item that's there.
fn first_indexes<T>(items: [T], position: fn(T) -> (Int, Int)) -> Map<Point, Size>
    fails OutOfRange {
  claim succeeds == every item in items { is_in_range(position(item)) }
  claim if fails far {
    items.find_where(item => not is_in_range(position(item))) == far.index
  }

  claim if succeeds {
    every item in items { result.has(placed(position(item))) }
  }

  claim if succeeds {
    every point, index in result { is_first_at(items, index, point, position) }
  }

  var first_at = Map<Point, Size>()
  for index, item in items {
    (x, y) = position(item)
    point = point_at(x, y) else fail OutOfRange { index }
    _ = first_at.get_or_insert(point, index)
  }

  first_at
}

fn point_at(x: Int, y: Int) -> Point? { Point { x: try Coordinate.of(x), y: try Coordinate.of(y) } }

fn Outline.map<T: Owned, U: Owned>(self, convert: fn(T) -> U) -> Outline<U> {
  Outline {
    shape: @shape,
    boundary: @boundary.map(convert),
    digs: @digs.map(dig => Dig {
      from: convert(dig.from),
      through: convert(dig.through),
      to: convert(dig.to),
    }),
    stuck: @stuck.map(edge => Edge { from: convert(edge.from), to: convert(edge.to) }),
    twice_area: @twice_area,
  }
}
