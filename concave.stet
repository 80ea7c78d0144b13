// Wraps a scatter of points in one snug, simple outline, by digging inward from the convex hull.

pub module

part fitting, limits, patches, positions
part proofs/limits, proofs/naming, proofs/patch_settings, proofs/patches, proofs/settings

import ./drawings { Drawing, draw, draw_flat, draw_polygon, dug_polygon_is_right }
import ./figure_rules {
  Figure, as_figure, digging_gives, has_finished_with, is_outline_of, is_right_for_points,
  sorts_and_gives,
}
import ./plane/digger {
  Digger, looser_is_on_the_way, new_digger_is_bound, tighter_takes_more_turns,
}
import ./plane/geometry { Coordinate, Notch, Point }
import ./plane/hull { add_area }
import ./plane/terms { is_ascending, is_hull }
import ./rules {
  all_items, figure, is_first_at, is_first_there, is_in_range, is_right_for_items, placed,
}

// One of `:empty`, `:point`, `:segment` and `:polygon`.
pub type Shape = drawings.Shape

pub data Edge<T: Owned> { from: T, to: T }

// The edge between `from` and `to` was replaced with two edges that meet at `through`.
pub data Dig<T: Owned> { from: T, through: T, to: T }

pub data Outline<T: Owned> {
  shape: Shape,

  // The items on the outline, from the one with the lowest x and then the lowest y. A polygon runs
  // counterclockwise if y points up, and doesn't repeat its first item. A segment has just its
  // ends.
  boundary: List<T>,

  // The digs that lead from the convex hull to the boundary, in the order they were made.
  digs: List<Dig<T>> = [],

  // The boundary's edges that are still too long, in the order they were tried.
  stuck: List<Edge<T>> = [],

  // The area is doubled so that it's a whole number.
  twice_area: i128 = 0,
}

// The item at this index has a coordinate that's below -10^18 or above 10^18.
pub data OutOfRange { index: Size }

OutOfRange is Shown {
  fn text(self) -> Text {
    "item {@index} has a coordinate that isn't between -10^18 and 10^18"
  }
}

// Returns the outline of some items, each of which is at the (x, y) that `position` gives.
//
// `max_edge` is the longest edge that you'd like to keep, so a smaller one gives a tighter fit. Of
// several items at one position, the first stands for them all.
pub fn outline<T: Owned + Copy>(
  items: [T],
  max_edge: Int,
  position: fn(T) -> (Int, Int),
) -> Outline<T> fails OutOfRange {
  spec points = items.map(item => placed(position(item)))

  claim succeeds == every item in items { is_in_range(position(item)) }
  claim if fails far {
    items.find_where(item => not is_in_range(position(item))) == far.index
  }

  claim if succeeds {
    figure(result, item => placed(position(item))).keeps_rules(points, max_edge)
  }

  claim if succeeds {
    all_items(result, item => is_first_there(items, item, position))
  }

  // The outline depends only on which positions there are. See `tighter_is_never_larger`.
  claim if succeeds {
    is_outline_of(points, max_edge, figure(result, item => placed(position(item))))
  }

  found = Sites.of_items(items, position).outline(items, max_edge)
  proof named_outline_is_right(found, items, points, max_edge, position)
  found
}
