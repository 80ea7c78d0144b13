// Upright rectangles, and the tests by which a search skips everything that's in one.

must not panic

part proofs/bounds

import ./geometry { Edge, Notch, Point, squared_distance }

// The border is part of the rectangle.
pub data Bounds { low: Point, high: Point }

pub spec fn Bounds.holds(self, point: Point) -> Bool {
  @low.x <= point.x <= @high.x and @low.y <= point.y <= @high.y
}

pub spec fn surrounds(bounds: Bounds?, point: Point) -> Bool {
  bounds is some(rectangle) and rectangle.holds(point)
}

pub fn Bounds.around(a: Point, b: Point) -> Bounds {
  Bounds { low: lowest(a, b), high: highest(a, b) }
}

// The smallest rectangle around both, where none stands for a rectangle around nothing.
pub fn union(a: Bounds?, b: Bounds?) -> Bounds? {
  claim every point: Point {
    if surrounds(a, point) or surrounds(b, point) { surrounds(result, point) }
  }

  first = a else return b
  second = b else return a
  Bounds { low: lowest(first.low, second.low), high: highest(first.high, second.high) }
}

fn lowest(a: Point, b: Point) -> Point { Point { x: min(a.x, b.x), y: min(a.y, b.y) } }

fn highest(a: Point, b: Point) -> Point { Point { x: max(a.x, b.x), y: max(a.y, b.y) } }

// If this is false, the notch covers no point in the rectangle, and collides with no edge in it.
pub fn Bounds.may_meet(self, notch: Notch) -> Bool {
  low = lowest(lowest(notch.base.from, notch.base.to), notch.tip)
  high = highest(highest(notch.base.from, notch.base.to), notch.tip)
  low.x <= @high.x
    and @low.x <= high.x
    and low.y <= @high.y
    and @low.y <= high.y
    and @most_leftward(notch.base) >= 0
    and @least_leftward(notch.way_in()) <= 0
    and @least_leftward(notch.way_out()) <= 0
}

// If this is false, no tip in the rectangle gives two edges that are shorter than the base.
pub fn Bounds.may_shorten(self, base: Edge) -> Bool {
  max(@squared_distance_to(base.from), @squared_distance_to(base.to)) < base.squared_length()
}

// No notch with its tip in the rectangle is shallower than this. It's none if no tip is in reach.
pub fn Bounds.least_depth(self, base: Edge) -> i128? {
  if @most_leftward(base) <= 0 { return none }
  goes_east = base.to.x > base.from.x
  goes_north = base.to.y > base.from.y
  rear = @corner(not goes_east, not goes_north)
  front = @corner(goes_east, goes_north)
  depth = max(0, @least_leftward(base)) + base.overshoot(rear, front)
  if depth <= base.squared_length() { depth } else { none }
}

fn Bounds.most_leftward(self, edge: Edge) -> i128 {
  edge.leftward(@corner(edge.to.y < edge.from.y, edge.to.x > edge.from.x))
}

fn Bounds.least_leftward(self, edge: Edge) -> i128 {
  edge.leftward(@corner(edge.to.y > edge.from.y, edge.to.x < edge.from.x))
}

fn Bounds.corner(self, east: Bool, north: Bool) -> Point {
  Point { x: if east { @high.x } else { @low.x }, y: if north { @high.y } else { @low.y } }
}

fn Bounds.squared_distance_to(self, point: Point) -> i128 {
  squared_distance(point, highest(@low, lowest(@high, point)))
}
