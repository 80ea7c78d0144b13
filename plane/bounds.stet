// Upright rectangles, and the tests by which a search skips everything that's in one.

must not panic

part proofs/bounds

import ./geometry { Edge, Notch, Point, squared_distance }

// The border is part of the rectangle.
pub data Bounds { low: Point, high: Point }

pub trait Bounded { bounds(self) -> Bounds }

pub Point is Bounded {
  fn bounds(self) -> Bounds { Bounds { low: self, high: self } }
}

pub Edge is Bounded {
  fn bounds(self) -> Bounds {
    Bounds { low: lowest(@from, @to), high: highest(@from, @to) }
  }
}

pub spec fn Bounds.holds(self, point: Point) -> Bool {
  @low.x <= point.x <= @high.x and @low.y <= point.y <= @high.y
}

pub spec fn Bounds.covers(self, other: Bounds) -> Bool {
  @low.x <= other.low.x
    and other.high.x <= @high.x
    and @low.y <= other.low.y
    and other.high.y <= @high.y
}

// The smallest rectangle around the points, if there are any.
pub fn Bounds.around(points: [Point]) -> Bounds? {
  claim if result is some(bounds) { bounds.is_snug(points) } else { points.is_empty() }
  claim every point in points { result is some(bounds) and bounds.holds(point) }

  first = try points.first()
  var bounds = Bounds { low: first, high: first }
  for point in points { bounds = bounds.union(Bounds { low: point, high: point }) }

  bounds
}

// Whether each side of the rectangle has one of the points on it.
pub spec fn Bounds.is_snug(self, points: [Point]) -> Bool {
  (any point in points { point.x == @low.x })
    and (any point in points { point.x == @high.x })
    and (any point in points { point.y == @low.y })
    and any point in points { point.y == @high.y }
}

pub fn Bounds.union(self, other: Bounds) -> Bounds {
  Bounds { low: lowest(@low, other.low), high: highest(@high, other.high) }
}

pub fn Bounds.width(self) -> Int { @high.x - @low.x }

pub fn Bounds.height(self) -> Int { @high.y - @low.y }

pub fn Bounds.longer_side(self) -> Int { max(@width(), @height()) }

pub fn Bounds.overlaps(self, other: Bounds) -> Bool {
  other.low.x <= @high.x
    and @low.x <= other.high.x
    and other.low.y <= @high.y
    and @low.y <= other.high.y
}

// Drops points that are too far to matter. Anywhere in the rectangle that's within `reach` of one
// of the points is also within reach of one that's kept.
pub fn Bounds.shortlist(self, points: [Point], reach: Int) -> List<Point> {
  claim every to: Point {
    if @holds(to) and any from in points { squared_distance(from, to) <= reach * reach } {
      any from in result { squared_distance(from, to) <= reach * reach }
    }
  }

  prove every from in points {
    every to: Point {
      if @holds(to) { @squared_distance_to(from) <= squared_distance(from, to) }
    }
  }

  var near = points.filter(point => @squared_distance_to(point) <= i128(reach) * reach)

  // Without this, two slanted rows that are only just out of a long reach would take quadratic
  // time.
  middle = Point { x: (@low.x + @high.x) / 2, y: (@low.y + @high.y) / 2 }
  best = copy near.min_by(point => squared_distance(point, middle)) else return near
  prove every rival in near {
    every to: Point {
      if @holds(to) and @is_all_nearer(best, rival) {
        squared_distance(best, to) < squared_distance(rival, to)
      }
    }
  }

  near.retain(point => not @is_all_nearer(best, point))
  near
}

// Whether the whole rectangle is nearer to `point` than to `rival`. The corner that's farthest in
// the rival's direction decides.
fn Bounds.is_all_nearer(self, point: Point, rival: Point) -> Bool {
  corner = @corner(rival.x > point.x, rival.y > point.y)
  squared_distance(point, corner) < squared_distance(rival, corner)
}

// Both of these have the rectangle on their left.
pub fn Bounds.bottom(self) -> Edge { Edge { from: @low, to: @corner(true, false) } }

pub fn Bounds.top(self) -> Edge { Edge { from: @high, to: @corner(false, true) } }

fn lowest(a: Point, b: Point) -> Point { Point { x: min(a.x, b.x), y: min(a.y, b.y) } }

fn highest(a: Point, b: Point) -> Point { Point { x: max(a.x, b.x), y: max(a.y, b.y) } }

// If this is false, the notch covers no point in the rectangle, and collides with no edge in it.
pub fn Bounds.may_meet(self, notch: Notch) -> Bool {
  // This is only for speed. A rectangle that holds an inward tip would pass the tests below, and
  // every search goes down through several of those, so it saves their 128-bit products.
  if @overlaps(notch.tip.bounds()) { return true }

  low = lowest(lowest(notch.base.from, notch.base.to), notch.tip)
  high = highest(highest(notch.base.from, notch.base.to), notch.tip)
  low.x <= @high.x
    and @low.x <= high.x
    and low.y <= @high.y
    and @low.y <= high.y
    and @most_leftward(notch.base) >= 0
    and @least_leftward(notch.way_in()) <= 0
    and @least_leftward(notch.way_out()) <= 0
}

// If this is false, no tip in the rectangle gives two edges that are shorter than the base.
pub fn Bounds.may_shorten(self, base: Edge) -> Bool {
  max(@squared_distance_to(base.from), @squared_distance_to(base.to)) < base.squared_length()
}

// No notch with its tip in the rectangle is shallower than this. It's none if no tip is in reach.
pub fn Bounds.least_depth(self, base: Edge) -> i128? {
  if @most_leftward(base) <= 0 { return none }
  depth = max(0, @least_leftward(base)) + @overshoot(base)
  if depth <= base.squared_length() { depth } else { none }
}

// The gap along the base's line between it and the rectangle, times the base's length.
pub fn Bounds.overshoot(self, base: Edge) -> i128 {
  goes_east = base.to.x > base.from.x
  goes_north = base.to.y > base.from.y
  base.overshoot(@corner(not goes_east, not goes_north), @corner(goes_east, goes_north))
}

fn Bounds.most_leftward(self, edge: Edge) -> i128 {
  edge.leftward(@corner(edge.to.y < edge.from.y, edge.to.x > edge.from.x))
}

fn Bounds.least_leftward(self, edge: Edge) -> i128 {
  edge.leftward(@corner(edge.to.y > edge.from.y, edge.to.x < edge.from.x))
}

fn Bounds.corner(self, east: Bool, north: Bool) -> Point {
  Point { x: if east { @high.x } else { @low.x }, y: if north { @high.y } else { @low.y } }
}

fn Bounds.squared_distance_to(self, point: Point) -> i128 {
  squared_distance(point, highest(@low, lowest(@high, point)))
}
