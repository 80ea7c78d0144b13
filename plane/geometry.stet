// Exact geometry on whole numbers. Left and counterclockwise suppose that y points up.

must not panic

import ./terms { crossing, is_too_long, squared, turn }

// Within this limit, a few products of differences of coordinates add up to less than 2^127.
pub const max_coordinate = 1_000_000_000_000_000_000

pub type Coordinate = Int where -max_coordinate <= it <= max_coordinate

pub data Point { x: Coordinate, y: Coordinate }

pub Point is Ordered

// An outline runs counterclockwise, so its inside is on the left of each edge.
pub data Edge { from: Point, to: Point }

pub fn squared_distance(a: Point, b: Point) -> i128 {
  i128(b.x - a.x) * i128(b.x - a.x) + i128(b.y - a.y) * i128(b.y - a.y)
}

pub fn Edge.squared_length(self) -> i128 {
  claim result == squared(self)

  squared_distance(@from, @to)
}

pub fn Edge.is_longer_than(self, length: Int) -> Bool {
  claim result == is_too_long(self, length)

  length < 0 or @squared_length() > i128(length) * length
}

// The edge's length, rounded up. That's the smallest setting at which it isn't too long.
pub fn Edge.whole_length(self) -> Int {
  claim every setting: Int { is_too_long(self, setting) == (setting < result) }

  var too_short = -1, enough = 3 * max_coordinate
  while enough - too_short > 1 {
    // The length stays between the two.
    invariant is_too_long(self, too_short) and not is_too_long(self, enough)
    decreases enough - too_short

    middle = too_short + (enough - too_short) / 2
    if @is_longer_than(middle) { too_short = middle } else { enough = middle }
  }

  enough
}

// How far a point is to the left of the edge's line, times the edge's length. That's also twice the
// signed area of the triangle that they make.
pub fn Edge.leftward(self, point: Point) -> i128 {
  claim result == turn(@from, @to, point)

  i128(@to.x - @from.x) * i128(point.y - @from.y) - i128(@to.y - @from.y) * i128(point.x - @from.x)
}

// How far a point is ahead of the edge's start, times the edge's length.
pub fn Edge.forward(self, point: Point) -> i128 {
  i128(@to.x - @from.x) * i128(point.x - @from.x) + i128(@to.y - @from.y) * i128(point.y - @from.y)
}

// Whether a point is on the edge, and isn't one of its ends.
pub fn Edge.passes_through(self, point: Point) -> Bool {
  @leftward(point) == 0 and (@from < point < @to or @to < point < @from)
}

// Whether two edges cross, or one runs into the other. Sharing an end doesn't count.
pub fn Edge.collides_with(self, other: Edge) -> Bool {
  (@separates_ends_of(other) and other.separates_ends_of(self))
    or @passes_through(other.from)
    or @passes_through(other.to)
    or other.passes_through(@from)
    or other.passes_through(@to)
}

// How the edge crosses the ray that runs down from a point: 1 if it goes from left to right, -1 if
// it goes from right to left, and 0 if it misses.
pub fn Edge.crossing(self, point: Point) -> Int {
  claim result == crossing(self, point)

  if @from < point < @to and @leftward(point) > 0 { return 1 }
  if @to < point < @from and @leftward(point) < 0 { return -1 }
  0
}

fn Edge.separates_ends_of(self, other: Edge) -> Bool {
  start = @leftward(other.from)
  end = @leftward(other.to)
  start < 0 < end or end < 0 < start
}

// The triangle that a dig cuts away. Its base is the old edge, and its tip is the inner point.
pub data Notch { base: Edge, tip: Point }

pub fn Notch.way_in(self) -> Edge { Edge { from: @base.from, to: @tip } }

pub fn Notch.way_out(self) -> Edge { Edge { from: @tip, to: @base.to } }

// Whether a point is in the triangle or on its border. The tip has to be left of the base.
pub fn Notch.covers(self, point: Point) -> Bool {
  @base.leftward(point) >= 0 and @way_in().leftward(point) <= 0 and @way_out().leftward(point) <= 0
}

// Whether an inward dig would leave a point outside the outline, or on it without being a corner.
pub spec fn Notch.strands(self, point: Point) -> Bool {
  @base.leftward(@tip) > 0 and point != @tip and @covers(point)
}

// Whether either of the new edges collides with another edge.
pub fn Notch.collides_with(self, edge: Edge) -> Bool {
  @way_in().collides_with(edge) or @way_out().collides_with(edge)
}

// How far the tip is from the base's line, plus how far it is past the nearer end, if it's past
// one. Both are times the base's length.
pub fn Notch.depth(self) -> i128 { @base.leftward(@tip) + @base.overshoot(@tip, @tip) }

// The gap along the edge's line between the edge and a shape with this rear and front, times the
// edge's length.
pub fn Edge.overshoot(self, rear: Point, front: Point) -> i128 {
  max(0, max(-@forward(front), @forward(rear) - @squared_length()))
}

// Whether the tip is on the inner side of the base, and no farther from it than the base is long.
pub fn Notch.is_within_reach(self) -> Bool {
  @base.leftward(@tip) > 0 and @depth() <= @base.squared_length()
}

// Whether both of the new edges are shorter than the old one.
pub fn Notch.shortens(self) -> Bool {
  max(@way_in().squared_length(), @way_out().squared_length()) < @base.squared_length()
}
