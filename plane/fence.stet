// A rectangle with a slanted floor and ceiling. The rectangle around a slanted row of points is
// mostly empty, so a search that runs along the row can't skip it. A fence lies flat against the
// row.

must not panic

part proofs/fence

import ./bounds { Bounds }
import ./geometry { Coordinate, Edge, Notch, Point }

// The floor runs east and the ceiling runs west, so what's inside is on the left of both. These two
// are its rails.
pub type Fence { pub readonly bounds: Bounds, floor: Edge, ceiling: Edge }
  claim spans(@floor, @bounds.bottom()) and spans(@ceiling, @bounds.top())

pub spec fn Fence.holds(self, point: Point) -> Bool {
  opaque

  @bounds.holds(point) and @floor.leftward(point) >= 0 and @ceiling.leftward(point) >= 0
}

pub spec fn surrounds(fence: Fence?, point: Point) -> Bool {
  fence is some(around) and around.holds(point)
}

// None stands for a fence around nothing.
pub fn Fence.around(points: [Point]) -> Fence? {
  claim every point in points { surrounds(result, point) }

  bounds = try Bounds.around(points)
  fence = Fence { bounds, floor: fit(bounds.bottom(), points), ceiling: fit(bounds.top(), points) }
  prove every point in points { fence.holds(point) } by { sides_face_inward(bounds, point) }
  fence
}

pub fn union(a: Fence?, b: Fence?) -> Fence? {
  claim every point: Point {
    if surrounds(a, point) or surrounds(b, point) { surrounds(result, point) }
  }

  first = a else return b
  second = b else return a
  bounds = first.bounds.union(second.bounds)
  both = Fence {
    bounds,
    floor: fit(bounds.bottom(), ends(first.floor, second.floor)),
    ceiling: fit(bounds.top(), ends(first.ceiling, second.ceiling)),
  }

  prove every point: Point {
    if first.holds(point) or second.holds(point) { both.holds(point) }
  } by {
    wider_fence_holds(if first.holds(point) { first } else { second }, both, point)
  }

  both
}

fn ends(a: Edge, b: Edge) -> [Point; 4] { [a.from, a.to, b.from, b.to] }

// Tilts the bottom or the top of a rectangle to fit some points. It's left as it is if it has no
// length, or if an end would go out of range.
fn fit(side: Edge, points: [Point]) -> Edge {
  claim spans(result, side)
  claim result == side or every point in points { result.leftward(point) >= 0 }

  run = side.to.x - side.from.x
  if run == 0 { return side }
  chord = Edge { from: outermost(points, side.from, run), to: outermost(points, side.to, run) }
  var least: i128 = 0
  for at, point in points {
    invariant every done in points[..at] { least <= chord.leftward(done) }

    least = min(least, chord.leftward(point))
  }

  if least == 0 { return chord }
  rise = if run > 0 { least.floor_div(run) } else { -least.floor_div(-run) }
  Edge {
    from: raised(chord.from, rise) else return side,
    to: raised(chord.to, rise) else return side,
  }
}

// Of the points that are straight above or below a corner, the lowest if its side runs east, and
// the highest if it runs west.
fn outermost(points: [Point], corner: Point, run: Int) -> Point {
  claim result.x == corner.x

  var found: Coordinate? = none
  for point in points {
    if point.x == corner.x and not (found is some(y) and (y < point.y) == (run > 0)) {
      found = point.y
    }
  }

  Point { x: corner.x, y: found else corner.y }
}

fn raised(point: Point, rise: i128) -> Point? {
  Point { x: point.x, y: try Coordinate.of(try Int.of(try rise.checked_add(point.y))) }
}

// If this is false, the notch covers no point in the fence, and collides with no edge in it.
pub fn Fence.may_meet(self, notch: Notch) -> Bool {
  if not @bounds.may_meet(notch) { return false }
  if not @is_thin() { return true }
  @most_leftward(notch.base) >= 0
    and @least_leftward(notch.way_in()) <= 0
    and @least_leftward(notch.way_out()) <= 0
    and is_touched(@floor, notch)
    and is_touched(@ceiling, notch)
}

// No notch with its tip in the fence is shallower than this. It's none if no tip is in reach.
pub fn Fence.least_depth(self, base: Edge) -> i128? {
  rough = try @bounds.least_depth(base)
  if not @is_thin() { return rough }
  if @most_leftward(base) <= 0 or not (is_reached(@floor, base) and is_reached(@ceiling, base)) {
    return none
  }

  depth = max(rough, @least_leftward(base) + @bounds.overshoot(base))
  if depth <= base.squared_length() { depth } else { none }
}

// If this is true, a dig from the notch's base to any point in the fence would cover its tip.
pub fn Fence.is_behind(self, notch: Notch) -> Bool {
  @least_leftward(notch.way_in()) > 0 and @least_leftward(notch.way_out()) > 0
}

// If this is true, the wall crosses the way from `eye` to any point in the fence.
pub fn Fence.is_walled_off(self, eye: Point, wall: Edge) -> Bool {
  facing = if wall.leftward(eye) > 0 { wall } else { Edge { from: wall.to, to: wall.from } }
  facing.leftward(eye) > 0
    and @most_leftward(facing) < 0
    and @least_leftward(Edge { from: eye, to: facing.from }) > 0
    and @most_leftward(Edge { from: eye, to: facing.to }) < 0
}

// Whether the rails cut off most of the rectangle. If not, they aren't worth the time to test.
fn Fence.is_thin(self) -> Bool {
  @ceiling.from.y - @floor.to.y + @ceiling.to.y - @floor.from.y < @bounds.high.y - @bounds.low.y
}

fn Fence.least_leftward(self, edge: Edge) -> i128 {
  rail = if edge.to.x >= edge.from.x { @floor } else { @ceiling }
  min(edge.leftward(rail.from), edge.leftward(rail.to))
}

fn Fence.most_leftward(self, edge: Edge) -> i128 {
  -@least_leftward(Edge { from: edge.to, to: edge.from })
}

// Whether some of the notch is on the rail's line, or on its inner side.
fn is_touched(rail: Edge, notch: Notch) -> Bool {
  rail.leftward(notch.tip) >= 0
    or rail.leftward(notch.base.from) >= 0
    or rail.leftward(notch.base.to) >= 0
}

// If this is false, all that's within reach of the base is on the rail's outer side. Going the
// base's length along it changes `rail.leftward` by `along`, and going as far inward, by `inward`.
fn is_reached(rail: Edge, base: Edge) -> Bool {
  start = rail.leftward(base.from)
  end = rail.leftward(base.to)
  along = end - start
  inward = rail.forward(base.to) - rail.forward(base.from)
  max(start, end) + max(along.abs(), inward) >= 0
}
