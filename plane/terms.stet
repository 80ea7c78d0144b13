// The terms in which the package's rules are claimed. They're for proofs alone, and their
// arithmetic is exact. They mustn't call the code that they judge, or one slip would change both.
import ./geometry { Point }

// Twice the area of a triangle. It's positive if the corners run counterclockwise, negative if they
// run clockwise, and zero if they're in one line.
pub spec fn turn(a: Point, b: Point, c: Point) -> Int {
  opaque

  (b.x - a.x) * (c.y - a.y) - (b.y - a.y) * (c.x - a.x)
}

// Whether `a` has the lower x, or the same x and the lower y. Points that are in one line come in
// this order along it.
pub spec fn precedes(a: Point, b: Point) -> Bool { a.x < b.x or (a.x == b.x and a.y < b.y) }

// Whether the points are sorted and distinct.
pub spec fn is_ascending(points: [Point]) -> Bool {
  every j in 0..points.size {
    every i in 0..j { precedes(points[i], points[j]) }
  }
}

// Whether two lists are the same, apart from their order and any repeats.
pub spec fn has_same_points(points: [Point], others: [Point]) -> Bool {
  (every point in points { others.has(point) }) and every point in others { points.has(point) }
}

// Whether no three of the points make a triangle.
pub spec fn is_in_line(points: [Point]) -> Bool {
  every a in points {
    every b in points {
      every c in points { turn(a, b, c) == 0 }
    }
  }
}

// Whether a point is on the segment from `first` to `last`, where `first` is the lower end.
pub spec fn is_on_segment(first: Point, last: Point, point: Point) -> Bool {
  turn(first, last, point) == 0 and not precedes(point, first) and not precedes(last, point)
}
