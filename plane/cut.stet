// Where the tree divides its points. No answer depends on this, but the time that it takes does.

must not panic

part proofs/cut

import ./bounds { Bounds }
import ./geometry { Coordinate, Edge, Point }

// A line across one axis, or one that's parallel to an edge and has this `leftward`. The points
// that are on it belong to the lower half.
pub type Cut = at_x(Coordinate) | at_y(Coordinate) | along(Edge, i128)

pub fn Cut.is_lower(self, point: Point) -> Bool {
  match self {
    :at_x(x) => point.x <= x
    :at_y(y) => point.y <= y
    :along(edge, leftward) => edge.leftward(point) <= leftward
  }
}

pub fn Cut.halving(bounds: Bounds) -> Cut {
  Bounds { low, high } = bounds
  if high.x - low.x >= high.y - low.y {
    :at_x((low.x + high.x).floor_div(2))
  } else {
    :at_y((low.y + high.y).floor_div(2))
  }
}

// Fewer points than this are strays, which aren't worth a cut of their own.
const shortest_row = 16

// If the points lie in a narrow strip that has an empty lane along it, cuts down the lane. A run of
// digs can go the whole length of a lane, and each must look at every part that has points on both
// sides of it.
pub fn Cut.between_rows(points: [Point], bounds: Bounds) -> Cut? {
  claim if result is some(cut) { cut.divides(points) }

  if points.size < 2 * shortest_row { return none }
  side = try side_of_strip(points, bounds)
  offsets = points.map(point => side.leftward(point)).sorted()

  // A lane is wider than the gaps that chance would leave. Nor is it a hairline beside the spacing
  // of the points, as are the gaps that rounding leaves within one row.
  count = F64(offsets.size)
  width = F64(offsets[offsets.size - 1]) - F64(offsets[0])
  narrowest = max(width / count.sqrt(), F64(side.squared_length()) / count / 8.0)

  var lane: Size? = none
  for at in shortest_row..offsets.size - shortest_row + 1 {
    invariant if lane is some(found) {
      0 < found < offsets.size and offsets[found - 1] < offsets[found]
    }

    (below, above) = (offsets[at - 1], offsets[at])
    if below < above and F64(above) - F64(below) >= narrowest {
      // The lane that's nearest the middle keeps the tree shallow.
      if lane is some(earlier) and earlier + at > offsets.size { break }
      lane = at
    }
  }

  :along(side, offsets[(try lane) - 1])
}

// If the points are all near a diagonal of their rectangle, returns an edge along one side of them.
// That follows their rows more closely than the diagonal does.
fn side_of_strip(points: [Point], bounds: Bounds) -> Edge? {
  rising = Edge { from: bounds.low, to: bounds.high }
  falling = Edge { from: bounds.top().to, to: bounds.bottom().to }
  diagonal = try [rising, falling].first_where(edge => {
    points.all(point => edge.leftward(point).abs() <= edge.squared_length() / 16)
  })

  third = diagonal.squared_length() / 3
  rear = points.filter(point => diagonal.forward(point) <= third)
  front = points.filter(point => diagonal.forward(point) >= 2 * third)
  Edge {
    from: try rear.max_by(point => diagonal.leftward(point)),
    to: try front.max_by(point => diagonal.leftward(point)),
  }
}
