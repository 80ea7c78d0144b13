// The convex hull, by Andrew's monotone chain.
import ./geometry { Edge, Point }

// Returns the hull counterclockwise from the first point, with every point that lies along a side.
// The points have to be sorted and distinct, and not all in one line.
pub fn convex_hull(points: [Point]) -> List<Point> {
  lower = chain(points)
  upper = chain(points.reversed())

  // Each chain ends where the other starts.
  lower[..lower.size - 1] + upper[..upper.size - 1]
}

// The path from the first point to the last that has no point on its right.
fn chain(points: [Point]) -> List<Point> {
  var path = List<Point>()
  for point in points {
    while path is [.., from, to] and Edge { from, to }.leftward(point) < 0 { _ = path.pop() }
    path.push(point)
  }

  path
}

// Twice the area of a hull, which is always a whole number.
pub fn twice_area(hull: [Point]) -> i128 {
  var total: i128 = 0
  for i in 2..hull.size {
    total += Edge { from: hull[i - 1], to: hull[i] }.leftward(hull[0])
  }

  total
}
