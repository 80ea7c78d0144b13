// The convex hull, by Andrew's monotone chain.

part proofs/hull

import ./geometry { Edge, Point }
import ./terms { encloses, is_ascending, is_hull, is_in_line, precedes, shoelace, swept }

// Returns the hull counterclockwise from the first point, with every point that lies along a side.
internal fn convex_hull(points: [Point]) -> List<Point> {
  proved require is_ascending(points) and not is_in_line(points)
  claim is_hull(result, points) and result[0] == points[0]
  claim encloses(result, points)

  lower = chain(points)
  upper = chain(points.reversed())
  proof chains_make_hull(points, lower, upper)

  // Each chain ends where the other starts.
  lower[..lower.size - 1] + upper[..upper.size - 1]
}

// The path from the first point to the last that has no point on its right.
fn chain(points: [Point]) -> List<Point> {
  spec is_rising = points.size > 1 and precedes(points[0], points[1])

  proved require points.size > 1 and is_ranked(points, is_rising)
  claim is_chain(result, points, is_rising) and result.last() == points.last()

  var path = List<Point>()
  for at, point in points {
    spec done = points[..at]

    invariant is_chain(path, done, is_rising) and path.last() == done.last()

    while path is [.., from, to] and Edge { from, to }.leftward(point) < 0 {
      // Every point that has been dropped is on the left of the edge that's about to be added.
      invariant is_chain(path, done, is_rising) and passes_under(path, point, done, is_rising)

      proof popping_keeps_chain(path, point, done, is_rising)
      _ = path.pop()
    }

    proof pushing_keeps_chain(path, point, done, is_rising)
    path.push(point)
  }

  path
}

// Twice the area of a hull, which is always a whole number.
internal fn twice_area(hull: [Point]) -> i128 {
  proved require hull.size >= 3
  claim result == shoelace(hull)

  var total: i128 = 0
  for i in 2..hull.size {
    invariant total
      == sides(hull)[..i - 1].sum(side => swept(side))
        + swept(Edge { from: hull[i - 1], to: hull[0] })

    total = add_area(total, Edge { from: hull[i - 1], to: hull[i] }.leftward(hull[0]))
  }

  total
}

// Twice the area of the largest square is under a twentieth of what an i128 holds. That no simple
// polygon has more isn't proved, so this is the one check that `every_call_ends` leaves to run
// time.
pub fn add_area(total: i128, change: i128) -> i128 {
  total.checked_add(change) else panic("an outline is no larger than the square around it")
}
