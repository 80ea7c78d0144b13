import random
import ./geometry { max_coordinate }
import ./samples { at }

fn lane_in(points: [Point]) -> Cut? { Cut.between_rows(points, try Bounds.around(points)) }

// A row of 100 points, `aside` steps to the left of the origin.
fn row(run: Int, rise: Int, aside: Int) -> List<Point> {
  List.filled_by(100, i => at(i * run - aside * rise, i * rise + aside * run))
}

test "rows are cut apart at the middle lane, whichever way they run" {
  (run, rise) = each((1, 0), (0, 1), (1, 1), (3, -7), (max_coordinate / 200, max_coordinate / 300))
  near = row(run, rise, 0) + row(run, rise, 1)
  far = row(run, rise, 2) + row(run, rise, 5)
  cut = lane_in(near + far) else panic("there are lanes")
  is_near_lower = cut.is_lower(near[0])
  expect near.all(point => cut.is_lower(point) == is_near_lower)
  expect far.all(point => cut.is_lower(point) != is_near_lower)
}

test "there's no lane in one row, in a random strip, or between rows that make no strip" {
  var rng = random.new(1)
  rounded = List.filled_by(300, i => at(i * 100, i * 100 / 3))
  strip = List.filled_by(3000, i => at(i, rng.below(100)))
  points = each(row(2, 1, 0), rounded, strip, row(1, 0, 0) + row(1, 0, 50))
  expect lane_in(points) is none
}
