// Tries the rules in NOTES.md on many scatters, through the package's public call.
import concave
import random
import ./inputs { Small, scatter, spots_at }
import ./model { Spot }

// Checks one outline against the rules and against the model, and returns it.
fn checked_outline(spots: [Spot], max_edge: Size) -> concave.Outline<Spot> {
  found = concave.outline(spots, max_edge, spot => spot)
  ring = found.boundary
  expect model.holds_all(ring, spots) and ring.all(spot => spots.has(spot))
  expect found.twice_area == model.twice_area(ring)
  if model.is_in_line(spots) {
    expect ring.size == min(Set.of(spots).size, 2) and found.digs.is_empty()
    expect found.shape == [concave.Shape.empty, :point, :segment][ring.size]
    return found
  }

  expect found.shape == :polygon and model.is_simple(ring)
  expect found.twice_area > 0

  var replayed = model.band(spots)
  for dig in found.digs {
    replayed = model.dug(replayed, dig.from, dig.through, dig.to)
  }

  expect replayed == ring

  stuck = found.stuck.map(edge => (edge.from, edge.to))
  long = model.sides(ring).filter(((a, b)) => model.squared(a, b) > max_edge * max_edge)
  expect stuck.sorted() == long.sorted()
  for (from, to) in stuck {
    expect not spots.any(
      spot => model.shortens(from, spot, to) and model.can_dig(ring, spots, from, spot, to)
    )
  }

  digs = found.digs.map(dig => (dig.from, dig.through, dig.to))
  expect model.outline(spots, max_edge) == model.Answer { ring, digs, stuck }
  found
}

// The settings go from loose to tight.
fn check_settings(spots: [Spot], settings: [Size]) {
  outlines = settings.map(max_edge => checked_outline(spots, max_edge))
  for i in 1..outlines.size {
    loose = outlines[i - 1]
    tight = outlines[i]
    expect tight.twice_area <= loose.twice_area
    expect tight.digs.first_items(loose.digs.size) == loose.digs
  }
}

test "the rules hold for every set of spots on a 4 by 3 grid" {
  set_time_limit(120s)
  grid = List.filled_by(12, i => (i % 4, i / 4))
  for chosen in 0..1 << 12 {
    check_settings(grid.filter(((x, y)) => ((chosen >> (y * 4 + x)) & 1) == 1), [4, 2, 1, 0])
  }
}

test "the rules hold for generated spots" (cells: List<(Small, Small)>) {
  check_settings(spots_at(cells), [20, 8, 5, 3, 2, 0])
}

test "the rules hold for crowded, thin and sparse scatters" (seed: u64) {
  set_time_limit(120s)
  check_settings(scatter(seed, 50, 9, 9), [3, 1, 0])
  check_settings(scatter(seed, 40, 100, 5), [20, 5, 0])
  check_settings(scatter(seed, 40, 1000, 1000), [400, 150, 0])
}

test "the rules hold for clusters that are far apart" (seed: u64) {
  set_time_limit(120s)
  centers = scatter(seed, 4, 200, 200)
  var spots = scatter(seed, 40, 25, 25)
  for i, edit spot in spots {
    spot = (spot.0 + centers[i % 4].0, spot.1 + centers[i % 4].1)
  }

  check_settings(spots, [100, 20, 0])
}

// The plot is hidden behind the edge from the stray, while another edge is dug along the road.
test "the rules hold for a plot, a far road and a stray" (seed: u64) {
  set_time_limit(120s)
  var rng = random.new(seed)
  side = 8 + rng.below(300)
  road = List.filled_by(20, i => (-6000 - 480 * i + rng.below(3), -10_000 + 180 * i))
  spots = scatter(seed, 50, side, side) + road + [(-6000, -20_000)]
  (across, up) = (rng.below(5) - 2, 1 + rng.below(2))
  check_settings(spots.map(((x, y)) => (x * across - y * up, x * up + y * across)), [2000])
}

// These are long and narrow enough for the tree to cut between the rows.
test "the rules hold for slanted rows with some points missing" (seed: u64) {
  set_time_limit(120s)
  var rng = random.new(seed)
  (run, rise) = (rng.below(11) - 5, 1 + rng.below(5))
  spots = scatter(seed, 70, 40, 3)
    .map(((along, aside)) => { (along * run - aside * rise, along * rise + aside * run) })

  check_settings(spots, [3 * rise, 0])
}

// The model is too slow to dig this many, but it can still judge the outline.
test "a large scatter with a bay keeps every spot in a simple outline" {
  set_time_limit(120s)
  side = each(50, 5000)
  spots = scatter(1, 2000, side, side)
    .filter(((x, y)) => { y < side / 4 or not (side / 3 < x < side * 2 / 3) })

  outlines = [2 * side, side / 8, 0].map(max_edge => concave.outline(spots, max_edge, spot => spot))
  for found in outlines {
    expect model.is_simple(found.boundary) and model.holds_all(found.boundary, spots)
    expect found.twice_area == model.twice_area(found.boundary)
  }

  // The bay is a quarter of the square.
  expect outlines[1].twice_area < outlines[0].twice_area * 3 / 4
  expect outlines[2].twice_area < outlines[1].twice_area
}

test "a scatter has the same outline when it's stretched over the whole range" (seed: u64) {
  spots = scatter(seed, 60, 21, 21)
  scale = 10.pow(17)
  small = concave.outline(spots, 3, spot => spot)
  large = concave.outline(spots, 3 * scale, ((x, y)) => ((x - 10) * scale, (y - 10) * scale))
  expect large == concave.Outline { ..small, twice_area: small.twice_area * scale * scale }
}

test "the order of the items doesn't matter" (seed: u64) {
  spots = scatter(seed, 60, 12, 12)
  expect concave.outline(spots.reversed(), 1, spot => spot)
    == concave.outline(spots, 1, spot => spot)
}
