import random
import /tests/model { Spot }
import ./samples { at }

fn region(corners: [Spot]) -> Region { Region.of(corners.map(((x, y)) => at(x, y))) }

fn meet(a: [Spot], b: [Spot]) -> Bool {
  expect region(a).meets(region(b)) == region(b).meets(region(a))
  region(a).meets(region(b))
}

// A square with a bay in its top, down to (4, 4).
const cove: List<Spot> = [(0, 0), (8, 0), (8, 8), (4, 4), (0, 8)]

test "outlines meet if they cross, touch or nest" {
  expect meet(cove, [(-1, 1), (9, 1)])
  expect meet(cove, [(1, 1), (3, 1), (1, 3)])
  expect meet(cove, [(4, 4), (5, 9), (3, 9)])
  expect meet(cove, [(-1, 8), (9, 8)])
  expect meet(cove, [each((2, 2), (4, 3), (6, 6), (0, 5), (8, 8))])
  expect meet([(0, 0), (4, 4)], [each((2, 2), (4, 4)), (6, 6)])
  expect meet([(3, 3)], [(3, 3)])
}

test "outlines that only come close don't meet" {
  expect not meet(cove, [(4, 5), (5, 9), (3, 9)])
  expect not meet(cove, [each((4, 5), (0, 9), (8, -1), (-1, 0))])
  expect not meet([(0, 0), (4, 4)], [each((5, 5), (2, 3)), (6, 7)])
  expect not meet([(0, 0), (4, 4)], [(5, 5), (6, 6)])
  expect not meet([(3, 3)], [(3, 4)])
}

// A point, a segment or a deeply dug polygon, somewhere on a small grid.
fn draw_outline(edit rng: random.Rng, most: Size) -> List<Spot> {
  (x, y, side) = (rng.below(10), rng.below(10), 1 + rng.below(most))
  spots = List.filled_by(1 + rng.below(most), _ => (x + rng.below(side), y + rng.below(side)))
  model.corners(spots, 0)
}

test "outlines meet just when the model says so" (seed: u64) {
  var rng = random.new(seed)
  large = draw_outline(edit rng, 20)
  for _ in 0..20 {
    small = draw_outline(edit rng, 6)
    expect meet(large, small) == model.meet(large, small)
  }

  for x in 0..20 {
    for y in 0..20 {
      expect meet(large, [(x, y)]) == model.holds_all(large, [(x, y)])
    }
  }
}
