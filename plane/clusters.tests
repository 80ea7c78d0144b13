import random
import ./geometry { max_coordinate }
import ./samples { at }

// Gives each box the lowest index in its cluster, by trying every pair until nothing changes.
fn plain_leaders(count: Size, is_linked: fn(Size, Size) -> Bool) -> List<Int> {
  var leaders = List.filled_by(count, index => index), is_settled = false
  while not is_settled {
    is_settled = true
    for a in 0..count {
      for b in 0..count {
        if leaders[a] < leaders[b] and is_linked(a, b) {
          leaders[b] = leaders[a]
          is_settled = false
        }
      }
    }
  }

  leaders
}

test "the clusters are those that trying every pair gives" (seed: u64) {
  var rng = random.new(seed)
  (count, largest, reach) = (rng.below(80), rng.below(8), rng.below(10))
  boxes = List.filled_by(count, _ => {
    low = at(rng.below(60), rng.below(60))
    Bounds { low, high: at(low.x + rng.below(largest + 1), low.y + rng.below(largest + 1)) }
  })

  leaders = plain_leaders(count, (a, b) => boxes[a].is_within(reach, boxes[b]) and (a + b) % 5 > 0)
  found = clusters(boxes, reach, (a, b) => (a + b) % 5 > 0)
  expected = List.filled_by(count, index => index).group_by(index => leaders[index]).values()
  expect found.map(cluster => cluster.sorted().map(index => Int(index))).sorted() == expected
}

test "a step is a straight line between the nearest parts of two boxes" {
  box = Bounds { low: at(-2, -1), high: at(2, 1) }
  other = Bounds.at(each(at(5, 5), at(-6, -4), at(7, 0), at(1, -6)))
  expect clusters([box, other], 5, (_, _) => true).size == 1
  expect clusters([box, other], 4, (_, _) => true).size == 2
}

test "the longest steps are measured exactly" {
  far = max_coordinate
  corners = [Bounds.at(at(-far, -far)), Bounds.at(at(far, far))]
  expect clusters(corners, each(2_828_427_124_746_190_098, Int.max_value()), (_, _) => true).size
    == 1
  expect clusters(corners, 2_828_427_124_746_190_097, (_, _) => true).size == 2
}
