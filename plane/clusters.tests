import random
import ./samples { at }

// Gives each box the lowest index in its cluster, by trying every pair until nothing changes.
fn plain_leaders(count: Size, is_linked: fn(Size, Size) -> Bool) -> List<Int> {
  var leaders = List.filled_by(count, index => index), is_settled = false
  while not is_settled {
    is_settled = true
    for a in 0..count {
      for b in 0..count {
        if leaders[a] < leaders[b] and is_linked(a, b) {
          leaders[b] = leaders[a]
          is_settled = false
        }
      }
    }
  }

  leaders
}

test "the clusters are those that trying every pair gives" (seed: u64) {
  var rng = random.new(seed)
  (count, largest) = (rng.below(80), rng.below(20))
  boxes = List.filled_by(count, _ => {
    low = at(rng.below(60), rng.below(60))
    Bounds { low, high: at(low.x + rng.below(largest + 1), low.y + rng.below(largest + 1)) }
  })

  indexes = List.filled_by(count, index => index)
  found = clusters(
    indexes,
    index => boxes[index],
    (front, bounds) => front.filter(index => boxes[index].overlaps(bounds)),
    (a, b) => boxes[a].overlaps(boxes[b]) and (a + b) % 5 > 0,
  )

  leaders = plain_leaders(count, (a, b) => boxes[a].overlaps(boxes[b]) and (a + b) % 5 > 0)
  expect found.map(cluster => cluster.sorted()).sorted()
    == indexes.group_by(index => leaders[index]).values()
}
