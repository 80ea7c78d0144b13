import random
import ./samples { at }

data Tile { index: Size, box: Bounds }

Tile is Bounded {
  fn bounds(self) -> Bounds { @box }
}

// Like outlines, some tiles aren't linked even though their rectangles overlap.
fn links(a: Tile, b: Tile) -> Bool { a.box.overlaps(b.box) and (a.index + b.index) % 5 > 0 }

// Gives each box the lowest index in its cluster, by trying every pair until nothing changes.
fn plain_leaders(count: Size, is_linked: fn(Size, Size) -> Bool) -> List<Int> {
  var leaders = List.filled_by(count, index => index), is_settled = false
  while not is_settled {
    is_settled = true
    for a in 0..count {
      for b in 0..count {
        if leaders[a] < leaders[b] and is_linked(a, b) {
          leaders[b] = leaders[a]
          is_settled = false
        }
      }
    }
  }

  leaders
}

test "the clusters are those that trying every pair gives" (seed: u64) {
  var rng = random.new(seed)
  (count, largest) = (rng.below(80), rng.below(20))
  boxes = List.filled_by(count, _ => {
    low = at(rng.below(60), rng.below(60))
    Bounds { low, high: at(low.x + rng.below(largest + 1), low.y + rng.below(largest + 1)) }
  })

  tiles = List.filled_by(count, index => Tile { index, box: boxes[index] })
  found = clusters(tiles, (front, bounds) => front.filter(tile => tile.box.overlaps(bounds)), links)
  leaders = plain_leaders(count, (a, b) => links(tiles[a], tiles[b]))
  expect found.map(cluster => cluster.map(tile => tile.index).sorted()).sorted()
    == tiles.map(tile => tile.index).group_by(index => leaders[index]).values()
}
