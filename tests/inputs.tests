// Inputs that several files of tests share.
import random
import ./model { Spot }

// On so small a grid, spots often coincide, line up or tie.
pub type Small = Int where -6 <= it <= 6

// A setting, a gap or a count that suits such a grid.
pub type Few = Int where 0 <= it <= 7

pub fn spots_at(cells: [(Small, Small)]) -> List<Spot> { cells.map(((x, y)) => (Int(x), Int(y))) }

// A 12 by 10 rectangle, with one spot just above its floor.
pub const room: List<Spot> = [(0, 0), (12, 0), (12, 10), (0, 10), (6, 2)]

// An L, along the x axis and then up the y axis. Its long side can't be dug.
pub const corner: List<Spot> = [(0, 0), (10, 0), (20, 0), (30, 0), (0, 10), (0, 20), (0, 30)]

// Spots that are 10 apart, row by row.
pub fn grid(columns: Int, rows: Int) -> List<Spot> {
  List.filled_by(columns * rows, i => (i % columns * 10, i / columns * 10))
}

// A U of 26 spots, which opens upward.
pub fn bay() -> List<Spot> { grid(7, 5).filter(((x, y)) => x <= 10 or x >= 50 or y <= 10) }

pub fn scatter(seed: u64, count: Size, width: Int, height: Int) -> List<Spot> {
  var rng = random.new(seed)
  List.filled_by(count, _ => (rng.below(width), rng.below(height)))
}

// Some trails in steps of 5. The first two make a V, whose long side can't be dug. Each of the
// others starts midway between two earlier ends, so it's often in an outline, or will be after a
// join.
pub fn trails(seed: u64) -> List<Spot> {
  steps: List<Spot> = [(5, 0), (4, 3), (3, 4), (0, 5), (-3, 4), (-4, 3)]
  var rng = random.new(seed), spots = List<Spot>(), ends = List<Spot>()
  for trail in 0..8 {
    (x, y) = if trail < 2 {
      (0, 0)
    } else {
      midway(ends[ends.size - 1], ends[rng.below(trail - 1)])
    }

    (run, rise) = steps[rng.below(steps.size)]
    length = if trail < 2 { 8 + rng.below(8) } else { rng.below(2) * rng.below(12) }
    spots.append(List.filled_by(length + 1, step => (x + step * run, y + step * rise)))
    ends.push(spots[spots.size - 1])
  }

  spots
}

fn midway(a: Spot, b: Spot) -> Spot { ((a.0 + b.0) / 2, (a.1 + b.1) / 2) }

// The left rows are one chain. Each round of joining takes in one more of the right rows.
pub fn herringbone(pairs: Size) -> List<Spot> {
  List.filled_by(pairs, k => k).flat_map(k => {
    List.filled_by(12, i => (-19 - 11 * i, 104 + 89 * i + 662 * k))
      + List.filled_by(13, i => (210 + 22 * i, -270 + 87 * i + 662 * k))
  }) + List.filled_by(6, i => (502 - 89 * i, 261 - 12 * i))
}
