// Tries the rules for patches in NOTES.md on many scatters, through the package's public call.
import concave { Patches }
import random
import ./model { Spot }

// Checks the rules that must always hold, without asking how the items should have been grouped.
fn checked_patches(spots: [Spot], max_edge: Int, gap: Int, least_count: Int) -> Patches<Spot> {
  found = concave.patches(spots, max_edge, gap, least_count, spot => spot)
  expect (found.patches.flat_map(patch => patch.members) + found.strays).sorted() == spots.sorted()
  expect found.twice_area == found.patches.sum(patch => model.twice_area(patch.outline.boundary))
  for at, patch in found.patches {
    ring = patch.outline.boundary
    expect patch.outline == concave.outline(patch.members, max_edge, spot => spot)
    expect model.holds_all(ring, patch.members)
    expect not found.strays.any(stray => model.holds_all(ring, [stray]))
    expect not found.patches[..at].any(other => model.meet(ring, other.outline.boundary))
  }

  found
}

// Checks ever tighter settings against the rules and the model, and returns the rounds of joining.
fn check_settings(spots: [Spot], gap: Size, least_count: Int) -> Int {
  expected = model.split(spots, gap, least_count)
  results = [gap, gap / 2, -1].map(max_edge => checked_patches(spots, max_edge, gap, least_count))
  for found in results {
    expect found.patches.map(patch => patch.members) == expected.members
    expect found.strays == expected.strays
  }

  expect results.reversed().map(found => found.twice_area).is_sorted()
  expected.rounds
}

fn scatter(seed: u64, count: Size, side: Int) -> List<Spot> {
  var rng = random.new(seed)
  List.filled_by(count, _ => (rng.below(side), rng.below(side)))
}

type Small = Int where -6 <= it <= 6
type Few = Int where 0 <= it <= 5

test "the rules hold for generated spots" (cells: List<(Small, Small)>, gap: Few, least: Few) {
  _ = check_settings(cells.map(((x, y)) => (Int(x), Int(y))), gap, least)
}

test "the rules hold for scatters that are only just linked" (seed: u64, least: Few) {
  set_time_limit(120s)
  _ = check_settings(scatter(seed, 60, 9), 1, least)
  _ = check_settings(scatter(seed, 60, 100), 14, least)
}

// Some trails in steps of 5. The first two make a V, whose long side can't be dug. Each of the
// others starts midway between two earlier ends, so it's often in an outline, or will be after a
// join.
pub fn trails(seed: u64) -> List<Spot> {
  steps: List<Spot> = [(5, 0), (4, 3), (3, 4), (0, 5), (-3, 4), (-4, 3)]
  var rng = random.new(seed), spots = List<Spot>(), ends = List<Spot>()
  for trail in 0..8 {
    (x, y) = if trail < 2 {
      (0, 0)
    } else {
      midway(ends[ends.size - 1], ends[rng.below(trail - 1)])
    }

    (run, rise) = steps[rng.below(steps.size)]
    length = if trail < 2 { 8 + rng.below(8) } else { rng.below(2) * rng.below(12) }
    spots.append(List.filled_by(length + 1, step => (x + step * run, y + step * rise)))
    ends.push(spots[spots.size - 1])
  }

  spots
}

fn midway(a: Spot, b: Spot) -> Spot { ((a.0 + b.0) / 2, (a.1 + b.1) / 2) }

test "the rules hold for trails that are joined over several rounds" {
  set_time_limit(120s)
  rounds = List.filled_by(500, seed => check_settings(trails(u64(seed)), 5, seed % 8))
  expect rounds.count(count => count >= 2) >= 20 and rounds.any(count => count >= 3)
}

// The left rows are one chain. Each round of joining takes in one more of the right rows.
fn herringbone(pairs: Size) -> List<Spot> {
  List.filled_by(pairs, k => k).flat_map(k => {
    List.filled_by(12, i => (-19 - 11 * i, 104 + 89 * i + 662 * k))
      + List.filled_by(13, i => (210 + 22 * i, -270 + 87 * i + 662 * k))
  }) + List.filled_by(6, i => (502 - 89 * i, 261 - 12 * i))
}

// The first stray is under two gaps from the herringbone, and the second is over two from both.
test "longer steps are taken only if a 21st round is needed" {
  set_time_limit(120s)
  strays: List<Spot> = [(-340, 1083), (-541, 1083)]
  (pairs, left_out) = each((21, strays), (22, strays[1..]))
  found = checked_patches(herringbone(pairs) + strays, 100, 100, 3)
  expect found.patches.size == 1 and found.strays == left_out
}

// The model is too slow to group this many, but it can still judge the outlines.
test "the rules hold for a large scatter, as its patches grow together" {
  set_time_limit(120s)
  _ = checked_patches(scatter(1, 2000, 4500), 50, each(80, 110, 120, 130), 3)
}

test "the order of the items has no effect on which positions go together" (seed: u64) {
  spots = trails(seed)
  found = concave.patches(spots, 3, 5, 3, spot => spot)
  expect concave.patches(spots.reversed(), 3, 5, 3, spot => spot) == Patches {
    patches: found.patches.map(patch => concave.Patch {
      ..patch,
      members: patch.members.reversed(),
    }),
    strays: found.strays.reversed(),
    twice_area: found.twice_area,
  }
}

test "trails have the same patches when they're stretched to the limit" (seed: u64) {
  spots = trails(seed)
  scale = 10.pow(18) / spots.map(((x, y)) => max(x.abs(), y.abs())).sorted()[spots.size - 1]
  small = concave.patches(spots, 3, 5, 3, spot => spot)
  large = concave.patches(spots, 3 * scale, 5 * scale, 3, ((x, y)) => (x * scale, y * scale))
  expect large.patches.map(patch => patch.members) == small.patches.map(patch => patch.members)
  expect large.strays == small.strays and large.twice_area == small.twice_area * scale * scale
}
