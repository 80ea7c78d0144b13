// Tries the rules for patches in NOTES.md on many scatters, through the package's public call.
import concave { Patches }
import ./inputs { Few, Small, grid, herringbone, scatter, spots_at, trails }
import ./model { Spot }

// Checks the rules that must always hold, without asking how the items should have been grouped.
fn checked_patches(spots: [Spot], max_edge: Int, gap: Int, least_count: Int) -> Patches<Spot> {
  found = concave.patches(spots, max_edge, gap, least_count, spot => spot)
  expect (found.patches.flat_map(patch => patch.members) + found.strays).sorted() == spots.sorted()
  expect found.twice_area == found.patches.sum(patch => model.twice_area(patch.outline.boundary))
  for at, patch in found.patches {
    ring = patch.outline.boundary
    expect patch.outline == concave.outline(patch.members, max_edge, spot => spot)
    expect model.holds_all(ring, patch.members)
    expect not found.strays.any(stray => model.holds_all(ring, [stray]))
    expect not found.patches[..at].any(other => model.meet(ring, other.outline.boundary))
  }

  found
}

// Checks ever tighter settings against the rules and the model, and returns the rounds of joining.
fn check_settings(spots: [Spot], gap: Size, least_count: Int) -> Int {
  expected = model.split(spots, gap, least_count)
  results = [gap, gap / 2, -1].map(max_edge => checked_patches(spots, max_edge, gap, least_count))
  for found in results {
    expect found.patches.map(patch => patch.members) == expected.members
    expect found.strays == expected.strays
  }

  expect results.reversed().map(found => found.twice_area).is_sorted()
  expected.rounds
}

test "the rules hold for generated spots" (cells: List<(Small, Small)>, gap: Few, least: Few) {
  _ = check_settings(spots_at(cells), gap, least)
}

test "the rules hold for scatters that are only just linked" (seed: u64, least: Few) {
  set_time_limit(120s)
  _ = check_settings(scatter(seed, 60, 9, 9), 1, least)
  _ = check_settings(scatter(seed, 60, 100, 100), 14, least)
}

test "the rules hold for trails that are joined over several rounds" {
  set_time_limit(120s)
  rounds = List.filled_by(500, seed => check_settings(trails(u64(seed)), 5, seed % 8))
  expect rounds.count(count => count >= 2) >= 20 and rounds.any(count => count >= 3)
}

// The first stray is under two gaps from the herringbone, and the second is over two from both.
test "longer steps are taken only if a 21st round is needed" {
  set_time_limit(120s)
  strays: List<Spot> = [(-340, 1083), (-541, 1083)]
  (pairs, left_out) = each((21, strays), (22, strays[1..]))
  found = checked_patches(herringbone(pairs) + strays, 100, 100, 3)
  expect found.patches.size == 1 and found.strays == left_out
}

// The 21st round takes in the square. Its center is then inside the outline, which calls for a
// 22nd. The first outlier is four gaps from the square, and the second is just over four from the
// first.
test "a 22nd round reaches four gaps" {
  set_time_limit(120s)
  square = grid(9, 9)
    .filter(((x, y)) => x % 80 == 0 or y % 80 == 0)
    .map(((x, y)) => (15 * x - 1500, 15 * y + 1000))

  center: List<Spot> = [(-900, 1600)]
  outliers: List<Spot> = [(-1900, 1600), (-2301, 1600)]
  (inner, strays, expected) = each(
    (center, outliers[1..], (590, 503, 15_799_268)),
    (center[..0], outliers, (588, 502, 15_739_268)),
  )

  spots = herringbone(22) + square + inner + outliers
  found = checked_patches(spots, 100, 100, 3)
  [patch] = found.patches else panic("there should be one patch")
  expect (patch.members.size, patch.outline.boundary.size, found.twice_area) == expected
  expect found.strays == strays

  limited = concave.limited_patches(spots, 100, 100, 3, 50, spot => spot)
  expect limited.patches.map(each_patch => each_patch.members) == [patch.members]
  expect limited.strays == strays
}

// The model is too slow to group this many, but it can still judge the outlines.
test "the rules hold for a large scatter, as its patches grow together" {
  set_time_limit(120s)
  _ = checked_patches(scatter(1, 2000, 4500, 4500), 50, each(80, 110, 120, 130), 3)
}

test "the order of the items has no effect on which positions go together" (seed: u64) {
  spots = trails(seed)
  found = concave.patches(spots, 3, 5, 3, spot => spot)
  expect concave.patches(spots.reversed(), 3, 5, 3, spot => spot) == Patches {
    patches: found.patches.map(patch => concave.Patch {
      ..patch,
      members: patch.members.reversed(),
    }),
    strays: found.strays.reversed(),
    twice_area: found.twice_area,
  }
}

test "trails have the same patches when they're stretched to the limit" (seed: u64) {
  spots = trails(seed)
  scale = 10.pow(18) / spots.map(((x, y)) => max(x.abs(), y.abs())).sorted()[spots.size - 1]
  small = concave.patches(spots, 3, 5, 3, spot => spot)
  large = concave.patches(spots, 3 * scale, 5 * scale, 3, ((x, y)) => (x * scale, y * scale))
  expect large.patches.map(patch => patch.members) == small.patches.map(patch => patch.members)
  expect large.strays == small.strays and large.twice_area == small.twice_area * scale * scale
}
