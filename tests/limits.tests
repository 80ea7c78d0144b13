// Cases of a corner limit that can be worked out by hand.
import concave { GapTooSmall, LimitedPatches, OutOfRange }
import ./inputs { bay, room }
import ./model { Spot }

fn fit(spots: [Spot], max_edge: Int, corner_limit: Int) -> concave.LimitedOutline<Spot> {
  found = concave.limited_outline(spots, max_edge, corner_limit, spot => spot)
  expect found.outline == concave.outline(spots, found.setting, spot => spot)
  found
}

// The setting, whether the limit was met, the number of corners and twice the area.
fn summary(found: concave.LimitedOutline<Spot>) -> (Int, Bool, Int, i128) {
  (found.setting, found.meets_limit, found.outline.boundary.size, found.outline.twice_area)
}

test "an outline that fits is unchanged, and one that doesn't is loosened" {
  snug = fit(room, 10, each(5, Int.max_value()))
  expect summary(snug) == (10, true, 5, 216)
  expect snug.outline.digs.size == 1 and snug.outline.stuck.size == 1

  loose = fit(room, 10, 4)
  expect summary(loose) == (12, true, 4, 240)
  expect loose.outline.digs.is_empty() and loose.outline.stuck.is_empty()
  expect fit(room, 10, each(3, 0, Int.min_value()))
    == concave.LimitedOutline { ..loose, meets_limit: false }
}

test "no setting digs just one of two equal sides" {
  expect summary(fit(room + [(6, 8)], 10, 6)) == (10, true, 6, 192)
  expect summary(fit(room + [(6, 8)], 10, 5)) == (12, true, 4, 240)
}

test "a setting is rounded up, and is never below the longest edge" {
  spots: List<Spot> = [(0, 0), (10, 0), (0, 10), (4, 4), (4, 4)]
  expect summary(fit(spots, 10, 4)) == (10, true, 4, 80)
  expect summary(fit(spots, each(10, -1, Int.min_value()), 3)) == (15, true, 3, 100)

  max_edge = each(20, Int.max_value())
  expect summary(fit(spots, max_edge, 3)) == (max_edge, true, 3, 100)
  expect fit(spots, -1, 4).setting == -1
}

test "corners along a straight side count" {
  expect summary(fit(bay(), 10, 26)) == (10, true, 26, 2400)
  expect summary(fit(bay(), 10, 23)) == (32, true, 23, 2700)
  expect summary(fit(bay(), 10, 22)) == (40, true, 17, 4800)
  expect summary(fit(bay(), 10, 16)) == (40, false, 17, 4800)
}

test "a segment, a point and an empty outline keep their setting" {
  line: List<Spot> = [(0, 0), (3, 4), (6, 8)]
  expect fit(line, 5, each(2, 1)).outline.stuck.size == 1
  for corners in 0..3 {
    spots = line[..[0, 1, 3][corners]]
    expect summary(fit(spots, 5, corners)) == (5, true, corners, 0)
    expect summary(fit(spots, 5, corners - 1)) == (5, false, corners, 0)
  }
}

test "the largest settings are exact" {
  far = 10.pow(18)
  spots: List<Spot> = [(-far, -far), (far, -far), (far, far), (-far, far), (0, 0)]
  expect summary(fit(spots, 0, 5)) == (0, true, 5, i128(far) * far * 6)
  expect summary(fit(spots, 0, 4)) == (2 * far, true, 4, i128(far) * far * 8)
}

test "a far position is refused, whatever the limit" {
  expect fit(room + [(10.pow(18) + 1, 0)], 10, each(-1, 9)) fails OutOfRange { index: 5 }
}

// The longest edge is 10, and the gap is 15.
fn fit_patches(spots: [Spot], least_count: Int, corner_limit: Int) -> LimitedPatches<Spot> {
  found = concave.limited_patches(spots, 10, 15, least_count, corner_limit, spot => spot)
  for patch in found.patches {
    expect patch.outline == concave.outline(patch.members, patch.setting, spot => spot)
  }

  found
}

fn summaries(found: LimitedPatches<Spot>) -> List<(Int, Bool, Int, i128)> {
  found.patches.map(patch => {
    (patch.setting, patch.meets_limit, patch.outline.boundary.size, patch.outline.twice_area)
  })
}

test "each patch has its own setting, which may be above the gap" {
  triangle: List<Spot> = [(200, 0), (204, 0), (200, 3)]
  found = fit_patches(bay() + triangle + [(100, 100)], 3, 24)
  expect found.patches.map(patch => patch.members) == [bay(), triangle]
  expect summaries(found) == [(23, true, 24, 2600), (10, true, 3, 12)]
  expect found.strays == [(100, 100)] and found.twice_area == 2612
}

// Alone, the U meets a limit of 22 by closing its bay, from (10, 40) to (50, 40).
test "a patch stops short of the limit before it takes in or touches a stray or a patch" {
  (other, least_count) = (each((30, 30), (30, 40)), each(1, 2))
  found = fit_patches(bay() + [other], least_count, each(22, 0))
  expect summaries(found)[0] == (32, false, 23, 2700)
  expect found.strays.size + found.patches.size == 2 and found.twice_area == 2700
}

test "an item that the loosened outline doesn't reach is no hindrance" {
  expect summaries(fit_patches(bay() + [(30, 41)], 2, 22)) == [(40, true, 17, 4800)]
  expect summaries(fit_patches(bay() + [(30, 30)], 2, 23)) == [(32, true, 23, 2700)]
}

test "patches with a limit are refused as those without one are" {
  spots: List<Spot> = [(0, 0), (1, 0), (10.pow(18) + 1, 0)]
  expect concave.limited_patches(spots, 10, 9, 2, 5, spot => spot) fails GapTooSmall {
    gap: 9,
    max_edge: 10,
  }

  expect fit_patches(spots, 2, 5) fails OutOfRange { index: 2 }
  expect fit_patches([], 1, -1) == LimitedPatches { patches: [], strays: [], twice_area: 0 }
}
