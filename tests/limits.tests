// Cases of a corner limit that can be worked out by hand.
import concave { GapTooSmall, LimitedPatches, OutOfRange }
import ./inputs { bay, grid, room }
import ./model { Spot }

fn fit(spots: [Spot], max_edge: Int, corner_limit: Int) -> concave.LimitedOutline<Spot> {
  found = concave.limited_outline(spots, max_edge, corner_limit, spot => spot)
  expect found.outline == concave.outline(spots, found.setting, spot => spot)
  found
}

// The setting, whether the limit was met, the number of corners and twice the area.
fn summary(found: concave.LimitedOutline<Spot>) -> (Int, Bool, Int, i128) {
  (found.setting, found.meets_limit, found.outline.boundary.size, found.outline.twice_area)
}

test "an outline that fits is unchanged, and one that doesn't is loosened" {
  snug = fit(room, 10, each(5, Int.max_value()))
  expect summary(snug) == (10, true, 5, 216)
  expect snug.outline.digs.size == 1 and snug.outline.stuck.size == 1

  loose = fit(room, 10, 4)
  expect summary(loose) == (12, true, 4, 240)
  expect loose.outline.digs.is_empty() and loose.outline.stuck.is_empty()
  expect fit(room, 10, each(3, 0, Int.min_value()))
    == concave.LimitedOutline { ..loose, meets_limit: false }
}

test "no setting digs just one of two equal sides" {
  expect summary(fit(room + [(6, 8)], 10, 6)) == (10, true, 6, 192)
  expect summary(fit(room + [(6, 8)], 10, 5)) == (12, true, 4, 240)
}

test "a setting is rounded up, and is never below the longest edge" {
  spots: List<Spot> = [(0, 0), (10, 0), (0, 10), (4, 4), (4, 4)]
  expect summary(fit(spots, 10, 4)) == (10, true, 4, 80)
  expect summary(fit(spots, each(10, -1, Int.min_value()), 3)) == (15, true, 3, 100)

  max_edge = each(20, Int.max_value())
  expect summary(fit(spots, max_edge, 3)) == (max_edge, true, 3, 100)
  expect fit(spots, -1, 4).setting == -1
}

test "corners along a straight side count" {
  expect summary(fit(bay(), 10, 26)) == (10, true, 26, 2400)
  expect summary(fit(bay(), 10, 23)) == (32, true, 23, 2700)
  expect summary(fit(bay(), 10, 22)) == (40, true, 17, 4800)
  expect summary(fit(bay(), 10, 16)) == (40, false, 17, 4800)
}

test "a segment, a point and an empty outline keep their setting" {
  line: List<Spot> = [(0, 0), (3, 4), (6, 8)]
  expect fit(line, 5, each(2, 1)).outline.stuck.size == 1
  for corners in 0..3 {
    spots = line[..[0, 1, 3][corners]]
    expect summary(fit(spots, 5, corners)) == (5, true, corners, 0)
    expect summary(fit(spots, 5, corners - 1)) == (5, false, corners, 0)
  }
}

test "the largest settings are exact" {
  far = 10.pow(18)
  spots: List<Spot> = [(-far, -far), (far, -far), (far, far), (-far, far), (0, 0)]
  expect summary(fit(spots, 0, 5)) == (0, true, 5, i128(far) * far * 6)
  expect summary(fit(spots, 0, 4)) == (2 * far, true, 4, i128(far) * far * 8)
}

test "a far position is refused, whatever the limit" {
  expect fit(room + [(10.pow(18) + 1, 0)], 10, each(-1, 9)) fails OutOfRange { index: 5 }
}

// The longest edge is 10, and the gap is 15.
fn fit_patches(spots: [Spot], least_count: Int, corner_limit: Int) -> LimitedPatches<Spot> {
  found = concave.limited_patches(spots, 10, 15, least_count, corner_limit, spot => spot)
  for patch in found.patches {
    expect patch.outline == concave.outline(patch.members, patch.setting, spot => spot)
  }

  found
}

fn summaries(found: LimitedPatches<Spot>) -> List<(Int, Bool, Int, i128)> {
  found.patches.map(patch => {
    (patch.setting, patch.meets_limit, patch.outline.boundary.size, patch.outline.twice_area)
  })
}

test "each patch has its own setting, which may be above the gap" {
  triangle: List<Spot> = [(200, 0), (204, 0), (200, 3)]
  found = fit_patches(bay() + triangle + [(100, 100)], 3, 24)
  expect found.patches.map(patch => patch.members) == [bay(), triangle]
  expect summaries(found) == [(23, true, 24, 2600), (10, true, 3, 12)]
  expect found.strays == [(100, 100)] and found.twice_area == 2612
}

// Alone, the U meets a limit of 22 by closing its bay, from (10, 40) to (50, 40).
test "a patch stops short of the limit before it takes in or touches a stray or a patch" {
  (other, least_count) = (each((30, 30), (30, 40)), each(1, 2))
  found = fit_patches(bay() + [other], least_count, each(22, 0))
  expect summaries(found)[0] == (32, false, 23, 2700)
  expect found.strays.size + found.patches.size == 2 and found.twice_area == 2700
}

test "an item that the loosened outline doesn't reach is no hindrance" {
  expect summaries(fit_patches(bay() + [(30, 41)], 2, 22)) == [(40, true, 17, 4800)]
  expect summaries(fit_patches(bay() + [(30, 30)], 2, 23)) == [(32, true, 23, 2700)]
}

test "one stray in a bay leaves a patch far over a limit that its members meet alone" {
  disk =
    grid(21, 21).map(((x, y)) => (x - 100, y - 100)).filter(((x, y)) => x * x + y * y <= 10_000)
  members = disk.filter(((x, y)) => x.abs() > 10 or y < 50)
  found = fit_patches(members + [(0, 60)], 3, 30)
  expect members.size == 301 and found.patches.map(patch => patch.members) == [members]
  expect found.strays == [(0, 60)] and summaries(found) == [(32, false, 43, 55_700)]

  alone = fit(members, 10, 30)
  expect summary(alone) == (42, true, 27, 60_000)
  expect model.holds_all(alone.outline.boundary, found.strays)
}

test "a stray holds a patch back exactly, at the largest scale" {
  step = 10.pow(17)
  (lift, expected) = each(
    (0, (316_227_766_016_837_934, false, 23, i128(step) * step * 27)),
    (1, (4 * step, true, 17, i128(step) * step * 48)),
  )

  stray = (3 * step, 4 * step + lift)
  spots = bay().map(((x, y)) => (x / 10 * step, y / 10 * step)) + [stray]
  found = concave.limited_patches(spots, step, step * 3 / 2, 2, 22, spot => spot)
  expect found.strays == [stray] and summaries(found) == [expected]
}

// The items are letters from a, one for each spot. The least count is 2.
fn fit_letters(spots: [Spot], max_edge: Int, gap: Int, limit: Int) -> LimitedPatches<Char> {
  letters = "abcdefghi"[..spots.size].char_list()
  concave.limited_patches(letters, max_edge, gap, 2, limit, letter => spots[Int(letter) - 'a'])
}

// Each patch's members, its boundary, its setting and whether it meets the limit.
fn spelled(found: LimitedPatches<Char>) -> List<(Text, Text, Int, Bool)> {
  found.patches.map(patch => {
    (word(patch.members), word(patch.outline.boundary), patch.setting, patch.meets_limit)
  })
}

fn word(letters: [Char]) -> Text { letters.map(letter => "{letter}").join("") }

test "the first item at a position stands for the others, whether or not a patch is loosened" {
  spots: List<Spot> = [
    (6, 2),
    (12, 0),
    (0, 0),
    (12, 0),
    (12, 10),
    (0, 10),
    (6, 2),
    (50, 50),
    (50, 50),
  ]
  (limit, boundary, setting, twice_area) = each((5, "cabef", 10, 216), (4, "cbef", 12, 240))
  found = fit_letters(spots, 10, 12, limit)
  expect spelled(found) == [("abcdefg", boundary, setting, true), ("hi", "h", 10, true)]
  expect found.patches.map(patch => patch.outline.shape) == [:polygon, :point]
  expect found.strays.is_empty() and found.twice_area == twice_area
}

test "patches of one position keep a negative setting" {
  (limit, is_met) = each((1, true), (0, false))
  found = fit_letters([(5, 5), (0, 0), (5, 5), (1, 0), (0, 0)], -1, 0, limit)
  expect spelled(found) == [("be", "b", -1, is_met), ("ac", "a", -1, is_met)]
  expect found.patches.all(patch => patch.outline.shape == :point) and found.strays == ['d']
}

test "patches with a limit are refused as those without one are" {
  spots: List<Spot> = [(0, 0), (1, 0), (10.pow(18) + 1, 0)]
  expect concave.limited_patches(spots, 10, 9, 2, 5, spot => spot) fails GapTooSmall {
    gap: 9,
    max_edge: 10,
  }

  expect fit_patches(spots, 2, 5) fails OutOfRange { index: 2 }
  expect fit_patches([], 1, -1) == LimitedPatches { patches: [], strays: [], twice_area: 0 }
}
