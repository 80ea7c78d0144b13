// Tries the rules for a corner limit in NOTES.md on many scatters, through the public calls.
import concave { LimitedOutline, LimitedPatches }
import ./inputs { Few, Small, scatter, spots_at }
import ./model { Spot }

// Checks every limit that could matter against the model.
fn check_limits(spots: [Spot], max_edge: Size) {
  choices = model.choices(spots, max_edge)
  for limit in -1..=spots.size {
    chosen = model.choose(choices, limit)
    expect concave.limited_outline(spots, max_edge, limit, spot => spot) == LimitedOutline {
      outline: concave.outline(spots, chosen.setting, spot => spot),
      setting: chosen.setting,
      meets_limit: chosen.ring.size <= limit,
    }

    areas = [-1, max_edge, max_edge + 3].map(
      tried => concave.limited_outline(spots, tried, limit, spot => spot).outline.twice_area
    )
    expect areas.is_sorted()
  }
}

test "generated spots get the model's setting" (cells: List<(Small, Small)>, max_edge: Few) {
  set_time_limit(120s)
  check_limits(spots_at(cells), max_edge)
}

test "sparse and thin scatters get the model's setting" (seed: u64, max_edge: Few) {
  set_time_limit(120s)
  check_limits(scatter(seed, 20, 40, 40), max_edge)
  check_limits(scatter(seed, 20, 40, 6), max_edge)
}

// Whether no two of the outlines meet, and no stray is inside one or on it.
fn are_apart(rings: [List<Spot>], strays: [Spot]) -> Bool {
  all = rings + strays.map(stray => [stray])
  List
    .filled_by(rings.size, at => at)
    .all(at => not all[at + 1..].any(other => model.meet(rings[at], other)))
}

// Checks the rules that must always hold, without asking which settings should have been chosen.
fn checked_patches(spots: [Spot], max_edge: Int, gap: Int, limit: Int) -> LimitedPatches<Spot> {
  found = concave.limited_patches(spots, max_edge, gap, 2, limit, spot => spot)
  plain = concave.patches(spots, max_edge, gap, 2, spot => spot)
  expect found.patches.map(patch => patch.members) == plain.patches.map(patch => patch.members)
  expect found.strays == plain.strays
  expect are_apart(found.patches.map(patch => patch.outline.boundary), found.strays)
  expect found.twice_area == found.patches.sum(patch => model.twice_area(patch.outline.boundary))
  for patch in found.patches {
    expect patch.outline == concave.outline(patch.members, patch.setting, spot => spot)
    expect patch.meets_limit == (patch.outline.boundary.size <= limit)
  }

  found
}

// Checks some limits against the rules and the model. Returns how many times a patch was held back.
fn check_patches(spots: [Spot], gap: Size, limits: [Int]) -> Int {
  max_edge = gap / 2
  split = model.split(spots, gap, 2)
  choices = split.members.map(members => model.choices(members, max_edge))
  allowed = List.filled_by(choices.size, at => {
    others = split.members
        .filter(members => members != split.members[at])
        .map(members => model.corners(members, max_edge))
      + split.strays.map(stray => [stray])
    choices[at].filter(choice => not others.any(other => model.meet(choice.ring, other)))
  })

  var held_back = 0
  for limit in limits {
    results = [-1, max_edge, gap].map(tried => checked_patches(spots, tried, gap, limit))
    expect results.map(found => found.twice_area).is_sorted()

    settings = results[1].patches.map(patch => patch.setting)
    expect settings == allowed.map(all => model.choose(all, limit).setting)

    // A patch is held back only if fitting each one by itself would break a rule.
    alone = choices.map(all => model.choose(all, limit))
    is_sound = are_apart(alone.map(choice => choice.ring), split.strays)
    expect (settings == alone.map(choice => choice.setting)) == is_sound
    held_back += Int(not is_sound)
  }

  held_back
}

test "generated patches get the model's settings" (cells: List<(Small, Small)>, gap: Few) {
  set_time_limit(120s)
  _ = check_patches(spots_at(cells), gap, [0, 4, 6, 9])
}

// Patches that are only just linked are ragged, and reach into each other's bays.
test "ragged patches stay apart, and are held back no more than they must be" {
  set_time_limit(120s)
  held_back = List.filled_by(60, seed => {
    (count, side, gap) = if seed % 2 == 0 { (120, 12, 1) } else { (80, 40, 5) }
    check_patches(scatter(u64(seed), count, side, side), gap, [0, 6, 10, 14, 20])
  })

  expect held_back.count(count => count > 0) >= 20
}

// The model is too slow to choose for this many, but it can still judge the outlines.
test "the patches of a large scatter stay apart" {
  set_time_limit(120s)
  _ = checked_patches(scatter(1, 2000, 4500, 4500), 50, each(100, 115, 130), each(0, 30))
}
