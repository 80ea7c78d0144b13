// The two calls that take a limit on corners. fitting.stet chooses their settings.
part of concave

import ./limit_rules { all_exceed, is_fewest, is_raised_no_further, keeps_limit, patch_keeps_limit }
import ./plane/scatter { Scatter }

pub data LimitedOutline<T: Owned> {
  // What `outline` gives at `setting`.
  outline: Outline<T>,

  // The longest edge that was used, which is never below the one that was asked for.
  setting: Int,

  // Whether the boundary has no more items than the limit.
  meets_limit: Bool,
}

pub data LimitedPatch<T: Owned> {
  // In the order given, including any that repeat a position.
  members: List<T>,

  // These three are as in a LimitedOutline.
  outline: Outline<T>,
  setting: Int,
  meets_limit: Bool,
}

// The order of the patches and the strays is as in Patches.
pub data LimitedPatches<T: Owned> {
  patches: List<LimitedPatch<T>>,
  strays: List<T>,

  // The sum of the patches' `twice_area`.
  twice_area: i128,
}

// Returns the outline at the smallest setting, from `max_edge` up, that gives at most
// `corner_limit` corners. If none does, it uses the smallest that gives the fewest.
pub fn limited_outline<T: Owned + Copy>(
  items: [T],
  max_edge: Int,
  corner_limit: Int,
  position: fn(T) -> (Int, Int),
) -> LimitedOutline<T> fails OutOfRange {
  spec points = items.map(item => placed(position(item)))

  claim succeeds == every item in items { is_in_range(position(item)) }
  claim if fails far {
    items.find_where(item => not is_in_range(position(item))) == far.index
  }

  claim if succeeds { keeps_limit(result, items, max_edge, corner_limit, position) }
  claim if succeeds {
    result.meets_limit or is_fewest(points, max_edge, result.outline.boundary.size)
  }

  sites = Sites.of_items(items, position)
  fit = fit_alone(sites.sorted, max_edge, corner_limit)
  named = sites.name(fit.drawing, items)
  proof naming_keeps_fit(named, fit, items, sites, max_edge, corner_limit)
  proof named_outline_is_right(named, items, points, fit.setting, position)
  LimitedOutline { outline: named, setting: fit.setting, meets_limit: fit.meets(corner_limit) }
}

// Returns what `patches` does, but with each outline fitted to `corner_limit` as `limited_outline`
// would fit it. The one difference is that a patch is never loosened so far that it takes in a
// stray or another patch's member, even if it then has too many corners.
pub fn limited_patches<T: Owned + Copy>(
  items: [T],
  max_edge: Int,
  gap: Int,
  least_count: Int,
  corner_limit: Int,
  position: fn(T) -> (Int, Int),
) -> LimitedPatches<T> fails GapTooSmall | OutOfRange {
  spec is_gap_allowed = gap >= 0 and gap >= max_edge

  claim (fails GapTooSmall) == not is_gap_allowed
  claim succeeds == (is_gap_allowed and every item in items { is_in_range(position(item)) })
  claim if fails OutOfRange { index } {
    items.find_where(item => not is_in_range(position(item))) == index
  }

  claim if succeeds {
    every patch in result.patches { patch_keeps_limit(patch, max_edge, corner_limit, position) }
  }

  claim if succeeds {
    result.twice_area == result.patches.sum(patch => patch.outline.twice_area)
  }

  // The limit has no say in the members. See `a_limit_keeps_the_members`.
  claim if succeeds {
    is_division_of(
      result.patches.map(patch => patch.members),
      result.strays,
      items,
      gap,
      least_count,
      position,
    )
  }

  shares = share_out(items, max_edge, gap, least_count, position)
  scatter = Scatter.of(shares.points, gap)
  found = shares.colonies.map(colony => fit_colony(colony, scatter, max_edge, corner_limit))
  proof fitted_patches_keep_limit(found, shares, max_edge, corner_limit, position)
  twice_area = total_area(found, patch => patch.outline.twice_area)
  LimitedPatches { patches: found, strays: shares.strays, twice_area }
}

fn fit_colony<T: Owned + Copy>(
  colony: Colony<T>,
  scatter: Scatter,
  max_edge: Int,
  corner_limit: Int,
) -> LimitedPatch<T> {
  proved require colony.members.size == colony.points.size and scatter.gap >= max_edge
  claim is_fit_of_colony(result, colony, max_edge, corner_limit)

  sites = Sites.of(colony.points)
  fit = fit_among(scatter, sites.sorted, max_edge, corner_limit)
  named = sites.name(fit.drawing, colony.members)
  proof naming_keeps_fit(named, fit, colony.members, sites, max_edge, corner_limit)
  LimitedPatch {
    members: colony.members,
    outline: named,
    setting: fit.setting,
    meets_limit: fit.meets(corner_limit),
  }
}
