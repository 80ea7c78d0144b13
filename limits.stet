// Fits outlines to a limit on their corners, by raising the setting.
//
// A looser setting makes the same digs in the same order, but stops at the first whose edge isn't
// too long for it. Each dig adds one corner. So it's enough to dig toward the longest edge until
// there's one dig too many. Those digs tell which settings stop in time, and none has to be tried.
part of concave

import ./limit_rules { all_exceed, is_fewest, keeps_limit, patch_keeps_limit }
import ./plane/scatter { Scatter }

pub data LimitedOutline<T: Owned> {
  // What `outline` gives at `setting`.
  outline: Outline<T>,

  // The longest edge that was used, which is never below the one that was asked for.
  setting: Int,

  // Whether the boundary has no more items than the limit.
  meets_limit: Bool,
}

pub data LimitedPatch<T: Owned> {
  // In the order given, including any that repeat a position.
  members: List<T>,

  // These three are as in a LimitedOutline.
  outline: Outline<T>,
  setting: Int,
  meets_limit: Bool,
}

// The order of the patches and the strays is as in Patches.
pub data LimitedPatches<T: Owned> {
  patches: List<LimitedPatch<T>>,
  strays: List<T>,

  // The sum of the patches' `twice_area`.
  twice_area: i128,
}

// Returns the outline at the smallest setting, from `max_edge` up, that gives at most
// `corner_limit` corners. If none does, it uses the smallest that gives the fewest.
pub fn limited_outline<T: Owned + Copy>(
  items: [T],
  max_edge: Int,
  corner_limit: Int,
  position: fn(T) -> (Int, Int),
) -> LimitedOutline<T> fails OutOfRange {
  spec points = items.map(item => placed(position(item)))

  claim succeeds == every item in items { is_in_range(position(item)) }
  claim if fails far {
    items.find_where(item => not is_in_range(position(item))) == far.index
  }

  claim if succeeds { keeps_limit(result, items, max_edge, corner_limit, position) }
  claim if succeeds {
    result.meets_limit or is_fewest(points, max_edge, result.outline.boundary.size)
  }

  found = loosen(items, locate(items, position), max_edge, corner_limit, none)
  proof named_outline_is_right(found.outline, items, points, found.setting, position)
  found
}

// Returns what `patches` does, but with each outline fitted to `corner_limit` as `limited_outline`
// would fit it. The one difference is that a patch is never loosened so far that it takes in a
// stray or another patch's member, even if it then has too many corners.
pub fn limited_patches<T: Owned + Copy>(
  items: [T],
  max_edge: Int,
  gap: Int,
  least_count: Int,
  corner_limit: Int,
  position: fn(T) -> (Int, Int),
) -> LimitedPatches<T> fails GapTooSmall | OutOfRange {
  spec is_gap_allowed = gap >= 0 and gap >= max_edge

  claim (fails GapTooSmall) == not is_gap_allowed
  claim succeeds == (is_gap_allowed and every item in items { is_in_range(position(item)) })
  claim if fails OutOfRange { index } {
    items.find_where(item => not is_in_range(position(item))) == index
  }

  claim if succeeds {
    every patch in result.patches { patch_keeps_limit(patch, max_edge, corner_limit, position) }
  }

  claim if succeeds {
    result.twice_area == result.patches.sum(patch => patch.outline.twice_area)
  }

  // The limit has no say in the members. See `a_limit_keeps_the_members`.
  claim if succeeds {
    is_division_of(
      result.patches.map(patch => patch.members),
      result.strays,
      items,
      gap,
      least_count,
      position,
    )
  }

  shares = share_out(items, max_edge, gap, least_count, position)
  scatter = Scatter.of(shares.points, gap)

  // Keeping the other items out is enough to keep patches apart, however each is loosened. Undoing
  // digs fills in a bay, which is walled by the outline at the gap and closed by one straight edge.
  // So another outline's edge can't enter it and leave again, and would have to end there.
  found = shares.colonies.map(colony => {
    fit = loosen(colony.members, colony.points, max_edge, corner_limit, scatter)
    LimitedPatch {
      members: colony.members,
      outline: fit.outline,
      setting: fit.setting,
      meets_limit: fit.meets_limit,
    }
  })

  twice_area = total_area(found, patch => patch.outline.twice_area)
  LimitedPatches { patches: found, strays: shares.strays, twice_area }
}

// A patch isn't loosened so far that it takes in any of the `others`.
fn loosen<T: Owned + Copy>(
  items: [T],
  points: [Point],
  max_edge: Int,
  corner_limit: Int,
  others: read Scatter?,
) -> LimitedOutline<T> {
  proved require items.size == points.size
  proved require if others is some(scatter) { scatter.gap >= max_edge }
  claim is_named_outline(result.outline, items, points, result.setting)
  claim result.meets_limit == (result.outline.boundary.size <= corner_limit)
    and result.setting >= max_edge
  claim all_exceed(
    points,
    max_edge,
    result.setting,
    max(corner_limit, result.outline.boundary.size),
  )
  claim if others is none {
    result.meets_limit or is_fewest(points, max_edge, result.outline.boundary.size)
  }

  sites = Sites.of(points)
  (found, setting) = loosen_points(sites.sorted, max_edge, corner_limit, others)
  named = sites.name(found, items)
  proof naming_gives_outline(named, found, items, sites, setting)
  proof rivals_ignore_order(
    sites.sorted, points, max_edge, setting, corner_limit, found.boundary.size,
  )
  LimitedOutline { outline: named, setting, meets_limit: named.boundary.size <= corner_limit }
}

// Returns the outline and its setting.
fn loosen_points(
  points: [Point],
  max_edge: Int,
  corner_limit: Int,
  others: read Scatter?,
) -> (Drawing, Int) {
  proved require is_ascending(points)
  proved require if others is some(scatter) { scatter.gap >= max_edge }
  claim is_right_for_points(result.0, points, result.1) and result.1 >= max_edge
  claim all_exceed(points, max_edge, result.1, max(corner_limit, result.0.boundary.size))
  claim if others is none {
    result.0.boundary.size <= corner_limit or is_fewest(points, max_edge, result.0.boundary.size)
  }

  if draw_flat(points, max_edge) is some(flat) {
    proof flat_corners_are_fixed(points, max_edge, flat)
    return (flat, max_edge)
  }

  var digger = Digger.new(points)
  hull_size = digger.hull_size()
  var most_digs = if corner_limit > hull_size { corner_limit - hull_size } else { 0 }
  proof new_digger_is_bound(points, digger, max_edge)
  if others is some(scatter) {
    // Any dig that cuts away one of the others is made by then.
    proof new_digger_is_bound(points, digger, scatter.gap)
    digger.dig_down_to(scatter.gap)
    proof looser_is_on_the_way(digger, max_edge, scatter.gap)
    most_digs = max(most_digs, fewest_digs(digger.digs, scatter.digs_to_clear(digger.digs)))
  }

  digger.dig_down_to(max_edge, most_digs)
  if digger.digs.size <= most_digs {
    snug = draw_polygon(digger)
    proof dug_polygon_is_right(snug, digger, points, max_edge)
    proof setting_is_best(points, max_edge, digger, most_digs, max_edge, as_figure(snug))
    return (snug, max_edge)
  }

  setting = shortest_length(digger.digs[..most_digs + 1])
  found = draw(points, setting)
  proof setting_is_best(points, max_edge, digger, most_digs, setting, as_figure(found))
  (found, setting)
}

// The smallest setting that doesn't make all of these digs. A dig can make an edge longer, so the
// last needn't be the shortest.
fn shortest_length(digs: [Notch]) -> Int {
  proved require not digs.is_empty()
  claim is_shortest_length(result, digs)

  shortest = digs.min_by(dig => dig.base.squared_length()) else panic("there's at least one dig")
  shortest.base.whole_length()
}

// The fewest digs that any setting makes, if it has to make `least_digs`. A setting that's tight
// enough for those goes on until it comes to an edge that's shorter than all of theirs.
fn fewest_digs(digs: [Notch], least_digs: Size) -> Size {
  proved require least_digs <= digs.size

  if least_digs == 0 { return 0 }
  loosest = shortest_length(digs[..least_digs]) - 1
  digs.find_where(dig => not dig.base.is_longer_than(loosest)) else digs.size
}
