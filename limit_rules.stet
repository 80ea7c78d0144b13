// The terms in which `limited_outline` and `limited_patches` make their claims about a limit.
import ./concave { LimitedOutline, LimitedPatch }
import ./figure_rules { Figure, is_outline_of }
import ./plane/geometry { Point }
import ./rules { is_right_for_items, placed }

// Whether this is the outline at the setting that it reports, is right about the limit, and has had
// its setting raised no further than it has to be.
pub spec fn keeps_limit<T: Owned>(
  fit: LimitedOutline<T>,
  items: [T],
  max_edge: Int,
  corner_limit: Int,
  position: fn(T) -> (Int, Int),
) -> Bool {
  points = items.map(item => placed(position(item)))
  corners = fit.outline.boundary.size
  is_right_for_items(fit.outline, items, fit.setting, position)
    and fit.meets_limit == (corners <= corner_limit)
    and is_raised_no_further(points, max_edge, fit.setting, corner_limit, corners)
}

// The same for a patch and its members.
pub spec fn patch_keeps_limit<T: Owned>(
  patch: LimitedPatch<T>,
  max_edge: Int,
  corner_limit: Int,
  position: fn(T) -> (Int, Int),
) -> Bool {
  opaque

  LimitedPatch { members, outline, setting, meets_limit } = patch
  fit = LimitedOutline { outline, setting, meets_limit }
  keeps_limit(fit, members, max_edge, corner_limit, position)
}

// Whether the setting is allowed, and every smaller one that's allowed would be over the limit, and
// would give more corners than this too.
pub spec fn is_raised_no_further(
  points: [Point],
  max_edge: Int,
  setting: Int,
  corner_limit: Int,
  corners: Int,
) -> Bool {
  setting >= max_edge and all_exceed(points, max_edge, setting, max(corner_limit, corners))
}

// Whether every setting from `from` up to `to`, but not `to` itself, gives more corners than this.
pub spec fn all_exceed(points: [Point], from: Int, to: Int, corners: Int) -> Bool {
  opaque

  every setting: Int {
    every rival: Figure {
      if from <= setting < to and is_outline_of(points, setting, rival) {
        rival.corners.size > corners
      }
    }
  }
}

// Whether no setting from `from` up gives fewer corners than this.
pub spec fn is_fewest(points: [Point], from: Int, corners: Int) -> Bool {
  opaque

  every setting: Int {
    every rival: Figure {
      if from <= setting and is_outline_of(points, setting, rival) { rival.corners.size >= corners }
    }
  }
}
