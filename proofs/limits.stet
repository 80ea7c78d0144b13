// Why the setting that's read off one outline's digs is the best of all the settings.
part of concave

// Whether this is the drawing at its setting, and no smaller setting would do as well.
spec fn Fit.is_tightest(self, sorted: [Point], max_edge: Int, corner_limit: Int) -> Bool {
  is_right_for_points(@drawing, sorted, @setting)
    and is_raised_no_further(sorted, max_edge, @setting, corner_limit, @drawing.boundary.size)
}

spec fn Fit.is_within_or_fewest(self, points: [Point], max_edge: Int, corner_limit: Int) -> Bool {
  @drawing.boundary.size <= corner_limit or is_fewest(points, max_edge, @drawing.boundary.size)
}

// Whether the length is the smallest setting at which one of the digs' edges isn't too long.
spec fn is_shortest_length(length: Int, digs: [Notch]) -> Bool {
  every setting: Int {
    (setting < length) == every dig in digs { is_too_long(dig.base, setting) }
  }
}

// Whether the digger was on its way to `max_edge`. Either it got there within `allowed_digs` and
// that's the setting, or the setting is the smallest that would have stopped it in time.
spec fn stops_in_time(digger: Digger, allowed_digs: Int, max_edge: Int, setting: Int) -> Bool {
  allowed_digs >= 0
    and digger.is_bound_for(max_edge)
    and (every dig in digger.digs { is_too_long(dig.base, max_edge) })
    and if digger.digs.size <= allowed_digs {
      digger.is_done_at(max_edge) and setting == max_edge
    } else {
      is_shortest_length(setting, digger.digs[..allowed_digs + 1])
    }
}

proof fn digs_follow_setting(
  digger: Digger,
  max_edge: Int,
  allowed_digs: Int,
  setting: Int,
  other: Int,
  rival: Digger,
) {
  require stops_in_time(digger, allowed_digs, max_edge, setting)
  require max_edge <= other, rival.points == digger.points, rival.is_done_at(other)
  require every dig in rival.digs { is_too_long(dig.base, other) }

  claim (rival.digs.size <= allowed_digs) == (setting <= other)
  claim rival.corners.size - rival.digs.size == digger.band.size

  tighter_takes_more_turns(digger, rival, max_edge, other)

  // So the rival's digs end at the first edge that its setting allows.
  prove every at in 0..min(rival.digs.size, digger.digs.size) { rival.digs[at] == digger.digs[at] }
  prove if rival.digs.size < digger.digs.size {
    not is_too_long(digger.digs[rival.digs.size].base, other)
  }
}

proof fn sorted_points_are_used(sorted: [Point], max_edge: Int, found: Figure) {
  require is_ascending(sorted), is_outline_of(sorted, max_edge, found)

  claim digging_gives(sorted, max_edge, found)

  prove every used: List<Point> {
    if sorts_and_gives(used, sorted, max_edge, found) { digging_gives(sorted, max_edge, found) }
  } by {
    there_is_one_order(used, sorted)
  }
}

proof fn corners_follow_setting(
  sorted: [Point],
  max_edge: Int,
  digger: Digger,
  allowed_digs: Int,
  setting: Int,
  other: Int,
  rival: Figure,
) {
  require digger.points == sorted, stops_in_time(digger, allowed_digs, max_edge, setting)
  require max_edge <= other,
    digging_gives(sorted, other, rival),
    draw_flat(sorted, max_edge) is none

  claim rival.corners.size >= digger.band.size
  claim (rival.corners.size <= digger.band.size + allowed_digs) == (setting <= other)

  prove every its: Digger {
    if has_finished_with(its, sorted, other, rival) {
      rival.corners.size >= digger.band.size
        and (rival.corners.size <= digger.band.size + allowed_digs) == (setting <= other)
    }
  } by {
    digs_follow_setting(digger, max_edge, allowed_digs, setting, other, its)
  }
}

proof fn setting_is_best(
  sorted: [Point],
  max_edge: Int,
  digger: Digger,
  allowed_digs: Int,
  setting: Int,
  found: Figure,
) {
  require digger.points == sorted, stops_in_time(digger, allowed_digs, max_edge, setting)
  require digging_gives(sorted, setting, found), draw_flat(sorted, max_edge) is none

  spec undug = digger.band.size

  claim setting >= max_edge and found.corners.size <= undug + allowed_digs
  claim all_exceed(sorted, max_edge, setting, undug + allowed_digs)
  claim is_fewest(sorted, max_edge, undug)

  corners_follow_setting(sorted, max_edge, digger, allowed_digs, setting, setting, found)
  prove every other: Int {
    every rival: Figure {
      if max_edge <= other and is_outline_of(sorted, other, rival) {
        rival.corners.size >= undug
          and (other >= setting or rival.corners.size > undug + allowed_digs)
      }
    }
  } by {
    sorted_points_are_used(sorted, other, rival)
    corners_follow_setting(sorted, max_edge, digger, allowed_digs, setting, other, rival)
  }
}

proof fn flat_corners_are_fixed(sorted: [Point], max_edge: Int, flat: Drawing) {
  require sorted.size <= Size.max_items(), is_ascending(sorted), draw_flat(sorted, max_edge) == flat

  claim is_fewest(sorted, max_edge, flat.boundary.size)

  prove every other: Int {
    every rival: Figure {
      if is_outline_of(sorted, other, rival) { rival.corners.size == flat.boundary.size }
    }
  } by {
    sorted_points_are_used(sorted, other, rival)
  }
}

proof fn naming_keeps_fit<T: Owned + Copy>(
  named: Outline<T>,
  fit: Fit,
  items: [T],
  sites: Sites,
  max_edge: Int,
  corner_limit: Int,
) {
  require fit.is_tightest(sites.sorted, max_edge, corner_limit)
  require is_naming_of(named, fit.drawing, items, sites.given)

  spec corners = named.boundary.size

  claim is_named_outline(named, items, sites.given, fit.setting)
  claim is_raised_no_further(sites.given, max_edge, fit.setting, corner_limit, corners)
  claim if is_fewest(sites.sorted, max_edge, corners) { is_fewest(sites.given, max_edge, corners) }

  naming_gives_outline(named, fit.drawing, items, sites, fit.setting)
  rivals_ignore_order(sites.sorted, sites.given, max_edge, fit.setting, corner_limit, corners)
}

proof fn rivals_ignore_order(
  sorted: [Point],
  points: [Point],
  from: Int,
  to: Int,
  limit: Int,
  corners: Int,
) {
  require has_same_points(sorted, points), all_exceed(sorted, from, to, max(limit, corners))

  claim all_exceed(points, from, to, max(limit, corners))
  claim if is_fewest(sorted, from, corners) { is_fewest(points, from, corners) }

  prove every setting: Int {
    every rival: Figure {
      every used: List<Point> {
        if sorts_and_gives(used, points, setting, rival) {
          sorts_and_gives(used, sorted, setting, rival)
        }
      }
    }
  }
}

spec fn is_fit_of_colony<T: Owned>(
  patch: LimitedPatch<T>,
  colony: Colony<T>,
  max_edge: Int,
  corner_limit: Int,
) -> Bool {
  corners = patch.outline.boundary.size
  identical(patch.members, colony.members)
    and is_named_outline(patch.outline, colony.members, colony.points, patch.setting)
    and patch.meets_limit == (corners <= corner_limit)
    and is_raised_no_further(colony.points, max_edge, patch.setting, corner_limit, corners)
}

proof fn fitted_patches_keep_limit<T: Owned + Copy>(
  found: [LimitedPatch<T>],
  shares: Shares<T>,
  max_edge: Int,
  corner_limit: Int,
  position: fn(T) -> (Int, Int),
) {
  require shares.is_located(position), found.size == shares.colonies.size
  require every at in 0..found.size {
    is_fit_of_colony(found[at], shares.colonies[at], max_edge, corner_limit)
  }

  claim identical(found.map(patch => patch.members), shares.member_lists())
  claim every patch in found { patch_keeps_limit(patch, max_edge, corner_limit, position) }

  prove every at in 0..found.size {
    patch_keeps_limit(found[at], max_edge, corner_limit, position)
  } by {
    named_outline_is_right(
      found[at].outline,
      found[at].members,
      shares.colonies[at].points,
      found[at].setting,
      position,
    )
  }
}
