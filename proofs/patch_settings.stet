// Compares two calls for patches that differ only in their longest edge or their limit.
part of concave

internal proof fn members_ignore_settings<T: Owned + Copy>(
  kept: [List<T>],
  strays: [T],
  other_kept: [List<T>],
  other_strays: [T],
  items: [T],
  gap: Int,
  least_count: Int,
  position: fn(T) -> (Int, Int),
) {
  require is_division_of(kept, strays, items, gap, least_count, position)
  require is_division_of(other_kept, other_strays, items, gap, least_count, position)

  claim identical(kept, other_kept) and identical(strays, other_strays)
}

internal proof fn total_areas_follow_settings<T: Owned + Copy>(
  snug: Patches<T>,
  roomy: Patches<T>,
  tight: Int,
  loose: Int,
  position: fn(T) -> (Int, Int),
) {
  require tight <= loose,
    identical(snug.patches.map(patch => patch.members), roomy.patches.map(patch => patch.members))
  require every patch in snug.patches {
    is_right_for_items(patch.outline, patch.members, tight, position)
  }

  require every patch in roomy.patches {
    is_right_for_items(patch.outline, patch.members, loose, position)
  }

  claim snug.patches.sum(patch => patch.outline.twice_area)
    <= roomy.patches.sum(patch => patch.outline.twice_area)

  prove every i in 0..snug.patches.size {
    snug.patches[i].outline.twice_area <= roomy.patches[i].outline.twice_area
  } by {
    looser_stops_sooner(
      snug.patches[i].members.map(item => placed(position(item))),
      tight,
      loose,
      figure(snug.patches[i].outline, item => placed(position(item))),
      figure(roomy.patches[i].outline, item => placed(position(item))),
    )
  }
}
