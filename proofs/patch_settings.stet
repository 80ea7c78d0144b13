// Compares two calls of `patches` that differ only in their longest edge.
part of concave

// Whether these are the members and the strays that the items, the gap and the least count give.
internal spec fn is_division_of<T: Owned + Copy>(
  kept: [List<T>],
  strays: [T],
  items: [T],
  gap: Int,
  least_count: Int,
  position: fn(T) -> (Int, Int),
) -> Bool {
  opaque

  any division: Division<T> {
    identical(division.kept, kept)
      and identical(division.strays, strays)
      and division.is_given_by(items, gap, least_count, position)
  }
}

spec fn Division.is_given_by(
  self,
  items: [T],
  gap: Int,
  least_count: Int,
  position: fn(T) -> (Int, Int),
) -> Bool {
  opaque

  any lowest: Labels {
    is_lowest_in_group(items.map(position), gap, lowest)
      and @is_sorted_out(items, lowest, least_count, position)
  }
}

spec fn is_lowest_in_group(positions: [(Int, Int)], gap: Int, lowest: Labels) -> Bool {
  opaque

  any list: List<(Int, Int)> {
    list == positions and lowest_in_group(list, gap) returns found and identical(found, lowest)
  }
}

internal proof fn members_ignore_settings<T: Owned + Copy>(
  kept: [List<T>],
  strays: [T],
  other_kept: [List<T>],
  other_strays: [T],
  items: [T],
  gap: Int,
  least_count: Int,
  position: fn(T) -> (Int, Int),
) {
  require is_division_of(kept, strays, items, gap, least_count, position)
  require is_division_of(other_kept, other_strays, items, gap, least_count, position)

  claim identical(kept, other_kept) and identical(strays, other_strays)

  prove every lowest: Labels {
    every a: Division<T> {
      every b: Division<T> {
        if a.is_sorted_out(items, lowest, least_count, position)
            and b.is_sorted_out(items, lowest, least_count, position) {
          identical(a.kept, b.kept) and identical(a.strays, b.strays)
        }
      }
    }
  } by {
    there_is_one_division(a, b, items, lowest, least_count, position)
  }
}

proof fn there_is_one_division<T: Owned + Copy>(
  a: Division<T>,
  b: Division<T>,
  items: [T],
  lowest: Labels,
  least_count: Int,
  position: fn(T) -> (Int, Int),
) {
  require a.is_sorted_out(items, lowest, least_count, position)
  require b.is_sorted_out(items, lowest, least_count, position)

  claim identical(a.kept, b.kept) and identical(a.strays, b.strays)

  prove every i in 0..a.labels.size { b.labels.has(a.labels[i]) }

  prove every i in 0..b.labels.size { a.labels.has(b.labels[i]) }

  same_members_sorted(a.labels, b.labels, (p, q) => {
    lead = with_label(items, p, lowest, position).size - with_label(items, q, lowest, position).size
    lead > 0 or (lead == 0 and precedes(p, q))
  })
}

internal proof fn total_areas_follow_settings<T: Owned + Copy>(
  snug: Patches<T>,
  roomy: Patches<T>,
  tight: Int,
  loose: Int,
  position: fn(T) -> (Int, Int),
) {
  require tight <= loose,
    identical(snug.patches.map(patch => patch.members), roomy.patches.map(patch => patch.members))
  require every patch in snug.patches {
    is_right_for_items(patch.outline, patch.members, tight, position)
  }

  require every patch in roomy.patches {
    is_right_for_items(patch.outline, patch.members, loose, position)
  }

  claim snug.patches.sum(patch => patch.outline.twice_area)
    <= roomy.patches.sum(patch => patch.outline.twice_area)

  prove every i in 0..snug.patches.size {
    snug.patches[i].outline.twice_area <= roomy.patches[i].outline.twice_area
  } by {
    looser_stops_sooner(
      snug.patches[i].members.map(item => placed(position(item))),
      tight,
      loose,
      figure(snug.patches[i].outline, item => placed(position(item))),
      figure(roomy.patches[i].outline, item => placed(position(item))),
    )
  }
}
