// Outlines separate patches of items, and sets strays aside.
part of concave

import ./groups { separate_groups }
import ./plane/proofs/partitions { parts_share_the_whole }
import ./plane/terms { is_closed, is_partition, precedes }
import ./patch_rules { crowd, is_largest_first, is_near, is_shared_out, is_taken, keeps_neighbors }

pub data Patch<T: Owned> {
  // In the order given, including any that repeat a position.
  members: List<T>,

  // What `outline` gives for the members.
  outline: Outline<T>,
}

pub data Patches<T: Owned> {
  // The one with the most members is first. A tie goes to the lowest position, by x and then y.
  patches: List<Patch<T>>,

  // The items that are in no patch, in the order given.
  strays: List<T>,

  // The sum of the patches' `twice_area`.
  twice_area: i128,
}

// The gap is below 0, or below the longest edge.
pub data GapTooSmall { gap: Int, max_edge: Int }

GapTooSmall is Shown {
  fn text(self) -> Text {
    if @gap < 0 {
      "the gap, {@gap}, is below 0"
    } else {
      "the gap, {@gap}, is below the longest edge, {@max_edge}"
    }
  }
}

// Divides some items into patches that don't touch, and returns each one's outline at `max_edge`.
//
// Items go together if a chain of them has no step longer than `gap`, and so do groups whose
// outlines meet at that setting. A group that then has fewer than `least_count` items is set aside
// as strays.
pub fn patches<T: Owned + Copy>(
  items: [T],
  max_edge: Int,
  gap: Int,
  least_count: Int,
  position: fn(T) -> (Int, Int),
) -> Patches<T> fails GapTooSmall | OutOfRange {
  spec is_gap_allowed = gap >= 0 and gap >= max_edge

  claim (fails GapTooSmall) == not is_gap_allowed
  claim succeeds == (is_gap_allowed and every item in items { is_in_range(position(item)) })
  claim if fails OutOfRange { index } {
    items.find_where(item => not is_in_range(position(item))) == index
  }

  claim if succeeds {
    is_shared_out(items, result.patches.map(patch => patch.members), result.strays, position)
      and is_largest_first(result.patches.map(patch => patch.members), position)
  }

  claim if succeeds {
    every patch in result.patches {
      patch.members.size >= max(least_count, 1)
        and keeps_neighbors(patch.members, items, gap, position)
    }
  }

  claim if succeeds {
    every patch in result.patches {
      every member in patch.members { is_in_range(position(member)) }
    }
  }

  claim if succeeds {
    every stray in result.strays { crowd(stray, items, gap, position) < least_count }
  }

  claim if succeeds {
    every patch in result.patches {
      is_right_for_items(patch.outline, patch.members, max_edge, position)
    }
  }

  claim if succeeds {
    result.twice_area == result.patches.sum(patch => patch.outline.twice_area)
  }

  // The longest edge has no say in the members. See `tighter_patches_are_never_larger`.
  claim if succeeds {
    is_division_of(
      result.patches.map(patch => patch.members),
      result.strays,
      items,
      gap,
      least_count,
      position,
    )
  }

  (division, pinned) = share_out(items, max_edge, gap, least_count, position)
  var found = List<Patch<T>>(), twice_area: i128 = 0
  for at, members in division.kept {
    invariant identical(found.map(patch => patch.members), division.kept[..at])
    invariant every patch in found {
      is_right_for_items(patch.outline, patch.members, max_edge, position)
    }

    invariant twice_area == found.sum(patch => patch.outline.twice_area)

    snug = outline(pinned.kept[at], max_edge, pin => pin.spot)
    fitted = snug.map(pin => pin.item)
    proof unpinned_outline_is_right(fitted, snug, members, pinned.kept[at], max_edge, position)
    twice_area = add_area(twice_area, fitted.twice_area)
    found.push(Patch { members, outline: fitted })
  }

  Patches { patches: found, strays: division.strays, twice_area }
}

// Returns the members and the strays, and then the same with each item pinned to its position.
fn share_out<T: Owned + Copy>(
  items: [T],
  max_edge: Int,
  gap: Int,
  least_count: Int,
  position: fn(T) -> (Int, Int),
) -> (Division<T>, Division<Pin<T>>) fails GapTooSmall | OutOfRange {
  spec is_gap_allowed = gap >= 0 and gap >= max_edge

  claim (fails GapTooSmall) == not is_gap_allowed
  claim succeeds == (is_gap_allowed and every item in items { is_in_range(position(item)) })
  claim if fails OutOfRange { index } {
    items.find_where(item => not is_in_range(position(item))) == index
  }

  claim if succeeds {
    result.0.keeps_rules(items, gap, least_count, position)
      and result.0.is_given_by(items, gap, least_count, position)
  }

  claim if succeeds { is_pinning_of(result.1, result.0, position) }

  // A setting over the gap would leave outlines larger than the ones that are known not to meet.
  if gap < 0 or gap < max_edge { fail GapTooSmall { gap, max_edge } }

  pins = pin_all(items, position)
  spots = pins.map(pin => pin.spot)
  prove spots == items.map(position)
  lowest = lowest_in_group(spots, gap)
  pinned = divide(pins, lowest, least_count, pin => pin.spot)
  division = Division {
    kept: pinned.kept.map(members => unpin_all(members)),
    strays: unpin_all(pinned.strays),
    labels: pinned.labels,
  }

  proof unpinned_division_is_sorted_out(
    division, pinned, items, pins, lowest, least_count, position,
  )
  proof division_keeps_rules(division, items, lowest, gap, least_count, position)
  prove is_lowest_in_group(items.map(position), gap, lowest)
  (division, pinned)
}

// Maps each position to the lowest point in its group, which stands for the group.
type Labels = Map<(Int, Int), Point>

// Each patch's members, the strays and, for proofs, each patch's lowest point.
data Division<T: Owned> { kept: List<List<T>>, strays: List<T>, labels: ProofOnly<List<Point>> }

fn divide<T: Owned + Copy>(
  items: [T],
  lowest: Labels,
  least_count: Int,
  position: pure fn(T) -> (Int, Int),
) -> Division<T> {
  claim result.is_sorted_out(items, lowest, least_count, position)

  groups = group_items(items, lowest, position)
  large = groups.entry_list()
    .filter(group => group.value.size >= least_count)
    .sorted_by(group => (-group.value.size, group.key))

  spec labels = large.map(group => group.key)
  prove large.all_distinct(group => group.key)
  prove every key, group in groups {
    if group.size >= least_count { labels.has(key) }
  }

  Division {
    kept: large.map(group => group.value),
    strays: items.filter(item => groups[lowest[position(item)]].size < least_count),
    labels: proof_only(labels),
  }
}

fn group_items<T: Owned + Copy>(
  items: [T],
  lowest: Labels,
  position: pure fn(T) -> (Int, Int),
) -> Map<Point, List<T>> {
  claim every item in items {
    lowest.has(position(item)) and result.has(label_at(lowest, position(item)))
  }

  claim every key, group in result {
    not group.is_empty() and identical(group, with_label(items, key, lowest, position))
  }

  groups = items.group_by(item => lowest[position(item)])
  prove every item in items { lowest.has(position(item)) }
  prove every item in items { lowest[position(item)] == label_at(lowest, position(item)) }
  prove every key, group in groups {
    identical(group, items.filter(item => lowest[position(item)] == key))
  }

  prove every key, group in groups {
    identical(group, with_label(items, key, lowest, position))
  } by {
    filter_same(
      items,
      item => lowest[position(item)] == key,
      item => label_at(lowest, position(item)) == key,
    )
  }

  groups
}

fn lowest_in_group(positions: [(Int, Int)], gap: Int) -> Labels fails OutOfRange {
  claim succeeds == every position in positions { is_in_range(position) }
  claim if fails far {
    positions.find_where(position => not is_in_range(position)) == far.index
  }

  claim if succeeds {
    every position in positions { result.has(position) }
  }

  claim if succeeds { is_labeled(positions, gap, result) }

  points = first_indexes(positions, position => position).keys()
  groups = separate_groups(points, gap)
  proof parts_share_the_whole(groups, points)
  var lowest = Map<(Int, Int), Point>()
  for at, group in groups {
    for count, point in group {
      invariant every done in groups[..at] { points_to_first(lowest, done, done.size) }
      invariant points_to_first(lowest, group, count)

      lowest[(point.x, point.y)] = group[0]
    }
  }

  proof first_points_are_labels(positions, points, groups, lowest, gap)
  lowest
}
