// Outlines separate patches of items, and sets strays aside.
part of concave

import ./groups { separate_groups }
import ./plane/proofs/partitions { parts_share_the_whole }
import ./plane/terms { precedes }
import ./rules { has_place, is_largest_first, is_near, is_shared_out, keeps_neighbors }

pub data Patch<T: Owned> {
  // In the order given, including any that repeat a position.
  members: List<T>,

  // What `outline` gives for the members.
  outline: Outline<T>,
}

pub data Patches<T: Owned> {
  // The one with the most members is first. A tie goes to the lowest position, by x and then y.
  patches: List<Patch<T>>,

  // The items that are in no patch, in the order given.
  strays: List<T>,

  // The sum of the patches' `twice_area`.
  twice_area: i128,
}

// The gap is below 0, or below the longest edge.
pub data GapTooSmall { gap: Int, max_edge: Int }

GapTooSmall is Shown {
  fn text(self) -> Text {
    if @gap < 0 {
      "the gap, {@gap}, is below 0"
    } else {
      "the gap, {@gap}, is below the longest edge, {@max_edge}"
    }
  }
}

// Divides some items into patches that don't touch, and returns each one's outline at `max_edge`.
//
// Items go together if a chain of them has no step longer than `gap`, and so do groups whose
// outlines meet at that setting. A group that then has fewer than `least_count` items is set aside
// as strays.
pub fn patches<T: Owned + Copy>(
  items: [T],
  max_edge: Int,
  gap: Int,
  least_count: Int,
  position: fn(T) -> (Int, Int),
) -> Patches<T> fails GapTooSmall | OutOfRange {
  spec is_gap_allowed = gap >= 0 and gap >= max_edge

  claim (fails GapTooSmall) == not is_gap_allowed
  claim succeeds == (is_gap_allowed and every item in items { is_in_range(position(item)) })
  claim if fails OutOfRange { index } {
    items.find_where(item => not is_in_range(position(item))) == index
  }

  claim if succeeds {
    is_shared_out(items, result.member_lists(), result.strays, item => placed(position(item)))
      and is_largest_first(result.member_lists(), item => placed(position(item)))
  }

  claim if succeeds {
    every patch in result.patches {
      patch.members.size >= max(least_count, 1)
        and keeps_neighbors(patch.members, items, gap, item => placed(position(item)))
    }
  }

  // A stray is never in a crowd.
  claim if succeeds {
    every stray in result.strays {
      items.count(item => is_near(placed(position(stray)), placed(position(item)), gap))
        < least_count
    }
  }

  claim if succeeds {
    every patch in result.patches { patch.is_fitted(max_edge, position) }
  }

  claim if succeeds {
    result.twice_area == result.patches.sum(patch => patch.outline.twice_area)
  }

  // A setting over the gap would leave outlines larger than the ones that are known not to meet.
  if gap < 0 or gap < max_edge { fail GapTooSmall { gap, max_edge } }

  Division { kept, strays } = divide(items, gap, least_count, position)
  var found = List<Patch<T>>(), twice_area: i128 = 0
  for at, members in kept {
    invariant identical(found.map(patch => patch.members), kept[..at])
    invariant every patch in found { patch.is_fitted(max_edge, position) }
    invariant twice_area == found.sum(patch => patch.outline.twice_area)

    fitted = outline(members, max_edge, position)
    twice_area = add_area(twice_area, fitted.twice_area)
    found.push(Patch { members, outline: fitted })
  }

  Patches { patches: found, strays, twice_area }
}

internal spec fn Patches.member_lists(self) -> [List<T>] { @patches.map(patch => patch.members) }

// Whether the patch's outline has all that `outline` claims for its members.
internal spec fn Patch.is_fitted(self, max_edge: Int, position: fn(T) -> (Int, Int)) -> Bool {
  opaque

  points = @members.map(item => placed(position(item)))
  figure(@outline, item => placed(position(item))).keeps_rules(points, max_edge)
    and all_items(@outline, item => is_first_there(@members, item, position))
    and is_area_of(points, max_edge, @outline.twice_area)
}

// Each patch's members, and the strays.
data Division<T: Owned> { kept: List<List<T>>, strays: List<T> }

// This mustn't depend on the longest edge, so that a tighter one gives the same members.
fn divide<T: Owned + Copy>(
  items: [T],
  gap: Int,
  least_count: Int,
  position: fn(T) -> (Int, Int),
) -> Division<T> fails OutOfRange {
  claim succeeds == every item in items { is_in_range(position(item)) }
  claim if fails far {
    items.find_where(item => not is_in_range(position(item))) == far.index
  }

  claim if succeeds {
    is_shared_out(items, result.kept, result.strays, item => placed(position(item)))
  }

  claim if succeeds {
    is_largest_first(result.kept, item => placed(position(item)))
  }

  claim if succeeds {
    every members in result.kept {
      members.size >= max(least_count, 1)
        and (every member in members { is_in_range(position(member)) })
        and keeps_neighbors(members, items, gap, item => placed(position(item)))
    }
  }

  claim if succeeds {
    every stray in result.strays {
      items.count(item => is_near(placed(position(stray)), placed(position(item)), gap))
        < least_count
    }
  }

  points = first_indexes(items, position).keys()
  lowest = lowest_in_group(points, gap)
  prove every item in items {
    points.has(placed(position(item))) and lowest.has(position(item))
  }

  prove every point in points {
    any item in items { placed(position(item)) == point }
  }

  prove is_labeled(
    items,
    gap,
    item => placed(position(item)),
    item => label_at(lowest, position(item)),
  )

  groups = group_items(items, lowest, position)
  large = groups.entry_list()
    .filter(group => group.value.size >= least_count)
    .sorted_by(group => (-group.value.size, group.key))

  kept = large.map(group => group.value)
  strays = items.filter(item => groups[lowest[position(item)]].size < least_count)
  spec labels = large.map(group => group.key)
  prove large.all_distinct(group => group.key)
  prove every key, group in groups {
    if group.size >= least_count { labels.has(key) }
  }

  prove is_sorted_out(items, labels, kept, least_count, item => label_at(lowest, position(item)))
  proof labels_keep_rules(
    items,
    labels,
    kept,
    strays,
    gap,
    least_count,
    item => placed(position(item)),
    item => label_at(lowest, position(item)),
  )
  Division { kept, strays }
}

fn group_items<T: Owned + Copy>(
  items: [T],
  lowest: Map<(Int, Int), Point>,
  position: fn(T) -> (Int, Int),
) -> Map<Point, List<T>> {
  claim every item in items { result.has(label_at(lowest, position(item))) }
  claim every key, group in result {
    not group.is_empty()
      and identical(group, with_label(items, key, item => label_at(lowest, position(item))))
  }

  groups = items.group_by(item => lowest[position(item)])
  prove every item in items { lowest.has(position(item)) }
  prove every key, group in groups {
    identical(group, with_label(items, key, item => label_at(lowest, position(item))))
  } by {
    filter_same(
      items,
      item => lowest[position(item)] == key,
      item => label_at(lowest, position(item)) == key,
    )
  }

  groups
}

// Maps each position to the lowest one in its group, which stands for the group.
fn lowest_in_group(points: [Point], gap: Int) -> Map<(Int, Int), Point> {
  proved require points.all_distinct(point => point)
  claim every point in points {
    result.get((point.x, point.y)) is some(low)
      and points.has(low)
      and result.get((low.x, low.y)) == low
      and not precedes(point, low)
  }

  claim every a in points {
    every b in points {
      if is_near(a, b, gap) { result.get((a.x, a.y)) == result.get((b.x, b.y)) }
    }
  }

  groups = separate_groups(points, gap)
  proof parts_share_the_whole(groups, points)
  var lowest = Map<(Int, Int), Point>()
  for at, group in groups {
    invariant every done in groups[..at] { points_to_first(lowest, done, done.size) }

    for count, point in group {
      invariant every done in groups[..at] { points_to_first(lowest, done, done.size) }
      invariant points_to_first(lowest, group, count)

      lowest[(point.x, point.y)] = group[0]
    }
  }

  lowest
}
