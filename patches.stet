// Outlines separate patches of items, and sets strays aside.
part of concave

import ./division {
  Division, Labels, divide, is_labeled, is_rare, is_sorted_out, label_at, label_of_index,
  with_label,
}
import ./patch_rules {
  are_picked, crowd, is_division_of, is_largest_first, is_picked, is_shared_out, is_taken,
  keeps_neighbors,
}
import ./plane/terms { precedes }

pub data Patch<T: Owned> {
  // In the order given, including any that repeat a position.
  members: List<T>,

  // What `outline` gives for the members.
  outline: Outline<T>,
}

pub data Patches<T: Owned> {
  // The one with the most members is first. A tie goes to the lowest position, by x and then y.
  patches: List<Patch<T>>,

  // The items that are in no patch, in the order given.
  strays: List<T>,

  // The sum of the patches' `twice_area`.
  twice_area: i128,
}

// The gap is below 0, or below the longest edge.
pub data GapTooSmall { gap: Int, max_edge: Int }

GapTooSmall is Shown {
  fn text(self) -> Text {
    if @gap < 0 {
      "the gap, {@gap}, is below 0"
    } else {
      "the gap, {@gap}, is below the longest edge, {@max_edge}"
    }
  }
}

// Divides some items into patches that don't touch, and returns each one's outline at `max_edge`.
//
// Items go together if a chain of them has no step longer than `gap`, and so do groups whose
// outlines meet at that setting. A group that then has fewer than `least_count` items is set aside
// as strays.
pub fn patches<T: Owned + Copy>(
  items: [T],
  max_edge: Int,
  gap: Int,
  least_count: Int,
  position: fn(T) -> (Int, Int),
) -> Patches<T> fails GapTooSmall | OutOfRange {
  spec is_gap_allowed = gap >= 0 and gap >= max_edge

  claim (fails GapTooSmall) == not is_gap_allowed
  claim succeeds == (is_gap_allowed and every item in items { is_in_range(position(item)) })
  claim if fails OutOfRange { index } {
    items.find_where(item => not is_in_range(position(item))) == index
  }

  claim if succeeds {
    is_shared_out(items, result.patches.map(patch => patch.members), result.strays, position)
      and is_largest_first(result.patches.map(patch => patch.members), position)
  }

  claim if succeeds {
    every patch in result.patches {
      patch.members.size >= max(least_count, 1)
        and keeps_neighbors(patch.members, items, gap, position)
    }
  }

  claim if succeeds {
    every patch in result.patches {
      every member in patch.members { is_in_range(position(member)) }
    }
  }

  claim if succeeds {
    every stray in result.strays { crowd(stray, items, gap, position) < least_count }
  }

  claim if succeeds {
    every patch in result.patches {
      is_right_for_items(patch.outline, patch.members, max_edge, position)
    }
  }

  claim if succeeds {
    result.twice_area == result.patches.sum(patch => patch.outline.twice_area)
  }

  // The longest edge has no say in the members. See `tighter_patches_are_never_larger`.
  claim if succeeds {
    is_division_of(
      result.patches.map(patch => patch.members),
      result.strays,
      items,
      gap,
      least_count,
      position,
    )
  }

  shares = share_out(items, max_edge, gap, least_count, position)
  found = shares.colonies.map(colony => Patch {
    members: colony.members,
    outline: Sites.of(colony.points).outline(colony.members, max_edge),
  })

  proof named_patches_are_right(found, shares, max_edge, position)
  twice_area = total_area(found, patch => patch.outline.twice_area)
  Patches { patches: found, strays: shares.strays, twice_area }
}

// The members of a patch that has yet to be outlined, and the point that each is at.
data Colony<T: Owned> { members: List<T>, points: List<Point> }

// `points` are those of all the items, whether they're members or strays.
data Shares<T: Owned> { colonies: List<Colony<T>>, strays: List<T>, points: List<Point> }

// Does all that the two calls for patches have in common, which is all but the outlines.
fn share_out<T: Owned + Copy>(
  items: [T],
  max_edge: Int,
  gap: Int,
  least_count: Int,
  position: fn(T) -> (Int, Int),
) -> Shares<T> fails GapTooSmall | OutOfRange {
  spec is_gap_allowed = gap >= 0 and gap >= max_edge

  claim (fails GapTooSmall) == not is_gap_allowed
  claim succeeds == (is_gap_allowed and every item in items { is_in_range(position(item)) })
  claim if fails OutOfRange { index } {
    items.find_where(item => not is_in_range(position(item))) == index
  }

  claim if succeeds {
    keeps_sharing_rules(result.member_lists(), result.strays, items, gap, least_count, position)
      and is_division_of(result.member_lists(), result.strays, items, gap, least_count, position)
  }

  claim if succeeds { result.is_located(position) }

  // A setting over the gap would leave outlines larger than the ones that are known not to meet.
  if gap < 0 or gap < max_edge { fail GapTooSmall { gap, max_edge } }

  points = locate_all(items, position)
  divided = divide(points, gap, least_count)
  colonies = divided.kept.map(indexes => Colony {
    members: pick(items, indexes),
    points: pick(points, indexes),
  })

  strays = pick(items, divided.strays)
  proof division_keeps_rules(
    colonies.map(colony => colony.members),
    strays,
    divided,
    items,
    points,
    gap,
    least_count,
    position,
  )
  Shares { colonies, strays, points }
}

fn pick<T: Owned + Copy>(list: [T], indexes: [Int]) -> List<T> {
  proved require every index in indexes { 0 <= index < list.size }
  claim is_picked(result, list, indexes)

  indexes.map(index => list[index])
}

fn total_area<T>(found: [T], twice_area_of: pure fn(T) -> i128) -> i128 {
  claim result == found.sum(twice_area_of)

  var total: i128 = 0
  for patch in found { total = add_area(total, twice_area_of(patch)) }

  total
}
