// Outlines separate patches of items, and sets strays aside.
part of concave

import ./groups { separate_groups }

pub data Patch<T: Owned> {
  // In the order given, including any that repeat a position.
  members: List<T>,

  // What `outline` gives for the members.
  outline: Outline<T>,
}

pub data Patches<T: Owned> {
  // The one with the most members is first. A tie goes to the lowest position, by x and then y.
  patches: List<Patch<T>>,

  // The items that are in no patch, in the order given.
  strays: List<T>,

  // The sum of the patches' `twice_area`.
  twice_area: i128,
}

// The gap is below 0, or below the longest edge.
pub data GapTooSmall { gap: Int, max_edge: Int }

GapTooSmall is Shown {
  fn text(self) -> Text {
    if @gap < 0 {
      "the gap, {@gap}, is below 0"
    } else {
      "the gap, {@gap}, is below the longest edge, {@max_edge}"
    }
  }
}

// Divides some items into patches that don't touch, and returns each one's outline at `max_edge`.
//
// Items go together if a chain of them has no step longer than `gap`, and so do groups whose
// outlines meet at that setting. A group that then has fewer than `least_count` items is set aside
// as strays.
pub fn patches<T: Owned + Copy>(
  items: [T],
  max_edge: Int,
  gap: Int,
  least_count: Int,
  position: fn(T) -> (Int, Int),
) -> Patches<T> fails GapTooSmall | OutOfRange {
  // A setting over the gap would leave outlines larger than the ones that are known not to meet.
  if gap < 0 or gap < max_edge { fail GapTooSmall { gap, max_edge } }

  Division { kept, strays } = divide(items, gap, least_count, position)
  var found = Patches<T> { patches: [], strays, twice_area: 0 }
  for members in kept {
    fitted = outline(members, max_edge, position)
    found.twice_area = add_area(found.twice_area, fitted.twice_area)
    found.patches.push(Patch { members, outline: fitted })
  }

  found
}

// Each patch's members, and the strays.
data Division<T: Owned> { kept: List<List<T>>, strays: List<T> }

// This mustn't depend on the longest edge, so that a tighter one gives the same members.
fn divide<T: Owned + Copy>(
  items: [T],
  gap: Int,
  least_count: Int,
  position: fn(T) -> (Int, Int),
) -> Division<T> fails OutOfRange {
  lowest = lowest_in_group(first_indexes(items, position).keys(), gap)
  groups = items.group_by(item => lowest[position(item)])
  kept = groups.entry_list()
    .filter(group => group.value.size >= least_count)
    .sorted_by(group => (-group.value.size, group.key))

  Division {
    kept: kept.map(group => group.value),
    strays: items.filter(item => groups[lowest[position(item)]].size < least_count),
  }
}

// Maps each position to the lowest one in its group, which stands for the group.
fn lowest_in_group(points: [Point], gap: Int) -> Map<(Int, Int), Point> {
  var lowest = Map<(Int, Int), Point>()
  for group in separate_groups(points, gap) {
    for point in group { lowest[(point.x, point.y)] = group[0] }
  }

  lowest
}
