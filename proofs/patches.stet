// Why sorting items out by the lowest point in their group keeps the rules for patches. That point
// is called an item's label.
part of concave

// No claim depends on what this gives for a position that has no label.
spec fn label_at(lowest: Labels, position: (Int, Int)) -> Point {
  lowest.get(position) else placed(position)
}

spec fn with_label<T: Exact>(
  items: [T],
  label: Point,
  lowest: Labels,
  position: fn(T) -> (Int, Int),
) -> [T] {
  items.filter(item => label_at(lowest, position(item)) == label)
}

// Whether positions that are within the gap have one label, which is the lowest of those with it.
spec fn is_labeled(positions: [(Int, Int)], gap: Int, lowest: Labels) -> Bool {
  opaque

  (every spot in positions {
    not precedes(placed(spot), label_at(lowest, spot)) and any low in positions {
      placed(low) == label_at(lowest, spot) and label_at(lowest, low) == label_at(lowest, spot)
    }
  })
    and every a in positions {
      every b in positions {
        if is_near(a, b, gap) { label_at(lowest, a) == label_at(lowest, b) }
      }
    }
}

spec fn points_to_first(lowest: Labels, group: [Point], count: Int) -> Bool {
  every i in 0..min(count, group.size) { lowest.get((group[i].x, group[i].y)) == group[0] }
}

proof fn first_points_are_labels(
  positions: [(Int, Int)],
  points: [Point],
  groups: [List<Point>],
  lowest: Labels,
  gap: Int,
) {
  require every spot in positions { is_in_range(spot) and points.has(placed(spot)) }
  require every point in points { positions.has((point.x, point.y)) }
  require is_partition(groups, points)
  require every group in groups {
    is_ascending(group)
      and is_closed(group, points, gap)
      and points_to_first(lowest, group, group.size)
  }

  claim every spot in positions { lowest.has(spot) }
  claim is_labeled(positions, gap, lowest)

  parts_share_the_whole(groups, points)
  prove every point in points {
    lowest.get((point.x, point.y)) is some(low)
      and points.has(low)
      and lowest.get((low.x, low.y)) == low
      and not precedes(point, low)
  }

  prove every a in positions {
    every b in positions {
      if is_near(a, b, gap) { lowest.get(a) == lowest.get(b) }
    }
  } by {
    if groups.first_where(group => group.has(placed(a))) is some(group) {
      prove group.has(placed(b))
    }
  }
}

// Whether each label that has enough items is a patch, in order, and the other items are strays.
spec fn Division.is_sorted_out(
  self,
  items: [T],
  lowest: Labels,
  least_count: Int,
  position: fn(T) -> (Int, Int),
) -> Bool {
  opaque

  @kept.size == @labels.size
    and (every i in 0..@kept.size {
      identical(@kept[i], with_label(items, @labels[i], lowest, position))
        and @kept[i].size >= max(least_count, 1)
    })
    and (every item in items {
      is_rare(item, items, lowest, least_count, position)
        or @labels.has(label_at(lowest, position(item)))
    })
    and identical(
      @strays,
      items.filter(item => is_rare(item, items, lowest, least_count, position)),
    )
    and every j in 0..@kept.size {
      every i in 0..j {
        @kept[i].size > @kept[j].size
          or (@kept[i].size == @kept[j].size and precedes(@labels[i], @labels[j]))
      }
    }
}

spec fn is_rare<T: Exact>(
  item: T,
  items: [T],
  lowest: Labels,
  least_count: Int,
  position: fn(T) -> (Int, Int),
) -> Bool {
  with_label(items, label_at(lowest, position(item)), lowest, position).size < least_count
}

spec fn Division.keeps_rules(
  self,
  items: [T],
  gap: Int,
  least_count: Int,
  position: fn(T) -> (Int, Int),
) -> Bool {
  is_shared_out(items, @kept, @strays, position)
    and is_largest_first(@kept, position)
    and (every members in @kept {
      members.size >= max(least_count, 1)
        and (every member in members { items.has(member) })
        and keeps_neighbors(members, items, gap, position)
    })
    and every stray in @strays { crowd(stray, items, gap, position) < least_count }
}

proof fn division_keeps_rules<T: Owned + Copy>(
  division: Division<T>,
  items: [T],
  lowest: Labels,
  gap: Int,
  least_count: Int,
  position: fn(T) -> (Int, Int),
) {
  require is_labeled(items.map(position), gap, lowest)
  require division.is_sorted_out(items, lowest, least_count, position)

  spec kept = division.kept
  spec labels = division.labels

  claim division.keeps_rules(items, gap, least_count, position)

  prove kept.size == labels.size
  prove every i in 0..kept.size {
    identical(kept[i], with_label(items, labels[i], lowest, position))
      and kept[i].size >= max(least_count, 1)
  }

  prove every i in 0..kept.size {
    is_patch_of(kept[i], labels[i], items, lowest, gap, position)
  } by {
    one_label_makes_a_patch(kept[i], labels[i], items, lowest, gap, position)
  }

  prove every item in items {
    is_rare(item, items, lowest, least_count, position)
      == not any members in kept { is_taken(position(item), members, position) }
  }

  prove every stray in division.strays { crowd(stray, items, gap, position) < least_count } by {
    neighbors_share_a_label(stray, items, lowest, gap, position)
  }
}

spec fn is_patch_of<T: Exact>(
  members: [T],
  label: Point,
  items: [T],
  lowest: Labels,
  gap: Int,
  position: fn(T) -> (Int, Int),
) -> Bool {
  (every item in items {
    is_taken(position(item), members, position) == (label_at(lowest, position(item)) == label)
  })
    and (every member in members {
      items.has(member)
        and label_at(lowest, position(member)) == label
        and not precedes(placed(position(member)), label)
    })
    and identical(members, items.filter(item => is_taken(position(item), members, position)))
    and keeps_neighbors(members, items, gap, position)
    and any member in members { placed(position(member)) == label }
}

proof fn one_label_makes_a_patch<T: Exact>(
  members: [T],
  label: Point,
  items: [T],
  lowest: Labels,
  gap: Int,
  position: fn(T) -> (Int, Int),
) {
  require is_labeled(items.map(position), gap, lowest)
  require identical(members, with_label(items, label, lowest, position)), not members.is_empty()

  claim is_patch_of(members, label, items, lowest, gap, position)

  prove every item in items {
    is_taken(position(item), members, position) == (label_at(lowest, position(item)) == label)
  }

  prove any low in items {
    placed(position(low)) == label and label_at(lowest, position(low)) == label
  }
}

proof fn neighbors_share_a_label<T: Exact>(
  center: T,
  items: [T],
  lowest: Labels,
  gap: Int,
  position: fn(T) -> (Int, Int),
) {
  require is_labeled(items.map(position), gap, lowest), items.has(center)

  claim crowd(center, items, gap, position)
    <= with_label(items, label_at(lowest, position(center)), lowest, position).size

  prove every item in items { items.map(position).has(position(item)) }
}
