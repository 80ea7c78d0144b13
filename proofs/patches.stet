// Why sorting items out by their labels keeps the rules for patches.
part of concave

spec fn Shares.member_lists(self) -> [List<T>] { @colonies.map(colony => colony.members) }

spec fn Shares.is_located(self, position: fn(T) -> (Int, Int)) -> Bool {
  every colony in @colonies {
    colony.points == colony.members.map(member => placed(position(member)))
  }
}

proof fn named_patches_are_right<T: Owned + Copy>(
  found: [Patch<T>],
  shares: Shares<T>,
  max_edge: Int,
  position: fn(T) -> (Int, Int),
) {
  require shares.is_located(position), found.size == shares.colonies.size
  require every at in 0..found.size {
    identical(found[at].members, shares.colonies[at].members)
      and is_named_outline(
        found[at].outline,
        shares.colonies[at].members,
        shares.colonies[at].points,
        max_edge,
      )
  }

  claim identical(found.map(patch => patch.members), shares.member_lists())
  claim every patch in found {
    is_right_for_items(patch.outline, patch.members, max_edge, position)
  }

  prove every at in 0..found.size {
    is_right_for_items(found[at].outline, found[at].members, max_edge, position)
  } by {
    named_outline_is_right(
      found[at].outline,
      found[at].members,
      shares.colonies[at].points,
      max_edge,
      position,
    )
  }
}

spec fn keeps_sharing_rules<T: Exact>(
  kept: [List<T>],
  strays: [T],
  items: [T],
  gap: Int,
  least_count: Int,
  position: fn(T) -> (Int, Int),
) -> Bool {
  is_shared_out(items, kept, strays, position)
    and is_largest_first(kept, position)
    and (every members in kept {
      members.size >= max(least_count, 1)
        and (every member in members { items.has(member) })
        and keeps_neighbors(members, items, gap, position)
    })
    and every stray in strays { crowd(stray, items, gap, position) < least_count }
}

proof fn division_keeps_rules<T: Owned + Copy>(
  kept: [List<T>],
  strays: [T],
  divided: Division,
  items: [T],
  points: [Point],
  gap: Int,
  least_count: Int,
  position: fn(T) -> (Int, Int),
) {
  require points == items.map(item => placed(position(item)))
  require is_labeled(points, gap, divided.lowest), divided.sorts_out(points, least_count)
  require are_picked(kept, items, divided.kept), is_picked(strays, items, divided.strays)

  claim keeps_sharing_rules(kept, strays, items, gap, least_count, position)

  picked_items_are_sorted_out(
    kept,
    strays,
    divided,
    items,
    least_count,
    index => label_of_index(divided.lowest, points, index),
    item => label_at(divided.lowest, placed(position(item))),
  )
  sorting_out_keeps_rules(
    kept, strays, divided.labels, items, divided.lowest, gap, least_count, position,
  )
}

// What's true of the indexes is true of the items at them.
proof fn picked_items_are_sorted_out<T: Owned + Copy>(
  kept: [List<T>],
  strays: [T],
  divided: Division,
  items: [T],
  least_count: Int,
  index_label: fn(Int) -> Point,
  item_label: fn(T) -> Point,
) {
  spec indexes = range_list(0, items.size)

  require every index in 0..items.size { index_label(index) == item_label(items[index]) }
  require is_sorted_out(
    divided.kept, divided.strays, divided.labels, indexes, least_count, index_label,
  )
  require are_picked(kept, items, divided.kept), is_picked(strays, items, divided.strays)

  claim is_sorted_out(kept, strays, divided.labels, items, least_count, item_label)

  prove every label: Point {
    is_picked(with_label(items, label, item_label), items, with_label(indexes, label, index_label))
  } by {
    filters_agree(
      items,
      items.size,
      index => index_label(index) == label,
      item => item_label(item) == label,
    )
  }

  filters_agree(
    items,
    items.size,
    index => is_rare(index, indexes, least_count, index_label),
    item => is_rare(item, items, least_count, item_label),
  )
}

proof fn filters_agree<T: Owned + Copy>(
  items: [T],
  count: Int,
  keeps_index: fn(Int) -> Bool,
  keeps: fn(T) -> Bool,
) {
  require 0 <= count <= items.size
  require every index in 0..count { keeps_index(index) == keeps(items[index]) }

  claim is_picked(items[..count].filter(keeps), items, range_list(0, count).filter(keeps_index))

  if count > 0 { filters_agree(items, count - 1, keeps_index, keeps) }
}

proof fn sorting_out_keeps_rules<T: Owned + Copy>(
  kept: [List<T>],
  strays: [T],
  labels: [Point],
  items: [T],
  lowest: Labels,
  gap: Int,
  least_count: Int,
  position: fn(T) -> (Int, Int),
) {
  require is_labeled(items.map(item => placed(position(item))), gap, lowest)
  require is_sorted_out(
    kept,
    strays,
    labels,
    items,
    least_count,
    item => label_at(lowest, placed(position(item))),
  )

  claim keeps_sharing_rules(kept, strays, items, gap, least_count, position)

  prove kept.size == labels.size
  prove every i in 0..kept.size {
    identical(kept[i], items_labeled(items, labels[i], lowest, position))
      and kept[i].size >= max(least_count, 1)
  }

  prove every i in 0..kept.size {
    is_patch_of(kept[i], labels[i], items, lowest, gap, position)
  } by {
    one_label_makes_a_patch(kept[i], labels[i], items, lowest, gap, position)
  }

  prove every item in items {
    is_rare(item, items, least_count, other => label_at(lowest, placed(position(other))))
      == not any members in kept { is_taken(position(item), members, position) }
  }

  prove every stray in strays { crowd(stray, items, gap, position) < least_count } by {
    neighbors_share_a_label(stray, items, lowest, gap, position)
  }
}

spec fn items_labeled<T: Exact>(
  items: [T],
  label: Point,
  lowest: Labels,
  position: fn(T) -> (Int, Int),
) -> [T] {
  with_label(items, label, item => label_at(lowest, placed(position(item))))
}

spec fn is_patch_of<T: Exact>(
  members: [T],
  label: Point,
  items: [T],
  lowest: Labels,
  gap: Int,
  position: fn(T) -> (Int, Int),
) -> Bool {
  (every item in items {
    is_taken(position(item), members, position)
      == (label_at(lowest, placed(position(item))) == label)
  })
    and (every member in members {
      items.has(member)
        and label_at(lowest, placed(position(member))) == label
        and not precedes(placed(position(member)), label)
    })
    and identical(members, items.filter(item => is_taken(position(item), members, position)))
    and keeps_neighbors(members, items, gap, position)
    and any member in members { placed(position(member)) == label }
}

proof fn one_label_makes_a_patch<T: Exact>(
  members: [T],
  label: Point,
  items: [T],
  lowest: Labels,
  gap: Int,
  position: fn(T) -> (Int, Int),
) {
  require is_labeled(items.map(item => placed(position(item))), gap, lowest)
  require identical(members, items_labeled(items, label, lowest, position)), not members.is_empty()

  claim is_patch_of(members, label, items, lowest, gap, position)

  prove every item in items {
    is_taken(position(item), members, position)
      == (label_at(lowest, placed(position(item))) == label)
  }

  prove any low in items {
    placed(position(low)) == label and label_at(lowest, placed(position(low))) == label
  }
}

proof fn neighbors_share_a_label<T: Exact>(
  center: T,
  items: [T],
  lowest: Labels,
  gap: Int,
  position: fn(T) -> (Int, Int),
) {
  require is_labeled(items.map(item => placed(position(item))), gap, lowest), items.has(center)

  claim crowd(center, items, gap, position)
    <= items_labeled(items, label_at(lowest, placed(position(center))), lowest, position).size
}
