// Why sorting items out by the lowest point of their group keeps the rules for patches.
part of concave

// The lowest point in the group at a position. No claim depends on what this gives for any other.
spec fn label_at(lowest: Map<(Int, Int), Point>, position: (Int, Int)) -> Point {
  lowest.get(position) else placed(position)
}

// Whether items that are within the gap have one label, which is the lowest place that has it.
spec fn is_labeled<T: Exact>(
  items: [T],
  gap: Int,
  place: fn(T) -> Point,
  label: fn(T) -> Point,
) -> Bool {
  opaque

  (every item in items {
    not precedes(place(item), label(item))
      and any low in items { place(low) == label(item) and label(low) == label(item) }
  })
    and every a in items {
      every b in items {
        if place(a) == place(b) or is_near(place(a), place(b), gap) { label(a) == label(b) }
      }
    }
}

spec fn with_label<T: Exact>(items: [T], wanted: Point, label: fn(T) -> Point) -> [T] {
  items.filter(item => label(item) == wanted)
}

// Whether `kept` has the items with each of the labels, which are those that have enough items.
spec fn is_sorted_out<T: Exact>(
  items: [T],
  labels: [Point],
  kept: [List<T>],
  least_count: Int,
  label: fn(T) -> Point,
) -> Bool {
  opaque

  kept.size == labels.size
    and (every i in 0..kept.size {
      identical(kept[i], with_label(items, labels[i], label))
        and kept[i].size >= max(least_count, 1)
    })
    and (every item in items {
      if with_label(items, label(item), label).size >= least_count { labels.has(label(item)) }
    })
    and every j in 0..kept.size {
      every i in 0..j {
        kept[i].size > kept[j].size
          or (kept[i].size == kept[j].size and precedes(labels[i], labels[j]))
      }
    }
}

proof fn labels_keep_rules<T: Exact>(
  items: [T],
  labels: [Point],
  kept: [List<T>],
  strays: [T],
  gap: Int,
  least_count: Int,
  place: fn(T) -> Point,
  label: fn(T) -> Point,
) {
  require is_labeled(items, gap, place, label),
    is_sorted_out(items, labels, kept, least_count, label)
  require identical(
    strays,
    items.filter(item => with_label(items, label(item), label).size < least_count),
  )

  claim is_shared_out(items, kept, strays, place)
  claim is_largest_first(kept, place)
  claim every members in kept {
    members.size >= max(least_count, 1)
      and (every member in members { items.has(member) })
      and keeps_neighbors(members, items, gap, place)
  }

  claim every stray in strays {
    items.count(item => is_near(place(stray), place(item), gap)) < least_count
  }

  prove kept.size == labels.size
  prove every i in 0..kept.size {
    identical(kept[i], with_label(items, labels[i], label)) and kept[i].size >= max(least_count, 1)
  }

  prove every i in 0..kept.size {
    identical(kept[i], items.filter(item => has_place(kept[i], place(item), place)))
      and keeps_neighbors(kept[i], items, gap, place)
      and has_place(kept[i], labels[i], place)
      and (every member in kept[i] {
        items.has(member) and label(member) == labels[i] and not precedes(place(member), labels[i])
      })
      and every item in items {
        has_place(kept[i], place(item), place) == (label(item) == labels[i])
      }
  } by {
    one_label_makes_a_patch(items, kept[i], labels[i], gap, place, label)
  }

  prove every j in 0..kept.size {
    every i in 0..j { labels[i] != labels[j] }
  }

  prove every item in items {
    (with_label(items, label(item), label).size < least_count)
      == not any members in kept { has_place(members, place(item), place) }
  }

  prove every stray in strays {
    items.count(item => is_near(place(stray), place(item), gap)) < least_count
  } by {
    neighbors_share_a_label(items, stray, gap, place, label)
  }
}

proof fn one_label_makes_a_patch<T: Exact>(
  items: [T],
  members: [T],
  wanted: Point,
  gap: Int,
  place: fn(T) -> Point,
  label: fn(T) -> Point,
) {
  require is_labeled(items, gap, place, label)
  require identical(members, with_label(items, wanted, label)), not members.is_empty()

  claim every item in items {
    has_place(members, place(item), place) == (label(item) == wanted)
  }

  claim every member in members {
    items.has(member) and label(member) == wanted and not precedes(place(member), wanted)
  }

  claim identical(members, items.filter(item => has_place(members, place(item), place)))
  claim keeps_neighbors(members, items, gap, place)
  claim has_place(members, wanted, place)

  prove items.has(members[0]) and label(members[0]) == wanted
}

proof fn neighbors_share_a_label<T: Exact>(
  items: [T],
  center: T,
  gap: Int,
  place: fn(T) -> Point,
  label: fn(T) -> Point,
) {
  require is_labeled(items, gap, place, label), items.has(center)

  claim items.count(item => is_near(place(center), place(item), gap))
    <= with_label(items, label(center), label).size
}

spec fn points_to_first(lowest: Map<(Int, Int), Point>, group: [Point], count: Int) -> Bool {
  every i in 0..min(count, group.size) { lowest.get((group[i].x, group[i].y)) == group[0] }
}
