// What `divide` does, in terms of each point's label, and why the labels keep near points together.
part of division

// No claim depends on what this gives for a point that has no label.
pub spec fn label_at(lowest: Labels, point: Point) -> Point { lowest.get(point) else point }

pub spec fn label_of_index(lowest: Labels, points: [Point], index: Int) -> Point {
  label_at(lowest, points.get(index) else Point { x: 0, y: 0 })
}

// Whether points that are within the gap have one label, which is the lowest of those with it.
pub spec fn is_labeled(points: [Point], gap: Int, lowest: Labels) -> Bool {
  opaque

  (every point in points {
    not precedes(point, label_at(lowest, point))
      and points.has(label_at(lowest, point))
      and label_at(lowest, label_at(lowest, point)) == label_at(lowest, point)
  })
    and every from in points {
      every to in points {
        is_too_long(Edge { from, to }, gap) or label_at(lowest, from) == label_at(lowest, to)
      }
    }
}

// Whether the indexes of the points are sorted out by their labels.
pub spec fn Division.sorts_out(self, points: [Point], least_count: Int) -> Bool {
  is_sorted_out(
    @kept,
    @strays,
    @labels,
    range_list(0, points.size),
    least_count,
    index => label_of_index(@lowest, points, index),
  )
}

// Whether each label that has enough items is a patch, in order, and the other items are strays.
pub spec fn is_sorted_out<T: Exact>(
  kept: [List<T>],
  strays: [T],
  labels: [Point],
  items: [T],
  least_count: Int,
  label_of: fn(T) -> Point,
) -> Bool {
  opaque

  kept.size == labels.size
    and (every i in 0..kept.size {
      identical(kept[i], with_label(items, labels[i], label_of))
        and kept[i].size >= max(least_count, 1)
    })
    and (every item in items {
      is_rare(item, items, least_count, label_of) or labels.has(label_of(item))
    })
    and identical(strays, items.filter(item => is_rare(item, items, least_count, label_of)))
    and every j in 0..kept.size {
      every i in 0..j {
        kept[i].size > kept[j].size
          or (kept[i].size == kept[j].size and precedes(labels[i], labels[j]))
      }
    }
}

pub spec fn with_label<T: Exact>(items: [T], label: Point, label_of: fn(T) -> Point) -> [T] {
  items.filter(item => label_of(item) == label)
}

pub spec fn is_rare<T: Exact>(
  item: T,
  items: [T],
  least_count: Int,
  label_of: fn(T) -> Point,
) -> Bool {
  with_label(items, label_of(item), label_of).size < least_count
}

spec fn points_to_first(lowest: Labels, group: [Point], count: Int) -> Bool {
  every i in 0..min(count, group.size) { lowest.get(group[i]) == group[0] }
}

proof fn first_points_are_labels(
  points: [Point],
  distinct: [Point],
  groups: [List<Point>],
  lowest: Labels,
  gap: Int,
) {
  require has_same_points(points, distinct), is_partition(groups, distinct)
  require every group in groups {
    is_ascending(group)
      and is_closed(group, distinct, gap)
      and points_to_first(lowest, group, group.size)
  }

  claim every point in points { lowest.has(point) }
  claim is_labeled(points, gap, lowest)

  parts_share_the_whole(groups, distinct)
  prove every point in distinct {
    lowest.get(point) is some(low)
      and distinct.has(low)
      and lowest.get(low) == low
      and not precedes(point, low)
  }

  prove every from in points {
    every to in points {
      if not is_too_long(Edge { from, to }, gap) { lowest.get(from) == lowest.get(to) }
    }
  } by {
    if groups.first_where(group => group.has(from)) is some(group) { prove group.has(to) }
  }
}
