// Decides which items make each patch, and which are strays, from the points that they're at.

part proofs/division

import ./groups { separate_groups }
import ./plane/geometry { Edge, Point }
import ./plane/proofs/partitions { parts_share_the_whole }
import ./plane/terms {
  has_same_points, is_ascending, is_closed, is_partition, is_too_long, precedes,
}

// Maps each point to the lowest one in its group, which is its label and stands for the group.
pub type Labels = Map<Point, Point>

// An item is given by its index.
pub data Division {
  // Each patch's members, in the order that the patches are returned.
  kept: List<List<Int>>,
  strays: List<Int>,

  // For proofs: each point's label, and each patch's.
  lowest: ProofOnly<Labels>,
  labels: ProofOnly<List<Point>>,
}

// There's a point for each item, so some may repeat.
internal fn divide(points: [Point], gap: Int, least_count: Int) -> Division {
  claim is_labeled(points, gap, result.lowest) and result.sorts_out(points, least_count)
  claim every indexes in result.kept {
    every index in indexes { 0 <= index < points.size }
  }

  claim every index in result.strays { 0 <= index < points.size }

  sort_out(points, lowest_in_group(points, gap), least_count)
}

fn lowest_in_group(points: [Point], gap: Int) -> Labels {
  claim every point in points { result.has(point) }
  claim is_labeled(points, gap, result)

  distinct = Set.of(points).keys()
  groups = separate_groups(distinct, gap)
  proof parts_share_the_whole(groups, distinct)
  var lowest = Map<Point, Point>()
  for at, group in groups {
    for count, point in group {
      invariant every done in groups[..at] { points_to_first(lowest, done, done.size) }
      invariant points_to_first(lowest, group, count)

      lowest[point] = group[0]
    }
  }

  proof first_points_are_labels(points, distinct, groups, lowest, gap)
  lowest
}

fn sort_out(points: [Point], lowest: Labels, least_count: Int) -> Division {
  proved require every point in points { lowest.has(point) }
  claim result.sorts_out(points, least_count) and identical(result.lowest, lowest)

  indexes = List.filled_by(points.size, index => index)
  prove indexes == range_list(0, points.size)
  groups = group_indexes(indexes, points, lowest)
  large = groups.entry_list()
    .filter(group => group.value.size >= least_count)
    .sorted_by(group => (-group.value.size, group.key))

  spec labels = large.map(group => group.key)
  prove large.all_distinct(group => group.key)
  prove every key, group in groups {
    if group.size >= least_count { labels.has(key) }
  }

  strays = indexes.filter(index => groups[lowest[points[index]]].size < least_count)
  prove every index in indexes {
    (groups[lowest[points[index]]].size < least_count)
      == is_rare(index, indexes, least_count, other => label_of_index(lowest, points, other))
  }

  proof filter_same(
    indexes,
    index => groups[lowest[points[index]]].size < least_count,
    index => is_rare(index, indexes, least_count, other => label_of_index(lowest, points, other)),
  )

  Division {
    kept: large.map(group => group.value),
    strays,
    lowest: proof_only(lowest),
    labels: proof_only(labels),
  }
}

fn group_indexes(indexes: [Int], points: [Point], lowest: Labels) -> Map<Point, List<Int>> {
  proved require every index in indexes { 0 <= index < points.size and lowest.has(points[index]) }
  claim every index in indexes { result.has(label_of_index(lowest, points, index)) }
  claim every key, group in result {
    not group.is_empty()
      and group == with_label(indexes, key, index => label_of_index(lowest, points, index))
  }

  groups = indexes.group_by(index => lowest[points[index]])
  prove every key, group in groups {
    group == indexes.filter(index => lowest[points[index]] == key)
  }

  prove every key, group in groups {
    group == indexes.filter(index => label_of_index(lowest, points, index) == key)
  } by {
    filter_same(
      indexes,
      index => lowest[points[index]] == key,
      index => label_of_index(lowest, points, index) == key,
    )
  }

  groups
}
