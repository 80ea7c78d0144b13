// Why joining groups neither loses a point nor repeats one, and never parts two that are linked.
part of groups

import ../plane/proofs/partitions { parts_share_the_whole, pieces_add_up }

spec fn lists(groups: [Group]) -> [List<Point>] { groups.map(group => group.points) }

spec fn points_at(groups: [Group], index: Int) -> [Point] {
  if 0 <= index < groups.size { groups[index].points } else { [] }
}

spec fn points_of(groups: [Group], places: [Place]) -> [Point] {
  places.flat_map(place => points_at(groups, place.index))
}

spec fn every_place(groups: [Group]) -> [Place] {
  claim result.size == groups.size and every i in 0..groups.size { result[i].index == i }

  range_list(0, groups.size).map(index => Place { index, box: groups[index].region.bounds() })
}

// Whether the parts share out the points, and no step of at most `gap` leads out of one.
spec fn is_grouping(parts: [List<Point>], points: [Point], gap: Int) -> Bool {
  is_partition(parts, points) and every part in parts { is_closed(part, points, gap) }
}

spec fn is_reordering(parts: [List<Point>], others: [List<Point>]) -> Bool {
  parts.size == others.size and every i in 0..parts.size { is_permutation(parts[i], others[i]) }
}

proof fn unlinked_chains_are_closed(parts: [List<Point>], points: [Point], gap: Int) {
  require is_partition(parts, points)
  require every later in 0..parts.size {
    every earlier in 0..later {
      every from in parts[earlier] {
        every to in parts[later] { is_too_long(Edge { from, to }, gap) }
      }
    }
  }

  claim is_grouping(parts, points, gap)

  prove every from: Point {
    every to: Point {
      squared(Edge { from, to }) == squared(Edge { from: to, to: from })
    }
  }
}

proof fn order_is_ignored(parts: [List<Point>], others: [List<Point>], points: [Point], gap: Int) {
  require is_grouping(others, points, gap), is_reordering(parts, others)

  claim is_grouping(parts, points, gap)

  permutation_flat_map(parts, others, part => part)
  prove every i in 0..parts.size {
    parts[i].size == others[i].size and is_closed(parts[i], points, gap)
  } by {
    prove is_closed(others[i], points, gap)
  }
}

proof fn joining_keeps_grouping(groups: [Group], batches: [Batch], points: [Point], gap: Int) {
  require is_grouping(lists(groups), points, gap), is_partition(batches, every_place(groups))

  spec joined = batches.map(places => points_of(groups, places))

  claim is_grouping(joined, points, gap)

  parts_share_the_whole(batches, every_place(groups))
  prove every point: Point {
    joined.flat_map(part => part).count_of(point)
      == lists(groups).flat_map(part => part).count_of(point)
  } by {
    joining_keeps_count(groups, batches, point)
  }

  prove every places in batches {
    not points_of(groups, places).is_empty() and is_closed(points_of(groups, places), points, gap)
  } by {
    union_is_closed(groups, places, points, gap)
  }
}

proof fn union_is_closed(groups: [Group], places: [Place], points: [Point], gap: Int) {
  require every place in places { place.index < groups.size }
  require every part in lists(groups) { not part.is_empty() and is_closed(part, points, gap) }

  claim is_closed(points_of(groups, places), points, gap)
    and points_of(groups, places).size >= places.size

  if places.last() is some(last) {
    spec rest = places[..places.size - 1]
    union_is_closed(groups, rest, points, gap)
    prove points_of(groups, places) == points_of(groups, rest) + lists(groups)[last.index]
  }
}

proof fn joining_keeps_count(groups: [Group], batches: [Batch], point: Point) {
  require is_partition(batches, every_place(groups))

  spec joined = batches.map(places => points_of(groups, places))

  claim joined.flat_map(part => part).count_of(point)
    == lists(groups).flat_map(part => part).count_of(point)

  spec batched = batches.flat_map(places => places)
  pieces_add_up(joined, part => part, point)
  prove every places in batches {
    points_of(groups, places).count_of(point)
      == places.sum(place => points_at(groups, place.index).count_of(point))
  } by {
    pieces_add_up(places, place => points_at(groups, place.index), point)
  }

  sum_by_pieces(batched, batches, place => points_at(groups, place.index).count_of(point))
  prove every_place(groups).map(place => points_at(groups, place.index)) == lists(groups)
  prove every_place(groups).sum(place => points_at(groups, place.index).count_of(point))
    == lists(groups).sum(part => part.count_of(point))
}

proof fn extending_a_part(before: [List<Place>], after: [List<Place>], at: Int, places: [Place]) {
  require 0 <= at < before.size, after.size == before.size, after[at] == before[at] + places
  require every other in 0..before.size { other == at or after[other] == before[other] }

  claim is_permutation(after.flat_map(part => part), before.flat_map(part => part) + places)

  prove every place: Place {
    after.flat_map(part => part).count_of(place)
      == before.flat_map(part => part).count_of(place) + places.count_of(place)
  } by {
    pieces_add_up(before, part => part, place)
    pieces_add_up(after, part => part, place)
  }
}
