// Decides which positions go together. Only the gap has a say in that.

part proofs/groups

import graph { UnionFind }
import ./drawings { draw }
import ./plane/bounds { Bounded, Bounds }
import ./plane/clusters { clusters }
import ./plane/geometry { Edge, Point }
import ./plane/region { Region }
import ./plane/terms {
  has_same_points, is_ascending, is_closed, is_partition, is_too_long, squared,
}

// A group is fresh until its outline has been compared with the others.
type Group { points: List<Point>, region: Region, is_fresh: Bool }
  claim not @points.is_empty() and is_ascending(@points)

// Stands for a group in a search, which would otherwise copy its points and its outline.
data Place { index: Size, box: Bounds }

Place is Bounded {
  fn bounds(self) -> Bounds { @box }
}

// After this many rounds of joining, each round reaches twice as far as the last. Otherwise a large
// group could take in one small one each round, and be outlined thousands of times.
const max_plain_rounds = 20

// Divides some distinct points into groups whose outlines, at a setting of `gap`, don't meet. Each
// group is sorted.
internal fn separate_groups(
  points: [Point],
  gap: Int,
  plain_rounds: Size = max_plain_rounds,
) -> List<List<Point>> {
  proved require points.all_distinct(point => point)
  claim is_partition(result, points)
  claim every group in result { is_ascending(group) and is_closed(group, points, gap) }

  linked = chains(points, gap)
  proof parts_share_the_whole(linked, points)
  var groups = linked.map(chain => Group.of(chain, gap))
  proof order_is_ignored(lists(groups), linked, points, gap)
  var plain_rounds_left = plain_rounds, reach = gap

  // A joined group's outline needn't cover the old ones, so it would change the answer to outline
  // any before the whole round's meetings are known.
  loop {
    // Each round leaves fewer groups, which still share out the points and keep near ones together.
    invariant is_grouping(lists(groups), points, gap)
    decreases groups.size

    var meetings = find_meetings(groups)
    proof parts_share_the_whole(meetings, every_place(groups))
    if meetings.size == groups.size { return groups.map(group => group.points) }

    if plain_rounds_left > 0 {
      plain_rounds_left -= 1
    } else {
      // No step is as long as the largest Int, so that reach is as good as any longer one.
      reach = reach.saturating_mul(2)
      meetings = widen(meetings, groups, reach)
      proof parts_share_the_whole(meetings, every_place(groups))
    }

    // A lone group has no other to meet, so it needn't be outlined.
    if meetings.size == 1 { return [points.sorted()] }

    spec joined = meetings.map(places => points_of(groups, places))
    proof joining_keeps_grouping(groups, meetings, points, gap)
    proof parts_share_the_whole(joined, points)
    groups = meetings.map(places => join(groups, places, gap))
    proof order_is_ignored(lists(groups), joined, points, gap)
  }
}

// The points that are linked by steps no longer than the gap.
fn chains(points: [Point], gap: Int) -> List<List<Point>> {
  claim is_grouping(result, points, gap)

  linked = clusters(
    points,
    (front, bounds) => bounds.shortlist(front, gap),
    (from, to) => not Edge { from, to }.is_longer_than(gap),
  )

  proof unlinked_chains_are_closed(linked, points, gap)
  linked
}

// The groups that meet, directly or through others. One that meets none is alone.
fn find_meetings(groups: [Group]) -> List<List<Place>> {
  claim is_partition(result, every_place(groups))

  places = List.filled_by(groups.size, index => Place { index, box: groups[index].region.bounds() })
  clusters(
    places,
    (front, bounds) => front.filter(place => place.box.overlaps(bounds)),
    (a, b) => a.box.overlaps(b.box) and groups[a.index].meets(groups[b.index]),
  )
}

// Where groups meet, adds those that a chain of steps no longer than `reach` leads to.
fn widen(meetings: [List<Place>], groups: [Group], reach: Int) -> List<List<Place>> {
  proved require is_partition(meetings, every_place(groups))
  claim is_partition(result, every_place(groups)) and result.size <= meetings.size

  proof parts_share_the_whole(meetings, every_place(groups))
  labels = link_meetings(meetings, groups, reach)
  var wider = List.filled(meetings.size, List<Place>())
  for at, places in meetings {
    invariant is_permutation(wider.flat_map(part => part), meetings[..at].flat_map(part => part))

    spec before = wider
    wider[labels[at]].extend(places)
    proof extending_a_part(before, wider, labels[at], places)
  }

  proof filter_flat_map(wider, part => not part.is_empty(), part => part)
  wider.filter(part => not part.is_empty())
}

// For each meeting, the first one that it's linked to. A chain links nothing unless one of the
// groups that it passes through meets another.
fn link_meetings(meetings: [List<Place>], groups: [Group], reach: Int) -> List<Size> {
  proved require every places in meetings {
    every place in places { place.index < groups.size }
  }

  claim result.size == meetings.size and every label in result { label < meetings.size }

  var meeting_at = Map<Point, Size>()
  for at, places in meetings {
    for place in places {
      for point in groups[place.index].points {
        invariant every _, index in meeting_at { index < meetings.size }

        meeting_at[point] = at
      }
    }
  }

  var sets = UnionFind.new()
  linked = chains(meeting_at.keys(), reach)
  proof parts_share_the_whole(linked, meeting_at.keys())
  for chain in linked {
    passed = chain.map(point => meeting_at[point])
    if passed.any(at => meetings[at].size > 1) {
      for at in passed { _ = sets.union(passed[0], at) }
    }
  }

  sets.labels(meetings.size)
}

fn Group.of(points: [Point], gap: Int) -> Group {
  proved require not points.is_empty() and points.all_distinct(point => point)
  claim is_permutation(result.points, points)

  sorted = points.sorted()
  region = Region.of(draw(sorted, gap).boundary)
  Group { points: sorted, region, is_fresh: true }
}

fn Group.meets(self, other: Group) -> Bool {
  (@is_fresh or other.is_fresh) and @region.meets(other.region)
}

fn join(groups: [Group], places: [Place], gap: Int) -> Group {
  proved require not places.is_empty() and every place in places { place.index < groups.size }
  proved require points_of(groups, places).all_distinct(point => point)
  claim is_permutation(result.points, points_of(groups, places))

  if places is [only] { return Group { ..groups[only.index], is_fresh: false } }
  Group.of(places.flat_map(place => groups[place.index].points), gap)
}
