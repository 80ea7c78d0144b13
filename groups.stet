// Decides which positions go together. Only the gap has a say in that.

part proofs/groups

import graph { UnionFind }
import ./drawings { draw }
import ./plane/bounds { Bounded, Bounds }
import ./plane/clusters { clusters }
import ./plane/geometry { Edge, Point }
import ./plane/region { Region }
import ./plane/terms {
  has_same_points, is_ascending, is_closed, is_partition, is_too_long, squared,
}

// A group is fresh until its outline has been compared with the others.
type Group { points: List<Point>, region: Region, is_fresh: Bool }
  claim not @points.is_empty() and is_ascending(@points)

// Stands for a group in a search, which would otherwise copy its points and its outline.
data Place { index: Size, box: Bounds }

Place is Bounded {
  fn bounds(self) -> Bounds { @box }
}

// The groups that a round of joining makes into one. A group that it leaves alone is a batch by
// itself.
type Batch = List<Place>

// A UnionFind can't hold more than this, and nor can the Set that the points come from.
const max_points = 1 << 32

// The rounds after this many are late ones, and each reaches twice as far as the last. Otherwise a
// large group could take in one small one each round, and be outlined thousands of times.
const max_plain_rounds = 20

// Divides some distinct points into groups whose outlines, at a setting of `gap`, don't meet. Each
// group is sorted.
//
// Only the tests pass `plain_rounds`, so that an input that's small enough for the slow model can
// get to the late rounds.
internal fn separate_groups(
  points: [Point],
  gap: Int,
  plain_rounds: Size = max_plain_rounds,
) -> List<List<Point>> {
  proved require points.all_distinct(point => point) and points.size <= max_points
  claim is_partition(result, points)
  claim every group in result { is_ascending(group) and is_closed(group, points, gap) }

  linked = chains(points, gap)
  proof parts_share_the_whole(linked, points)
  var groups = linked.map(chain => Group.of(chain.sorted(), gap)), round = 1
  proof order_is_ignored(lists(groups), linked, points, gap)

  // A joined group's outline needn't cover the old ones, so it would change the answer to outline
  // any before the whole round's batches are known.
  loop {
    // Each round leaves fewer groups, which still share out the points and keep near ones together.
    invariant is_grouping(lists(groups), points, gap)
    decreases groups.size

    batches = plan_round(groups, late_reach(gap, round - plain_rounds))
    proof parts_share_the_whole(batches, every_place(groups))

    spec joined = batches.map(batch => points_of(groups, batch))
    proof joining_keeps_grouping(groups, batches, points, gap)
    proof parts_share_the_whole(joined, points)

    // If no groups join, or they all do, there are no new outlines to compare.
    if batches.size == groups.size or batches.size == 1 {
      found = batches.map(batch => sorted_points(groups, batch))
      proof order_is_ignored(found, joined, points, gap)
      return found
    }

    groups = batches.map(batch => join(groups, batch, gap))
    proof order_is_ignored(lists(groups), joined, points, gap)
    round += 1
  }
}

// The longest step of a late round, counting those from 1. Any earlier round has none.
fn late_reach(gap: Int, late_round: Int) -> Int? {
  if late_round < 1 { return none }

  // No step is as long as the largest Int, so that reach is as good as any longer one.
  gap.saturating_mul(Int(2).checked_pow(late_round) else Int.max_value())
}

// Groups that meet are in one batch. In a late round, so is any group that a chain of steps no
// longer than `reach` leads to from them.
fn plan_round(groups: [Group], reach: Int?) -> List<Batch> {
  proved require groups.size <= max_points
  claim is_partition(result, every_place(groups))

  batches = batch_by_outlines(groups)
  if reach is some(step) and batches.size < groups.size {
    merge_linked(batches, links_from_meetings(batches, groups, step))
  } else {
    batches
  }
}

// The points that are linked by steps no longer than the gap.
fn chains(points: [Point], gap: Int) -> List<List<Point>> {
  claim is_grouping(result, points, gap)

  linked = clusters(
    points,
    (front, bounds) => bounds.shortlist(front, gap),
    (from, to) => not Edge { from, to }.is_longer_than(gap),
  )

  proof unlinked_chains_are_closed(linked, points, gap)
  linked
}

// Puts the groups whose outlines meet, directly or through others, in one batch.
fn batch_by_outlines(groups: [Group]) -> List<Batch> {
  claim is_partition(result, every_place(groups))

  places = List.filled_by(groups.size, index => Place { index, box: groups[index].region.bounds() })
  clusters(
    places,
    (front, bounds) => front.filter(place => place.box.overlaps(bounds)),
    (a, b) => a.box.overlaps(b.box) and groups[a.index].meets(groups[b.index]),
  )
}

// Follows each chain of steps no longer than `reach` that passes through a group which meets
// another. For each one, returns the indexes of all the batches that it passes through.
fn links_from_meetings(batches: [Batch], groups: [Group], reach: Int) -> List<List<Size>> {
  proved require every batch in batches {
    every place in batch { place.index < groups.size }
  }

  claim every link in result {
    every at in link { at < batches.size }
  }

  var batch_at = Map<Point, Size>()
  for at, batch in batches {
    for place in batch {
      for point in groups[place.index].points {
        invariant every _, index in batch_at { index < batches.size }

        batch_at[point] = at
      }
    }
  }

  linked = chains(batch_at.keys(), reach)
  var links = List<List<Size>>()
  for chain in linked {
    passed = chain.map(point => batch_at[point])
    if passed.any(at => batches[at].size > 1) { links.push(passed) }
  }

  links
}

// Merges the batches whose indexes are in one link, directly or through other links.
fn merge_linked(batches: [Batch], links: [List<Size>]) -> List<Batch> {
  proved require batches.size <= max_points
  proved require every link in links {
    every at in link { at < batches.size }
  }

  claim is_permutation(result.flat_map(batch => batch), batches.flat_map(batch => batch))
  claim result.size <= batches.size and every batch in result { not batch.is_empty() }

  var sets = UnionFind.new()
  for link in links {
    for at in link { _ = sets.union(link[0], at) }
  }

  roots = sets.labels(batches.size)
  var merged = List.filled(batches.size, List<Place>())
  for at, batch in batches {
    invariant is_permutation(merged.flat_map(part => part), batches[..at].flat_map(part => part))

    spec before = merged
    merged[roots[at]].extend(batch)
    proof extending_a_part(before, merged, roots[at], batch)
  }

  proof filter_flat_map(merged, part => not part.is_empty(), part => part)
  merged.filter(part => not part.is_empty())
}

fn Group.of(take points: List<Point>, gap: Int) -> Group {
  proved require not points.is_empty() and is_ascending(points)
  claim result.points == old points

  region = Region.of(draw(points, gap).boundary)
  Group { points, region, is_fresh: true }
}

fn Group.meets(self, other: Group) -> Bool {
  (@is_fresh or other.is_fresh) and @region.meets(other.region)
}

fn join(groups: [Group], batch: [Place], gap: Int) -> Group {
  proved require not batch.is_empty() and every place in batch { place.index < groups.size }
  proved require points_of(groups, batch).all_distinct(point => point)
  claim is_permutation(result.points, points_of(groups, batch))

  if batch is [only] { return Group { ..groups[only.index], is_fresh: false } }
  Group.of(sorted_points(groups, batch), gap)
}

fn sorted_points(groups: [Group], batch: [Place]) -> List<Point> {
  proved require every place in batch { place.index < groups.size }
  proved require points_of(groups, batch).all_distinct(point => point)
  claim is_permutation(result, points_of(groups, batch)) and is_ascending(result)

  var points = batch.flat_map(place => groups[place.index].points)
  points.sort()
  points
}
