// Decides which positions go together. Only the gap has a say in that.

import ./concave { outline_of_points }
import ./plane/bounds { Bounds }
import ./plane/clusters { clusters }
import ./plane/geometry { Edge, Point }
import ./plane/region { Region }

// A group is fresh until its outline has been compared with the others.
type Group { points: List<Point>, region: Region, is_fresh: Bool }

// Divides some distinct points into groups whose outlines, at a setting of `gap`, don't meet. Each
// group is sorted.
internal fn separate_groups(points: [Point], gap: Int) -> List<List<Point>> {
  var groups = chains(points, gap).map(chain => Group.of(chain, gap))

  // A joined group's outline needn't cover the old ones, so it would change the answer to outline
  // any before the whole round's meetings are known.
  loop {
    meetings = find_meetings(groups)
    if meetings.size == groups.size { return groups.map(group => group.points) }
    groups = meetings.map(indexes => join(groups, indexes, gap))
  }
}

// The points that are linked by steps no longer than the gap.
fn chains(points: [Point], gap: Int) -> List<List<Point>> {
  clusters(
    points,
    Bounds.at,
    (front, bounds) => bounds.shortlist(front, gap),
    (from, to) => not Edge { from, to }.is_longer_than(gap),
  )
}

// The indexes of the groups that meet, directly or through others. One that meets none is alone.
fn find_meetings(groups: [Group]) -> List<List<Int>> {
  clusters(
    List.filled_by(groups.size, index => index),
    index => groups[index].region.bounds(),
    (front, bounds) => front.filter(index => groups[index].region.bounds().overlaps(bounds)),
    (a, b) => groups[a].meets(groups[b]),
  )
}

fn Group.of(points: [Point], gap: Int) -> Group {
  sorted = points.sorted()
  region = Region.of(outline_of_points(sorted, gap).boundary)
  Group { points: sorted, region, is_fresh: true }
}

fn Group.meets(self, other: Group) -> Bool {
  (@is_fresh or other.is_fresh) and @region.meets(other.region)
}

fn join(groups: [Group], indexes: [Int], gap: Int) -> Group {
  if indexes is [only] { return Group { ..groups[only], is_fresh: false } }
  Group.of(indexes.flat_map(index => groups[index].points), gap)
}
