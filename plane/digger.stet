// Digs inward from the convex hull, longest edge first.

part proofs/digger

import ./bounds { shortening_tip_is_in_reach, shortening_tip_is_not_skipped }
import ./fence { Fence, hidden_tip_strands, walled_off_tip_collides }
import ./geometry { Edge, Notch, Point }
import ./hull
import ./terms {
  digs_lead, dug, encloses, is_hull, is_simple, is_stuck, is_too_long, is_vacant, lists_long_edges,
  shoelace, sides, squared,
}
import ./tree { Tree }

// Each edge of the outline is either waiting for its turn, or has had it and is stuck.
pub type Digger {
  tree: Tree,
  start: Point,
  waiting: Heap<Edge>,
  pub readonly digs: List<Notch> = [],
  pub readonly stuck: List<Edge> = [],
  pub readonly twice_area: i128,

  // For proofs: all the points, their hull, and those that the tree now links into the outline.
  pub readonly points: ProofOnly<List<Point>>,
  pub readonly band: ProofOnly<List<Point>>,
  pub readonly corners: ProofOnly<List<Point>>,
}
  // The outline keeps the rules.
  claim is_simple(@corners) and encloses(@corners, @points) and @twice_area == shoelace(@corners)
  claim @corners.first() == @start and @points.first() == @start
  claim is_hull(@band, @points) and digs_lead(@band, @digs, @corners)
  claim every dig in @digs { is_vacant(dig, @points) }
  claim every edge in @stuck { is_stuck(edge, @corners, @points) }
  // The tree and the lists agree with it.
  claim mirrors(@tree, @points, @corners, sides(@corners))
  claim share(@waiting.items(), @stuck, sides(@corners)) and is_longest_first(@waiting.items())
  claim @digs.size <= @corners.size <= @points.size and @waiting.size + @stuck.size == @corners.size
  // No corner of the hull is lost, and no point is made up.
  claim every corner in @band { @corners.has(corner) }
  claim every corner in @corners { @points.has(corner) }
  claim every edge in @stuck { @points.has(edge.from) and @points.has(edge.to) }
  claim every dig in @digs {
    @points.has(dig.base.from) and @points.has(dig.tip) and @points.has(dig.base.to)
  }

// The points have to be sorted and distinct, and not all in one line. That's checked as it runs,
// since a `proved require` on a `pub` function would have every importer repeat the package's
// proofs.
pub fn Digger.new(points: [Point]) -> Digger {
  require can_start(points)

  claim result.points == points and result.stuck.is_empty() and result.digs.is_empty()

  band = hull.convex_hull(points)
  proof hull_is_simple(band, points)
  proof pigeonhole(band, corner => corner, points)
  var tree = Tree.of(points), waiting = Heap<Edge>()
  for i, from in band {
    invariant mirrors(tree, points, band[..i], sides(band)[..i])
    invariant share(waiting.items(), [], sides(band)[..i]) and is_longest_first(waiting.items())

    edge = Edge { from, to: band[(i + 1) % band.size] }
    prove edge == sides(band)[i]
    prove every earlier in sides(band)[..i] { earlier.from != from }
    tree.link(edge)
    waiting.push(edge, goes_before)
  }

  Digger {
    tree,
    start: band[0],
    waiting,
    twice_area: hull.twice_area(band),
    points: proof_only(points),
    band: proof_only(band),
    corners: proof_only(band),
  }
}

fn can_start(points: [Point]) -> Bool {
  span = Edge { from: points.first() else return false, to: points[points.size - 1] }
  (every i in 1..points.size { points[i - 1] < points[i] })
    and points.any(point => span.leftward(point) != 0)
}

// Digs until every edge that's longer than `max_edge` is stuck, or there are `most_digs` digs in
// all. Those only say when to stop, and must have no say in which dig comes next. That's why a
// tighter setting can't give a larger area.
pub fn Digger.dig_down_to(edit self, max_edge: Int, most_digs: Int = Int.max_value()) {
  claim if (old self).is_bound_for(max_edge) { @is_bound_for(max_edge) }
  claim not @has_edge_over(max_edge) or @digs.size >= most_digs
  claim @points == old @points and (old @digs).is_prefix_of(@digs)
  claim every dig in @digs { (old @digs).has(dig) or is_too_long(dig.base, max_edge) }
  claim every edge in @stuck { (old @stuck).has(edge) or is_too_long(edge, max_edge) }
  claim if not @has_edge_over(max_edge) and every edge in @stuck { is_too_long(edge, max_edge) } {
    lists_long_edges(@stuck, sides(@corners), max_edge)
  }

  spec before = self
  while @has_edge_over(max_edge) and @digs.size < most_digs {
    // Each turn adds a corner or a stuck side, and there can't be more of either than of points.
    spec turns_left = 2 * @points.size - @turns_taken()

    // The state is what some number of turns make of the first one, whatever the setting is.
    invariant (old self).leads_to(self, max_edge) and @points == old @points
    invariant every edge in @stuck { (old @stuck).has(edge) or is_too_long(edge, max_edge) }
    decreases turns_left

    @dig_longest()
  }

  proof only_stuck_edges_are_long(@waiting.items(), @stuck, sides(@corners), max_edge)
  proof turns_add_up(before, self, max_edge)
}

// Whether digging the points down to `max_edge` passes through this state.
pub spec fn Digger.is_bound_for(self, max_edge: Int) -> Bool {
  opaque

  @points.size <= Size.max_items()
    and can_start(@points)
    and Digger.new(@points) returns _
    and Digger.new(@points).leads_to(self, max_edge)
}

// Whether digging the points down to `max_edge` ends in this state.
pub spec fn Digger.is_done_at(self, max_edge: Int) -> Bool {
  @is_bound_for(max_edge) and not @has_edge_over(max_edge)
}

// The corners that no setting removes.
pub fn Digger.hull_size(self) -> Int {
  claim result == @band.size and result == @corners.size - @digs.size

  @waiting.size + @stuck.size - @digs.size
}

// Some turns lead from this state to `end`. Each begins with an edge over `max_edge` still waiting,
// and is continued by the end.
spec fn Digger.leads_to(self, end: Digger, max_edge: Int) -> Bool {
  opaque

  turns = end.turns_taken() - @turns_taken()
  turns >= 0 and identical(end, @after(turns)) and every turn in 0..turns {
    @after(turn).has_edge_over(max_edge) and @after(turn).is_continued_by(end)
  }
}

// A later state has no more area, and has all these digs. The next edge that it dug, or else the
// longest that it has waiting, is no longer than the longest that's waiting here.
spec fn Digger.is_continued_by(self, later: Digger) -> Bool {
  next = if later.digs.get(@digs.size) is some(dig) { squared(dig.base) } else { later.longest() }
  later.band == @band
    and later.twice_area <= @twice_area
    and @digs.is_prefix_of(later.digs)
    and next <= @longest()
}

// The square of the length of the longest edge that's waiting.
spec fn Digger.longest(self) -> Int {
  if @waiting.items().first() is some(edge) { squared(edge) } else { -1 }
}

spec fn Digger.turns_taken(self) -> Int { @digs.size + @stuck.size }

spec fn Digger.after(self, turns: Int) -> Digger {
  if turns <= 0 { self } else { @after(turns - 1).after_one_turn() }
}

fn Digger.after_one_turn(self) -> Digger {
  var next = copy self
  next.dig_longest()
  next
}

fn Digger.has_edge_over(self, max_edge: Int) -> Bool {
  @waiting.peek() is some(edge) and edge.is_longer_than(max_edge)
}

fn Digger.dig_longest(edit self) {
  claim (old self).is_continued_by(self) and @points == old @points
  claim @turns_taken() == (old self).turns_taken() + Int(old @waiting.size > 0)
  claim every edge in @stuck { (old @stuck).has(edge) or (old @waiting).peek() == edge }
  claim every dig in @digs { (old @digs).has(dig) or (old @waiting).peek() == dig.base }

  spec was_waiting = @waiting.items()
  edge = @waiting.pop(goes_before) else return
  proof popped_edge_is_a_side(was_waiting, @waiting.items(), @stuck, sides(@corners), edge)
  prove @points.has(edge.from) and @points.has(edge.to)
  proof heap_root_is_minimum(was_waiting, (a, b) => goes_before(a, b))
  notch = choose_notch(@tree, edge) else {
    proof edge_without_a_dig_is_stuck(@tree, @points, @corners, edge)
    return @stuck.push(edge)
  }

  proof chosen_dig_keeps_rules(@tree, @points, @band, @corners, notch)

  spec tree_before = @tree
  spec left_waiting = @waiting.items()
  for side in [notch.way_in(), notch.way_out()] {
    @tree.link(side)
    @waiting.push(side, goes_before)
  }

  proof tree_follows_dig(tree_before, @tree, @points, @corners, notch)
  proof heap_follows_dig(left_waiting, @waiting.items(), @stuck, @corners, notch)
  proof stuck_edges_stay_stuck(@stuck, @corners, notch, @points)
  proof replay_follows_dig(@band, @digs, @corners, notch)
  @corners = proof_only(dug(@corners, notch))
  @digs.push(notch)
  @twice_area = hull.add_area(@twice_area, -notch.base.leftward(notch.tip))
}

// The outline's points, counterclockwise from the first of all the points.
pub fn Digger.boundary(self) -> List<Point> {
  claim result == @corners

  proof sides_join_corners(@corners)
  var points: List<Point> = [@start]
  loop {
    spec corners_left = @corners.size - points.size

    invariant 1 <= points.size <= @corners.size and points == @corners[..points.size]
    decreases corners_left

    prove sides(@corners).has(sides(@corners)[points.size - 1])
    next = @tree.next(points[points.size - 1]) else panic("the outline is a closed ring")
    if next == @start { return points }
    points.push(next)
  }
}

fn goes_before(a: Edge, b: Edge) -> Bool {
  (b.squared_length(), a.from) < (a.squared_length(), b.from)
}

fn choose_notch(tree: Tree, edge: Edge) -> Notch? {
  claim if result is some(notch) { notch.base == edge and is_allowed(tree, notch) }
  claim every tip: Point {
    if result is none and Notch { base: edge, tip }.shortens() {
      not is_allowed(tree, Notch { base: edge, tip })
    }
  }

  prove every tip: Point {
    if edge.leftward(tip) > 0 and Notch { base: edge, tip }.shortens() {
      Notch { base: edge, tip }.is_within_reach()
    }
  } by {
    shortening_tip_is_in_reach(Notch { base: edge, tip })
  }

  // The nearest point may make an edge longer, or no dig could enter a bay with straight walls.
  nearest = try tree.shallowest(edge, _ => true, _ => true)
  if is_sound(tree, nearest) { return nearest }

  // The others may not, or a long edge would drive a thin crack into a cluster. What stops one of
  // them usually stops many, and those needn't be tried one by one.
  var obstacles = List<Obstacle>()
  for _ in 0..max_obstacles {
    invariant every obstacle in obstacles { obstacle.is_real(tree, edge) }

    notch = try shallowest_past(obstacles, tree, edge, _ => true)
    wall = tree.widest_edge_across(notch)
    if wall is none and is_sound(tree, notch) { return notch }
    obstacles.push(Obstacle { notch, wall })
  }

  shallowest_past(obstacles, tree, edge, notch => is_sound(tree, notch))
}

// Each obstacle starts the search again, so after this many, one last search tries what's left.
const max_obstacles = 8

// A dig that was rejected, and an edge that's in its way. A dig to a point behind its tip would
// strand that, and one to a point behind the wall would collide with it.
data Obstacle { notch: Notch, wall: Edge? }

fn Obstacle.stops(self, notch: Notch) -> Bool {
  notch.covers(@notch.tip) or (@wall is some(wall) and notch.collides_with(wall))
}

// If this is true, it stops a dig to any point in the fence.
fn Obstacle.hides(self, fence: Fence) -> Bool {
  Edge { from, to } = @notch.base
  fence.is_behind(@notch)
    or (@wall is some(wall) and (fence.is_walled_off(from, wall) or fence.is_walled_off(to, wall)))
}

// The shallowest dig that gives two shorter edges, is stopped by no obstacle, and is accepted.
inline fn shallowest_past(
  obstacles: [Obstacle],
  tree: Tree,
  edge: Edge,
  accepts: pure fn(Notch) -> Bool,
) -> Notch? {
  proved require every obstacle in obstacles { obstacle.is_real(tree, edge) }

  proof obstacles_skip_no_allowed_dig(obstacles, tree, edge)

  tree.shallowest(
    edge,
    fence => fence.bounds.may_shorten(edge)
      and not obstacles.any(obstacle => obstacle.hides(fence)),
    notch => notch.shortens()
      and not obstacles.any(obstacle => obstacle.stops(notch))
      and accepts(notch),
  )
}

// Whether a dig goes inward to an inner point, strands no other, and collides with no edge.
spec fn is_allowed(tree: Tree, notch: Notch) -> Bool {
  opaque

  notch.base.leftward(notch.tip) > 0
    and tree.has_inner(notch.tip)
    and (every point: Point { not (tree.has_inner(point) and notch.strands(point)) })
    and every edge: Edge { not (tree.has_edge(edge) and notch.collides_with(edge)) }
}

// Whether a dig goes inward, strands no point, and keeps the outline from meeting itself.
fn is_sound(tree: Tree, notch: Notch) -> Bool {
  claim if tree.has_inner(notch.tip) { result == is_allowed(tree, notch) }

  notch.base.leftward(notch.tip) > 0
    and not tree.has_point_in(notch, _ => true)
    and not tree.has_edge_across(notch)
}
