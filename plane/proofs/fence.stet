// Why a search may skip the fences that it does. A lemma has a step for each test that it covers,
// even where the prover could find one from its mirror image.
part of fence

import ../bounds {
  colliding_edge_is_not_skipped, covered_point_is_not_skipped, mean_is_between,
  tip_in_reach_is_not_skipped,
}
import ../terms { Weights, meet_at, turn }
import ./edges { collision_is_a_touch, means_overlap }

// Whether a rail is as wide as a side of a rectangle, and is that side if it has no width.
spec fn spans(rail: Edge, side: Edge) -> Bool {
  rail.from.x == side.from.x and rail.to.x == side.to.x and (side.from != side.to or rail == side)
}

proof fn sides_face_inward(bounds: Bounds, point: Point) {
  require bounds.holds(point)

  claim bounds.bottom().leftward(point) >= 0 and bounds.top().leftward(point) >= 0
}

proof fn rails_are_extreme(fence: Fence, edge: Edge, point: Point) {
  require fence.holds(point)

  claim fence.least_leftward(edge) <= edge.leftward(point)

  spec rail = if edge.to.x >= edge.from.x { fence.floor } else { fence.ceiling }
  if rail.from.x != rail.to.x { an_end_is_extreme(rail, edge, point) }
}

// The point is a mean of the rail's ends, plus a step up or down that takes it left of both edges.
proof fn an_end_is_extreme(rail: Edge, edge: Edge, point: Point) {
  spec run = edge.to.x - edge.from.x

  require rail.from.x != rail.to.x, rail.leftward(point) >= 0
  require (rail.from.x <= point.x <= rail.to.x and run >= 0)
    or (rail.to.x <= point.x <= rail.from.x and run <= 0)

  claim min(edge.leftward(rail.from), edge.leftward(rail.to)) <= edge.leftward(point)

  spec start = edge.leftward(rail.from) - edge.leftward(point)
  spec end = edge.leftward(rail.to) - edge.leftward(point)
  prove (rail.to.x - point.x) * start + (point.x - rail.from.x) * end + run * rail.leftward(point)
    == 0
}

proof fn wider_fence_holds(fence: Fence, wider: Fence, point: Point) {
  require fence.holds(point), if fence.bounds.holds(point) { wider.bounds.holds(point) }
  require wider.floor == wider.bounds.bottom()
    or (wider.floor.leftward(fence.floor.from) >= 0 and wider.floor.leftward(fence.floor.to) >= 0)
  require wider.ceiling == wider.bounds.top()
    or (wider.ceiling.leftward(fence.ceiling.from) >= 0
      and wider.ceiling.leftward(fence.ceiling.to) >= 0)

  claim wider.holds(point)

  rails_are_extreme(fence, wider.floor, point)
  rails_are_extreme(fence, wider.ceiling, point)
}

pub proof fn fence_may_meet_point(fence: Fence, notch: Notch, point: Point) {
  require fence.holds(point), notch.base.leftward(notch.tip) > 0, notch.covers(point)

  claim fence.may_meet(notch)

  covered_point_is_not_skipped(fence.bounds, notch, point)
  rails_are_extreme(fence, Edge { from: notch.base.to, to: notch.base.from }, point)
  rails_are_extreme(fence, notch.way_in(), point)
  rails_are_extreme(fence, notch.way_out(), point)
  covered_point_touches(fence.floor, notch, point)
  covered_point_touches(fence.ceiling, notch, point)
}

// The point is a mean of the triangle's corners, each weighted by the area that's opposite it.
proof fn covered_point_touches(rail: Edge, notch: Notch, point: Point) {
  require rail.leftward(point) >= 0, notch.base.leftward(notch.tip) > 0, notch.covers(point)

  claim is_touched(rail, notch)

  mean_is_between(
    rail.leftward(point),
    rail.leftward(notch.base.from),
    rail.leftward(notch.base.to),
    rail.leftward(notch.tip),
    -notch.way_out().leftward(point),
    -notch.way_in().leftward(point),
    notch.base.leftward(point),
  )
}

pub proof fn fence_may_meet_edge(fence: Fence, notch: Notch, edge: Edge) {
  require fence.holds(edge.from), fence.holds(edge.to)
  require notch.base.leftward(notch.tip) > 0, notch.collides_with(edge)

  claim fence.may_meet(notch)

  colliding_edge_is_not_skipped(fence.bounds, notch, edge)
  spec side = if notch.way_in().collides_with(edge) { notch.way_in() } else { notch.way_out() }
  collision_reaches_line(fence, Edge { from: notch.base.to, to: notch.base.from }, side, edge)
  collision_reaches_line(fence, notch.way_in(), side, edge)
  collision_reaches_line(fence, notch.way_out(), side, edge)
  colliding_edges_overlap(fence.floor, edge, side)
  colliding_edges_overlap(fence.ceiling, edge, side)
}

proof fn collision_reaches_line(fence: Fence, line: Edge, side: Edge, edge: Edge) {
  require fence.holds(edge.from), fence.holds(edge.to), side.collides_with(edge)

  claim fence.least_leftward(line) <= max(line.leftward(side.from), line.leftward(side.to))

  colliding_edges_overlap(line, edge, side)
  rails_are_extreme(fence, line, edge.from)
  rails_are_extreme(fence, line, edge.to)
}

// No line has `edge` wholly farther to its left than `side`.
proof fn colliding_edges_overlap(line: Edge, edge: Edge, side: Edge) {
  spec (start, end) = (turn(line.from, line.to, side.from), turn(line.from, line.to, side.to))
  spec (first, last) = (turn(line.from, line.to, edge.from), turn(line.from, line.to, edge.to))

  require side.collides_with(edge)

  claim min(first, last) <= max(start, end)

  collision_is_a_touch(side, edge)
  prove every at: Weights {
    if meet_at(side, edge, at) { min(first, last) <= max(start, end) }
  } by {
    means_overlap(start, end, first, last, at)
  }
}

pub proof fn fence_may_hold_tip(fence: Fence, notch: Notch) {
  require fence.holds(notch.tip), notch.is_within_reach()

  claim fence.least_depth(notch.base) is some(depth) and depth <= notch.depth()

  tip_in_reach_is_not_skipped(fence.bounds, notch)
  rails_are_extreme(fence, notch.base, notch.tip)
  rails_are_extreme(fence, Edge { from: notch.base.to, to: notch.base.from }, notch.tip)
  tip_reaches_rail(fence.floor, notch)
  tip_reaches_rail(fence.ceiling, notch)
}

proof fn tip_reaches_rail(rail: Edge, notch: Notch) {
  require rail.leftward(notch.tip) >= 0, notch.is_within_reach()

  claim is_reached(rail, notch.base)

  spec base = notch.base
  spec whole = base.squared_length()
  spec along = rail.leftward(base.to) - rail.leftward(base.from)
  spec inward = rail.forward(base.to) - rail.forward(base.from)
  spec gain = rail.leftward(notch.tip) - rail.leftward(base.from)

  // The way to the tip is some of the way along the base, and then some of the way inward.
  prove whole * gain == base.forward(notch.tip) * along + base.leftward(notch.tip) * inward
  gain_is_limited(whole, gain, base.forward(notch.tip), along, base.leftward(notch.tip), inward)
}

proof fn gain_is_limited(whole: Int, gain: Int, ahead: Int, along: Int, aside: Int, inward: Int) {
  require aside > 0, aside + max(0, max(-ahead, ahead - whole)) <= whole
  require whole * gain == ahead * along + aside * inward

  claim gain <= max(0, along) + max(max(along, -along), inward)
}

pub proof fn hidden_tip_strands(fence: Fence, notch: Notch, tip: Point) {
  require fence.holds(tip), fence.is_behind(notch), notch.base.leftward(notch.tip) > 0

  claim Notch { base: notch.base, tip }.strands(notch.tip)

  rails_are_extreme(fence, notch.way_in(), tip)
  rails_are_extreme(fence, notch.way_out(), tip)
}

pub proof fn walled_off_tip_collides(fence: Fence, eye: Point, wall: Edge, tip: Point) {
  require fence.holds(tip), fence.is_walled_off(eye, wall)

  claim Edge { from: eye, to: tip }.collides_with(wall)
  claim Edge { from: tip, to: eye }.collides_with(wall)

  spec (a, b) = if wall.leftward(eye) > 0 { (wall.from, wall.to) } else { (wall.to, wall.from) }
  rails_are_extreme(fence, Edge { from: b, to: a }, tip)
  rails_are_extreme(fence, Edge { from: eye, to: a }, tip)
  rails_are_extreme(fence, Edge { from: b, to: eye }, tip)
}
