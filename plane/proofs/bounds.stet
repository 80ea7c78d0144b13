// Why a search may skip the rectangles that it does.
part of bounds

import ../terms { Weights, meet_at, turn }
import ./edges { collision_is_a_touch, means_overlap }

pub proof fn covered_point_is_not_skipped(bounds: Bounds, notch: Notch, point: Point) {
  require bounds.holds(point), notch.base.leftward(notch.tip) > 0, notch.covers(point)

  claim bounds.may_meet(notch)

  corners_are_extreme(bounds, notch.base, point)

  // The point is a mean of the triangle's corners, each weighted by the area that's opposite it.
  spec from = -notch.way_out().leftward(point)
  spec to = -notch.way_in().leftward(point)
  spec tip = notch.base.leftward(point)
  mean_is_between(point.x, notch.base.from.x, notch.base.to.x, notch.tip.x, from, to, tip)
  mean_is_between(point.y, notch.base.from.y, notch.base.to.y, notch.tip.y, from, to, tip)
}

proof fn corners_are_extreme(bounds: Bounds, edge: Edge, point: Point) {
  require bounds.holds(point)

  claim bounds.least_leftward(edge) <= edge.leftward(point) <= bounds.most_leftward(edge)
}

pub proof fn mean_is_between(mean: Int, a: Int, b: Int, c: Int, of_a: Int, of_b: Int, of_c: Int) {
  require of_a >= 0, of_b >= 0, of_c >= 0, of_a + of_b + of_c > 0
  require of_a * (a - mean) + of_b * (b - mean) + of_c * (c - mean) == 0

  claim min(min(a, b), c) <= mean <= max(max(a, b), c)
}

pub proof fn colliding_edge_is_not_skipped(bounds: Bounds, notch: Notch, edge: Edge) {
  require bounds.holds(edge.from), bounds.holds(edge.to)
  require notch.base.leftward(notch.tip) > 0, notch.collides_with(edge)

  claim bounds.may_meet(notch)

  spec side = if notch.way_in().collides_with(edge) { notch.way_in() } else { notch.way_out() }
  collision_is_a_touch(side, edge)
  prove every at: Weights {
    if meet_at(side, edge, at) { bounds.may_meet(notch) }
  } by {
    meeting_is_not_skipped(bounds, notch, side, edge, at)
  }
}

proof fn meeting_is_not_skipped(bounds: Bounds, notch: Notch, side: Edge, edge: Edge, at: Weights) {
  require bounds.holds(edge.from), bounds.holds(edge.to), notch.base.leftward(notch.tip) > 0
  require side == notch.way_in() or side == notch.way_out(), meet_at(side, edge, at)

  claim bounds.may_meet(notch)

  means_overlap(side.from.x, side.to.x, edge.from.x, edge.to.x, at)
  means_overlap(side.from.y, side.to.y, edge.from.y, edge.to.y, at)
  meeting_is_in_reach(bounds, notch.base, side, edge, at)
  meeting_is_in_reach(bounds, notch.way_in(), side, edge, at)
  meeting_is_in_reach(bounds, notch.way_out(), side, edge, at)
}

// If `side` is all on one side of a line, the rectangle reaches that side of it too.
proof fn meeting_is_in_reach(bounds: Bounds, line: Edge, side: Edge, edge: Edge, at: Weights) {
  require bounds.holds(edge.from), bounds.holds(edge.to), meet_at(side, edge, at)

  spec start = turn(line.from, line.to, side.from)
  spec end = turn(line.from, line.to, side.to)

  claim bounds.least_leftward(line) <= max(start, end)
    and min(start, end) <= bounds.most_leftward(line)

  means_overlap(
    start,
    end,
    turn(line.from, line.to, edge.from),
    turn(line.from, line.to, edge.to),
    at,
  )
  corners_are_extreme(bounds, line, edge.from)
}

pub proof fn tip_in_reach_is_not_skipped(bounds: Bounds, notch: Notch) {
  require bounds.holds(notch.tip), notch.is_within_reach()

  claim bounds.least_depth(notch.base) is some(depth) and depth <= notch.depth()
  claim bounds.overshoot(notch.base) <= notch.base.overshoot(notch.tip, notch.tip)

  spec base = notch.base
  spec goes_east = base.to.x > base.from.x
  spec goes_north = base.to.y > base.from.y
  corners_are_extreme(bounds, base, notch.tip)
  prove base.forward(bounds.corner(not goes_east, not goes_north)) <= base.forward(notch.tip)
  prove base.forward(notch.tip) <= base.forward(bounds.corner(goes_east, goes_north))
}

pub proof fn shortening_tip_is_not_skipped(bounds: Bounds, notch: Notch) {
  require bounds.holds(notch.tip), notch.shortens()

  claim bounds.may_shorten(notch.base)

  nothing_inside_is_nearer(bounds, notch.base.from, notch.tip)
  nothing_inside_is_nearer(bounds, notch.base.to, notch.tip)
}

proof fn nothing_inside_is_nearer(bounds: Bounds, point: Point, inside: Point) {
  require bounds.holds(inside)

  claim bounds.squared_distance_to(point) <= squared_distance(point, inside)
  claim squared_distance(point, inside) == squared_distance(inside, point)
}

pub proof fn shortening_tip_is_in_reach(notch: Notch) {
  require notch.base.leftward(notch.tip) > 0, notch.shortens()

  claim notch.is_within_reach()

  spec whole = notch.base.squared_length()
  spec first = notch.way_in().squared_length()
  spec ahead = notch.base.forward(notch.tip)
  spec aside = notch.base.leftward(notch.tip)

  // This is Pythagoras' theorem for the way in, times the square of the base's length.
  prove aside * aside + ahead * ahead == whole * first
  leg_is_shorter(aside, ahead, whole, first)
}

proof fn leg_is_shorter(leg: Int, other_leg: Int, whole: Int, part: Int) {
  require 0 <= part < whole, leg * leg + other_leg * other_leg == whole * part

  claim leg <= whole
}
