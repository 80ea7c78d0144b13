// How the digger's tree and lists follow its ring of corners.
part of digger

import ../terms { can_shorten, stops_short }
import ./clearing { dig_covers_no_corner }
import ./edges { collision_is_a_touch }
import ./rings {
  dig_adds_a_corner, dig_cuts_away_its_triangle, dig_splits_a_side, fits, hull_is_simple,
  replay_follows_dig, sides_join_corners, sound_dig_keeps_simple,
}
import ./stuck { stuck_edges_stay_stuck }
import ./winding { sound_dig_keeps_points }

// Whether the tree has just these points, of which just these corners are linked, by these edges.
spec fn mirrors(tree: Tree, points: [Point], corners: [Point], edges: [Edge]) -> Bool {
  opaque

  (every point: Point { tree.has_point(point) == points.has(point) })
    and (every point: Point {
      tree.has_inner(point) == (points.has(point) and not corners.has(point))
    })
    and every edge: Edge { tree.has_edge(edge) == edges.has(edge) }
}

// Whether each of the edges is in just one of the two lists, once, and nothing else is.
spec fn share(waiting: [Edge], stuck: [Edge], edges: [Edge]) -> Bool {
  opaque

  every edge: Edge {
    waiting.count_of(edge) + stuck.count_of(edge) == Int(edges.has(edge))
  }
}

spec fn is_longest_first(waiting: [Edge]) -> Bool { is_heap(waiting, (a, b) => goes_before(a, b)) }

proof fn only_stuck_edges_are_long(waiting: [Edge], stuck: [Edge], edges: [Edge], max_edge: Int) {
  require share(waiting, stuck, edges), is_longest_first(waiting)

  claim if (waiting.is_empty() or not is_too_long(waiting[0], max_edge))
      and every edge in stuck { is_too_long(edge, max_edge) } {
    lists_long_edges(stuck, edges, max_edge)
  }

  heap_root_is_minimum(waiting, (a, b) => goes_before(a, b))
}

proof fn popped_edge_is_a_side(
  before: [Edge],
  after: [Edge],
  stuck: [Edge],
  edges: [Edge],
  edge: Edge,
) {
  require share(before, stuck, edges), is_permutation(after + [edge], before)

  claim edges.has(edge) and share(after, stuck + [edge], edges)
  claim every other in stuck { edges.has(other) }
}

// Whether the obstacle's dig is from this edge and isn't allowed, and its wall is in the outline.
spec fn Obstacle.is_real(self, tree: Tree, base: Edge) -> Bool {
  @notch.base == base
    and base.leftward(@notch.tip) > 0
    and tree.has_inner(@notch.tip)
    and not is_allowed(tree, @notch)
    and if @wall is some(wall) { tree.has_edge(wall) } else { true }
}

proof fn obstacles_skip_no_allowed_dig(obstacles: [Obstacle], tree: Tree, base: Edge) {
  require every obstacle in obstacles { obstacle.is_real(tree, base) }

  claim every tip: Point {
    every obstacle in obstacles {
      if obstacle.stops(Notch { base, tip }) { not is_allowed(tree, Notch { base, tip }) }
    }
  }

  claim every tip: Point {
    every fence: Fence {
      every obstacle in obstacles {
        if fence.holds(tip) and obstacle.hides(fence) { not is_allowed(tree, Notch { base, tip }) }
      }
    }
  } by {
    hidden_dig_is_not_allowed(obstacle, tree, fence, Notch { base, tip })
  }

  claim every tip: Point {
    every fence: Fence {
      if fence.holds(tip) and Notch { base, tip }.shortens() { fence.bounds.may_shorten(base) }
    }
  } by {
    shortening_tip_is_not_skipped(fence.bounds, Notch { base, tip })
  }
}

proof fn hidden_dig_is_not_allowed(obstacle: Obstacle, tree: Tree, fence: Fence, notch: Notch) {
  require obstacle.is_real(tree, notch.base), fence.holds(notch.tip), obstacle.hides(fence)

  claim not is_allowed(tree, notch)

  if fence.is_behind(obstacle.notch) {
    hidden_tip_strands(fence, obstacle.notch, notch.tip)
  } else if obstacle.wall is some(wall) {
    spec (from, to) = (notch.base.from, notch.base.to)
    walled_off_tip_collides(
      fence,
      if fence.is_walled_off(from, wall) { from } else { to },
      wall,
      notch.tip,
    )
  }
}

proof fn edge_without_a_dig_is_stuck(tree: Tree, points: [Point], corners: [Point], edge: Edge) {
  require mirrors(tree, points, corners, sides(corners)),
    is_simple(corners),
    sides(corners).has(edge)
  require every tip: Point {
    if Notch { base: edge, tip }.shortens() { not is_allowed(tree, Notch { base: edge, tip }) }
  }

  claim is_stuck(edge, corners, points)

  prove every tip in points { not can_shorten(Notch { base: edge, tip }, corners, points) } by {
    possible_dig_is_allowed(tree, points, corners, Notch { base: edge, tip })
  }
}

proof fn possible_dig_is_allowed(tree: Tree, points: [Point], corners: [Point], notch: Notch) {
  require mirrors(tree, points, corners, sides(corners)),
    is_simple(corners),
    sides(corners).has(notch.base)
  require points.has(notch.tip), can_shorten(notch, corners, points)

  claim notch.shortens() and is_allowed(tree, notch)

  sides_join_corners(corners)
  prove every side in sides(corners) { not notch.collides_with(side) } by {
    collision_is_a_touch(
      if notch.way_in().collides_with(side) { notch.way_in() } else { notch.way_out() },
      side,
    )
  }
}

proof fn chosen_dig_keeps_rules(
  tree: Tree,
  points: [Point],
  band: [Point],
  corners: [Point],
  notch: Notch,
) {
  require mirrors(tree, points, corners, sides(corners)),
    is_allowed(tree, notch),
    sides(corners).has(notch.base)
  require is_simple(corners),
    encloses(corners, points),
    every corner in corners { points.has(corner) }
  require is_hull(band, points), every corner in band { corners.has(corner) }

  spec after = dug(corners, notch)

  claim fits(corners, notch)
    and points.has(notch.tip)
    and corners.size >= 3
    and notch.base.leftward(notch.tip) > 0
  claim after.size == corners.size + 1 and after.size <= points.size
  claim is_vacant(notch, points) and every corner in band { after.has(corner) }
  claim is_simple(after) and encloses(after, points)
  claim shoelace(after) == shoelace(corners) - notch.base.leftward(notch.tip)
  claim after.first() == corners.first() and every corner in after { points.has(corner) }

  dig_adds_a_corner(corners, notch)
  sound_dig_keeps_simple(corners, notch)
  sound_dig_keeps_points(corners, notch, points)
  dig_cuts_away_its_triangle(corners, notch)
  dig_covers_no_corner(corners, notch, band, points)
  pigeonhole(after, corner => corner, points)
}

proof fn tree_follows_dig(
  before: Tree,
  after: Tree,
  points: [Point],
  corners: [Point],
  notch: Notch,
) {
  require mirrors(before, points, corners, sides(corners)), fits(corners, notch), corners.size >= 3
  require points.has(notch.tip), every corner in corners { points.has(corner) }
  require every point: Point { after.has_point(point) == before.has_point(point) }
  require every point: Point {
    after.has_inner(point)
      == (before.has_inner(point) and point != notch.base.from and point != notch.tip)
  }

  require every edge: Edge {
    after.has_edge(edge)
      == if edge.from == notch.tip {
        edge == notch.way_out() and before.has_point(notch.tip)
      } else if edge.from == notch.base.from {
        edge == notch.way_in() and before.has_point(notch.base.from)
      } else {
        before.has_edge(edge)
      }
  }

  claim mirrors(after, points, dug(corners, notch), sides(dug(corners, notch)))

  dig_splits_a_side(corners, notch)
}

proof fn heap_follows_dig(
  before: [Edge],
  after: [Edge],
  stuck: [Edge],
  corners: [Point],
  notch: Notch,
) {
  require share(before, stuck + [notch.base], sides(corners)),
    fits(corners, notch),
    corners.size >= 3
  require is_permutation(after, before + [notch.way_in()] + [notch.way_out()])

  claim share(after, stuck, sides(dug(corners, notch)))

  dig_splits_a_side(corners, notch)
}

proof fn after_adds_up(start: Digger, first: Int, more: Int) {
  require first >= 0, more >= 0

  claim identical(start.after(first).after(more), start.after(first + more))

  if more > 0 { after_adds_up(start, first, more - 1) }
}

proof fn leading_is_transitive(start: Digger, middle: Digger, end: Digger, max_edge: Int) {
  require start.leads_to(middle, max_edge), middle.leads_to(end, max_edge)

  claim start.leads_to(end, max_edge)

  spec first = middle.turns_taken() - start.turns_taken()
  spec more = end.turns_taken() - middle.turns_taken()
  after_adds_up(start, first, more)
  prove middle.is_continued_by(end)
  prove every turn in 0..first + more {
    start.after(turn).has_edge_over(max_edge) and start.after(turn).is_continued_by(end)
  } by {
    if turn >= first { after_adds_up(start, first, turn - first) }
  }
}

proof fn turns_add_up(middle: Digger, end: Digger, max_edge: Int) {
  require middle.leads_to(end, max_edge), middle.points == end.points

  claim if middle.is_bound_for(max_edge) { end.is_bound_for(max_edge) }

  if middle.is_bound_for(max_edge) {
    leading_is_transitive(Digger.new(middle.points), middle, end, max_edge)
  }
}

pub proof fn new_digger_is_bound(points: [Point], digger: Digger, max_edge: Int) {
  require points.size <= Size.max_items(),
    can_start(points),
    Digger.new(points) returns _ and identical(Digger.new(points), digger)

  claim digger.is_bound_for(max_edge)
}

pub proof fn looser_is_on_the_way(digger: Digger, tight: Int, loose: Int) {
  require digger.is_bound_for(loose), tight <= loose

  claim digger.is_bound_for(tight)

  prove Digger.new(digger.points).leads_to(digger, tight)
}

// Two settings take the same turns, until the looser one stops, or the tighter one is cut short.
pub proof fn tighter_takes_more_turns(snug: Digger, roomy: Digger, tight: Int, loose: Int) {
  require snug.is_bound_for(tight),
    roomy.is_done_at(loose),
    snug.points == roomy.points,
    tight <= loose

  claim snug.band == roomy.band
  claim (snug.twice_area <= roomy.twice_area and stops_short(roomy.digs, snug.digs, loose))
    or (not snug.is_done_at(tight) and snug.digs.is_prefix_of(roomy.digs))
  claim if snug.is_done_at(tight) and tight == loose { identical(snug, roomy) }

  spec start = Digger.new(snug.points)
  prove start.leads_to(snug, tight) and start.leads_to(roomy, loose)
  if snug.turns_taken() < roomy.turns_taken() {
    prove snug.has_edge_over(loose) and snug.is_continued_by(roomy)
  } else {
    prove roomy.is_continued_by(snug)
  }
}
