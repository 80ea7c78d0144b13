// How the digger's tree and lists follow its ring of corners.
part of digger

import ./rings {
  dig_adds_a_corner, dig_splits_a_side, fits, hull_is_simple, sides_join_corners,
  sound_dig_keeps_simple,
}
import ./winding { sound_dig_keeps_points }

// Whether the tree has just these points, of which just these corners are linked, by these edges.
spec fn mirrors(tree: Tree, points: [Point], corners: [Point], edges: [Edge]) -> Bool {
  (every point: Point { tree.has_point(point) == points.has(point) })
    and (every point: Point {
      tree.has_inner(point) == (points.has(point) and not corners.has(point))
    })
    and every edge: Edge { tree.has_edge(edge) == edges.has(edge) }
}

// Whether each of the edges is in just one of the two lists, once, and nothing else is.
spec fn share(waiting: [Edge], stuck: [Edge], edges: [Edge]) -> Bool {
  every edge: Edge {
    waiting.count_of(edge) + stuck.count_of(edge) == Int(edges.has(edge))
  }
}

proof fn one_more_turn(start: Digger, before: Digger, after: Digger, max_edge: Int) {
  require start.leads_to(before, max_edge), before.has_edge_over(max_edge)
  require before.after_one_turn() returns _, identical(after, before.after_one_turn())
  require after.turns_taken() == before.turns_taken() + 1, after.twice_area <= before.twice_area

  claim start.leads_to(after, max_edge)
}
