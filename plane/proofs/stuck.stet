// Why an edge that can't be dug now can't be dug later, so that it's enough to try it once.
import ../geometry { Edge, Notch, Point }
import ../terms {
  can_shorten, dug, is_covered, is_partway, is_stuck, is_vacant, sides, touches, turn,
}
import ./edges { collide, collision_is_a_touch, separates, touch_is_a_collision }
import ./lines { ranks_balance }
import ./rings { dig_adds_a_corner, fits, sides_join_corners }
import ./triangles { entering_collides }

pub proof fn stuck_edges_stay_stuck(stuck: [Edge], corners: [Point], dig: Notch, points: [Point]) {
  require fits(corners, dig),
    corners.size >= 3,
    is_vacant(dig, points),
    every corner in corners { points.has(corner) }
  require every edge in stuck { sides(corners).has(edge) and is_stuck(edge, corners, points) }

  claim every edge in stuck { is_stuck(edge, dug(corners, dig), points) }

  prove every edge in stuck {
    every tip in points {
      not can_shorten(Notch { base: edge, tip }, dug(corners, dig), points)
    }
  } by {
    dig_clears_no_way(Notch { base: edge, tip }, corners, dig, points)
  }
}

proof fn dig_clears_no_way(notch: Notch, corners: [Point], dig: Notch, points: [Point]) {
  require fits(corners, dig),
    corners.size >= 3,
    is_vacant(dig, points),
    every corner in corners { points.has(corner) }
  require sides(corners).has(notch.base), points.has(notch.tip)

  claim if can_shorten(notch, dug(corners, dig), points) { can_shorten(notch, corners, points) }

  if can_shorten(notch, dug(corners, dig), points) {
    sides_join_corners(corners)
    dig_adds_a_corner(corners, dig)
    prove sides(dug(corners, dig)).has(dig.way_in()) and sides(dug(corners, dig)).has(dig.way_out())
    base_hands_on_touch(dig, notch.way_in(), points)
    base_hands_on_touch(dig, notch.way_out(), points)
  }
}

// An edge that touched a dig's base touches one of the two edges that replace it.
proof fn base_hands_on_touch(dig: Notch, edge: Edge, points: [Point]) {
  require is_vacant(dig, points), points.has(edge.from), points.has(edge.to)
  require edge.from != edge.to, edge.from != dig.tip, edge.to != dig.tip
  require edge != dig.base, edge.from != dig.base.to or edge.to != dig.base.from

  claim if touches(edge, dig.base) { touches(edge, dig.way_in()) or touches(edge, dig.way_out()) }

  if touches(edge, dig.base) {
    touch_is_a_collision(edge, dig.base)
    base_hands_on_collision(dig, edge)
    collision_is_a_touch(
      edge,
      if collide(edge, dig.way_in()) { dig.way_in() } else { dig.way_out() },
    )
  }
}

proof fn base_hands_on_collision(dig: Notch, edge: Edge) {
  spec (from, to) = (dig.base.from, dig.base.to)

  require turn(from, to, dig.tip) > 0, collide(edge, dig.base)
  require edge.from == from or edge.from == to or not is_covered(dig, edge.from)
  require edge.to == from or edge.to == to or not is_covered(dig, edge.to)

  claim collide(edge, dig.way_in()) or collide(edge, dig.way_out())

  prove not is_partway(dig.base, edge.from) by { ranks_balance(from, to, dig.tip, edge.from) }
  prove not is_partway(dig.base, edge.to) by { ranks_balance(from, to, dig.tip, edge.to) }
  if separates(edge, dig.base) and separates(dig.base, edge) {
    entering_collides(
      dig,
      if turn(from, to, edge.to) > 0 { edge } else { Edge { from: edge.to, to: edge.from } },
    )
  }
}
