// What a dig does to a ring of corners, and why a sound one leaves it simple.
import ../geometry { Edge, Notch, Point }
import ../terms { digs_lead, dug, is_hull, is_simple, shoelace, sides, swept, touches, turn }
import ./edges { touch_is_a_collision }

// Whether the notch leads from one of the ring's sides to a point that isn't a corner yet.
pub spec fn fits(corners: [Point], notch: Notch) -> Bool {
  corners.all_distinct(corner => corner)
    and sides(corners).has(notch.base)
    and not corners.has(notch.tip)
}

pub proof fn sides_join_corners(corners: [Point]) {
  require corners.size >= 3, corners.all_distinct(corner => corner)

  claim every side in sides(corners) {
    corners.has(side.from) and corners.has(side.to) and side.from != side.to
  }

  claim every a in sides(corners) {
    every b in sides(corners) {
      (a.from == b.from) == (a == b) and (a.from != b.to or a.to != b.from)
    }
  }
}

pub proof fn dig_adds_a_corner(corners: [Point], notch: Notch) {
  require fits(corners, notch)

  claim dug(corners, notch).size == corners.size + 1 and dug(corners, notch)[0] == corners[0]
  claim dug(corners, notch).all_distinct(corner => corner)
  claim every point: Point {
    dug(corners, notch).has(point) == (corners.has(point) or point == notch.tip)
  }
}

proof fn dig_splices_sides(corners: [Point], notch: Notch, at: Int) {
  require sides(corners).find(notch.base) == at

  claim sides(dug(corners, notch))
    == sides(corners)[..at] + [notch.way_in(), notch.way_out()] + sides(corners)[at + 1..]
}

pub proof fn dig_splits_a_side(corners: [Point], notch: Notch) {
  require fits(corners, notch)

  claim every edge: Edge {
    sides(dug(corners, notch)).has(edge)
      == (edge == notch.way_in()
        or edge == notch.way_out()
        or (sides(corners).has(edge) and edge != notch.base))
  }

  if sides(corners).find(notch.base) is some(at) { dig_splices_sides(corners, notch, at) }
}

pub proof fn dig_changes_sum(corners: [Point], notch: Notch, measure: fn(Edge) -> Int) {
  require fits(corners, notch)

  claim sides(dug(corners, notch)).sum(measure)
    == sides(corners).sum(measure)
      - measure(notch.base)
      + measure(notch.way_in())
      + measure(notch.way_out())

  if sides(corners).find(notch.base) is some(at) { dig_splices_sides(corners, notch, at) }
}

pub proof fn dig_cuts_away_its_triangle(corners: [Point], notch: Notch) {
  require fits(corners, notch)

  claim shoelace(dug(corners, notch))
    == shoelace(corners) - turn(notch.base.from, notch.base.to, notch.tip)

  dig_changes_sum(corners, notch, side => swept(side))
}

pub proof fn replay_follows_dig(start: [Point], digs: [Notch], corners: [Point], notch: Notch) {
  require digs_lead(start, digs, corners), fits(corners, notch)

  claim digs_lead(start, digs + [notch], dug(corners, notch))
}

pub proof fn hull_is_simple(corners: [Point], points: [Point]) {
  require is_hull(corners, points)

  claim is_simple(corners)

  prove every a in sides(corners) {
    every b in sides(corners) { a == b or not touches(a, b) }
  } by {
    touch_is_a_collision(a, b)
  }
}

pub proof fn sound_dig_keeps_simple(corners: [Point], notch: Notch) {
  require is_simple(corners),
    fits(corners, notch),
    turn(notch.base.from, notch.base.to, notch.tip) > 0
  require every side in sides(corners) { not notch.collides_with(side) }

  claim is_simple(dug(corners, notch))

  spec way_in = notch.way_in()
  spec way_out = notch.way_out()
  sides_join_corners(corners)
  prove every side in sides(corners) {
    not (touches(way_in, side)
      or touches(side, way_in)
      or touches(way_out, side)
      or touches(side, way_out))
  } by {
    new_sides_miss(notch, side)
  }

  touch_is_a_collision(way_in, way_out)
  prove not touches(way_in, way_out) and not touches(way_out, way_in)
  dig_adds_a_corner(corners, notch)
  dig_splits_a_side(corners, notch)
}

proof fn new_sides_miss(notch: Notch, side: Edge) {
  require turn(notch.base.from, notch.base.to, notch.tip) > 0, not notch.collides_with(side)
  require side.from != side.to, side.from != notch.tip, side.to != notch.tip

  claim not touches(notch.way_in(), side) and not touches(side, notch.way_in())
  claim not touches(notch.way_out(), side) and not touches(side, notch.way_out())

  touch_is_a_collision(notch.way_in(), side)
  touch_is_a_collision(notch.way_out(), side)
}
