// Why a dig leaves a point inside the outline, unless its triangle covers that point.
import ../geometry { Notch, Point }
import ../terms { crossing, dug, encloses, sides, turn, winding }
import ./lines { rank }
import ./rings { dig_adds_a_corner, dig_changes_sum, fits }

pub proof fn sound_dig_keeps_points(corners: [Point], notch: Notch, points: [Point]) {
  require encloses(corners, points),
    fits(corners, notch),
    turn(notch.base.from, notch.base.to, notch.tip) > 0
  require every point in points { corners.has(point) or not notch.strands(point) }

  claim encloses(dug(corners, notch), points)

  dig_adds_a_corner(corners, notch)
  prove every point in points {
    if not dug(corners, notch).has(point) {
      winding(dug(corners, notch), point) == winding(corners, point)
    }
  } by {
    dig_changes_sum(corners, notch, side => crossing(side, point))
    ray_leaves_as_it_enters(notch, point)
  }
}

// A ray from a point outside a triangle goes out of it as often as it goes in.
proof fn ray_leaves_as_it_enters(notch: Notch, point: Point) {
  require turn(notch.base.from, notch.base.to, notch.tip) > 0, not notch.covers(point)

  claim crossing(notch.base, point)
    == crossing(notch.way_in(), point) + crossing(notch.way_out(), point)

  // The point is a mean of the corners, each weighted by the area that's opposite it.
  spec from = notch.base.from
  spec to = notch.base.to
  spec tip = notch.tip
  prove turn(to, tip, point) + turn(tip, from, point) + turn(from, to, point) == turn(from, to, tip)
  terms_cancel(
    turn(to, tip, point),
    rank(from, true) - rank(point, true),
    turn(tip, from, point),
    rank(to, true) - rank(point, true),
    turn(from, to, point),
    rank(tip, true) - rank(point, true),
  )
}

// If three products add up to zero, they're all zero or two have opposite signs.
proof fn terms_cancel(a: Int, of_a: Int, b: Int, of_b: Int, c: Int, of_c: Int) {
  require a * of_a + b * of_b + c * of_c == 0

  claim (agree(a, of_a) or agree(b, of_b) or agree(c, of_c))
    == (agree(-a, of_a) or agree(-b, of_b) or agree(-c, of_c))
}

spec fn agree(a: Int, b: Int) -> Bool { min(a, b) > 0 or max(a, b) < 0 }
