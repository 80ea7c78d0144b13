// Why a dig leaves a point inside the outline, unless its triangle covers that point.
import ../geometry { Notch, Point }
import ../terms { crossing, dug, encloses, turn, winding }
import ./lines { ranks_balance }
import ./rings { dig_changes_sum, fits }

pub proof fn sound_dig_keeps_points(corners: [Point], notch: Notch, points: [Point]) {
  require encloses(corners, points),
    fits(corners, notch),
    turn(notch.base.from, notch.base.to, notch.tip) > 0
  require every point in points { corners.has(point) or not notch.strands(point) }

  claim encloses(dug(corners, notch), points)

  prove every point in points {
    if not dug(corners, notch).has(point) {
      winding(dug(corners, notch), point) == winding(corners, point)
    }
  } by {
    dig_changes_sum(corners, notch, side => crossing(side, point))
    ray_leaves_as_it_enters(notch, point)
  }
}

// A ray from a point outside a triangle goes out of it as often as it goes in.
proof fn ray_leaves_as_it_enters(notch: Notch, point: Point) {
  require turn(notch.base.from, notch.base.to, notch.tip) > 0, not notch.covers(point)

  claim crossing(notch.base, point)
    == crossing(notch.way_in(), point) + crossing(notch.way_out(), point)

  ranks_balance(notch.base.from, notch.base.to, notch.tip, point)
}
