import ./geometry { max_coordinate }
import ./samples { Cell, all_cells, at, edge }

// Made in two parts, as a tree's are.
fn fence_of(points: [Point]) -> Fence? {
  union(Fence.around(points[..points.size / 2]), Fence.around(points[points.size / 2..]))
}

test "a fence isn't skipped if a notch could use or meet something in it" (
  a: Cell,
  b: Cell,
  c: Cell,
  d: Cell,
  e: Cell,
) {
  points = [c.point(), d.point(), e.point()]
  fence = fence_of(points) else panic("there are points")
  base = edge(a.point(), b.point())
  for tip in points {
    notch = Notch { base, tip }
    if notch.is_within_reach() {
      expect fence.least_depth(base) is some(least) and least <= notch.depth()
    }
  }

  for tip in all_cells() {
    notch = Notch { base, tip }
    is_met = points.any(from => notch.covers(from) or notch.collides_with(edge(from, points[0])))
    if base.leftward(notch.tip) > 0 and is_met { expect fence.may_meet(notch) }
  }
}

test "a slanted row is skipped by a notch that's beside it, though its rectangle isn't" {
  row = fence_of([at(0, 0), at(30, 20), at(60, 40), at(90, 60)]) else panic("there are points")
  notch = each(
    Notch { base: edge(at(0, 1), at(90, 61)), tip: at(45, 32) },
    Notch { base: edge(at(90, 59), at(0, -1)), tip: at(45, 28) },
    Notch { base: edge(at(20, 40), at(20, 38)), tip: at(21, 39) },
  )

  expect row.bounds.may_meet(notch) and row.bounds.least_depth(notch.base) is not none
  expect not row.may_meet(notch) and row.least_depth(notch.base) is none
}

test "a rail that would go out of range stays level" {
  far = max_coordinate
  fence = Fence.around([at(-far, -far), at(0, -far), at(far, far)]) else panic("there are points")
  expect fence.floor == edge(at(-far, -far), at(far, -far))
  expect fence.ceiling == edge(at(far, far), at(-far, -far))
}

test "a fence is behind a tip only if all of it is" {
  notch = Notch { base: edge(at(0, 0), at(10, 0)), tip: at(5, 2) }
  (point, is_behind) =
    each((at(9, 5), true), (at(5, 2), false), (at(9, 3), false), (at(1, 3), false))
  fence = Fence.around([at(4, 6), point]) else panic("there are points")
  expect fence.is_behind(notch) == is_behind
}

test "a fence is walled off only if all of it is, whichever way the wall runs" {
  wall = each(edge(at(0, 5), at(10, 5)), edge(at(10, 5), at(0, 5)))
  (point, is_walled_off) =
    each((at(6, 9), true), (at(6, 5), false), (at(15, 10), false), (at(-3, 7), false))
  fence = Fence.around([at(4, 8), point]) else panic("there are points")
  expect fence.is_walled_off(at(5, 0), wall) == is_walled_off
  expect not fence.is_walled_off(each(at(5, 20), at(20, 5)), wall)
}
