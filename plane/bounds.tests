import ./samples { Cell, all_cells, at, edge }

fn around(a: Point, b: Point) -> Bounds { Bounds { low: lowest(a, b), high: highest(a, b) } }

test "a rectangle isn't skipped if a notch meets something in it" (
  a: Cell,
  b: Cell,
  c: Cell,
  d: Cell,
) {
  other = edge(c.point(), d.point())
  for tip in all_cells() {
    notch = Notch { base: edge(a.point(), b.point()), tip }
    if notch.base.leftward(notch.tip) > 0
        and (notch.covers(other.from) or notch.collides_with(other)) {
      expect around(other.from, other.to).may_meet(notch)
    }
  }
}

test "a rectangle isn't skipped if it has a good tip" (a: Cell, b: Cell, c: Cell, d: Cell) {
  base = edge(a.point(), b.point())
  bounds = around(c.point(), d.point())
  for x in bounds.low.x..=bounds.high.x {
    for y in bounds.low.y..=bounds.high.y {
      notch = Notch { base, tip: at(x, y) }
      if notch.shortens() { expect bounds.may_shorten(base) }
      if notch.is_within_reach() {
        expect bounds.least_depth(base) is some(least) and least <= notch.depth()
      }
    }
  }
}

test "a rectangle that's far away, or behind the base, is skipped" {
  notch = Notch { base: edge(at(0, 0), at(10, 10)), tip: at(4, 6) }
  behind = around(at(11, -2), at(12, 0))
  far = around(at(-30, 30), at(-20, 40))
  bounds = each(behind, far)
  expect not bounds.may_meet(notch) and bounds.least_depth(notch.base) is none
  expect not far.may_shorten(notch.base)
}

test "a rectangle is reached by a straight step to its nearest part" {
  bounds = Bounds { low: at(-2, -1), high: at(2, 1) }
  point = each(at(5, 5), at(-6, -4), at(7, 0), at(1, -6))
  expect bounds.shortlist([point], 5) == [point] and bounds.shortlist([point], 4).is_empty()
}

test "a shortlist reaches all of a rectangle that the whole list does" (
  a: Cell,
  b: Cell,
  cells: List<Cell>,
) {
  bounds = around(a.point(), b.point())
  points = cells.map(cell => cell.point())
  for reach in 0..8 {
    near = bounds.shortlist(points, reach)
    for x in bounds.low.x..=bounds.high.x {
      for y in bounds.low.y..=bounds.high.y {
        expect near.any(point => squared_distance(point, at(x, y)) <= reach * reach)
          == points.any(point => squared_distance(point, at(x, y)) <= reach * reach)
      }
    }
  }
}
