import ./geometry { max_coordinate }
import ./samples { Cell, at, edge }

test "a tree answers as a search of everything does" (
  cells: List<Cell>,
  links: List<(Cell, Cell)>,
  a: Cell,
  b: Cell,
) {
  points = Set.of(cells.map(cell => cell.point()) + links.map(link => link.0.point())).keys()
  var tree = Tree.of(points), next = Map<Point, Point>()
  for (from, to) in links {
    tree.link(edge(from.point(), to.point()))
    next[from.point()] = to.point()
  }

  for point in points { expect tree.next(point) == next.get(point) }

  base = edge(a.point(), b.point())
  inner = points.filter(point => not next.has(point))
  notches = inner.filter(tip => base.leftward(tip) > 0).map(tip => Notch { base, tip })
  for notch in notches {
    covered = inner.filter(point => point != notch.tip and notch.covers(point))
    expect tree.has_point_in(notch, _ => true) == not covered.is_empty()
    expect tree.has_point_in(notch, point => point.x != 0) == covered.any(point => point.x != 0)
    expect tree.has_edge_across(notch)
      == next.any((from, to) => notch.collides_with(edge(from, to)))

    across = next.map((from, to) => edge(from, to)).filter(side => notch.collides_with(side))
    expect tree.widest_edge_across(notch).map(side => side.bounds().longer_side())
      == across.map(side => side.bounds().longer_side()).max()
  }

  allowed = notches.filter(notch => notch.is_within_reach() and notch.tip.x != 0)
  expect tree.shallowest(base, _ => true, notch => notch.tip.x != 0)
    == allowed.min_by(notch => (notch.depth(), notch.tip.x, notch.tip.y))
}

test "points at every scale are all found" {
  var points = List<Point>()
  for shift in 0..60 {
    points.extend([at(max_coordinate >> shift, 0), at(0, -(max_coordinate >> shift))])
  }

  var tree = Tree.of(points)
  for point in points {
    expect tree.next(point) is none
    tree.link(edge(point, at(0, 0)))
    expect tree.next(point) == at(0, 0)
  }
}
