// Why building a tree comes to an end.
part of tree

// Whether each side of the rectangle has one of the points on it.
spec fn is_snug(bounds: Bounds, points: [Point]) -> Bool {
  (any point in points { point.x == bounds.low.x })
    and (any point in points { point.x == bounds.high.x })
    and (any point in points { point.y == bounds.low.y })
    and any point in points { point.y == bounds.high.y }
}

proof fn cut_leaves_neither_half_empty(points: [Point], bounds: Bounds) {
  require is_snug(bounds, points),
    points.size > 1,
    points[0] != points[1],
    bounds.holds(points[0]),
    bounds.holds(points[1])

  spec cut = Cut.halving(bounds)

  claim points.filter(point => cut.is_lower(point)).size < points.size
  claim points.filter(point => not cut.is_lower(point)).size < points.size
}

proof fn halves_stay_distinct(points: [Point], cut: Cut) {
  require points.all_distinct(point => point)

  claim points.filter(point => cut.is_lower(point)).all_distinct(point => point)
  claim points.filter(point => not cut.is_lower(point)).all_distinct(point => point)
}
