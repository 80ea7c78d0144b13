// Why building a tree comes to an end.
part of tree

proof fn cut_leaves_neither_half_empty(points: [Point], bounds: Bounds) {
  require bounds.is_snug(points),
    points.size > 1,
    points[0] != points[1],
    bounds.holds(points[0]),
    bounds.holds(points[1])

  spec cut = Cut.halving(bounds)

  claim points.filter(point => cut.is_lower(point)).size < points.size
  claim points.filter(point => not cut.is_lower(point)).size < points.size
}

proof fn halves_stay_distinct(points: [Point], cut: Cut) {
  require points.all_distinct(point => point)

  claim points.filter(point => cut.is_lower(point)).all_distinct(point => point)
  claim points.filter(point => not cut.is_lower(point)).all_distinct(point => point)
}
