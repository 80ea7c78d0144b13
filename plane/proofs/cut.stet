// Why building a tree comes to an end.
part of cut

// Whether there's a point on each side.
pub spec fn Cut.divides(self, points: [Point]) -> Bool {
  (any point in points { @is_lower(point) }) and any point in points { not @is_lower(point) }
}

pub proof fn halving_divides(points: [Point], bounds: Bounds) {
  require bounds.is_snug(points),
    points.size > 1,
    points[0] != points[1],
    bounds.holds(points[0]),
    bounds.holds(points[1])

  claim Cut.halving(bounds).divides(points)
}

pub proof fn halves_are_smaller_and_distinct(points: [Point], cut: Cut) {
  require cut.divides(points), points.all_distinct(point => point)

  spec lower = points.filter(point => cut.is_lower(point))
  spec upper = points.filter(point => not cut.is_lower(point))

  claim lower.size < points.size and lower.all_distinct(point => point)
  claim upper.size < points.size and upper.all_distinct(point => point)
}
