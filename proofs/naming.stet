// Why an outline keeps its claims when its points are replaced with the items that are at them.
part of concave

proof fn named_outline_is_right<T: Owned + Copy>(
  named: Outline<T>,
  found: Drawing,
  items: [T],
  sorted: [Point],
  max_edge: Int,
  position: fn(T) -> (Int, Int),
) {
  spec points = items.map(item => placed(position(item)))
  spec drawn = as_figure(found)

  require is_right_for_points(found, sorted, max_edge), has_same_points(sorted, points)
  require all_items(named, item => is_first_there(items, item, position))
  require named.shape == found.shape, named.twice_area == found.twice_area
  require figure(named, item => placed(position(item))).corners == drawn.corners
  require figure(named, item => placed(position(item))).digs == drawn.digs
  require figure(named, item => placed(position(item))).stuck == drawn.stuck

  claim is_right_for_items(named, items, max_edge, position)

  order_and_repeats_are_ignored(drawn, sorted, points, max_edge)
}

proof fn order_and_repeats_are_ignored(
  found: Figure,
  points: [Point],
  others: [Point],
  max_edge: Int,
) {
  require found.keeps_rules(points, max_edge), has_same_points(points, others)

  claim found.keeps_rules(others, max_edge)

  prove every band: List<Point> {
    if is_hull(band, points) { is_hull(band, others) }
  }
}
