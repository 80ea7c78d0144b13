// Why one outline has all that `outline` claims.
part of concave

proof fn dug_polygon_is_right(
  found: Outline<Point>,
  digger: Digger,
  sorted: [Point],
  max_edge: Int,
) {
  require sorted.size <= Size.max_items(),
    is_ascending(sorted),
    flat_outline(sorted, max_edge) is none
  require has_finished_with(digger, sorted, max_edge, figure(found, point => point))
  require all_items(found, point => sorted.has(point)),
    lists_long_edges(digger.stuck, sides(digger.corners), max_edge)

  claim is_right_for_points(found, sorted, max_edge)
}

proof fn named_outline_is_right<T: Owned + Copy>(
  named: Outline<T>,
  found: Outline<Point>,
  items: [T],
  sorted: [Point],
  max_edge: Int,
  position: fn(T) -> (Int, Int),
) {
  spec points = items.map(item => placed(position(item)))
  spec drawn = figure(found, point => point)

  require is_right_for_points(found, sorted, max_edge), has_same_points(sorted, points)
  require all_items(named, item => is_first_there(items, item, position))
  require named.shape == found.shape, named.twice_area == found.twice_area
  require figure(named, item => placed(position(item))).corners == drawn.corners
  require figure(named, item => placed(position(item))).digs == drawn.digs
  require figure(named, item => placed(position(item))).stuck == drawn.stuck

  claim is_right_for_items(named, items, max_edge, position)

  order_and_repeats_are_ignored(drawn, sorted, points, max_edge)
}

proof fn order_and_repeats_are_ignored(
  found: Figure,
  points: [Point],
  others: [Point],
  max_edge: Int,
) {
  require found.keeps_rules(points, max_edge), has_same_points(points, others)

  claim found.keeps_rules(others, max_edge)

  prove every band: List<Point> {
    if is_hull(band, points) { is_hull(band, others) }
  }
}
