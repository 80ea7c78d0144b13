// Why a digger that has finished leaves the points' outline.
part of drawings

internal proof fn dug_polygon_is_right(
  found: Drawing,
  digger: Digger,
  sorted: [Point],
  max_edge: Int,
) {
  require sorted.size <= Size.max_items(), is_ascending(sorted), draw_flat(sorted, max_edge) is none
  require has_finished_with(digger, sorted, max_edge, as_figure(found))
  require as_figure(found).uses_only(sorted),
    lists_long_edges(digger.stuck, sides(digger.corners), max_edge)

  claim is_right_for_points(found, sorted, max_edge)
}
