// Why an outline keeps its claims when its points are replaced with the items that are at them. In
// each of these, `points` has the point that each item is at.
part of concave

spec fn is_first_index(points: [Point], index: Int, point: Point) -> Bool {
  0 <= index < points.size
    and points[index] == point
    and every earlier in 0..index { points[earlier] != point }
}

// Whether the map has just these points, each with the first index that it's at.
spec fn has_first_indexes(first_at: Map<Point, Size>, points: [Point]) -> Bool {
  (every point in points { first_at.has(point) })
    and every point, index in first_at { is_first_index(points, index, point) }
}

// Whether this is the first of the items that are at the point.
spec fn stands_for<T>(item: T, point: Point, items: [T], points: [Point]) -> Bool {
  any index in 0..items.size {
    is_first_index(points, index, point) and identical(items[index], item)
  }
}

// Whether `named` is the drawing, with an item standing for each point.
spec fn is_naming_of<T: Owned>(
  named: Outline<T>,
  drawing: Drawing,
  items: [T],
  points: [Point],
) -> Bool {
  named.shape == drawing.shape
    and named.twice_area == drawing.twice_area
    and named.boundary.size == drawing.boundary.size
    and named.digs.size == drawing.digs.size
    and named.stuck.size == drawing.stuck.size
    and (every at in 0..named.boundary.size {
      stands_for(named.boundary[at], drawing.boundary[at], items, points)
    })
    and (every at in 0..named.digs.size {
      stands_for(named.digs[at].from, drawing.digs[at].base.from, items, points)
        and stands_for(named.digs[at].through, drawing.digs[at].tip, items, points)
        and stands_for(named.digs[at].to, drawing.digs[at].base.to, items, points)
    })
    and every at in 0..named.stuck.size {
      stands_for(named.stuck[at].from, drawing.stuck[at].from, items, points)
        and stands_for(named.stuck[at].to, drawing.stuck[at].to, items, points)
    }
}

// Whether `named` is a naming of the drawing that the points should get.
spec fn is_named_outline<T: Owned>(
  named: Outline<T>,
  items: [T],
  points: [Point],
  max_edge: Int,
) -> Bool {
  opaque

  any drawing: Drawing {
    as_figure(drawing).keeps_rules(points, max_edge)
      and is_outline_of(points, max_edge, as_figure(drawing))
      and is_naming_of(named, drawing, items, points)
  }
}

proof fn naming_gives_outline<T: Owned + Copy>(
  named: Outline<T>,
  drawing: Drawing,
  items: [T],
  sites: Sites,
  max_edge: Int,
) {
  require is_right_for_points(drawing, sites.sorted, max_edge)
  require is_naming_of(named, drawing, items, sites.given)

  claim is_named_outline(named, items, sites.given, max_edge)

  order_and_repeats_are_ignored(as_figure(drawing), sites.sorted, sites.given, max_edge)
}

proof fn named_outline_is_right<T: Owned + Copy>(
  named: Outline<T>,
  items: [T],
  points: [Point],
  max_edge: Int,
  position: fn(T) -> (Int, Int),
) {
  require points == items.map(item => placed(position(item)))
  require is_named_outline(named, items, points, max_edge)

  claim is_right_for_items(named, items, max_edge, position)

  prove every drawing: Drawing {
    if is_naming_of(named, drawing, items, points) {
      figure(named, item => placed(position(item))) == as_figure(drawing)
        and all_items(named, item => is_first_there(items, item, position))
    }
  } by {
    naming_keeps_figure(named, drawing, items, points, position)
  }
}

proof fn naming_keeps_figure<T: Owned + Copy>(
  named: Outline<T>,
  drawing: Drawing,
  items: [T],
  points: [Point],
  position: fn(T) -> (Int, Int),
) {
  require points == items.map(item => placed(position(item)))
  require is_naming_of(named, drawing, items, points)

  spec drawn = figure(named, item => placed(position(item)))

  claim drawn == as_figure(drawing)
  claim all_items(named, item => is_first_there(items, item, position))
}

proof fn order_and_repeats_are_ignored(
  found: Figure,
  points: [Point],
  others: [Point],
  max_edge: Int,
) {
  require found.keeps_rules(points, max_edge), has_same_points(points, others)

  claim found.keeps_rules(others, max_edge)

  prove every band: List<Point> {
    if is_hull(band, points) { is_hull(band, others) }
  }
}
