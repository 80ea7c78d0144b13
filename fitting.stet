// Fits the outline of some sorted, distinct points to a limit on its corners, by raising the
// setting.
//
// A looser setting makes the same digs in the same order, but stops at the first whose edge isn't
// too long for it. Each dig adds one corner. So it's enough to dig toward the longest edge until
// there's one dig too many. Those digs tell which settings stop in time, and none has to be tried.
part of concave

// A drawing, and the setting that gives it.
data Fit { drawing: Drawing, setting: Int }

fn Fit.meets(self, corner_limit: Int) -> Bool { @drawing.boundary.size <= corner_limit }

// Fits points that have nothing else near them.
fn fit_alone(points: [Point], max_edge: Int, corner_limit: Int) -> Fit {
  proved require is_ascending(points)
  claim result.is_tightest(points, max_edge, corner_limit)
  claim result.is_within_or_fewest(points, max_edge, corner_limit)

  if fit_flat(points, max_edge) is some(flat) { return flat }
  digger = Digger.new(points)
  fit_polygon(digger, points, max_edge, corner_limit)
}

// Fits a patch's points, but raises the limit if it takes more corners to keep the scatter's other
// points out.
//
// Keeping those out is enough to keep patches apart, however each is loosened. Undoing digs fills
// in a bay, which is walled by the outline at the gap and closed by one straight edge. So another
// outline's edge can't enter it and leave again, and would have to end there.
fn fit_among(scatter: Scatter, points: [Point], max_edge: Int, corner_limit: Int) -> Fit {
  proved require is_ascending(points) and scatter.gap >= max_edge
  claim result.is_tightest(points, max_edge, corner_limit)

  if fit_flat(points, max_edge) is some(flat) { return flat }

  // The outline at the gap holds no other point, so its digs include all those that cut one away.
  var digger = Digger.new(points)
  proof new_digger_is_bound(points, digger, scatter.gap)
  digger.dig_down_to(scatter.gap)
  proof looser_is_on_the_way(digger, max_edge, scatter.gap)

  // A limit that fell between two settings would get the looser one, which has too few digs.
  needed_digs = round_up_to_a_setting(scatter.digs_to_clear(digger.digs), digger.digs)
  needed_corners = digger.hull_size() + needed_digs
  fit_polygon(digger, points, max_edge, max(corner_limit, needed_corners))
}

// No setting changes the corners of points that don't make a polygon. For any others, this is none.
fn fit_flat(points: [Point], max_edge: Int) -> Fit? {
  proved require is_ascending(points)
  claim (result is none) == (draw_flat(points, max_edge) is none)
  claim if result is some(fit) {
    fit.setting == max_edge
      and is_right_for_points(fit.drawing, points, max_edge)
      and is_fewest(points, max_edge, fit.drawing.boundary.size)
  }

  flat = try draw_flat(points, max_edge)
  proof flat_corners_are_fixed(points, max_edge, flat)
  Fit { drawing: flat, setting: max_edge }
}

// The digger may have made some of its digs toward `max_edge` already.
fn fit_polygon(take digger: Digger, points: [Point], max_edge: Int, corner_limit: Int) -> Fit {
  proved require is_ascending(points) and draw_flat(points, max_edge) is none
  proved require digger.points == points and digger.is_bound_for(max_edge)
  proved require every dig in digger.digs { is_too_long(dig.base, max_edge) }
  proved require every edge in digger.stuck { is_too_long(edge, max_edge) }
  claim result.is_tightest(points, max_edge, corner_limit)
  claim result.is_within_or_fewest(points, max_edge, corner_limit)

  // A limit that even the hull is over allows no digs.
  allowed_digs = max(corner_limit, digger.hull_size()) - digger.hull_size()
  one_too_many = allowed_digs + 1
  digger.dig_down_to(max_edge, most_digs: one_too_many)

  fit = if digger.digs.size < one_too_many {
    drawing = draw_polygon(digger)
    proof dug_polygon_is_right(drawing, digger, points, max_edge)
    Fit { drawing, setting: max_edge }
  } else {
    setting = shortest_length(digger.digs[..one_too_many])
    Fit { drawing: draw(points, setting), setting }
  }

  proof setting_is_best(points, max_edge, digger, allowed_digs, fit.setting, as_figure(fit.drawing))
  fit
}

// The smallest setting that doesn't make all of these digs. A dig can make an edge longer, so the
// last needn't be the shortest.
fn shortest_length(digs: [Notch]) -> Int {
  proved require not digs.is_empty()
  claim is_shortest_length(result, digs)

  shortest = digs.min_by(dig => dig.base.squared_length()) else panic("there's at least one dig")
  shortest.base.whole_length()
}

// Not every count of digs is one that a setting stops at. This returns the first from `count` up
// that is. A setting that makes the first `count` goes on until an edge is shorter than all of
// theirs.
fn round_up_to_a_setting(count: Size, digs: [Notch]) -> Size {
  proved require count <= digs.size
  claim result <= digs.size

  if count == 0 { return 0 }
  loosest = shortest_length(digs[..count]) - 1
  digs.find_where(dig => not dig.base.is_longer_than(loosest)) else digs.size
}
