// Takes a caller's items to points, and an outline of those points back to the items. All the code
// in between works on Points, which are always in range.
part of concave

// The one place where a position is checked. A call asks for each item's just once, and brings it
// straight here, since the caller's `position` may give a different answer each time.
fn locate(position: (Int, Int), index: Size) -> Point fails OutOfRange {
  claim succeeds == is_in_range(position)
  claim if fails far { far.index == index }
  claim if succeeds { result == placed(position) }

  x = Coordinate.of(position.0) else fail OutOfRange { index }
  y = Coordinate.of(position.1) else fail OutOfRange { index }
  Point { x, y }
}

// Returns the point that each item is at.
fn locate_all<T>(items: [T], position: fn(T) -> (Int, Int)) -> List<Point> fails OutOfRange {
  claim succeeds == every item in items { is_in_range(position(item)) }
  claim if fails far {
    items.find_where(item => not is_in_range(position(item))) == far.index
  }

  claim if succeeds { result == items.map(item => placed(position(item))) }

  var points = List<Point>()
  points.reserve(items.size)
  for index, item in items { points.push(locate(position(item), index)) }

  points
}

// The distinct points that some items are at, and the index of the first item at each.
type Sites { sorted: List<Point>, first_at: Map<Point, Size>, given: ProofOnly<List<Point>> }
  claim is_ascending(@sorted) and has_same_points(@sorted, @given)
  claim has_first_indexes(@first_at, @given)

// There's a point for each item, in the items' order.
fn Sites.of(points: [Point]) -> Sites {
  claim result.given == points

  var first_at = Map<Point, Size>()
  for index, point in points { _ = first_at.get_or_insert(point, index) }

  Sites { sorted: first_at.keys().sorted(), first_at, given: proof_only(points) }
}

// The same as `Sites.of(locate_all(items, position))`, but keeps nothing for an item that repeats a
// position. That halves the time if most of them do.
fn Sites.of_items<T>(items: [T], position: fn(T) -> (Int, Int)) -> Sites fails OutOfRange {
  spec points = items.map(item => placed(position(item)))

  claim succeeds == every item in items { is_in_range(position(item)) }
  claim if fails far {
    items.find_where(item => not is_in_range(position(item))) == far.index
  }

  claim if succeeds { result.given == points }

  var first_at = Map<Point, Size>()
  spec var given = List<Point>()
  for index, item in items {
    invariant given == points[..index] and has_first_indexes(first_at, given)

    point = locate(position(item), index)
    _ = first_at.get_or_insert(point, index)
    spec given += [point]
  }

  Sites { sorted: first_at.keys().sorted(), first_at, given: proof_only(given) }
}

fn Sites.outline<T: Owned + Copy>(self, items: [T], max_edge: Int) -> Outline<T> {
  proved require items.size == @given.size
  claim is_named_outline(result, items, @given, max_edge)

  drawing = draw(@sorted, max_edge)
  found = @name(drawing, items)
  proof naming_gives_outline(found, drawing, items, self, max_edge)
  found
}

// Replaces each of a drawing's points with the first item that's there.
fn Sites.name<T: Owned + Copy>(self, drawing: Drawing, items: [T]) -> Outline<T> {
  proved require items.size == @given.size and as_figure(drawing).uses_only(@sorted)
  claim is_naming_of(result, drawing, items, @given)

  Outline {
    shape: drawing.shape,
    boundary: drawing.boundary.map(corner => items[@first_at[corner]]),
    digs: drawing.digs.map(notch => Dig {
      from: items[@first_at[notch.base.from]],
      through: items[@first_at[notch.tip]],
      to: items[@first_at[notch.base.to]],
    }),
    stuck: drawing.stuck.map(edge => Edge {
      from: items[@first_at[edge.from]],
      to: items[@first_at[edge.to]],
    }),
    twice_area: drawing.twice_area,
  }
}
