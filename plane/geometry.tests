import ./samples { at, edge }

test "edges collide if they cross, touch or overlap" {
  floor = edge(at(0, 0), at(4, 0))
  other = each(
    edge(at(1, -1), at(2, 2)),
    edge(at(2, 0), at(2, 3)),
    edge(at(4, -1), at(4, 1)),
    edge(at(3, 0), at(6, 0)),
    edge(at(4, 0), at(1, 0)),
  )

  expect floor.collides_with(other) and other.collides_with(floor)
}

test "edges that are apart, or only share an end, don't collide" {
  floor = edge(at(0, 0), at(4, 0))
  other = each(
    edge(at(0, 1), at(4, 1)),
    edge(at(5, 0), at(7, 0)),
    edge(at(5, -1), at(5, 1)),
    edge(at(4, 0), at(6, 0)),
    edge(at(4, 0), at(0, 1)),
  )

  expect not floor.collides_with(other) and not other.collides_with(floor)
}

test "a notch covers its inside and its border" {
  notch = Notch { base: edge(at(0, 0), at(4, 0)), tip: at(2, 2) }
  expect [at(2, 1), at(1, 1), at(3, 0), at(2, 2)].all(point => notch.covers(point))
  expect not [at(1, 2), at(3, 2), at(2, -1), at(5, 0)].any(point => notch.covers(point))
}

test "one step off the longest diagonal is told from a point on it" {
  far = max_coordinate
  diagonal = edge(at(-far, -far), at(far, far))
  expect diagonal.passes_through(at(far - 1, far - 1))
  expect diagonal.leftward(at(far - 1, far)) == 2 * far
  expect diagonal.squared_length() == i128(far) * far * 8
}

test "a length is rounded up, exactly" {
  expect edge(at(1, 1), at(1, 1)).whole_length() == 0
  expect edge(at(0, 0), at(-3, 4)).whole_length() == 5
  expect edge(at(10, 0), at(0, 10)).whole_length() == 15

  far = max_coordinate
  expect edge(at(-far, 0), at(far, 0)).whole_length() == 2 * far
  expect edge(at(-far, 0), at(far, 1)).whole_length() == 2 * far + 1
  expect edge(at(-far, -far), at(far, far)).whole_length() == 2_828_427_124_746_190_098
}
