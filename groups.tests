import /tests/inputs { corner, trails }
import /tests/model { Spot }
import ./plane/samples { at }

fn grouped(spots: [Spot], gap: Int, plain_rounds: Size = max_plain_rounds) -> List<List<Spot>> {
  separate_groups(spots.map(((x, y)) => at(x, y)), gap, plain_rounds)
    .map(group => group.map(point => (Int(point.x), Int(point.y))).sorted())
    .sorted()
}

test "a chain of short steps makes one group" {
  expect grouped([(6, 8), (0, 0), (3, 4), (9, 13)], 5) == [[(0, 0), (3, 4), (6, 8)], [(9, 13)]]
  expect grouped([(0, 0), (3, 4)], each(0, 4)) == [[(0, 0)], [(3, 4)]]
  expect grouped([], 5).is_empty()
}

test "groups are joined if their outlines meet" {
  expect grouped(corner + [(15, 15)], 10).size == 1
  expect grouped(corner + [(15, 16)], 10) == [corner.sorted(), [(15, 16)]]
}

test "a joined group's outline can take in another" {
  expect grouped(corner + [(24, 10)], 10).size == 2
  expect grouped(corner + [(24, 10), (15, 15), (20, 20), (25, 25)], 10).size == 1
}

test "the longest steps are measured exactly" {
  far = 10.pow(18)
  ends: List<Spot> = [(-far, -far), (far, far)]
  expect grouped(ends, each(2_828_427_124_746_190_098, Int.max_value())).size == 1
  expect grouped(ends, 2_828_427_124_746_190_097).size == 2
}

// Had (70, 15) been joined first, the dig to it would have left (15, 82) outside.
test "all the groups that meet are joined at once" {
  arms: List<Spot> = List.filled_by(21, i => if i <= 10 { (i * 10, 0) } else { (0, i * 10 - 100) })
  (first, second) = each(((70, 15), (15, 82)), ((15, 70), (82, 15)))
  expect not model.holds_all(model.corners(arms + [first], 10), [second])
  expect grouped(arms + [first, second], 10).size == 1
}

// The L meets (15, 15), and nothing meets the rest.
test "a late round takes in what longer steps lead to from a meeting, and nothing else" {
  near: List<Spot> = [(-20, 0), (-40, 0), (-61, 0)]
  far: List<Spot> = [(500, 0), (511, 0)]
  spots = corner + [(15, 15)] + near + far
  expect grouped(spots, 10, 1).size == 6
  expect grouped(spots, 10, 0)
    == [[(-61, 0)], (corner + [(15, 15)] + near[..2]).sorted(), [(500, 0)], [(511, 0)]]
}

// Twenty rounds would take too many spots for the model, so the late ones start sooner.
test "late rounds join the groups that the model's do" {
  set_time_limit(120s)
  var changed = 0
  for seed in 0..200 {
    spots = Set.of(trails(u64(seed))).keys()
    for plain_rounds in 0..2 {
      expected = model.split(spots, 5, 1, plain_rounds).members
      found = grouped(spots, 5, plain_rounds)
      expect found == expected.map(group => group.sorted()).sorted()
      changed += Int(found != grouped(spots, 5))
    }
  }

  expect changed >= 20
}
