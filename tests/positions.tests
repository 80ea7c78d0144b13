// Tries each call with a `position` that gives a different answer every time that it's asked.
import concave
import ./model { Spot }

// The items are indexes. The nth time that one is asked for, it's at n times its listed spot.
type Survey { spots: List<Spot>, asked: List<Int> }

fn Survey.of(spots: [Spot]) -> Survey { Survey { spots, asked: List.filled(spots.size, 0) } }

fn Survey.ask(edit self, item: Int) -> Spot {
  @asked[item] += 1
  (x, y) = @spots[item]
  (x * @asked[item], y * @asked[item])
}

test "a corner limit is met at the positions that were first given" {
  var survey = Survey.of([(0, 0), (12, 0), (12, 10), (0, 10), (6, 2)])
  found = concave.limited_outline([0, 1, 2, 3, 4], 10, 4, item => survey.ask(item))
  expect found.meets_limit and found.setting == 12
  expect found.outline.boundary == [0, 1, 2, 3] and found.outline.twice_area == 240
  expect survey.asked == [1, 1, 1, 1, 1]
}

const colonies: List<Spot> = [(0, 0), (4, 0), (0, 3), (50, 50), (100, 0), (108, 6)]

test "patches are those of the positions that were first given" {
  var survey = Survey.of(colonies)
  found = concave.patches([0, 1, 2, 3, 4, 5], 10, 12, 2, item => survey.ask(item))
  expect found.patches.map(patch => patch.members) == [[0, 1, 2], [4, 5]] and found.strays == [3]
  expect found.patches.map(patch => patch.outline.shape) == [:polygon, :segment]
  expect found.twice_area == 12 and survey.asked == [1, 1, 1, 1, 1, 1]
}

test "patches with a limit are those of the positions that were first given" {
  var survey = Survey.of(colonies)
  found = concave.limited_patches([0, 1, 2, 3, 4, 5], 10, 12, 2, 2, item => survey.ask(item))
  expect found.patches.map(patch => patch.members) == [[0, 1, 2], [4, 5]] and found.strays == [3]
  expect found.patches.map(patch => patch.outline.shape) == [:polygon, :segment]
  expect found.patches.map(patch => (patch.setting, patch.meets_limit)) == [(10, false), (10, true)]
  expect found.twice_area == 12 and survey.asked == [1, 1, 1, 1, 1, 1]
}
