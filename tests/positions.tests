// Tries each call with a `position` that gives a different answer every time that it's asked.
import concave
import random
import ./inputs { Few, room }
import ./model { Spot }

// The items are indexes. The nth time that one is asked for, it's at n times its listed spot.
type Survey { spots: List<Spot>, asked: List<Int> }

fn Survey.of(spots: [Spot]) -> Survey { Survey { spots, asked: List.filled(spots.size, 0) } }

fn Survey.ask(edit self, item: Int) -> Spot {
  @asked[item] += 1
  (x, y) = @spots[item]
  (x * @asked[item], y * @asked[item])
}

test "a corner limit is met at the positions that were first given" {
  var survey = Survey.of(room)
  found = concave.limited_outline([0, 1, 2, 3, 4], 10, 4, item => survey.ask(item))
  expect found.meets_limit and found.setting == 12
  expect found.outline.boundary == [0, 1, 2, 3] and found.outline.twice_area == 240
  expect survey.asked == [1, 1, 1, 1, 1]
}

const colonies: List<Spot> = [(0, 0), (4, 0), (0, 3), (50, 50), (100, 0), (108, 6)]

test "patches are those of the positions that were first given" {
  var survey = Survey.of(colonies)
  found = concave.patches([0, 1, 2, 3, 4, 5], 10, 12, 2, item => survey.ask(item))
  expect found.patches.map(patch => patch.members) == [[0, 1, 2], [4, 5]] and found.strays == [3]
  expect found.patches.map(patch => patch.outline.shape) == [:polygon, :segment]
  expect found.twice_area == 12 and survey.asked == [1, 1, 1, 1, 1, 1]
}

test "patches with a limit are those of the positions that were first given" {
  var survey = Survey.of(colonies)
  found = concave.limited_patches([0, 1, 2, 3, 4, 5], 10, 12, 2, 2, item => survey.ask(item))
  expect found.patches.map(patch => patch.members) == [[0, 1, 2], [4, 5]] and found.strays == [3]
  expect found.patches.map(patch => patch.outline.shape) == [:polygon, :segment]
  expect found.patches.map(patch => (patch.setting, patch.meets_limit)) == [(10, false), (10, true)]
  expect found.twice_area == 12 and survey.asked == [1, 1, 1, 1, 1, 1]
}

// Blurs a site afresh each time, and keeps the one answer that it should have to give.
type Blur { rng: random.Rng, sites: List<Spot>, given: Map<Int, Spot> = Map() }

// Some sites repeat, some are in clumps, and now and then one is out of range.
fn Blur.of(seed: u64) -> Blur {
  var rng = random.new(seed)
  side = 1 + rng.below(60)
  sites = List.filled_by(rng.below(60), _ => {
    if rng.below(200) == 0 { (10.pow(18), 0) } else { (rng.below(side), rng.below(side)) }
  })

  Blur { rng, sites }
}

fn Blur.items(self) -> List<Int> { List.filled_by(@sites.size, item => item) }

fn Blur.ask(edit self, item: Int) -> Spot {
  expect not @given.has(item)
  (x, y) = @sites[item]
  @given[item] = (x + @rng.below(3), y + @rng.below(3))
  @given[item]
}

// A call's whole answer, or its refusal.
fn answer(call: Int, items: [Int], edge: Int, limit: Int, position: fn(Int) -> Spot) -> Text {
  {
    match call {
      0 => "{concave.outline(items, edge, position)}"
      1 => "{concave.limited_outline(items, edge, limit, position)}"
      2 => "{concave.patches(items, edge, 6, 2, position)}"
      else => "{concave.limited_patches(items, edge, 6, 2, limit, position)}"
    }
  } catch refusal {
    "{refusal}"
  }
}

test "every call asks once at most, and answers as it would for the positions it was given" (
  seed: u64,
  edge: Few,
  limit: Few,
) {
  call = each(0..4)
  var blur = Blur.of(seed)
  items = blur.items()
  blurred = answer(call, items, edge, 3 * limit, item => blur.ask(item))

  // A call that's refused needn't ask about every item.
  expect blurred
    == answer(call, items, edge, 3 * limit, item => blur.given.get(item) else blur.sites[item])
}
