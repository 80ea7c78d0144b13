// Divides a herringbone of short rows into patches, and fails if that's far slower than one outline
// of its items. Each round of joining gives an outline that meets just one more row.
import concave
import random
import ./harness { Bench, Spot, only_patch }

const drawn_cases = 16

// These take about 10 times as long as one outline. With a round for each row, they'd take hundreds
// of times as long.
const allowed_ratio = 40

// A row's first item, and the step to each of the others.
data Row { x: Int, y: Int, run: Int, rise: Int }

data Pattern {
  left: Row = Row { x: -19, y: 104, run: -11, rise: 89 },
  right: Row = Row { x: 210, y: -270, run: 22, rise: 87 },
  period: Int = 662,
}

fn Row.spots(self, count: Size, lift: Int) -> List<Spot> {
  List.filled_by(count, i => (@x + @run * i, @y + @rise * i + lift))
}

// Some pairs of rows, and six items across their start.
fn Pattern.spots(self, pairs: Size) -> List<Spot> {
  var spots = List<Spot>()
  for k in 0..pairs {
    spots.append(@left.spots(12, @period * k) + @right.spots(13, @period * k))
  }

  spots + Row { x: 502, y: 261, run: -89, rise: -12 }.spots(6, 0)
}

fn check_answer(edit bench: Bench, pairs: Size, corners: Int, stuck: Int, twice_area: i128) {
  spots = Pattern {}.spots(pairs)
  bench.compare_with_outline(spots, 100)
  found = bench.run("{pairs} pairs of rows", () => only_patch(spots, 100, 100))
  if (found.boundary.size, found.stuck.size, found.twice_area) != (corners, stuck, twice_area) {
    panic("the outline is wrong")
  }
}

fn draw_row(edit rng: random.Rng, usual: Row) -> Row {
  Row {
    x: usual.x + rng.below(21) - 10,
    y: usual.y + rng.below(21) - 10,
    run: usual.run + rng.below(3) - 1,
    rise: usual.rise + rng.below(5) - 2,
  }
}

// One or two herringbones of other proportions, at any heading, with strays 20 gaps to one side.
// However their rows are joined, that mustn't cost the strays or the other herringbone their place.
fn check_draw(edit bench: Bench, edit rng: random.Rng, name: Str) {
  usual = Pattern {}
  (across, up, scale) = [(1, 0, 1), (0, 1, 1), (3, 4, 5), (-12, 5, 13)][rng.below(4)]
  mirror = 1 - 2 * rng.below(2)
  var spots = List.filled_by(100, i => (-2000, 2000 * i))
  for bone in 0..1 + rng.below(2) {
    (left, right) = (draw_row(edit rng, usual.left), draw_row(edit rng, usual.right))
    pattern = Pattern { left, right, period: usual.period + rng.below(21) - 10 }
    spots.append(pattern.spots(400).map(((x, y)) => (x + 5000 * bone, y)))
  }

  gap = 100 * scale
  turned = spots.map(((x, y)) => (mirror * (x * across - y * up), x * up + y * across))
  second = Set.of(turned[(spots.find_where(((x, _)) => x > 2500) else spots.size)..])
  bench.compare_with_outline(turned, gap)
  found = bench.run(name, () => concave.patches(turned, gap, gap, 3, spot => spot))
  is_mixed = found.patches.any(patch => {
    0 < patch.members.count(spot => second.has(spot)) < patch.members.size
  })

  if is_mixed or found.strays != turned[..100] { panic("too much was joined") }
}

fn main() -> u8 {
  var rng = random.new(1), bench = Bench(allowed_ratio)
  check_answer(edit bench, 800, 16_813, 804, 469_470_894)
  check_answer(edit bench, 4000, 84_013, 4004, 2_348_491_694)

  spots = Pattern {}.spots(800)
  turned = spots.map(((x, y)) => (3 * x - 4 * y, 4 * x + 3 * y))
  bench.compare_with_outline(turned, 500)
  _ = bench.run("turned", () => only_patch(turned, 500, 500))

  bench.compare_with_outline(spots, 100)
  found = bench.run("with a limit", () => {
    concave.limited_patches(spots, 100, 100, 3, 5000, spot => spot)
  })

  if not (found.patches is [only] and only.meets_limit) { panic("one patch should meet it") }

  for draw in 0..drawn_cases { check_draw(edit bench, edit rng, "draw {draw}") }
  bench.report()
}
