// Outlines a dense plot, a far road and a stray, and fails if that's far slower than for an even
// scatter. A long edge is dug once for each item on the road, with the plot hidden close behind it.
import concave { Outline }
import random
import ./harness { Bench, Spot, even_scatter, only_patch, outline, scatter }

const max_edge = 20_000
const drawn_cases = 80
const stray: Spot = (-600_000, -2_000_000)

// These take up to twice as long as the tightest outline of an even scatter. They'd take hundreds
// of times as long if each dig had to try every item in the plot.
const allowed_ratio = 8

fn road(count: Size, pace: Int) -> List<Spot> {
  List.filled_by(count, i => (-600_000 - 8 * pace * i, -1_000_000 + 3 * pace * i))
}

fn grid_plot(side: Size) -> List<Spot> {
  count = side * side
  plot = List.filled_by(count, i => (3000 * (i / side) / side, 3000 * (i % side) / side))
  plot + road(count, 120_000 / count) + [stray]
}

fn random_plot(seed: u64) -> List<Spot> {
  var rng = random.new(seed)
  plot = scatter(edit rng, 50_000, 3000)
  plot + road(50_000, 2).map(((x, y)) => (x + rng.below(3) - 1, y + rng.below(3) - 1)) + [stray]
}

// A plot of any size and shape, a road of any heading, and a stray, all turned or mirrored. The
// smallest plots fit between two items on the road, so all of the plot is nearer than the next one.
fn draw_layout(edit rng: random.Rng) -> List<Spot> {
  scale = 10.pow(rng.below(4))
  pitch = 1 + rng.below(1 << (1 + rng.below(12)))
  (width, height) = (100 * pitch, 100 * (1 + rng.below(pitch)))
  is_grid = rng.below(2) == 0
  var spots = List.filled_by(10_000, i => {
    if is_grid {
      (i / 100 * width / 100, i % 100 * height / 100)
    } else {
      (rng.below(width), rng.below(height))
    }
  })

  [x, y, run, rise, stray_x, stray_y] = [-600_000, -1_000_000, -96, 36, stray.0, stray.1].map(
    usual => usual * scale * (70 + rng.below(61)) / 100
  ) else panic("there are six")
  jitter = 1 + rng.below(2) * rng.below(10)
  for i in 0..10_000 {
    spots.push((x + run * i + rng.below(jitter), y + rise * i + rng.below(jitter)))
  }

  spots.push((stray_x, stray_y))
  (across, up, mirror) = (rng.below(9) - 4, 1 + rng.below(4), 1 - 2 * rng.below(2))
  spots.map(((a, b)) => (mirror * (a * across - b * up), a * up + b * across))
}

// The corners, the digs, the stuck edges and twice the area.
type Summary = (Int, Int, Int, i128)

// For each seed, from 0 up.
const random_answers: List<Summary> = [
  (50_563, 50_523, 4, 800_020_819_174),
  (50_550, 50_502, 4, 800_023_343_744),
  (50_571, 50_532, 4, 800_028_210_150),
  (50_531, 50_500, 4, 800_025_847_932),
]

fn check(found: Outline<Spot>, expected: Summary) {
  summary = (found.boundary.size, found.digs.size, found.stuck.size, found.twice_area)
  if summary != expected { panic("{summary} should have been {expected}") }
}

fn run(edit bench: Bench, name: Str, spots: [Spot], setting: Int = max_edge) -> Outline<Spot> {
  bench.run(name, () => outline(spots, setting))
}

fn main() -> u8 {
  var rng = random.new(1), bench = Bench(allowed_ratio)
  bench.compare_with_outline(even_scatter(edit rng), 0)

  small = grid_plot(100)
  answer: Summary = (10_397, 10_196, 4, 960_057_526_920)
  check(run(edit bench, "a side of 100", small), answer)
  check(bench.run("as a patch", () => only_patch(small, max_edge, 1_200_000)), answer)
  fit = bench.run("with a limit", () => {
    concave.limited_outline(small, max_edge, 10_397, spot => spot)
  })

  check(fit.outline, answer)

  large = grid_plot(200)
  check(run(edit bench, "a side of 200", large), (40_797, 40_396, 4, 960_032_292_090))
  _ = run(edit bench, "turned", large.map(((x, y)) => (-y, x)))
  _ = run(edit bench, "mirrored", large.map(((x, y)) => (-x, y)))

  for seed, expected in random_answers {
    check(run(edit bench, "random plot {seed}", random_plot(u64(seed))), expected)
  }

  for draw in 0..drawn_cases {
    _ = run(edit bench, "draw {draw}", draw_layout(edit rng), draw % 2 * max_edge)
  }

  bench.report()
}
