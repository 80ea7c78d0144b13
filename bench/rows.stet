// Outlines points that are in long rows, and fails if that's far slower than for an even scatter.
import random
import ./harness { Bench, Spot, outline, scatter }

const count = 40_000
const drawn_cases = 30

// Rows take up to three times as long as a scatter. They'd take up to 100 times as long if each dig
// had to look at every point that it runs beside.
const allowed_ratio = 8

fn run(edit bench: Bench, name: Str, spots: [Spot], max_edge: Int) {
  found = bench.run(name, () => outline(spots, max_edge))
  if found.shape != :polygon { panic("each case has points that aren't in one line") }
}

// Both sides of a road that runs northeast, and a house on each side of its start.
fn road() -> List<Spot> {
  spots = List.filled_by(count, i => (i / 2 * 100, i % 2 * 500)) + [(-300, -1000), (-300, 1500)]
  spots.map(((along, aside)) => (along - aside, along + aside))
}

// Some parallel rows, at any slope. The points are exactly in line, or rounded to whole numbers.
fn draw_rows(edit rng: random.Rng) -> List<Spot> {
  rows = 2 + rng.below(7)
  var asides: List<Int> = [0]
  for row in 1..rows { asides.push(asides[row - 1] + 100 * (1 + rng.below(6))) }

  var spots = List.filled_by(count, i => (i / rows * 100, asides[i % rows]))
  if rng.below(2) == 0 {
    spots.extend([(-300, -1000), (-300, asides[rows - 1] + 1000)])
  }

  (run, rise) = (1 + rng.below(9), rng.below(10))
  quarter_turns = rng.below(4)
  divisor = if rng.below(3) == 0 { 7 } else { 1 }
  spots.map(((along, aside)) => {
    var x = (along * run - aside * rise) / divisor, y = (along * rise + aside * run) / divisor
    for _ in 0..quarter_turns { (x, y) = (-y, x) }
    (x, y)
  })
}

fn main() -> u8 {
  var rng = random.new(1), bench = Bench(allowed_ratio)
  bench.compare_with_outline(scatter(edit rng, count, 20_000), 0)
  run(edit bench, "a road", road(), 400)
  for draw in 0..drawn_cases { run(edit bench, "draw {draw}", draw_rows(edit rng), 0) }
  bench.report()
}
