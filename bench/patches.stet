// Divides 100,000 items into patches in many ways, and fails if any is far slower than one outline.
import concave
import random
import ./harness { Bench, Spot, even_scatter, scatter }

const count = 100_000

// The slowest of these takes under twice as long as the tightest outline of an even scatter. A
// search that tried every pair would take 20 times as long or more.
const allowed_ratio = 8

fn run(edit bench: Bench, name: Str, spots: [Spot], gap: Int) {
  found = bench.run("{name} with a gap of {gap}", () => {
    concave.patches(spots, min(gap, 400), gap, 3, spot => spot)
  })

  if found.patches.sum(patch => patch.members.size) + found.strays.size != spots.size {
    panic("each item is a member or a stray")
  }
}

// Two slanted rows that are five times `fifth` apart.
fn rows(fifth: Int) -> List<Spot> {
  List.filled_by(count, i => (i / 2 * 3 + i % 2 * 4 * fifth, i / 2 * 4 - i % 2 * 3 * fifth))
}

fn main() -> u8 {
  var rng = random.new(1), bench = Bench(allowed_ratio)
  square = even_scatter(edit rng)
  bench.compare_with_outline(square, 0)

  // The patches grow together at a gap of about 120, which takes the most rounds of joining.
  for gap in [0, 50, 100, 115, 120, 130, 400, 5000, Int.max_value()] {
    run(edit bench, "a square", square, gap)
  }

  colony = scatter(edit rng, 80_000, 20_000, start: 40_000) + scatter(edit rng, 20_000, 100_000)
  for gap in [80, 120, 600] { run(edit bench, "a colony among strays", colony, gap) }

  pair =
    scatter(edit rng, count / 2, 20_000) + scatter(edit rng, count / 2, 20_000, start: 1_000_000)
  for gap in [1_385_000, 1_400_000] { run(edit bench, "two far colonies", pair, gap) }
  for fifth in [1000, 10.pow(12)] { run(edit bench, "two rows", rows(fifth), 5 * fifth - 1) }

  bench.report()
}
