// Times corner limits, and fails unless all of these hold:
// - Fitting 100,000 items isn't far slower than one outline of them.
// - Nor is fitting a slanted grid of a million to a low limit, and that gives its hull.
// - With a low limit, a longest edge of 0 isn't far slower than a loose one.
import concave { LimitedOutline, LimitedPatches }
import random
import ./harness { Bench, Spot, even_scatter, scatter, time }

const count = 100_000

// The slowest of these takes under three times as long as the tightest outline of an even scatter.
// A search that tried one setting after another would take 20 times as long or more.
const allowed_ratio = 10

// A call that has to raise its setting starts again, so it takes about twice as long.
const allowed_ratio_from_zero = 6

fn fit(spots: [Spot], max_edge: Int, limit: Int) -> LimitedOutline<Spot> {
  concave.limited_outline(spots, max_edge, limit, spot => spot)
}

fn fit_patches(spots: [Spot], max_edge: Int, gap: Int, limit: Int) -> LimitedPatches<Spot> {
  concave.limited_patches(spots, max_edge, gap, 3, limit, spot => spot)
}

fn run_outline(edit bench: Bench, name: Str, spots: [Spot], limit: Int) {
  _ = bench.run("{name} with a limit of {limit}", () => fit(spots, 0, limit))
}

fn run_patches(edit bench: Bench, name: Str, spots: [Spot], gap: Int, limit: Int) {
  _ = bench.run("{name} with a gap of {gap} and a limit of {limit}", () => {
    fit_patches(spots, 0, gap, limit)
  })
}

fn check_scatters(edit bench: Bench, edit rng: random.Rng, square: [Spot]) {
  for limit in [0, 500, 80_000] { run_outline(edit bench, "a square", square, limit) }
  run_outline(edit bench, "a vast square", scatter(edit rng, count, 10.pow(18)), 80_000)

  // At a gap of about 120, the patches are ragged and hold each other back.
  for gap in [50, 100, 120, 130, 400] { run_patches(edit bench, "a square", square, gap, 10) }
  run_patches(edit bench, "a square", square, 400, 80_000)

  // Each band is three slanted rows, and every dig runs beside the next band.
  bands = List.filled_by(count, i => {
    (along, aside) = (i / 12 * 10, i % 12 / 3 * 50 + i % 3 * 10)
    (along * 3 - aside * 4, along * 4 + aside * 3)
  })

  run_patches(edit bench, "four bands", bands, 100, 10)
}

// Rows that are 5 apart, at a slant. Digging them at a setting below 5 is very slow.
fn slanted_grid(side: Size) -> List<Spot> {
  List.filled_by(side * side, at => {
    (i, j) = (at / side, at % side)
    (3 * i - 4 * j, 4 * i + 3 * j)
  })
}

fn check_slanted_million(edit bench: Bench) {
  spots = slanted_grid(1000)
  found = bench.run("a slanted grid of a million", () => fit(spots, 0, 5000))
  concave.Outline { boundary, digs, stuck, twice_area, .. } = found.outline
  if not found.meets_limit or found.setting != 5 { panic("the limit is met at 5") }
  if (boundary.size, digs.size, stuck.size, twice_area) != (3996, 0, 0, 49_900_050) {
    panic("the outline should be the hull")
  }
}

// A grid at any slant, which may be a little uneven, and a setting that digs little of it.
fn draw_grid(edit rng: random.Rng) -> (List<Spot>, Int) {
  (run, rise) = (1 + rng.below(9), rng.below(10))
  step = (run * run + rise * rise).isqrt() + 1
  jitter = 1 + rng.below(2) * rng.below(step / 3 + 1)
  spots = List.filled_by(300 * 300, at => {
    (i, j) = (at / 300, at % 300)
    (run * i - rise * j + rng.below(jitter), rise * i + run * j + rng.below(jitter))
  })

  (spots, 2 * step)
}

// A low limit should cost about what its answer does, however much there would be to dig without
// it. So a longest edge of 0 shouldn't be far slower than a loose one.
fn check_from_zero<E>(
  edit bench: Bench,
  edit rng: random.Rng,
  name: Str,
  call: fn([Spot], Int, Int, Int) fails E,
) fails E {
  var from_zero = 0ms, from_loose = 0ms
  for _ in 0..12 {
    (spots, loose) = draw_grid(edit rng)
    limit = rng.below(2000)
    from_zero += time(() => call(spots, 0, loose, limit)).elapsed
    from_loose += time(() => call(spots, loose, loose, limit)).elapsed
  }

  bench.set_yardstick("{name} from a loose edge", from_loose)
  bench.judge("{name} from 0", from_zero)
}

fn main() -> u8 {
  var rng = random.new(1), large = Bench(allowed_ratio), grids = Bench(allowed_ratio_from_zero)
  square = even_scatter(edit rng)
  large.compare_with_outline(square, 0)
  check_scatters(edit large, edit rng, square)
  check_slanted_million(edit large)

  check_from_zero(edit grids, edit rng, "drawn grids", (spots, max_edge, _, limit) => {
    _ = fit(spots, max_edge, limit)
  })

  check_from_zero(edit grids, edit rng, "drawn grids as patches", (spots, max_edge, gap, limit) => {
    _ = fit_patches(spots, max_edge, gap, limit)
  })

  max(large.report(), grids.report())
}
