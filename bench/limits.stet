// Fits 100,000 items to corner limits, and fails if that's far slower than one outline.
import concave
import random

type Spot = (Int, Int)

const count = 100_000

// The slowest of these takes under three times as long as the tightest outline of an even scatter.
// A search that tried one setting after another would take 20 times as long or more.
const allowed_ratio = 10

// A call that has to raise its setting starts again, so it takes about twice as long.
const allowed_ratio_from_zero = 6

fn time_outline(name: Str, spots: [Spot], limit: Int) -> Duration {
  start = Clock.monotonic()
  found = concave.limited_outline(spots, 0, limit, spot => spot)
  elapsed = Clock.monotonic() - start
  corners = "{found.outline.boundary.size} corners at {found.setting}"
  Console.print("{name} with a limit of {limit}: {corners}, {elapsed.ms()} ms")
  elapsed
}

fn time_patches(name: Str, spots: [Spot], gap: Int, limit: Int) -> Duration {
  start = Clock.monotonic()
  found = concave.limited_patches(spots, 0, gap, 3, limit, spot => spot)
  elapsed = Clock.monotonic() - start
  met = "{found.patches.count(patch => patch.meets_limit)} of {found.patches.size} patches meet it"
  Console.print("{name} with a gap of {gap} and a limit of {limit}: {met}, {elapsed.ms()} ms")
  elapsed
}

// Rows that are 5 apart, at a slant. Digging them at a setting below 5 is very slow.
fn slanted_grid(side: Size) -> List<Spot> {
  List.filled_by(side * side, at => {
    (i, j) = (at / side, at % side)
    (3 * i - 4 * j, 4 * i + 3 * j)
  })
}

fn time_slanted_million() -> Duration {
  spots = slanted_grid(1000)
  start = Clock.monotonic()
  found = concave.limited_outline(spots, 0, 5000, spot => spot)
  elapsed = Clock.monotonic() - start
  concave.Outline { boundary, digs, stuck, twice_area, .. } = found.outline
  if not found.meets_limit or found.setting != 5 { panic("the limit is met at 5") }
  if (boundary.size, digs.size, stuck.size, twice_area) != (3996, 0, 0, 49_900_050) {
    panic("the outline should be the hull")
  }

  Console.print("a slanted grid of a million: {elapsed.ms()} ms")
  elapsed
}

// A grid at any slant, which may be a little uneven, and a setting that digs little of it.
fn draw_grid(edit rng: random.Rng) -> (List<Spot>, Int) {
  (run, rise) = (1 + rng.below(9), rng.below(10))
  step = (run * run + rise * rise).isqrt() + 1
  jitter = 1 + rng.below(2) * rng.below(step / 3 + 1)
  spots = List.filled_by(300 * 300, at => {
    (i, j) = (at / 300, at % 300)
    (run * i - rise * j + rng.below(jitter), rise * i + run * j + rng.below(jitter))
  })

  (spots, 2 * step)
}

// A low limit should cost about what its answer does, however much there would be to dig without
// it. So a longest edge of 0 shouldn't be far slower than a loose one.
fn digs_too_far(edit rng: random.Rng, is_patch: Bool) -> Bool {
  var from_zero = 0ms, from_loose = 0ms
  for _ in 0..12 {
    (spots, loose) = draw_grid(edit rng)
    limit = rng.below(2000)
    from_zero += time_either(spots, 0, loose, limit, is_patch)
    from_loose += time_either(spots, loose, loose, limit, is_patch)
  }

  Console.print(
    "drawn grids: {from_zero.ms()} ms from 0, and {from_loose.ms()} ms from a loose edge"
  )
  from_zero > from_loose * allowed_ratio_from_zero
}

fn time_either(spots: [Spot], max_edge: Int, gap: Int, limit: Int, is_patch: Bool) -> Duration {
  start = Clock.monotonic()
  if is_patch {
    _ = concave.limited_patches(spots, max_edge, gap, 3, limit, spot => spot)
  } else {
    _ = concave.limited_outline(spots, max_edge, limit, spot => spot)
  }

  Clock.monotonic() - start
}

fn main() -> u8 {
  var rng = random.new(1), times = List<Duration>()

  // Neighbors are about 100 apart.
  square = List.filled_by(count, _ => (rng.below(31_623), rng.below(31_623)))
  start = Clock.monotonic()
  _ = concave.outline(square, 0, spot => spot)
  usual = Clock.monotonic() - start
  Console.print("one outline: {usual.ms()} ms")
  for limit in [0, 500, 80_000] { times.push(time_outline("a square", square, limit)) }

  vast = List.filled_by(count, _ => (rng.below(10.pow(18)), rng.below(10.pow(18))))
  times.push(time_outline("a vast square", vast, 80_000))

  // At a gap of about 120, the patches are ragged and hold each other back.
  for gap in [50, 100, 120, 130, 400] { times.push(time_patches("a square", square, gap, 10)) }
  times.push(time_patches("a square", square, 400, 80_000))

  // Each band is three slanted rows, and every dig runs beside the next band.
  bands = List.filled_by(count, i => {
    (along, aside) = (i / 12 * 10, i % 12 / 3 * 50 + i % 3 * 10)
    (along * 3 - aside * 4, along * 4 + aside * 3)
  })

  times.push(time_patches("four bands", bands, 100, 10))
  times.push(time_slanted_million())

  too_slow = times.count(taken => taken > usual * allowed_ratio)
  Console.print("{too_slow} of {times.size} took over {allowed_ratio} times as long as one outline")
  wasteful = [false, true].count(is_patch => digs_too_far(edit rng, is_patch))
  if too_slow + wasteful > 0 { 1 } else { 0 }
}
