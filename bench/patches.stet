// Divides 100,000 items into patches in many ways, and fails if any is far slower than one outline.
import concave
import random

type Spot = (Int, Int)

const count = 100_000

// The slowest of these takes under twice as long as the tightest outline of an even scatter. A
// search that tried every pair would take 20 times as long or more.
const allowed_ratio = 8

fn time(name: Str, spots: [Spot], gap: Int) -> Duration {
  start = Clock.monotonic()
  found = concave.patches(spots, min(gap, 400), gap, 3, spot => spot)
  elapsed = Clock.monotonic() - start
  if found.patches.sum(patch => patch.members.size) + found.strays.size != spots.size {
    panic("each item is a member or a stray")
  }

  counts = "{found.patches.size} patches, {found.strays.size} strays"
  Console.print("{name} with a gap of {gap}: {counts}, {elapsed.ms()} ms")
  elapsed
}

// A square of scattered spots, with its lowest corner at (start, start).
fn scatter(edit rng: random.Rng, size: Size, start: Int, side: Int) -> List<Spot> {
  List.filled_by(size, _ => (start + rng.below(side), start + rng.below(side)))
}

// Two slanted rows that are five times `fifth` apart.
fn rows(fifth: Int) -> List<Spot> {
  List.filled_by(count, i => (i / 2 * 3 + i % 2 * 4 * fifth, i / 2 * 4 - i % 2 * 3 * fifth))
}

fn main() -> u8 {
  var rng = random.new(1), times = List<Duration>()

  // Neighbors are about 100 apart. The patches grow together at a gap of about 120, which takes the
  // most rounds of joining.
  square = scatter(edit rng, count, 0, 31_623)
  start = Clock.monotonic()
  _ = concave.outline(square, 0, spot => spot)
  usual = Clock.monotonic() - start
  Console.print("one outline: {usual.ms()} ms")
  for gap in [0, 50, 100, 115, 120, 130, 400, 5000, Int.max_value()] {
    times.push(time("a square", square, gap))
  }

  colony = scatter(edit rng, 80_000, 40_000, 20_000) + scatter(edit rng, 20_000, 0, 100_000)
  for gap in [80, 120, 600] { times.push(time("a colony among strays", colony, gap)) }

  pair = scatter(edit rng, count / 2, 0, 20_000) + scatter(edit rng, count / 2, 1_000_000, 20_000)
  for gap in [1_385_000, 1_400_000] { times.push(time("two far colonies", pair, gap)) }
  for fifth in [1000, 10.pow(12)] { times.push(time("two rows", rows(fifth), 5 * fifth - 1)) }

  too_slow = times.count(taken => taken > usual * allowed_ratio)
  Console.print("{too_slow} of {times.size} took over {allowed_ratio} times as long as one outline")
  if too_slow > 0 { 1 } else { 0 }
}
