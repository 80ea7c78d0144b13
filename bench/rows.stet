// Outlines points that are in long rows, and fails if that's far slower than for an even scatter.
import concave
import random

type Spot = (Int, Int)

const count = 40_000

// Rows take about as long as a scatter. They'd take up to 100 times as long if each dig had to
// look at every point that it runs beside.
const allowed_ratio = 8

fn time(spots: [Spot], max_edge: Int) -> Duration {
  start = Clock.monotonic()
  found = concave.outline(spots, max_edge, spot => spot)
  if found.shape != :polygon { panic("each case has points that aren't in one line") }
  Clock.monotonic() - start
}

// Both sides of a road that runs northeast, and a house on each side of its start.
fn road() -> List<Spot> {
  spots = List.filled_by(count, i => (i / 2 * 100, i % 2 * 500)) + [(-300, -1000), (-300, 1500)]
  spots.map(((along, aside)) => (along - aside, along + aside))
}

fn main() -> u8 {
  var rng = random.new(1)
  usual = time(List.filled_by(count, _ => (rng.below(20_000), rng.below(20_000))), 0)
  taken = time(road(), 400)
  Console.print("a scatter: {usual.ms()} ms, a road: {taken.ms()} ms")
  if taken > usual * allowed_ratio { 1 } else { 0 }
}
