// What the benchmarks share. Each compares its cases with a yardstick that it has just timed, so
// that its verdict doesn't depend on how fast the machine is.
import concave { Outline }
import random

pub type Spot = (Int, Int)

// A square of scattered spots, with its lowest corner at (start, start).
pub fn scatter(edit rng: random.Rng, count: Size, side: Int, start: Int = 0) -> List<Spot> {
  List.filled_by(count, _ => (start + rng.below(side), start + rng.below(side)))
}

// 100,000 spots, whose neighbors are about 100 apart.
pub fn even_scatter(edit rng: random.Rng) -> List<Spot> { scatter(edit rng, 100_000, 31_623) }

pub fn outline(spots: [Spot], max_edge: Int) -> Outline<Spot> {
  concave.outline(spots, max_edge, spot => spot)
}

// The outline of some spots that should all be in one patch.
pub fn only_patch(spots: [Spot], max_edge: Int, gap: Int) -> Outline<Spot> {
  found = concave.patches(spots, max_edge, gap, 3, spot => spot)
  if found.patches.size != 1 or not found.strays.is_empty() { panic("all the spots should join") }
  found.patches[0].outline
}

pub data Timed<T: Owned> { answer: T, elapsed: Duration }

pub fn time<T: Owned, E>(call: fn() -> T fails E) -> Timed<T> fails E {
  start = Clock.monotonic()
  answer = call()
  Timed { answer, elapsed: Clock.monotonic() - start }
}

// A case is too slow if it takes over `allowed_ratio` times as long as the yardstick.
pub type Bench { allowed_ratio: Int, yardstick: Duration = 0ms, cases: Int = 0, too_slow: Int = 0 }

pub fn Bench.new(allowed_ratio: Int) -> Bench { Bench { allowed_ratio } }

// The cases that follow are compared with this.
pub fn Bench.set_yardstick(edit self, name: Str, elapsed: Duration) {
  Console.print("the yardstick, {name}: {elapsed.ms()} ms")
  @yardstick = elapsed
}

// Makes one outline of these spots the yardstick.
pub fn Bench.compare_with_outline(edit self, spots: [Spot], max_edge: Int) {
  @set_yardstick("one outline", time(() => outline(spots, max_edge)).elapsed)
}

pub fn Bench.judge(edit self, name: Str, elapsed: Duration) {
  is_too_slow = elapsed > @yardstick * @allowed_ratio
  verdict = if is_too_slow { ", which is too slow" } else { "" }
  Console.print("{name}: {elapsed.ms()} ms{verdict}")
  @cases += 1
  @too_slow += Int(is_too_slow)
}

// Times and judges a case, and returns its answer.
pub fn Bench.run<T: Owned, E>(edit self, name: Str, call: fn() -> T fails E) -> T fails E {
  Timed { answer, elapsed } = take time(call)
  @judge(name, elapsed)
  answer
}

// Says how many cases were too slow, and returns the program's exit code.
pub fn Bench.report(self) -> u8 {
  Console.print("{@too_slow} of {@cases} took over {@allowed_ratio} times the yardstick")
  if @too_slow > 0 { 1 } else { 0 }
}
