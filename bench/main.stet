// Times the package on scatters of several shapes. Its argument is how many points each one has.
import math { tau }
import random
import ./harness { Spot, Timed, outline, scatter, time }

fn show_time(name: Str, points: [Spot], max_edge: Int) {
  Timed { answer, elapsed } = time(() => outline(points, max_edge))
  counts = "{answer.digs.size} digs, {answer.stuck.size} stuck"
  Console.print("{name} at {max_edge}: {counts}, {elapsed.ms()} ms")
}

fn polar(radius: F64, turns: F64) -> Spot {
  (whole(radius * (turns * tau).cos()), whole(radius * (turns * tau).sin()))
}

fn whole(number: F64) -> Int {
  number.round().to_int() else panic("no radius is that large")
}

fn main() -> u8 {
  count = Size.of(Env.args().first()?.to_int() else 100_000) else return 2
  side = max(count.isqrt(), 1)
  var rng = random.new(1)

  // Neighbors are about 100 apart in each of these.
  square = scatter(edit rng, count, side * 100)
  scatters = [
    ("square", square),
    ("grid", List.filled_by(count, i => (i % side * 100, i / side * 100))),
    (
      "clusters",
      List.filled_by(
        count,
        i => (square[i].0 / 3 + i % 3 * side * 200, square[i].1 / 3 + i / 3 % 3 * side * 200),
      ),
    ),
    ("circle", List.filled_by(count, i => polar(F64(count * 16), F64(i) / F64(count)))),
    ("spiral", List.filled_by(count, i => polar(F64(i).sqrt() * 500.0, F64(i).sqrt() / 16.0))),
    (
      "diagonal strip",
      List.filled_by(count, i => (i * 20 + rng.below(300), i * 20 + rng.below(300))),
    ),
  ]

  for (name, points) in scatters {
    for max_edge in [400, 0] { show_time(name, points, max_edge) }
  }

  0
}
