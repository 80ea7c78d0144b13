// Tries the rules for a corner limit in NOTES.md on many scatters, through the public calls.
import concave { LimitedOutline }
import random
import ./model { Spot }

// Checks every limit that could matter against the model.
fn check_limits(spots: [Spot], max_edge: Size) {
  choices = model.choices(spots, max_edge)
  for limit in -1..=spots.size {
    chosen = model.choose(choices, limit)
    expect concave.limited_outline(spots, max_edge, limit, spot => spot) == LimitedOutline {
      outline: concave.outline(spots, chosen.setting, spot => spot),
      setting: chosen.setting,
      meets_limit: chosen.ring.size <= limit,
    }
  }
}

type Small = Int where -6 <= it <= 6
type Few = Int where 0 <= it <= 5

test "generated spots get the model's setting" (cells: List<(Small, Small)>, max_edge: Few) {
  set_time_limit(120s)
  check_limits(cells.map(((x, y)) => (Int(x), Int(y))), max_edge)
}

test "sparse and thin scatters get the model's setting" (seed: u64, max_edge: Few) {
  set_time_limit(120s)
  var rng = random.new(seed)
  check_limits(List.filled_by(20, _ => (rng.below(40), rng.below(40))), max_edge)
  check_limits(List.filled_by(20, _ => (rng.below(40), rng.below(6))), max_edge)
}
