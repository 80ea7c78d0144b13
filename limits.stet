// Fits outlines to a limit on their corners, by raising the setting.
//
// A looser setting makes the same digs in the same order, but stops at the first whose edge isn't
// too long for it. Each dig adds one corner. So the digs at the longest edge tell how many corners
// every looser setting gives, and none has to be tried.
part of concave

pub data LimitedOutline<T: Owned> {
  // What `outline` gives at `setting`.
  outline: Outline<T>,

  // The longest edge that was used, which is never below the one that was asked for.
  setting: Int,

  // Whether the boundary has no more items than the limit.
  meets_limit: Bool,
}

// Returns the outline at the smallest setting, from `max_edge` up, that gives at most
// `corner_limit` corners. If none does, it uses the smallest that gives the fewest.
pub fn limited_outline<T: Owned + Copy>(
  items: [T],
  max_edge: Int,
  corner_limit: Int,
  position: fn(T) -> (Int, Int),
) -> LimitedOutline<T> fails OutOfRange {
  snug = outline(items, max_edge, position)
  lengths = snug.notches(position).map(notch => notch.base.whole_length())
  setting = smallest_setting(lengths, snug.digs_within(corner_limit), max_edge)
  found = if setting == max_edge { snug } else { outline(items, setting, position) }
  meets_limit = found.boundary.size <= corner_limit
  LimitedOutline { outline: found, setting, meets_limit }
}

// How many digs the limit leaves room for, after the corners that no setting removes.
fn Outline.digs_within(self, corner_limit: Int) -> Int {
  undug = @boundary.size - @digs.size
  if corner_limit > undug { corner_limit - undug } else { 0 }
}

// The smallest setting that makes at most `most_digs` digs. `lengths` are those of the edges that
// are dug at `max_edge`, in order. A dig can make an edge longer, so they needn't be descending.
fn smallest_setting(lengths: [Int], most_digs: Int, max_edge: Int) -> Int {
  if most_digs >= lengths.size { return max_edge }
  lengths[..most_digs + 1].min() else panic("there's at least one length")
}

fn Outline.notches(self, position: fn(T) -> (Int, Int)) -> List<Notch> {
  @digs.map(dig => Notch {
    base: geometry.Edge { from: located(position(dig.from)), to: located(position(dig.to)) },
    tip: located(position(dig.through)),
  })
}

fn located(position: (Int, Int)) -> Point {
  point_at(position.0, position.1) else panic("an item that's been outlined is in range")
}
