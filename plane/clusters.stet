// Finds which rectangles are linked, directly or through others, without trying every pair.

import ./bounds { Bounds }

const leaf_size = 8

data Entry { index: Size, bounds: Bounds }

type Content = leaf(List<Entry>) | halves(Pool, Pool)

// A tree of rectangles. Its bounds shrink as they're taken out, and are none once it's empty.
type Pool { content: Content, bounds: Bounds? }

// Returns each cluster as indexes into `boxes`. Two boxes are linked if they're no more than
// `reach` apart and `links` accepts their indexes, which it must do either way round.
pub fn clusters(
  boxes: [Bounds],
  reach: Int,
  links: pure fn(Size, Size) -> Bool,
) -> List<List<Size>> {
  var unreached =
    Pool.of(List.filled_by(boxes.size, index => Entry { index, bounds: boxes[index] }))
  var found = List<List<Size>>()
  while unreached.pop() is some(seed) {
    // A box is taken out when it's first reached, so a wide reach doesn't find it over and over.
    var cluster = List<Size>(), wave: List<Entry> = [seed]
    while not wave.is_empty() {
      cluster.append(wave.map(entry => entry.index))
      front = Pool.of(wave.take())
      unreached.take_linked(edit wave, front, reach, links)
    }

    found.push(cluster)
  }

  found
}

// allow(deep-input): each level halves the entries.
fn Pool.of(take entries: List<Entry>) -> Pool {
  decreases entries.size
  claim terminates

  content: Content = if entries.size > leaf_size
      and Bounds.around(entries.map(entry => entry.bounds.low)) is some(spread) {
    is_wide = spread.width() >= spread.height()
    entries.sort_by_int(entry => if is_wide { entry.bounds.low.x } else { entry.bounds.low.y })
    upper = entries.split_off(entries.size / 2)
    :halves(Pool.of(entries), Pool.of(upper))
  } else {
    :leaf(entries)
  }

  bounds = content.around()
  Pool { content, bounds }
}

fn Content.around(self) -> Bounds? {
  match self {
    :leaf(entries) => {
      var bounds: Bounds? = none
      for entry in entries { bounds = union(bounds, entry.bounds) }
      bounds
    }
    :halves(lower, upper) => union(lower.bounds, upper.bounds)
  }
}

fn union(a: Bounds?, b: Bounds?) -> Bounds? {
  first = a else return b
  second = b else return a
  first.union(second)
}

// Takes out any one entry.
fn Pool.pop(edit self) -> Entry? {
  if @bounds is none { return none }
  popped = match edit @content {
    :leaf(entries) => entries.pop()
    :halves(lower, upper) => lower.pop() else upper.pop()
  }

  @bounds = @content.around()
  popped
}

// Moves each entry that's linked to one in `front` to `taken`.
fn Pool.take_linked(
  edit self,
  edit taken: List<Entry>,
  front: Pool,
  reach: Int,
  links: pure fn(Size, Size) -> Bool,
) {
  if not (@bounds is some(bounds) and front.has_near(bounds, reach, _ => true)) { return }
  match edit @content {
    :leaf(entries) => for entry in entries.take() {
      if front.has_near(entry.bounds, reach, index => links(index, entry.index)) {
        taken.push(entry)
      } else {
        entries.push(entry)
      }
    }
    :halves(lower, upper) => {
      lower.take_linked(edit taken, front, reach, links)
      upper.take_linked(edit taken, front, reach, links)
    }
  }

  @bounds = @content.around()
}

// Whether an entry that's within reach of `target` has an index that `accepts` allows.
fn Pool.has_near(self, target: Bounds, reach: Int, accepts: pure fn(Size) -> Bool) -> Bool {
  if not (@bounds is some(bounds) and bounds.is_within(reach, target)) { return false }
  match @content {
    :leaf(entries) =>
      entries.any(entry => entry.bounds.is_within(reach, target) and accepts(entry.index))
    :halves(lower, upper) =>
      lower.has_near(target, reach, accepts) or upper.has_near(target, reach, accepts)
  }
}
