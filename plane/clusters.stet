// Finds which items are linked, directly or through others, without trying every pair.

import ./bounds { Bounds }

const leaf_size = 8

data Entry<T: Owned> { item: T, bounds: Bounds }

type Content<T: Owned> = leaf(List<Entry<T>>) | halves(Pool<T>, Pool<T>)

// A tree of items. Its bounds shrink as they're taken out, and are none once it's empty.
type Pool<T: Owned> { content: Content<T>, bounds: Bounds? }

// Divides the items into clusters. `links` has to give the same answer either way round.
//
// `shortlist` picks the items that are worth trying against those in a rectangle. Anything there
// that's linked to an item which it leaves out has to be linked to one that it keeps.
pub fn clusters<T: Owned + Copy>(
  items: [T],
  bounds_of: pure fn(T) -> Bounds,
  shortlist: pure fn([T], Bounds) -> List<T>,
  links: pure fn(T, T) -> Bool,
) -> List<List<T>> {
  var unreached = Pool.of(items.map(item => Entry { item, bounds: bounds_of(item) }))
  var found = List<List<T>>()
  while unreached.pop() is some(seed) {
    // An item is taken out when it's first reached, so it isn't found once for each of its links.
    var cluster = List<T>(), wave: List<T> = [seed]
    while not wave.is_empty() {
      front = wave.take()
      unreached.take_linked(edit wave, front, shortlist, links)
      cluster.append(front)
    }

    found.push(cluster)
  }

  found
}

// allow(deep-input): each level halves the entries.
fn Pool.of(take entries: List<Entry<T>>) -> Pool<T> {
  decreases entries.size
  claim terminates

  content: Content<T> = if entries.size > leaf_size
      and Bounds.around(entries.map(entry => entry.bounds.low)) is some(spread) {
    is_wide = spread.width() >= spread.height()
    entries.sort_by_int(entry => if is_wide { entry.bounds.low.x } else { entry.bounds.low.y })
    upper = entries.split_off(entries.size / 2)
    :halves(Pool.of(entries), Pool.of(upper))
  } else {
    :leaf(entries)
  }

  bounds = content.around()
  Pool { content, bounds }
}

fn Content.around(self) -> Bounds? {
  match self {
    :leaf(entries) => {
      var bounds: Bounds? = none
      for entry in entries { bounds = union(bounds, entry.bounds) }
      bounds
    }
    :halves(lower, upper) => union(lower.bounds, upper.bounds)
  }
}

fn union(a: Bounds?, b: Bounds?) -> Bounds? {
  first = a else return b
  second = b else return a
  first.union(second)
}

// Takes out any one item.
fn Pool.pop<T: Owned + Copy>(edit self) -> T? {
  if @bounds is none { return none }
  popped = match edit @content {
    :leaf(entries) => entries.pop().map(entry => entry.item)
    :halves(lower, upper) => lower.pop() else upper.pop()
  }

  @bounds = @content.around()
  popped
}

// Moves each item that's linked to one in `front` to `taken`.
fn Pool.take_linked<T: Owned + Copy>(
  edit self,
  edit taken: List<T>,
  front: [T],
  shortlist: pure fn([T], Bounds) -> List<T>,
  links: pure fn(T, T) -> Bool,
) {
  near = shortlist(front, @bounds else return)
  if near.is_empty() { return }
  match edit @content {
    :leaf(entries) => for entry in entries.take() {
      if near.any(item => links(item, entry.item)) {
        taken.push(entry.item)
      } else {
        entries.push(entry)
      }
    }
    :halves(lower, upper) => {
      lower.take_linked(edit taken, near, shortlist, links)
      upper.take_linked(edit taken, near, shortlist, links)
    }
  }

  @bounds = @content.around()
}
