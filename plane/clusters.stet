// Finds which items are linked, directly or through others, without trying every pair.

import ./bounds { Bounded, Bounds }
import ./terms { is_partition }

const leaf_size = 8

type Content<T: Bounded + Owned + Copy> = leaf(List<T>) | halves(Pool<T>, Pool<T>)

// A tree of items. Its bounds shrink as they're taken out, and are none once it's empty.
type Pool<T: Bounded + Owned + Copy> { content: Content<T>, bounds: Bounds? }
  claim surrounds(@bounds, @content.items())

spec fn Content.items(self) -> [T] {
  match self {
    :leaf(items) => items
    :halves(lower, upper) => lower.content.items() + upper.content.items()
  }
}

spec fn Content.depth(self) -> Int {
  claim result >= 0

  match self {
    :leaf(_) => 0
    :halves(lower, upper) => 1 + max(lower.content.depth(), upper.content.depth())
  }
}

spec fn Pool.items(self) -> [T] { @content.items() }

spec fn surrounds<T: Bounded + Owned + Copy>(bounds: Bounds?, items: [T]) -> Bool {
  around = bounds else return items.is_empty()
  not items.is_empty() and every item in items { around.covers(item.bounds()) }
}

// Divides the items into clusters. `links` has to give the same answer either way round.
//
// `shortlist` picks the items that are worth trying against those in a rectangle. Anything there
// that's linked to an item which it leaves out has to be linked to one that it keeps.
pub fn clusters<T: Bounded + Owned + Copy>(
  items: [T],
  shortlist: pure fn([T], Bounds) -> List<T>,
  links: pure fn(T, T) -> Bool,
) -> List<List<T>> {
  claim is_partition(result, items)
  claim every later in 0..result.size {
    every earlier in 0..later { are_unlinked(result[earlier], result[later], links) }
  }

  var unreached = Pool.of(items)
  var found = List<List<T>>()
  while unreached.pop() is some(seed) {
    invariant is_permutation(found.flat_map(cluster => cluster) + unreached.items(), items)
    invariant every done in found {
      not done.is_empty() and are_unlinked(done, unreached.items(), links)
    }

    invariant every later in 0..found.size {
      every earlier in 0..later { are_unlinked(found[earlier], found[later], links) }
    }

    decreases unreached.items().size

    // An item is taken out when it's first reached, so it isn't found once for each of its links.
    var cluster = List<T>(), wave: List<T> = [seed]
    while not wave.is_empty() {
      invariant is_permutation(
        found.flat_map(done => done) + cluster + wave + unreached.items(),
        items,
      )
      invariant cluster.size + wave.size > 0
      invariant are_unlinked(cluster, unreached.items(), links)
      invariant every done in found {
        are_unlinked(done, cluster, links)
          and are_unlinked(done, wave, links)
          and are_unlinked(done, unreached.items(), links)
      }

      decreases wave.size + unreached.items().size

      front = wave.take()
      unreached.take_linked(edit wave, front, shortlist, links)
      cluster.append(front)
    }

    found.push(cluster)
  }

  found
}

spec fn are_unlinked<T: Exact>(these: [T], those: [T], links: fn(T, T) -> Bool) -> Bool {
  every a in these {
    every b in those { not links(a, b) }
  }
}

// allow(deep-input): each level halves the items.
fn Pool.of(take items: List<T>) -> Pool<T> {
  decreases items.size
  claim terminates
  claim is_permutation(result.items(), old items)

  content: Content<T> = if items.size > leaf_size
      and Bounds.around(items.map(item => item.bounds().low)) is some(spread) {
    is_wide = spread.width() >= spread.height()
    items.sort_by_int(item => if is_wide { item.bounds().low.x } else { item.bounds().low.y })
    upper = items.split_off(items.size / 2)
    :halves(Pool.of(items), Pool.of(upper))
  } else {
    :leaf(items)
  }

  bounds = content.around()
  Pool { content, bounds }
}

fn Content.around(self) -> Bounds? {
  claim surrounds(result, @items())

  match self {
    :leaf(items) => {
      var bounds: Bounds? = none
      for item in items { bounds = union(bounds, item.bounds()) }
      bounds
    }
    :halves(lower, upper) => union(lower.bounds, upper.bounds)
  }
}

fn union(a: Bounds?, b: Bounds?) -> Bounds? {
  first = a else return b
  second = b else return a
  first.union(second)
}

// Takes out any one item.
fn Pool.pop(edit self) -> T? {
  claim if result is some(item) {
    is_permutation(@items() + [item], old @items())
  } else {
    @items().is_empty() and old @items().is_empty()
  }

  if @bounds is none { return none }
  popped = match edit @content {
    :leaf(items) => items.pop()
    :halves(lower, upper) => lower.pop() else upper.pop()
  }

  @bounds = @content.around()
  popped
}

// Moves each item that's linked to one in `front` to `taken`.
fn Pool.take_linked(
  edit self,
  edit taken: List<T>,
  front: [T],
  shortlist: pure fn([T], Bounds) -> List<T>,
  links: pure fn(T, T) -> Bool,
) {
  decreases @content.depth()
  claim is_permutation(taken + @items(), old taken + old @items())
  claim taken.size >= old taken.size
  claim every item in @items() { (old @items()).has(item) }
  claim are_unlinked(front, @items(), links)

  near = shortlist(front, @bounds else return)
  if near.is_empty() { return }
  match edit @content {
    :leaf(items) => {
      tried = items.take()
      for at, item in tried {
        invariant is_permutation(taken + items, old taken + tried[..at])
        invariant every left in items { tried.has(left) }
        invariant are_unlinked(near, items, links)

        if near.any(other => links(other, item)) { taken.push(item) } else { items.push(item) }
      }
    }
    :halves(lower, upper) => {
      lower.take_linked(edit taken, near, shortlist, links)
      upper.take_linked(edit taken, near, shortlist, links)
    }
  }

  @bounds = @content.around()
}
