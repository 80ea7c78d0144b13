// Laws about the package's public call. This file is only here for its proofs.
//
// Each takes any `position` function, so `outline`'s own claims are proved here for all of those.
import ./concave { areas_follow_settings, outline, placed }
import ./plane/hull { add_area }

pub fn tighter_is_never_larger<T: Owned + Copy>(
  items: [T],
  tight: Int,
  loose: Int,
  position: pure fn(T) -> (Int, Int),
) -> Bool {
  require tight <= loose

  claim if succeeds { result }

  snug = outline(items, tight, position).twice_area
  roomy = outline(items, loose, position).twice_area

  // Both calls dig the same points in the same order, and the looser one stops first.
  proof areas_follow_settings(items.map(item => placed(position(item))), tight, loose, snug, roomy)
  snug <= roomy
}

pub fn only_a_far_position_is_refused<T: Owned + Copy>(
  items: [T],
  max_edge: Int,
  position: pure fn(T) -> (Int, Int),
) {
  spec limit = 1_000_000_000_000_000_000

  claim succeeds == every item in items {
    -limit <= position(item).0 <= limit and -limit <= position(item).1 <= limit
  }

  _ = outline(items, max_edge, position)
}

// The limit is how many entries a Map can hold.
pub fn every_call_ends<T: Owned + Copy>(
  items: [T],
  max_edge: Int,
  position: pure fn(T) -> (Int, Int),
) {
  require items.size < 1 << 32

  claim terminates
  claim never panics except [add_area, "deep recursion"]

  _ = outline(items, max_edge, position)
}
