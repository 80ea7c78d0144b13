// Laws about the package's public calls. This file is only here for its proofs.
//
// Each takes any `position` function, so the calls' own claims are proved here for all of those.
import ./concave {
  limited_outline, limited_patches, looser_stops_sooner, outline, patches, members_ignore_settings,
  there_is_one_outline, total_areas_follow_settings,
}
import ./plane/hull { add_area }
import ./rules { figure, placed }

pub fn tighter_is_never_larger<T: Owned + Copy>(
  items: [T],
  tight: Int,
  loose: Int,
  position: pure fn(T) -> (Int, Int),
) -> Bool {
  require tight <= loose

  claim if succeeds { result }

  snug = outline(items, tight, position)
  roomy = outline(items, loose, position)

  // Both calls dig the same points in the same order, and the looser one stops first.
  proof looser_stops_sooner(
    items.map(item => placed(position(item))),
    tight,
    loose,
    figure(snug, item => placed(position(item))),
    figure(roomy, item => placed(position(item))),
  )

  snug.twice_area <= roomy.twice_area
}

pub fn only_a_far_position_is_refused<T: Owned + Copy>(
  items: [T],
  max_edge: Int,
  position: pure fn(T) -> (Int, Int),
) {
  spec limit = 1_000_000_000_000_000_000

  claim succeeds == every item in items {
    -limit <= position(item).0 <= limit and -limit <= position(item).1 <= limit
  }

  _ = outline(items, max_edge, position)
}

// The limit is how many entries a Map can hold.
pub fn every_call_ends<T: Owned + Copy>(
  items: [T],
  max_edge: Int,
  position: pure fn(T) -> (Int, Int),
) {
  require items.size < 1 << 32

  claim terminates
  claim never panics except [add_area, "deep recursion"]

  _ = outline(items, max_edge, position)
}

pub fn tighter_patches_are_never_larger<T: Owned + Copy>(
  items: [T],
  tight: Int,
  loose: Int,
  gap: Int,
  least_count: Int,
  position: pure fn(T) -> (Int, Int),
) -> ProofOnly<Bool> {
  require tight <= loose

  claim if succeeds { result }

  snug = patches(items, tight, gap, least_count, position)
  roomy = patches(items, loose, gap, least_count, position)
  proof members_ignore_settings(
    snug.patches.map(patch => patch.members),
    snug.strays,
    roomy.patches.map(patch => patch.members),
    roomy.strays,
    items,
    gap,
    least_count,
    position,
  )
  proof total_areas_follow_settings(snug, roomy, tight, loose, position)
  proof_only(
    identical(snug.patches.map(patch => patch.members), roomy.patches.map(patch => patch.members))
      and identical(snug.strays, roomy.strays)
      and snug.twice_area <= roomy.twice_area
  )
}

// The last four functions are left to check their own lookups and sums at run time.
pub fn every_call_for_patches_ends<T: Owned + Copy>(
  items: [T],
  max_edge: Int,
  gap: Int,
  least_count: Int,
  position: pure fn(T) -> (Int, Int),
) {
  require items.size < 1 << 32

  claim terminates
  claim never panics except [
    add_area,
    "deep recursion",
    division.sort_out,
    division.group_indexes,
    groups.batch_by_outlines,
    region.Run.winding,
  ]

  _ = patches(items, max_edge, gap, least_count, position)
}

// No other setting, from the longest edge up, would have been a better answer to the limit.
pub fn a_limit_gets_the_best_setting<T: Owned + Copy>(
  items: [T],
  max_edge: Int,
  corner_limit: Int,
  other: Int,
  position: pure fn(T) -> (Int, Int),
) -> Bool {
  require other >= max_edge

  claim if succeeds { result }

  found = limited_outline(items, max_edge, corner_limit, position)
  rival = outline(items, other, position)
  (corners, rivals) = (found.outline.boundary.size, rival.boundary.size)
  if other < found.setting {
    rivals > corner_limit and rivals > corners
  } else {
    corners <= corner_limit or corners <= rivals
  }
}

pub fn a_limited_outline_is_the_one_at_its_setting<T: Owned + Copy>(
  items: [T],
  max_edge: Int,
  corner_limit: Int,
  position: pure fn(T) -> (Int, Int),
) -> ProofOnly<Bool> {
  claim if succeeds { result }

  found = limited_outline(items, max_edge, corner_limit, position)
  plain = outline(items, found.setting, position)
  proof there_is_one_outline(found.outline, plain, items, found.setting, position)
  proof_only(identical(found.outline, plain))
}

pub fn a_limit_keeps_the_members<T: Owned + Copy>(
  items: [T],
  max_edge: Int,
  other_edge: Int,
  gap: Int,
  least_count: Int,
  corner_limit: Int,
  position: pure fn(T) -> (Int, Int),
) -> ProofOnly<Bool> {
  claim if succeeds { result }

  found = limited_patches(items, max_edge, gap, least_count, corner_limit, position)
  plain = patches(items, other_edge, gap, least_count, position)
  proof members_ignore_settings(
    found.patches.map(patch => patch.members),
    found.strays,
    plain.patches.map(patch => patch.members),
    plain.strays,
    items,
    gap,
    least_count,
    position,
  )
  proof_only(
    identical(found.patches.map(patch => patch.members), plain.patches.map(patch => patch.members))
      and identical(found.strays, plain.strays)
  )
}

pub fn a_limited_patch_has_the_outline_at_its_setting<T: Owned + Copy>(
  items: [T],
  max_edge: Int,
  gap: Int,
  least_count: Int,
  corner_limit: Int,
  at: Int,
  position: pure fn(T) -> (Int, Int),
) -> ProofOnly<Bool> {
  claim if succeeds { result }

  found = limited_patches(items, max_edge, gap, least_count, corner_limit, position)
  patch = found.patches.get(at) else return proof_only(true)
  plain = outline(patch.members, patch.setting, position)
  proof there_is_one_outline(patch.outline, plain, patch.members, patch.setting, position)
  proof_only(identical(patch.outline, plain))
}

pub fn every_call_with_a_limit_ends<T: Owned + Copy>(
  items: [T],
  max_edge: Int,
  corner_limit: Int,
  position: pure fn(T) -> (Int, Int),
) {
  require items.size < 1 << 32

  claim terminates
  claim never panics except [add_area, "deep recursion"]

  _ = limited_outline(items, max_edge, corner_limit, position)
}

pub fn every_call_for_limited_patches_ends<T: Owned + Copy>(
  items: [T],
  max_edge: Int,
  gap: Int,
  least_count: Int,
  corner_limit: Int,
  position: pure fn(T) -> (Int, Int),
) {
  require items.size < 1 << 32

  claim terminates
  claim never panics except [
    add_area,
    "deep recursion",
    division.sort_out,
    division.group_indexes,
    groups.batch_by_outlines,
    region.Run.winding,
  ]

  _ = limited_patches(items, max_edge, gap, least_count, corner_limit, position)
}
