// Fits outlines to a limit on their corners, by raising the setting.
//
// A looser setting makes the same digs in the same order, but stops at the first whose edge isn't
// too long for it. Each dig adds one corner. So the digs at the longest edge tell how many corners
// every looser setting gives, and none has to be tried.
part of concave

import ./plane/scatter { Scatter }

pub data LimitedOutline<T: Owned> {
  // What `outline` gives at `setting`.
  outline: Outline<T>,

  // The longest edge that was used, which is never below the one that was asked for.
  setting: Int,

  // Whether the boundary has no more items than the limit.
  meets_limit: Bool,
}

pub data LimitedPatch<T: Owned> {
  // In the order given, including any that repeat a position.
  members: List<T>,

  // These three are as in a LimitedOutline.
  outline: Outline<T>,
  setting: Int,
  meets_limit: Bool,
}

// The order of the patches and the strays is as in Patches.
pub data LimitedPatches<T: Owned> {
  patches: List<LimitedPatch<T>>,
  strays: List<T>,

  // The sum of the patches' `twice_area`.
  twice_area: i128,
}

// Returns the outline at the smallest setting, from `max_edge` up, that gives at most
// `corner_limit` corners. If none does, it uses the smallest that gives the fewest.
pub fn limited_outline<T: Owned + Copy>(
  items: [T],
  max_edge: Int,
  corner_limit: Int,
  position: fn(T) -> (Int, Int),
) -> LimitedOutline<T> fails OutOfRange {
  spec points = items.map(item => placed(position(item)))

  claim succeeds == every item in items { is_in_range(position(item)) }
  claim if fails far {
    items.find_where(item => not is_in_range(position(item))) == far.index
  }

  claim if succeeds { result.keeps_limit(items, max_edge, corner_limit, position) }
  claim if succeeds {
    result.meets_limit or is_fewest(points, max_edge, result.outline.boundary.size)
  }

  pins = pin_all(items, position)
  snug = outline(pins, max_edge, pin => pin.spot)
  pinned = loosen(snug, pins, max_edge, corner_limit, 0, pin => pin.spot)
  found = pinned.outline.map(pin => pin.item)
  proof unpinned_outline_is_fitted(found, pinned.outline, items, pins, pinned.setting, position)
  LimitedOutline { outline: found, setting: pinned.setting, meets_limit: pinned.meets_limit }
}

// Returns what `patches` does, but with each outline fitted to `corner_limit` as `limited_outline`
// would fit it. The one difference is that a patch is never loosened so far that it takes in a
// stray or another patch's member, even if it then has too many corners.
pub fn limited_patches<T: Owned + Copy>(
  items: [T],
  max_edge: Int,
  gap: Int,
  least_count: Int,
  corner_limit: Int,
  position: fn(T) -> (Int, Int),
) -> LimitedPatches<T> fails GapTooSmall | OutOfRange {
  spec is_gap_allowed = gap >= 0 and gap >= max_edge

  claim (fails GapTooSmall) == not is_gap_allowed
  claim succeeds == (is_gap_allowed and every item in items { is_in_range(position(item)) })
  claim if fails OutOfRange { index } {
    items.find_where(item => not is_in_range(position(item))) == index
  }

  claim if succeeds {
    every patch in result.patches { patch.keeps_limit(max_edge, corner_limit, position) }
  }

  claim if succeeds {
    result.twice_area == result.patches.sum(patch => patch.outline.twice_area)
  }

  // The limit has no say in the members. See `a_limit_keeps_the_members`.
  claim if succeeds {
    is_division_of(result.member_lists(), result.strays, items, gap, least_count, position)
  }

  (division, pinned) = share_out(items, max_edge, gap, least_count, position)
  scatter = Scatter.of(all_points(pinned))
  var found = List<LimitedPatch<T>>(), twice_area: i128 = 0
  for at, members in division.kept {
    invariant identical(found.map(done => done.members), division.kept[..at])
    invariant every done in found { done.keeps_limit(max_edge, corner_limit, position) }
    invariant twice_area == found.sum(done => done.outline.twice_area)

    // Keeping the other items out is enough to keep patches apart, however each is loosened.
    // Undoing digs fills in a bay, which is walled by the outline at the gap and closed by one
    // straight edge. So another outline's edge can't enter it and leave again, and would have to
    // end there.
    pins = pinned.kept[at]
    snug = outline(pins, max_edge, pin => pin.spot)
    least_digs = scatter.digs_to_clear(snug.notches(pin => pin.spot))
    fit = loosen(snug, pins, max_edge, corner_limit, least_digs, pin => pin.spot)
    fitted = fit.outline.map(pin => pin.item)
    proof unpinned_outline_is_fitted(fitted, fit.outline, members, pins, fit.setting, position)
    twice_area = add_area(twice_area, fitted.twice_area)
    found.push(LimitedPatch {
      members,
      outline: fitted,
      setting: fit.setting,
      meets_limit: fit.meets_limit,
    })
  }

  LimitedPatches { patches: found, strays: division.strays, twice_area }
}

fn all_points<T: Owned + Copy>(pinned: Division<Pin<T>>) -> List<Point> {
  proved require every pins in pinned.kept {
    every pin in pins { is_in_range(pin.spot) }
  }

  proved require every pin in pinned.strays { is_in_range(pin.spot) }

  pinned.kept.flat_map(pins => pins.map(pin => located(pin.spot)))
    + pinned.strays.map(pin => located(pin.spot))
}

internal spec fn LimitedPatches.member_lists(self) -> [List<T>] {
  @patches.map(patch => patch.members)
}

spec fn LimitedPatch.keeps_limit(
  self,
  max_edge: Int,
  corner_limit: Int,
  position: fn(T) -> (Int, Int),
) -> Bool {
  opaque

  LimitedOutline { outline: @outline, setting: @setting, meets_limit: @meets_limit }.keeps_limit(
    @members, max_edge, corner_limit, position,
  )
}

// Whether this is the outline at the setting that it reports, and is right about the limit. Every
// smaller setting that's allowed would be over the limit, and would have more corners too.
internal spec fn LimitedOutline.keeps_limit(
  self,
  items: [T],
  max_edge: Int,
  corner_limit: Int,
  position: fn(T) -> (Int, Int),
) -> Bool {
  points = items.map(item => placed(position(item)))
  corners = @outline.boundary.size
  @outline.is_fitted(items, @setting, position)
    and @meets_limit == (corners <= corner_limit)
    and @setting >= max_edge
    and all_exceed(points, max_edge, @setting, max(corner_limit, corners))
}

// `snug` is the items' outline at `max_edge`. Its first `least_digs` digs are kept, whatever the
// limit is.
fn loosen<T: Owned + Copy>(
  snug: Outline<T>,
  items: [T],
  max_edge: Int,
  corner_limit: Int,
  least_digs: Size,
  position: pure fn(T) -> (Int, Int),
) -> LimitedOutline<T> fails OutOfRange {
  spec points = items.map(item => placed(position(item)))

  proved require snug.is_fitted(items, max_edge, position) and least_digs <= snug.digs.size
  proved require every item in items { is_in_range(position(item)) }
  claim succeeds and result.keeps_limit(items, max_edge, corner_limit, position)
  claim if succeeds and least_digs == 0 {
    result.meets_limit or is_fewest(points, max_edge, result.outline.boundary.size)
  }

  lengths = whole_lengths(snug.notches(position))
  most_digs = max(snug.digs_within(corner_limit), fewest_digs(lengths, least_digs))
  setting = smallest_setting(lengths, most_digs, max_edge)
  found = if setting == max_edge { snug } else { outline(items, setting, position) }
  proof setting_is_best(
    points,
    max_edge,
    figure(snug, item => placed(position(item))),
    lengths,
    most_digs,
    setting,
    figure(found, item => placed(position(item))),
  )

  meets_limit = found.boundary.size <= corner_limit
  LimitedOutline { outline: found, setting, meets_limit }
}

// How many digs the limit leaves room for, after the corners that no setting removes.
fn Outline.digs_within(self, corner_limit: Int) -> Int {
  undug = @boundary.size - @digs.size
  if corner_limit > undug { corner_limit - undug } else { 0 }
}

// The smallest setting that makes at most `most_digs` digs. `lengths` are those of the edges that
// are dug at `max_edge`, in order. A dig can make an edge longer, so they needn't be descending.
fn smallest_setting(lengths: [Int], most_digs: Int, max_edge: Int) -> Int {
  proved require most_digs >= 0
  claim stops_in_time(lengths, most_digs, max_edge, result)

  if most_digs >= lengths.size { return max_edge }
  lengths[..most_digs + 1].min() else panic("there's at least one length")
}

// The fewest digs that any setting makes, if it has to make `least_digs`. A setting that's tight
// enough for those goes on until it comes to an edge that's shorter than all of theirs.
fn fewest_digs(lengths: [Int], least_digs: Size) -> Size {
  shortest = lengths[..least_digs].min() else return 0
  lengths.find_where(length => length < shortest) else lengths.size
}

fn whole_lengths(digs: [Notch]) -> List<Int> {
  claim are_lengths_of(result, digs)

  digs.map(dig => dig.base.whole_length())
}

fn Outline.notches(self, position: pure fn(T) -> (Int, Int)) -> List<Notch> {
  proved require all_items(self, item => is_in_range(position(item)))
  claim result == figure(self, item => placed(position(item))).digs

  @digs.map(dig => Notch {
    base: geometry.Edge { from: located(position(dig.from)), to: located(position(dig.to)) },
    tip: located(position(dig.through)),
  })
}

fn located(position: (Int, Int)) -> Point {
  point_at(position.0, position.1) else panic("a position that wasn't refused is in range")
}
