// All that's inside or on an outline, kept so that it's quick to tell whether two outlines meet.

import ./bounds { Bounded, Bounds }
import ./geometry { Edge, Point }

// A run of consecutive sides. Its chord goes straight from the run's start to its end.
type Run { bounds: Bounds, chord: Edge, parts: Parts }

type Parts = one_side | halves(Run, Run)

pub type Region { ring: Run }

// The corners are those of a simple polygon, the two ends of a segment, or a single point.
pub fn Region.of(corners: [Point]) -> Region {
  require not corners.is_empty()

  Region { ring: Run.of(corners + [corners[0]]) }
}

pub fn Region.bounds(self) -> Bounds { @ring.bounds }

// Whether two regions have any point in common. If their borders don't, each is wholly inside the
// other or wholly outside it, so one corner tells which.
pub fn Region.meets(self, other: Region) -> Bool {
  @ring.winding(other.ring.chord.from) != 0
    or other.ring.winding(@ring.chord.from) != 0
    or @ring.touches(other.ring)
}

// allow(deep-input): each level halves the sides.
fn Run.of(path: [Point]) -> Run {
  require path.size >= 2
  decreases path.size
  claim terminates

  chord = Edge { from: path[0], to: path[path.size - 1] }
  if path.size == 2 {
    return Run { bounds: chord.bounds(), chord, parts: :one_side }
  }

  middle = path.size / 2
  first = Run.of(path[..middle + 1])
  second = Run.of(path[middle..])
  Run { bounds: first.bounds.union(second.bounds), chord, parts: :halves(first, second) }
}

// Adds up how the sides cross the ray below a point. A run can't go around a point that's outside
// its bounds, so then its chord gives the same total.
fn Run.winding(self, point: Point) -> Int {
  if @parts is :halves(first, second) and @bounds.overlaps(point.bounds()) {
    first.winding(point) + second.winding(point)
  } else {
    @chord.crossing(point)
  }
}

fn Run.touches(self, other: Run) -> Bool {
  if not @bounds.overlaps(other.bounds) { return false }
  if @parts is :halves(first, second) and (other.parts is :one_side or @size() >= other.size()) {
    first.touches(other) or second.touches(other)
  } else if other.parts is :halves(first, second) {
    @touches(first) or @touches(second)
  } else {
    // Every corner of a ring starts a side, so this also finds a corner that they share.
    @chord.from == other.chord.from or @chord.collides_with(other.chord)
  }
}

fn Run.size(self) -> Int { @bounds.longer_side() }
