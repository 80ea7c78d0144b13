// A k-d tree that holds all the points, and the outline as a link from each of its points to the
// next. It finds what's near an edge without looking at the rest.

import ./bounds { Bounded, Bounds }
import ./cut { Cut, halves_are_smaller_and_distinct, halving_divides }
import ./fence {
  Fence, fence_may_hold_tip, fence_may_meet_edge, fence_may_meet_point, surrounds, union,
}
import ./geometry { Edge, Notch, Point }

const leaf_size = 16

// A path down the tree has at most this many cuts between rows. Each of its other cuts halves a
// side of under 2^61, so there are at most 122 of those.
const max_row_cuts = 32

// A point on the outline has a next one, and an inner point doesn't.
data Site { point: Point, next: Point? }

type Content = leaf(List<Site>) | halves(Cut, Tree, Tree)

// `inner` surrounds the inner points, and `edges` surrounds the edges that start in this tree.
pub type Tree { content: Content, inner: Fence?, edges: Fence? }
  claim every point: Point {
    if @content.has_inner(point) { surrounds(@inner, point) }
  }
  claim every edge: Edge {
    if @content.has_edge(edge) { surrounds(@edges, edge.from) and surrounds(@edges, edge.to) }
  }
  claim every point: Point {
    if @content is :halves(_, lower, upper)
        and (surrounds(lower.edges, point) or surrounds(upper.edges, point)) {
      surrounds(@edges, point)
    }
  }
  claim every point: Point {
    if @content is :halves(cut, lower, upper) {
      not (if cut.is_lower(point) { upper.has_point(point) } else { lower.has_point(point) })
    }
  }

pub spec fn Tree.has_point(self, point: Point) -> Bool { @content.has_point(point) }

pub spec fn Tree.has_inner(self, point: Point) -> Bool { @content.has_inner(point) }

pub spec fn Tree.has_edge(self, edge: Edge) -> Bool { @content.has_edge(edge) }

spec fn Content.has_point(self, point: Point) -> Bool {
  match self {
    :leaf(sites) => any site in sites { site.point == point }
    :halves(_, lower, upper) => lower.content.has_point(point) or upper.content.has_point(point)
  }
}

spec fn Content.has_edge(self, edge: Edge) -> Bool {
  claim if result { @has_point(edge.from) }

  match self {
    :leaf(sites) => any site in sites { site.point == edge.from and site.next == edge.to }
    :halves(_, lower, upper) => lower.content.has_edge(edge) or upper.content.has_edge(edge)
  }
}

spec fn Content.has_inner(self, point: Point) -> Bool {
  claim if result { @has_point(point) }

  match self {
    :leaf(sites) => any site in sites { site.point == point and site.next is none }
    :halves(_, lower, upper) => lower.content.has_inner(point) or upper.content.has_inner(point)
  }
}

// Makes a tree in which every point is an inner one.
// allow(deep-input): see `max_row_cuts`.
internal fn Tree.of(points: [Point], row_cuts: Size = max_row_cuts) -> Tree {
  proved require points.all_distinct(point => point)
  decreases points.size
  claim terminates
  claim every point: Point { result.has_inner(point) == points.has(point) }
  claim every point: Point { result.has_point(point) == points.has(point) }
  claim every edge: Edge { not result.has_edge(edge) }
  claim result.edges is none

  content: Content = if points.size > leaf_size and Bounds.around(points) is some(bounds) {
    lane = if row_cuts > 0 { Cut.between_rows(points, bounds) } else { none }
    row_cuts_left = row_cuts - Int(lane is not none)
    cut = lane else Cut.halving(bounds)

    // Either kind of cut has points on both sides, so the recursion ends.
    proof halving_divides(points, bounds)
    proof halves_are_smaller_and_distinct(points, cut)
    lower = Tree.of(points.filter(point => cut.is_lower(point)), row_cuts_left)
    upper = Tree.of(points.filter(point => not cut.is_lower(point)), row_cuts_left)
    :halves(cut, lower, upper)
  } else {
    :leaf(points.map(point => Site { point, next: none }))
  }

  inner = content.around_inner()
  Tree { content, inner, edges: none }
}

// Adds an edge from one of the tree's points, in place of any that already starts there.
pub fn Tree.link(edit self, edge: Edge) { _ = @relink(edge) }

// Which of a tree's fences a link has moved. One that's made of two unmoved ones is left as it is.
data Moved { inner: Bool, edges: Bool }

fn Tree.relink(edit self, edge: Edge) -> Moved {
  claim result.edges or @edges == old @edges
  claim every point: Point { @has_point(point) == (old self).has_point(point) }
  claim every point: Point {
    @has_inner(point) == ((old self).has_inner(point) and point != edge.from)
  }

  claim every other: Edge {
    @has_edge(other)
      == if other.from == edge.from {
        other == edge and (old self).has_point(edge.from)
      } else {
        (old self).has_edge(other)
      }
  }

  below = match edit @content {
    :leaf(sites) => {
      link_site(edit sites, edge)
      Moved { inner: true, edges: true }
    }
    :halves(cut, lower, upper) => if cut.is_lower(edge.from) {
      lower.relink(edge)
    } else {
      upper.relink(edge)
    }
  }

  var moved = Moved { inner: false, edges: false }
  if below.inner {
    moved.inner = replace_fence(edit @inner, @content.around_inner())
  }

  if below.edges {
    moved.edges = replace_fence(edit @edges, @content.around_edges())
  }

  moved
}

// Returns whether the new fence differs from the old one.
fn replace_fence(edit fence: Fence?, to: Fence?) -> Bool { replace(edit fence, to) != to }

fn link_site(edit sites: List<Site>, edge: Edge) {
  claim sites.size == old sites.size and every at in 0..sites.size {
    sites[at].point == (old sites)[at].point
      and sites[at].next
        == if sites[at].point == edge.from { some(edge.to) } else { (old sites)[at].next }
  }

  for edit site in sites {
    if site.point == edge.from { site.next = edge.to }
  }
}

fn Content.around_inner(self) -> Fence? {
  claim every point: Point {
    if @has_inner(point) { surrounds(result, point) }
  }

  match self {
    :leaf(sites) => {
      var points = List<Point>()
      for at, site in sites {
        invariant every done in sites[..at] {
          if done.next is none { points.has(done.point) }
        }

        if site.next is none { points.push(site.point) }
      }

      Fence.around(points)
    }
    :halves(_, lower, upper) => union(lower.inner, upper.inner)
  }
}

fn Content.around_edges(self) -> Fence? {
  claim every edge: Edge {
    if @has_edge(edge) { surrounds(result, edge.from) and surrounds(result, edge.to) }
  }

  claim every point: Point {
    if self is :halves(_, lower, upper)
        and (surrounds(lower.edges, point) or surrounds(upper.edges, point)) {
      surrounds(result, point)
    }
  }

  match self {
    :leaf(sites) => {
      var ends = List<Point>()
      for at, site in sites {
        invariant every done in sites[..at] {
          if done.next is some(next) { ends.has(done.point) and ends.has(next) }
        }

        if site.next is some(next) { ends.extend([site.point, next]) }
      }

      Fence.around(ends)
    }
    :halves(_, lower, upper) => union(lower.edges, upper.edges)
  }
}

// The point that follows this one, if it's on the outline.
pub fn Tree.next(self, point: Point) -> Point? {
  claim if result is some(to) {
    @has_edge(Edge { from: point, to })
  } else {
    @has_inner(point) or not @has_point(point)
  }

  match @content {
    :leaf(sites) => (try sites.first_where(site => site.point == point)).next
    :halves(cut, lower, upper) => if cut.is_lower(point) {
      lower.next(point)
    } else {
      upper.next(point)
    }
  }
}

// Whether the notch covers an inner point other than its tip, for which `counts` is true.
pub fn Tree.has_point_in(self, notch: Notch, counts: pure fn(Point) -> Bool) -> Bool {
  claim every point: Point {
    if @has_inner(point) and notch.strands(point) and counts(point) { result }
  }

  claim if result {
    any point: Point {
      @has_inner(point) and point != notch.tip and notch.covers(point) and counts(point)
    }
  }

  prove every point: Point {
    if @has_inner(point) and notch.strands(point) {
      @inner is some(fence) and fence.may_meet(notch)
    }
  } by {
    if @inner is some(fence) { fence_may_meet_point(fence, notch, point) }
  }

  if not (@inner is some(fence) and fence.may_meet(notch)) { return false }
  match @content {
    :leaf(sites) => sites.any(site => {
      site.next is none
        and site.point != notch.tip
        and notch.covers(site.point)
        and counts(site.point)
    })
    :halves(_, lower, upper) =>
      lower.has_point_in(notch, counts) or upper.has_point_in(notch, counts)
  }
}

// Whether the notch collides with an edge of the outline.
pub fn Tree.has_edge_across(self, notch: Notch) -> Bool {
  claim every edge: Edge {
    if @has_edge(edge) and notch.base.leftward(notch.tip) > 0 and notch.collides_with(edge) {
      result
    }
  }

  claim if result {
    any edge: Edge { @has_edge(edge) and notch.collides_with(edge) }
  }

  prove every edge: Edge {
    if @has_edge(edge) and notch.base.leftward(notch.tip) > 0 and notch.collides_with(edge) {
      @edges is some(fence) and fence.may_meet(notch)
    }
  } by {
    if @edges is some(fence) { fence_may_meet_edge(fence, notch, edge) }
  }

  if not (@edges is some(fence) and fence.may_meet(notch)) { return false }
  match @content {
    :leaf(sites) => sites.any(
      site => site.next is some(to) and notch.collides_with(Edge { from: site.point, to })
    )
    :halves(_, lower, upper) => lower.has_edge_across(notch) or upper.has_edge_across(notch)
  }
}

// Of the edges that the notch collides with, the one that reaches farthest along either axis.
pub fn Tree.widest_edge_across(self, notch: Notch) -> Edge? {
  claim if result is some(edge) { @has_edge(edge) and notch.collides_with(edge) }

  var widest: Edge? = none
  @widen(edit widest, notch)
  widest
}

fn Tree.widen(self, edit widest: Edge?, notch: Notch) {
  claim widest == old widest
    or (widest is some(edge) and @has_edge(edge) and notch.collides_with(edge))

  fence = @edges else return
  if not (is_wider(fence.bounds, widest) and fence.may_meet(notch)) { return }
  match @content {
    :leaf(sites) => for site in sites {
      edge = Edge { from: site.point, to: site.next else continue }
      if is_wider(edge.bounds(), widest) and notch.collides_with(edge) { widest = edge }
    }
    :halves(_, lower, upper) => {
      lower.widen(edit widest, notch)
      upper.widen(edit widest, notch)
    }
  }
}

fn is_wider(bounds: Bounds, widest: Edge?) -> Bool {
  rival = widest else return true
  bounds.longer_side() > rival.bounds().longer_side()
}

// Of the notches from an edge to the inner points in its reach, returns the shallowest that
// `accepts` allows. The search skips any fence for which `may_accept` is false.
pub fn Tree.shallowest(
  self,
  base: Edge,
  may_accept: fn(Fence) -> Bool,
  accepts: pure fn(Notch) -> Bool,
) -> Notch? {
  var best: Notch? = none
  @improve(edit best, base, @least_depth(base), may_accept, accepts)
  best
}

fn Tree.improve(
  self,
  edit best: Notch?,
  base: Edge,
  least_depth: i128?,
  may_accept: fn(Fence) -> Bool,
  accepts: pure fn(Notch) -> Bool,
) {
  proved require least_depth == @least_depth(base)
  claim best == old best
    or (best is some(notch)
      and notch.base == base
      and notch.is_within_reach()
      and @has_inner(notch.tip)
      and accepts(notch))
  claim every tip: Point {
    if best is none and @has_inner(tip) and Notch { base, tip }.is_within_reach() {
      is_ruled_out(tip, may_accept) or not accepts(Notch { base, tip })
    }
  }

  prove every tip: Point {
    if @has_inner(tip) and Notch { base, tip }.is_within_reach() {
      least_depth is not none and surrounds(@inner, tip)
    }
  } by {
    if @inner is some(fence) { fence_may_hold_tip(fence, Notch { base, tip }) }
  }

  depth = least_depth else return
  fence = @inner else return
  if not (beats(depth, fence.bounds.low, best) and may_accept(fence)) { return }

  match @content {
    :leaf(sites) => for at, site in sites {
      invariant best is not none or every done in sites[..at] {
        if done.next is none and Notch { base, tip: done.point }.is_within_reach() {
          not accepts(Notch { base, tip: done.point })
        }
      }

      notch = Notch { base, tip: site.point }
      is_candidate = site.next is none and notch.is_within_reach()
      if is_candidate and beats(notch.depth(), notch.tip, best) and accepts(notch) { best = notch }
    }
    :halves(_, lower, upper) => {
      // What's found in the nearer half often rules out the other.
      (lower_depth, upper_depth) = (lower.least_depth(base), upper.least_depth(base))
      if lower_depth is some(below) and upper_depth is some(above) and above < below {
        upper.improve(edit best, base, upper_depth, may_accept, accepts)
        lower.improve(edit best, base, lower_depth, may_accept, accepts)
      } else {
        lower.improve(edit best, base, lower_depth, may_accept, accepts)
        upper.improve(edit best, base, upper_depth, may_accept, accepts)
      }
    }
  }
}

// Whether the point is in some fence that a search may skip.
spec fn is_ruled_out(point: Point, may_accept: fn(Fence) -> Bool) -> Bool {
  any fence: Fence { fence.holds(point) and not may_accept(fence) }
}

fn Tree.least_depth(self, base: Edge) -> i128? { @inner?.least_depth(base) }

// A tie goes to the lower tip, so that the answer doesn't depend on the shape of the tree.
fn beats(depth: i128, tip: Point, best: Notch?) -> Bool {
  rival = best else return true
  (depth, tip) < (rival.depth(), rival.tip)
}
