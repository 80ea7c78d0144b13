// A slow, plain version of the package, which shares none of its code. It judges a dig by making it
// and looking at the whole of the new outline.

pub type Spot = (Int, Int)

fn turn(a: Spot, b: Spot, c: Spot) -> Int { (b.0 - a.0) * (c.1 - a.1) - (b.1 - a.1) * (c.0 - a.0) }

fn dot(a: Spot, b: Spot, c: Spot) -> Int { (b.0 - a.0) * (c.0 - a.0) + (b.1 - a.1) * (c.1 - a.1) }

pub fn squared(a: Spot, b: Spot) -> Int { dot(a, b, b) }

fn is_on(a: Spot, b: Spot, spot: Spot) -> Bool { turn(a, b, spot) == 0 and dot(spot, a, b) <= 0 }

pub fn sides(ring: [Spot]) -> List<(Spot, Spot)> {
  List.filled_by(ring.size, i => (ring[i], ring[(i + 1) % ring.size]))
}

pub fn twice_area(ring: [Spot]) -> Int { sides(ring).sum(((a, b)) => a.0 * b.1 - a.1 * b.0) }

// No corner is on any side but its own two, and no two sides cross.
pub fn is_simple(ring: [Spot]) -> Bool {
  edges = sides(ring)
  ring.all(corner => edges.count(((a, b)) => is_on(a, b, corner)) == 2)
    and not edges.any(
      ((a, b)) => edges.any(((c, d)) => straddles(a, b, c, d) and straddles(c, d, a, b))
    )
}

fn straddles(a: Spot, b: Spot, c: Spot, d: Spot) -> Bool {
  turn(a, b, c).sign() * turn(a, b, d).sign() < 0
}

// Each spot is on a side, or a ray from it crosses an odd number of them.
pub fn holds_all(ring: [Spot], spots: [Spot]) -> Bool {
  edges = sides(ring)
  spots.all(spot => {
    edges.any(((a, b)) => is_on(a, b, spot))
      or edges.count(((a, b)) => crosses_ray(a, b, spot)) % 2 == 1
  })
}

fn crosses_ray(a: Spot, b: Spot, spot: Spot) -> Bool {
  (a.1 <= spot.1 < b.1 and turn(a, b, spot) > 0) or (b.1 <= spot.1 < a.1 and turn(a, b, spot) < 0)
}

// Whether two outlines have a point in common. Either may be a segment or a single spot.
pub fn meet(ring: [Spot], other: [Spot]) -> Bool {
  ring.any(corner => holds_all(other, [corner]))
    or other.any(corner => holds_all(ring, [corner]))
    or sides(ring).any(
      ((a, b)) => sides(other).any(((c, d)) => straddles(a, b, c, d) and straddles(c, d, a, b))
    )
}

pub fn is_in_line(spots: [Spot]) -> Bool {
  spots.all(a => spots.all(b => turn(spots[0], a, b) == 0))
}

// The convex hull by gift wrapping, for spots that aren't in one line.
pub fn band(spots: [Spot]) -> List<Spot> {
  var ring: List<Spot> = [spots.sorted()[0]]
  loop {
    last = ring[ring.size - 1]
    ahead = spots.filter(to => to != last and spots.all(spot => turn(last, to, spot) >= 0))
    next = ahead.min_by(to => squared(last, to)) else panic("a hull always goes on")
    if next == ring[0] { return ring }
    ring.push(next)
  }
}

pub fn dug(ring: [Spot], from: Spot, through: Spot, to: Spot) -> List<Spot> {
  at = sides(ring).find((from, to)) else panic("only a side can be dug")
  ring[..at + 1] + [through] + ring[at + 1..]
}

pub fn can_dig(ring: [Spot], spots: [Spot], from: Spot, through: Spot, to: Spot) -> Bool {
  after = dug(ring, from, through, to)
  is_simple(after) and holds_all(after, spots)
}

pub fn shortens(from: Spot, through: Spot, to: Spot) -> Bool {
  squared(from, through) < squared(from, to) and squared(through, to) < squared(from, to)
}

// The distance that NOTES.md describes, times the side's length.
fn distance(a: Spot, b: Spot, spot: Spot) -> Int {
  turn(a, b, spot) + max(0, -dot(a, b, spot)) + max(0, -dot(b, a, spot))
}

pub data Answer { ring: List<Spot>, digs: List<(Spot, Spot, Spot)>, stuck: List<(Spot, Spot)> }

pub fn outline(spots: [Spot], max_edge: Size) -> Answer {
  var ring = band(spots), digs = List<(Spot, Spot, Spot)>(), stuck = List<(Spot, Spot)>()
  loop {
    long =
      sides(ring).filter(((a, b)) => squared(a, b) > max_edge * max_edge and not stuck.has((a, b)))
    (from, to) = long.min_by(((a, b)) => (-squared(a, b), a.0, a.1))
      else return Answer { ring, digs, stuck }
    nearby = spots
      .filter(spot => not ring.has(spot) and turn(from, to, spot) > 0)
      .filter(spot => distance(from, to, spot) <= squared(from, to))
      .sorted_by(spot => (distance(from, to, spot), spot.0, spot.1))

    chosen = nearby.first_where(spot => {
      (spot == nearby[0] or shortens(from, spot, to)) and can_dig(ring, spots, from, spot, to)
    })

    if chosen is some(through) {
      ring = dug(ring, from, through, to)
      digs.push((from, through, to))
    } else {
      stuck.push((from, to))
    }
  }
}

// The corners of any outline, even that of a single spot or of spots in one line.
pub fn corners(spots: [Spot], max_edge: Size) -> List<Spot> {
  if not is_in_line(spots) { return outline(spots, max_edge).ring }
  line = spots.sorted()
  Set.of(line.first_items(1) + line.last_items(1)).keys()
}

pub data Choice { setting: Size, ring: List<Spot> }

// The corners at every setting, from `max_edge` up to one that no edge is longer than.
pub fn choices(spots: [Spot], max_edge: Size) -> List<Choice> {
  widest = spots.flat_map(a => spots.map(b => squared(a, b))).max() else 0
  var all = List<Choice>()
  for setting in max_edge..=max(max_edge, widest.isqrt() + 1) {
    all.push(Choice { setting, ring: corners(spots, setting) })
  }

  all
}

// The first choice that's within the limit, or else the first with the fewest corners.
pub fn choose(all: [Choice], corner_limit: Int) -> Choice {
  if all.first_where(choice => choice.ring.size <= corner_limit) is some(fit) { return fit }
  all.min_by(choice => (choice.ring.size, choice.setting)) else panic("there's always a choice")
}

// Joins all the groups that are linked, directly or through others. `is_linked` takes two indexes.
fn joined(groups: [List<Spot>], is_linked: fn(Size, Size) -> Bool) -> List<List<Spot>> {
  var left = List.filled_by(groups.size, i => i), all = List<List<Spot>>()
  while left.pop() is some(first) {
    var reached: List<Int> = [first]
    while left.find_where(i => reached.any(other => is_linked(i, other))) is some(at) {
      reached.push(left.remove(at))
    }

    all.push(reached.flat_map(i => groups[i]))
  }

  all
}

// `rounds` is how many times some groups were joined because their outlines met.
pub data Split { members: List<List<Spot>>, strays: List<Spot>, rounds: Int }

fn chains(spots: [Spot], step: Int) -> List<List<Spot>> {
  joined(spots.map(spot => [spot]), (a, b) => squared(spots[a], spots[b]) <= step * step)
}

pub fn split(spots: [Spot], gap: Size, least_count: Int, plain_rounds: Size = 20) -> Split {
  var groups = chains(spots, gap), rounds = 0
  loop {
    rings = groups.map(group => corners(group, gap))
    var paths = List<List<Spot>>()
    if rounds >= plain_rounds {
      meeting = rings.filter(ring => rings.count(other => meet(ring, other)) > 1)
      starts = groups.filter(group => meeting.any(ring => group.has(ring[0]))).flat_map(all => all)
      paths = chains(spots, gap * 2.pow(rounds + 1 - plain_rounds))
        .filter(path => path.any(spot => starts.has(spot)))
    }

    groups = joined(groups, (a, b) => {
      meet(rings[a], rings[b]) or paths.any(path => {
        groups[a].any(spot => path.has(spot)) and groups[b].any(spot => path.has(spot))
      })
    })

    if groups.size == rings.size { break }
    rounds += 1
  }

  kept = groups
    .filter(group => group.size >= least_count)
    .sorted_by(group => (-group.size, group.sorted()[0]))

  Split {
    members: kept.map(group => spots.filter(spot => group.has(spot))),
    strays: spots.filter(spot => not kept.any(group => group.has(spot))),
    rounds,
  }
}

const square: List<Spot> = [(0, 0), (4, 0), (4, 4), (0, 4)]

test "the model rejects outlines that cross, touch or double back" {
  expect is_simple(square)
  expect not is_simple([(0, 0), (4, 4), (4, 0), (0, 4)])
  expect not is_simple(dug(square, (0, 0), each((2, 4), (4, 4), (5, 0)), (4, 0)))
}

test "the model sees a stranded spot" {
  ring = dug(square, (0, 0), (2, 2), (4, 0))
  expect holds_all(ring, [(1, 1), (1, 2), (2, 3), (4, 4)])
  expect not holds_all(ring, [each((2, 1), (2, 0), (-1, 2))])
}
