// Cases of `patches` that can be worked out by hand.
import concave { Dig, Edge, GapTooSmall, OutOfRange, Outline, Patch, Patches }
import ./inputs { bay, corner, grid }
import ./model { Spot }

fn split(spots: [Spot], max_edge: Int, gap: Int, least_count: Int) -> Patches<Spot> {
  concave.patches(spots, max_edge, gap, least_count, spot => spot)
}

fn members<T: Owned + Copy>(found: Patches<T>) -> List<List<T>> {
  found.patches.map(patch => patch.members)
}

test "two colonies are outlined apart, and a stray is set aside" {
  small: List<Spot> = [(0, 0), (4, 0), (0, 3)]
  large: List<Spot> = [(100, 0), (112, 0), (112, 10), (100, 10), (106, 2)]
  spots = small + [(50, 50)] + large
  expect split(spots, 10, 12, 3) == Patches<Spot> {
    patches: [
      Patch {
        members: large,
        outline: Outline {
          shape: :polygon,
          boundary: [(100, 0), (106, 2), (112, 0), (112, 10), (100, 10)],
          digs: [Dig { from: (100, 0), through: (106, 2), to: (112, 0) }],
          stuck: [Edge { from: (112, 10), to: (100, 10) }],
          twice_area: 216,
        },
      },
      Patch {
        members: small,
        outline: Outline { shape: :polygon, boundary: small, twice_area: 12 },
      },
    ],
    strays: [(50, 50)],
    twice_area: 228,
  }

  loose = split(spots, 12, 12, 3)
  expect members(loose) == [large, small] and loose.strays == [(50, 50)]
  expect loose.patches.all(patch => patch.outline.digs.is_empty()) and loose.twice_area == 252
}

fn split_letters(setting: Int, least_count: Int) -> Patches<Char> {
  spots: List<Spot> = [(6, 8), (0, 0), (3, 4), (9, 13), (9, 13)]
  letters = "abcde".char_list()
  concave.patches(letters, setting, setting, least_count, letter => spots[Int(letter) - 'a'])
}

test "a patch may be a segment or a point, and repeats count" {
  segment = Patch<Char> {
    members: ['a', 'b', 'c'],
    outline: Outline {
      shape: :segment,
      boundary: ['b', 'a'],
      stuck: [Edge { from: 'b', to: 'a' }],
    },
  }

  point = Patch<Char> { members: ['d', 'e'], outline: Outline { shape: :point, boundary: ['d'] } }
  expect split_letters(5, each(1, 0, Int.min_value()))
    == Patches { patches: [segment, point], strays: [], twice_area: 0 }
  expect split_letters(5, 3) == Patches { patches: [segment], strays: ['d', 'e'], twice_area: 0 }
  expect split_letters(4, 2) == Patches { patches: [point], strays: ['a', 'b', 'c'], twice_area: 0 }
}

test "an island joins its lake's shore before they're counted" {
  shore = grid(5, 5).filter(((x, y)) => x % 40 == 0 or y % 40 == 0)
  spots = shore + [(20, 20)]
  found = split(spots, 10, 10, 17)
  expect members(found) == [spots] and found.strays.is_empty() and found.twice_area == 3200
  expect found.patches[0].outline.boundary.sorted() == shore.sorted()
  expect split(spots, 10, 10, each(18, Int.max_value()))
    == Patches { patches: [], strays: spots, twice_area: 0 }
}

test "an item that touches an outline joins it, and one that's just off it doesn't" {
  touching = split(corner + [(15, 15)], 10, 10, 2)
  expect members(touching) == [corner + [(15, 15)]] and touching.strays.is_empty()
  expect touching.patches[0].outline.boundary.has((15, 15))
  expect touching.patches[0].outline.stuck.size == 2 and touching.twice_area == 900

  apart = split(corner + [(15, 16)], 10, 10, 2)
  expect members(apart) == [corner] and apart.strays == [(15, 16)]
  expect apart.patches[0].outline.stuck.size == 1 and apart.twice_area == 900
}

test "an item inside a joined outline joins in a second round" {
  spots = corner + [(15, 15), (20, 20), (25, 25), (24, 10)]
  found = split(spots, 10, 10, 2)
  expect members(found) == [spots] and found.strays.is_empty() and found.twice_area == 1100
  expect found.patches[0].outline.boundary
    == corner[..4] + [(24, 10), (25, 25), (20, 20), (15, 15), (0, 30), (0, 20), (0, 10)]
}

// With the extra item, the arms are inner points, so the long side can be dug.
test "a smaller gap can give a larger area" {
  spots = corner + [(-8, -8)]
  expect split(spots, 10, 10, 1).twice_area == 900
  expect split(spots, 10, 12, 1).twice_area == 540
  expect model.twice_area(model.outline(spots, 10).ring) == 540
}

test "an item in a bay that's been dug out stays separate" {
  (max_edge, twice_area) = each((15, 2500), (10, 2400))
  found = split(bay() + [(30, 30)], max_edge, 15, 1)
  expect bay().size == 26 and members(found) == [bay(), [(30, 30)]]
  expect found.patches.map(patch => patch.outline.shape) == [:polygon, :point]
  expect found.patches[0].outline.twice_area == twice_area
}

test "far plots leave one outline with long stuck edges, but not their patches" {
  spots = [(0, 0), (-100, -800), (-100, 900), (800, 0)].flat_map(((left, bottom)) => {
    grid(5, 5).map(((x, y)) => (left + x, bottom + y))
  })

  whole = concave.outline(spots, 30, spot => spot)
  expect (whole.boundary.size, whole.stuck.size, whole.twice_area) == (65, 5, 607_700)
  expect whole.stuck.has(Edge { from: (40, 0), to: (-60, -760) })

  found = split(spots, 30, 30, 3)
  expect found.patches.size == 4 and found.strays.is_empty()
  for patch in found.patches {
    Outline { boundary, stuck, twice_area, .. } = patch.outline
    expect (boundary.size, stuck.size, twice_area) == (16, 0, 3200)
  }
}

test "the largest gaps are exact, and equal patches are in order of position" {
  far = 10.pow(18)
  spots: List<Spot> = [(far, far), (-far, far), (far, -far), (-far, -far)]
  whole = split(spots, 0, each(2 * far, Int.max_value()), 1)
  expect members(whole) == [spots] and whole.twice_area == i128(far) * far * 8
  expect members(split(spots, 0, 2 * far - 1, 1))
    == [[(-far, -far)], [(-far, far)], [(far, -far)], [(far, far)]]
}

expect split([], 0, 0, 1) == Patches { patches: [], strays: [], twice_area: 0 }

test "a small gap is refused first, and then a far position" {
  spots: List<Spot> = [(0, 0), (1, 0), (10.pow(18) + 1, 0)]
  given = spots[..each(0, 3)]
  expect split(given, 10, 9, 2) fails GapTooSmall { gap: 9, max_edge: 10 }
  expect split(given, -5, -1, 2) fails GapTooSmall { gap: -1, max_edge: -5 }
  expect split(spots, 10, 10, 2) fails OutOfRange { index: 2 }
}

test "a refusal says what's wrong with the gap" {
  expect "{GapTooSmall { gap: 9, max_edge: 10 }}" == "the gap, 9, is below the longest edge, 10"
  expect "{GapTooSmall { gap: -1, max_edge: each(-5, 10) }}" == "the gap, -1, is below 0"
}
