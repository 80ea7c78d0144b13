# concave

A Stet package that wraps a scatter of points in one snug, simple outline. It starts from the convex hull, and keeps replacing the longest edge with two edges through a nearby inner point, as long as no point is left outside and the outline doesn't meet itself.

## Using it
Add this folder to your project with `stet add DIR geo/concave`. Then:

```stet
import geo/concave

data Sighting { name: Text, x: Int, y: Int }

fn main() {
  sightings = [
    Sighting { name: "heron", x: 0, y: 0 },
    Sighting { name: "otter", x: 12, y: 0 },
    Sighting { name: "crane", x: 12, y: 10 },
    Sighting { name: "stoat", x: 0, y: 10 },
    Sighting { name: "vole", x: 6, y: 2 },
  ]

  found = concave.outline(sightings, 10, sighting => (sighting.x, sighting.y))

  // This prints "heron vole otter crane stoat".
  Console.print(found.boundary.map(sighting => sighting.name).join(" "))
}
```

The 10 is the longest edge that you'd like to keep, so a smaller number gives a tighter fit. A few times the usual gap between neighbors is a good start. The result holds your own items:

| Field | What it is |
|-|-|
| `shape` | `:polygon`, or `:segment` for points in one line, `:point` for one position, or `:empty` |
| `boundary` | The items on the outline, counterclockwise if y points up. A segment has just its ends |
| `digs` | Each dig's `from`, `through` and `to`, in the order they were made |
| `stuck` | The edges that are still too long, because they couldn't be dug |
| `twice_area` | Twice the area, which is a whole number |

Of several items at one position, the first stands for them all. A coordinate beyond ±10^18 fails with `OutOfRange`, which has the item's index. NOTES.md says which point a dig chooses.

## The demo and the benchmark
    stet build demo/main.stet -o tmp/demo && tmp/demo > tmp/island.svg
    stet build bench/main.stet -o tmp/bench && tmp/bench 100000

The demo draws an island's outline at three settings. In the benchmark, 100,000 points took under half a second at a snug setting, and about a second at a setting of 0. A million took up to 6 and 25 seconds, in under 500 MB.

## What's proved and what's tested
These are proved, for calls that return. The first two are stated for items that are `(x, y)` pairs.
- A tighter setting never gives a larger `twice_area`. That this number is twice the boundary's area is only tested.
- A call fails if a coordinate is beyond ±10^18, and never otherwise.
- The triangle that's chosen for a dig has no inner point in it or on it, apart from the one that's dug to. The proof shares the code's test of whether a point is in a triangle, which is only tested.
- Measuring an edge or a triangle never overflows. Adding up the area is checked at run time.

These are only tested:
- Every point is inside or on the final outline, which never crosses or touches itself.
- Points in one line come back as a segment.
- `stuck` lists exactly the edges that are too long, and none could be dug into two shorter ones.
- Replaying the digs on the convex hull gives the boundary.
- Every call ends, and none panics.

The tests compare the package with a slow model that shares none of its code, on every subset of a 4 by 3 grid and on many generated scatters.
