# concave

A Stet package that wraps a scatter of points in one snug, simple outline. It starts from the convex hull, and keeps replacing the longest edge with two edges through a nearby inner point, as long as no point is left outside and the outline doesn't meet itself.

## Using it
Add this folder to your project with `stet add DIR geo/concave`. Then:

```stet
import geo/concave

data Sighting { name: Text, x: Int, y: Int }

fn main() {
  sightings = [
    Sighting { name: "heron", x: 0, y: 0 },
    Sighting { name: "otter", x: 12, y: 0 },
    Sighting { name: "crane", x: 12, y: 10 },
    Sighting { name: "stoat", x: 0, y: 10 },
    Sighting { name: "vole", x: 6, y: 2 },
  ]

  found = concave.outline(sightings, 10, sighting => (sighting.x, sighting.y))

  // This prints "heron vole otter crane stoat".
  Console.print(found.boundary.map(sighting => sighting.name).join(" "))
}
```

The 10 is the longest edge that you'd like to keep, so a smaller number gives a tighter fit. A few times the usual gap between neighbors is a good start. If your points are in rows, keep it above the gap between the rows, or the outline will run in between them and leave long edges in `stuck`. The result holds your own items:

| Field | What it is |
|-|-|
| `shape` | `:polygon`, or `:segment` for points in one line, `:point` for one position, or `:empty` |
| `boundary` | The items on the outline, counterclockwise if y points up. A segment has just its ends |
| `digs` | Each dig's `from`, `through` and `to`, in the order they were made |
| `stuck` | The edges that are still too long, because they couldn't be dug |
| `twice_area` | Twice the area, which is a whole number |

Of several items at one position, the first stands for them all. A coordinate beyond ±10^18 fails with `OutOfRange`, which has the item's index. NOTES.md says which point a dig chooses.

## The demo and the benchmark
    stet build demo/main.stet -o tmp/demo && tmp/demo > tmp/island.svg
    stet build bench/main.stet -o tmp/bench && tmp/bench 100000

The demo draws an island's outline at three settings. In the benchmark, 100,000 points took up to 0.7 seconds at a snug setting, and 1.5 at a setting of 0. A million took up to 11 and 36 seconds, in about 500 MB.

Some shapes are slower, and their time grows faster than their size. At a setting of 0, a slanted grid of a million points took nearly two minutes, and the worst that we found for 44,000, in two uneven bundles of rows, took 9 seconds.

## What's proved and what's tested
These are proved of what `outline` returns:
- **Every point is inside or on the outline.** It's a corner, or the polygon winds around it once.
- **A polygon never crosses or touches itself.** No corner repeats, and two sides have no point in common but a corner of both.
- **A tighter setting never gives a larger area,** and `twice_area` is twice the area of `boundary`, by the shoelace formula.
- **Points in one line come back as a segment** between the two outermost. One position gives a point, none gives an empty outline, and anything else gives a polygon.
- **`stuck` has each edge that's too long, once, and no other.** None could be dug into two shorter edges without its triangle holding another point, or a new edge touching the outline.
- **Replaying the digs on the convex hull gives the boundary,** which starts at the lowest point. Only an edge that's too long is dug, and no dig's triangle has another point in it or on it.
- Every item in the result is yours, and is the first at its position.
- A call fails if a coordinate is beyond ±10^18, and never otherwise. It names the first such item.

It's also proved that every call ends, if it has fewer than 2^32 items, and that it can't panic except in two ways:
- Adding up the area is checked for overflow at run time. The largest square takes under a twentieth of the range, but it isn't proved that no outline is larger.
- The tree of points is walked by recursion, so the stack could run out. The tree should be at most 154 levels deep, which isn't proved.

The proofs suppose that memory doesn't run out, and that your `position` returns, has no effects and always gives an item the same position. The package only copies items, so they were made for items that are Ints with any such function, and for the demo's and the benchmark's own.

These are only tested:
- Which edge is dug next and to which point, how ties are settled, and the order of `stuck`.
- That a polygon's area is positive, so that it runs counterclockwise.
- That a tighter setting continues a looser one's digs, and that the order of the items has no effect on where the outline runs.
- Speed. test/large.sh outlines a million points within a time limit, and test/rows.sh checks that long rows of points aren't far slower than a scatter.

The tests compare the package with a slow model that shares none of its code, on every subset of a 4 by 3 grid and on many generated scatters.

To review the claims, read those on `outline`, and then rules.stet, proved.stet and plane/terms.stet, which defines words such as "simple" and "touches" without calling the package's code. The lemmas are in proofs/ and plane/proofs/.
