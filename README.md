# concave

This Stet package wraps a scatter of points in one snug, simple outline, such as the range of some bird sightings or a geofence around some sites. It starts from the convex hull, and keeps replacing the longest edge with two edges through a nearby inner point. That's called a dig, and it's only made if no point is left outside and the outline doesn't meet itself.

| To get | Call |
|-|-|
| One outline around all your items | `outline` |
| An outline for each separate colony, with the strays set aside | `patches` |
| Either of those, with no more corners than your map allows | `limited_outline` or `limited_patches` |

## One outline
In your own project, run `stet add DIR geo/concave`, where DIR is this folder. Then save this as example.stet, and run `stet run example.stet`. The later examples run in the same way.

```stet
import geo/concave

data Sighting { name: Text, x: Int, y: Int }

fn main() {
  sightings = [
    Sighting { name: "heron", x: 0, y: 0 },
    Sighting { name: "otter", x: 12, y: 0 },
    Sighting { name: "crane", x: 12, y: 10 },
    Sighting { name: "stoat", x: 0, y: 10 },
    Sighting { name: "vole", x: 6, y: 2 },
  ]

  found = concave.outline(sightings, 10, sighting => (sighting.x, sighting.y))

  // This prints "heron vole otter crane stoat".
  Console.print(found.boundary.map(sighting => sighting.name).join(" "))
}
```

The 10 is `max_edge`, the longest edge that you'd like to keep. It's also called the setting, and a smaller one gives a tighter fit. A few times the usual distance between neighbors is a good start. If your points are in rows, keep it above the distance between the rows, or the outline will run in between them and leave long edges in `stuck`.

The result holds your own items, in these fields:

| Field | What it is |
|-|-|
| `shape` | `:polygon`, or `:segment` for points in one line, `:point` for one position, or `:empty` |
| `boundary` | The items on the outline, counterclockwise if y points up. A segment has just its ends |
| `digs` | Each dig's `from`, `through` and `to`, in the order they were made |
| `stuck` | The edges that are still too long, because they couldn't be dug |
| `twice_area` | Twice the area, which is a whole number |

Positions are whole numbers. A coordinate beyond ±10^18 fails with `OutOfRange`, which has the item's index. Of several items at one position, the first stands for them all.

Every call asks for each item's position once at most, and its whole answer is about the positions that it was given. So `position` may blur a site at random.

A stuck edge may be far longer than your setting, and may hold in a lot of empty land. If your items are in colonies that are far apart, use `patches`. NOTES.md says which point a dig chooses.

## Separate patches
One outline joins separate colonies across empty land, and each stray drags out a spike. `patches` outlines each colony by itself:

```stet
import geo/concave

data Sighting { name: Text, x: Int, y: Int }

fn main() {
  sightings = [
    Sighting { name: "heron", x: 0, y: 0 },
    Sighting { name: "otter", x: 4, y: 0 },
    Sighting { name: "crane", x: 0, y: 3 },
    Sighting { name: "stoat", x: 50, y: 50 },
    Sighting { name: "vole", x: 100, y: 0 },
    Sighting { name: "shrew", x: 108, y: 6 },
  ]

  found = concave.patches(
    sightings,
    max_edge: 10,
    gap: 12,
    least_count: 2,
    position: sighting => (sighting.x, sighting.y),
  )

  // This prints "heron otter crane", then "vole shrew", and then "stray: stoat".
  for patch in found.patches {
    Console.print(patch.members.map(sighting => sighting.name).join(" "))
  }

  for stray in found.strays { Console.print("stray: {stray.name}") }
}
```

The result has these fields:

| Field | What it is |
|-|-|
| `patches` | Each one's `members`, in the order given, and the `outline` that they have at `max_edge`. The one with the most members is first, and a tie goes to the lowest position, by x and then y |
| `strays` | The items that were set aside, in the order given |
| `twice_area` | Twice the patches' total area |

Items go together if a chain of them has no step longer than `gap`. Groups are then joined until their outlines, at a setting of `gap`, no longer cross, touch or nest. So an island in a closed lake joins its shore, but a colony in a bay that's been dug out stays separate. A group that ends up with fewer than `least_count` items, counting repeats, is set aside.

A gap below 0 or below `max_edge` fails with `GapTooSmall`. That's checked first, and then the coordinates, as above.

### Choosing a gap
Make the gap wider than the empty stretches within a colony, and narrower than the land between two. Three or four times the usual distance between neighbors is a good start. At about that distance itself, an even scatter breaks into many ragged patches, and a small change in the gap regroups them. Choose the gap first, and then lower `max_edge` for a tighter fit, which never changes the members.

A smaller gap doesn't promise a smaller area. It changes which items are outlined together, and so which digs can be made. An L of seven items, 10 apart, can't be dug, and has an area of 450. A gap that takes in an eighth item, just behind its corner, brings that down to 270.

## A limit on corners
If your map or geofence takes only so many corners, `limited_outline` finds the smallest setting that fits, from your longest edge up:

```stet
import geo/concave

data Sighting { name: Text, x: Int, y: Int }

fn main() {
  sightings = [
    Sighting { name: "heron", x: 0, y: 0 },
    Sighting { name: "otter", x: 12, y: 0 },
    Sighting { name: "crane", x: 12, y: 10 },
    Sighting { name: "stoat", x: 0, y: 10 },
    Sighting { name: "vole", x: 6, y: 2 },
  ]

  fit = concave.limited_outline(
    sightings,
    max_edge: 10,
    corner_limit: 4,
    position: sighting => (sighting.x, sighting.y),
  )

  // This prints "4 corners at 12".
  if fit.meets_limit { Console.print("{fit.outline.boundary.size} corners at {fit.setting}") }
}
```

`fit.outline` is what `outline` gives at `fit.setting`, so its stuck edges are judged against that. **Check `meets_limit`,** since a limit that can't be met isn't a failure. You then get the smallest setting with the fewest corners. Every item along a straight side is a corner, so a polygon never has fewer than the convex hull does, counting those.

### A limit for each patch
`limited_patches` has the members and strays that `patches` does, in the same order, and gives each patch its own `outline`, `setting` and `meets_limit`. A setting may be above the gap. But a patch is never loosened so far that it takes in a stray or touches another patch.

So one stray in a bay can leave a patch far over its corner limit. If the limit matters more to you than keeping the stray out, call `limited_outline` on the patch's members. That gives the fit that the patch would get alone, which may take the stray in, as it does here:

```stet
import geo/concave

fn main() {
  // This is a round island with a narrow bay, and one stray in the bay.
  var spots = List<(Int, Int)>()
  for i in -10..=10 {
    for j in -10..=10 {
      is_bay = i.abs() <= 1 and j >= 5
      if i * i + j * j <= 100 and not is_bay { spots.push((10 * i, 10 * j)) }
    }
  }

  spots.push((0, 60))

  found = concave.limited_patches(
    spots,
    max_edge: 10,
    gap: 15,
    least_count: 3,
    corner_limit: 30,
    position: spot => spot,
  )

  // This prints "43 corners, or 27 alone".
  for patch in found.patches {
    if patch.meets_limit { continue }
    alone = concave.limited_outline(patch.members, 10, 30, spot => spot)
    Console.print("{patch.outline.boundary.size} corners, or {alone.outline.boundary.size} alone")
  }
}
```

## The demo
The demo draws an island's outline at three settings. Run this in the package's folder, and then open tmp/island.svg:

    stet build demo/main.stet -o tmp/demo && tmp/demo > tmp/island.svg

## How long it takes
A hundred thousand scattered items take seconds at most, in any of the four calls. These are the times that we measured:

| Call | 100,000 items | A million items |
|-|-|-|
| `outline`, at a snug setting | up to 0.6 seconds | up to 11 seconds |
| `outline`, at a setting of 0 | up to 1.6 seconds | up to 46 seconds, in about 450 MB |
| `patches` | 0.1 to 2 seconds | up to 20 seconds |
| With a corner limit | up to 2 seconds | 1 second for a limit of 5,000, and 11 for 800,000 |

`patches` is slowest when the gap only just links a colony, since the groups that are joined have to be outlined again. A call with a corner limit digs until there's one corner too many, and then starts again if the setting has to rise. So its time depends on the limit, and a longest edge of 0 is fine.

To time `outline` on your own machine, run this in the package's folder:

    stet build bench/main.stet -o tmp/bench && tmp/bench 100000

These layouts are known to be slow. The time of the first three grows faster than their size.

| Layout | Items | Time |
|-|-|-|
| A slanted grid, at a setting below its spacing. A corner limit pays for its share of those digs, which was 4 seconds for a limit of 50,000 | 1,000,000 | about 2 minutes |
| Two uneven bundles of long rows, at a setting of 0 | 44,000 | up to 9 seconds |
| A slanted plot whose rows are far apart, with a far road and a stray | 100,000 | up to 8 seconds |
| A herringbone of short rows in patches, which takes 21 rounds of joining | 100,000 | 6 seconds, or 11 at a slant |

### When joining takes many rounds
A joined group is outlined afresh, and may then meet another, so `patches` joins groups in rounds. Random scatters of a million items needed no more than 10 rounds. But an exact pattern, such as a herringbone of short rows, could need one for each row.

So from the 21st round, the groups that meet also take in every group that a chain of longer steps leads to from them. Those steps are up to twice the gap in the 21st round, and double again in each one after it, so there are never more than 82 rounds. Such a patch may have members that would otherwise have been strays, or patches of their own.

## What's proved and what's tested
The main rules of a single outline are proved, and so are most of those for patches and corner limits. That patches stay apart is only tested, and so is speed.

The proofs suppose that memory doesn't run out, and that your `position` returns, has no effects and always gives an item the same position. A `position` that varies is only tested. They were made with Ints as the items, and with the demo's and the benchmark's items. The package only copies items, so their type shouldn't matter.

### Proved of `outline`
- **Every point is inside or on the outline.**
- **A polygon never crosses or touches itself.** No corner repeats, and two sides have no point in common but a corner of both.
- **A tighter setting never gives a larger area.** It makes a looser one's digs first, and carries on from there.
- **Points in one line come back as a segment** between the two outermost. One position gives a point, none gives an empty outline, and anything else gives a polygon.
- **`stuck` has each edge that's too long, once, and no other.** None of them could be dug into two shorter edges without cutting away a point or touching the outline. A dig that doesn't give two shorter edges may still have been possible.
- **Replaying the digs on the convex hull gives the boundary,** which starts at the lowest x and then y. Only an edge that's too long is dug, and no dig's triangle has another point in it or on it.
- `twice_area` is twice the area of `boundary`, by the shoelace formula.
- Every item in the result is yours, and is the first at its position.
- A call fails if a coordinate is beyond ±10^18, and never otherwise. It names the first such item.

### Proved of `patches`
- **Each item is a stray or a member of exactly one patch,** and they're in the order given. Items at one position stay together.
- **A member is inside or on its patch's outline,** which keeps all the rules above for its members. `twice_area` is the sum of the patches'.
- **With the same gap and least count, a tighter longest edge gives the same members and strays,** and never a larger total area.
- An item that's within the gap of a member is in the same patch.
- No patch has fewer items than the least count. A stray has fewer than that many within the gap of it, counting itself, so a least count of 1 or less leaves no strays.
- The patch with the most members is first, and a tie goes to the lowest position.
- A call fails for a gap that's too small, or else for the first item that's out of range, and never otherwise.

### Proved of `limited_outline` and `limited_patches`
- **`meets_limit` is true exactly when the boundary has no more items than the limit.**
- **Each outline is the very one that `outline` gives its items at the reported setting,** which is never below your longest edge.
- The setting is raised no further than it has to be. Any smaller one, down to your longest edge, would give more corners and be over the limit.
- `limited_outline` meets the limit if any setting from your longest edge up would. If none would, it gives the fewest corners of them all. This isn't proved of a patch.
- The members, the strays and their order are those that `patches` gives, and `twice_area` is the sum of the outlines'.
- The calls fail just as those without a limit do.

### Ending and panics
Every call with fewer than 2^32 items is proved to end. It's also proved not to panic, except in these ways:
- Adding up areas is checked for overflow at run time. The largest square takes under a twentieth of the range, but it isn't proved that no total is larger.
- The trees that hold the points are walked by recursion, so the stack could run out. They should be at most 154 levels deep, which isn't proved.
- The two calls for patches use four functions, named in proved.stet, whose lookups and sums are checked at run time.

### Only tested
These are tested, and aren't proved.
- **No two patches overlap or touch, and no stray is inside or on a patch,** with or without a corner limit.
- **Separate colonies get separate patches.** Items should only be together if a chain, a meeting of outlines or a late round's longer steps join them, and only a small group should be set aside.
- **A call asks for each position once at most.** If the positions vary, it answers just as it would for fixed ones.
- The longer steps start in the 21st round of joining, and take in the groups that are described above.
- **A patch is loosened to meet its corner limit.** It should miss the limit only if no setting meets it while keeping the other items out, and should then have the fewest corners that do keep them out.
- With the same corner limit, a tighter longest edge never gives a larger area.
- Each edge is dug in the order, and to the point, that NOTES.md gives, and `stuck` is in the order that the edges were tried.
- A polygon's area is positive, so it runs counterclockwise.
- A patch's outline from `patches` is the very one that `outline` gives.
- The order of the items has no effect on where an outline runs, or on which positions go together.
- The calls are quick. The scripts in test/ time a million points, long rows, far roads, herringbones, and 100,000 items in patches and with corner limits. The slow layouts that we know of are listed above, and there may be others.

The tests compare the package with a slow model that shares none of its code. They try every subset of a 4 by 3 grid, many generated scatters, and trails that take several rounds to join. For a corner limit, the model tries every setting.

## Changing the package
To check a change, run `stet prove --thorough` and then `stet test --thorough --scripts`. NOTES.md has the rules that a change has to keep.

| Files | What's in them |
|-|-|
| concave.stet, patches.stet, limits.stet | The four calls, their results and their claims |
| positions.stet | The way from your items to checked points, and back |
| drawings.stet, fitting.stet | The outline of some points, at a setting or within a corner limit |
| groups.stet, division.stet | Which points go together, and which items are in each patch |
| plane/ | The geometry, the digging and the search trees |
| rules.stet, figure_rules.stet, patch_rules.stet, limit_rules.stet | The terms that the four calls' claims use |
| plane/terms.stet | The words under those, such as "simple" and "touches", defined without calling the package's code |
| proved.stet | The laws that compare two calls, and those on ending and panics |
| proofs/, plane/proofs/ | The lemmas |
| tests/ | The slow model, the shared inputs and most tests of the four calls |
| bench/, test/ | The benchmarks, and a script that runs each one that has a verdict |

To review what's proved, read the claims on the four calls, then their terms, and then proved.stet.
