# Reviews

## 2027-01-07: all four calls, at bdff6a4
I found one bug, of speed, and no wrong answer or panic.

### What I tried
- About 27,000 calls of `limited_outline`, `patches` and `limited_patches`, against a separate model written from NOTES.md. They had scatters, tracks, arcs, rows, ties, repeats, coordinates at ±10^18, and the least and greatest Ints as arguments. All agreed, and no patch met another or a stray. In about 600 patches, something in a bay held the limit back.
- Timings of 17 shapes of 100,000 items, none over 4 seconds, and of about 5,000 drawn layouts of 30,000, none over 3.
- The refusals, a million items at one position, and README.md's three examples from another project.

### Bug: `patches` takes minutes on a line of short, slanted rows
The input is a herringbone of short rows, as in a planting plan, and one row of six across its start:

- For each k from 0 to K - 1, the items (-19 - 11i, 104 + 89i + 662k) for i from 0 to 11, and (210 + 22i, -270 + 87i + 662k) for i from 0 to 12.
- The six items (502 - 89i, 261 - 12i), for i from 0 to 5.
- A longest edge of 100, a gap of 100 and a least count of 3.

It should take seconds at most, which is what NOTES.md promises for 100,000 scattered items, however many patches they make. README.md's warnings don't suggest anything like these times:

| K | Items | `patches` | Without the six |
|-|-|-|-|
| 200 | 5,006 | 3 s | 0.02 s |
| 400 | 10,006 | 16 s | 0.05 s |
| 800 | 20,006 | 44 s | 0.07 s |
| 4,000 | 100,006 | stopped after 8 minutes | 0.4 s |

The answer is one patch, and agrees with the model at K = 24. `outline` takes 0.2 s for the 20,006. At K = 200, `limited_patches` is as slow, and so are gaps of 92, 110 and 130.

It's a narrow case. I found it, and several like it, by searching among patterns that repeat exactly. Moving each item at random by up to 1 made it quick, and no random scatter or track was slow.

### For the owner to decide
NOTES.md or README.md names each of these, but they could hurt a user.

1. **With strays about, a large patch can miss its corner limit by far** (NOTES.md's first question). The ticket's rule would meet it, but would put strays inside the patch. I drew 10,000 items from a bell curve with a deviation of 10,000, and used a longest edge and gap of 1,000, a least count of 3 and a limit of 100. The main patch got 412 corners, where its members alone get 99. No setting is offered that a geofence of 100 could load.
2. **An exact L takes in empty land, and any colony that's on it.** Take items 10 apart along both axes from 0 to 1,000, with a longest edge and gap of 10. They come back as a triangle of area 500,000. A colony at (400,400), (410,400) and (400,410) becomes part of that patch, though it's 40 gaps from either arm.
3. **A tighter setting can give a far longer edge.** Take three rows of 100 items, 100 apart along a row and 500 between rows. A setting of 500 gives no edge over 500, and 499 gives one of 9,813, which is reported as stuck.
4. **A corner limit with a longest edge of 0 can take a minute to find a quick answer.** For the million items (3i - 4j, 4i + 3j), with i and j from 0 to 999, a limit of 5,000 took 67 s and chose setting 5. `outline` takes 0.3 s at that setting. A longest edge of 0 is the natural choice for someone who only cares about the limit.

## 2027-01-07, second review: curves, far colonies and callers, at 344faa6
I found one more bug of speed, this time in `outline` itself, and no wrong answer.

### What I tried
- About 8,300 outlines of up to 1,500 items, against a separate model written from NOTES.md. They had bent, slanted and fanned rows, and a quarter were stretched out to ±10^18. Every dig and stuck edge agreed, and in the same order.
- Timings of 45 shapes of 100,000 items, such as rings, arcs, rays, spirals and chevrons, each at two angles. None took over 6 seconds, even in `limited_patches`. Then about 36,000 layouts of colonies, roads and strays that are far apart, which is where the bug is.
- `patches` on a million scattered items, at gaps that only just link them. That took up to 23 seconds on a busy machine, which is near README.md's figure.
- A release of another project that makes all four calls, items that hold a NaN or are `Frozen`, and JavaScript and wasm builds on points that crowd toward one corner at every scale. All worked.

### Bug: `outline` takes minutes on a dense plot, a road and one stray
For a side of Q, let K be 120,000 / Q². The longest edge is 20,000, and the items are:

- A plot: (3000i / Q, 3000j / Q), for i and j from 0 to Q - 1.
- A road: (-600,000 - 8Ki, -1,000,000 + 3Ki), for i from 0 to Q² - 1.
- One stray, at (-600,000, -2,000,000).

It should take seconds at most. README.md gives 1.5 s for 100,000 points, and 9 s as the worst that was found for 44,000. NOTES.md promises seconds for 100,000 scattered items with a corner limit.

| Q | Items | `outline` | Without the stray |
|-|-|-|-|
| 50 | 5,001 | 1.2 s | 0.01 s |
| 100 | 20,001 | 29 s | 0.03 s |
| 200 | 80,001 | 219 s | 0.14 s |

At Q = 50, the answer agrees with the model, and every longest edge that I tried from 0 to 1,000,000 is as slow. So is `limited_outline`. Both calls for patches take over twice as long at a gap of 1,200,000, which joins the three, but `patches` is quick at a gap that keeps them apart.

Unlike the herringbone, it doesn't need an exact pattern. I scattered 50,000 items at random over the plot's square, and put 50,000 along the road at K = 2, each moved by up to 1. With the stray, four of six such draws took over a minute, and the other two took under a second. The one that I ran to the end took 289 s, or 0.7 s without the stray. With a corner limit of 100, it took 291 s to return 95 corners.

Most layouts are quick. Of 4,000 that I drew with two to four colonies, strips or tracks, three took over a second for 20,000 items, where 0.07 s is usual. With 100,000 items, one of those took 32 s.

### For the owner to decide
NOTES.md or README.md names each of these, but they could hurt a user.

1. **A `position` that doesn't always give the same answer makes both calls for patches panic.** Someone might blur a rare bird's site with `(bird.x + Random.below(3), bird.y + Random.below(3))`. That compiles, and works in `outline`. For 200 items, `patches` and `limited_patches` stop with "The map doesn't have this key". `limited_outline` carries on, but missed a limit of 40 in 109 of 200 runs, and met it in the rest. README.md mentions this only as something that the proofs suppose.
2. **A stuck edge can hold in nearly all of the area, though one sound dig would remove it.** Take four plots of 5 by 5 items, 10 apart, with their lowest corners at (0,0), (-100,-800), (-100,900) and (800,0), and a longest edge of 30. The area is 303,850, and the edge from (40,0) to (-60,-760) is stuck. A dig from it to (810,10) is sound, and would leave 11,750. NOTES.md's rule passes it over, since it makes a longer edge and isn't to the nearest point. In 6 of 3,000 such layouts, one dig would have removed over half of the area.
