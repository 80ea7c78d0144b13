# Reviews

## 2027-01-07: all four calls, at bdff6a4
I found one bug, of speed, and no wrong answer or panic.

### What I tried
- About 27,000 calls of `limited_outline`, `patches` and `limited_patches`, against a separate model written from NOTES.md. They had scatters, tracks, arcs, rows, ties, repeats, coordinates at ±10^18, and the least and greatest Ints as arguments. All agreed, and no patch met another or a stray. In about 600 patches, something in a bay held the limit back.
- Timings of 17 shapes of 100,000 items, none over 4 seconds, and of about 5,000 drawn layouts of 30,000, none over 3.
- The refusals, a million items at one position, and README.md's three examples from another project.

### Bug: `patches` takes minutes on a line of short, slanted rows
The input is a herringbone of short rows, as in a planting plan, and one row of six across its start:

- For each k from 0 to K - 1, the items (-19 - 11i, 104 + 89i + 662k) for i from 0 to 11, and (210 + 22i, -270 + 87i + 662k) for i from 0 to 12.
- The six items (502 - 89i, 261 - 12i), for i from 0 to 5.
- A longest edge of 100, a gap of 100 and a least count of 3.

It should take seconds at most, which is what NOTES.md promises for 100,000 scattered items, however many patches they make. README.md's warnings don't suggest anything like these times:

| K | Items | `patches` | Without the six |
|-|-|-|-|
| 200 | 5,006 | 3 s | 0.02 s |
| 400 | 10,006 | 16 s | 0.05 s |
| 800 | 20,006 | 44 s | 0.07 s |
| 4,000 | 100,006 | stopped after 8 minutes | 0.4 s |

The answer is one patch, and agrees with the model at K = 24. `outline` takes 0.2 s for the 20,006. At K = 200, `limited_patches` is as slow, and so are gaps of 92, 110 and 130.

It's a narrow case. I found it, and several like it, by searching among patterns that repeat exactly. Moving each item at random by up to 1 made it quick, and no random scatter or track was slow.

### For the owner to decide
NOTES.md or README.md names each of these, but they could hurt a user.

1. **With strays about, a large patch can miss its corner limit by far** (NOTES.md's first question). The ticket's rule would meet it, but would put strays inside the patch. I drew 10,000 items from a bell curve with a deviation of 10,000, and used a longest edge and gap of 1,000, a least count of 3 and a limit of 100. The main patch got 412 corners, where its members alone get 99. No setting is offered that a geofence of 100 could load.
2. **An exact L takes in empty land, and any colony that's on it.** Take items 10 apart along both axes from 0 to 1,000, with a longest edge and gap of 10. They come back as a triangle of area 500,000. A colony at (400,400), (410,400) and (400,410) becomes part of that patch, though it's 40 gaps from either arm.
3. **A tighter setting can give a far longer edge.** Take three rows of 100 items, 100 apart along a row and 500 between rows. A setting of 500 gives no edge over 500, and 499 gives one of 9,813, which is reported as stuck.
4. **A corner limit with a longest edge of 0 can take a minute to find a quick answer.** For the million items (3i - 4j, 4i + 3j), with i and j from 0 to 999, a limit of 5,000 took 67 s and chose setting 5. `outline` takes 0.3 s at that setting. A longest edge of 0 is the natural choice for someone who only cares about the limit.
