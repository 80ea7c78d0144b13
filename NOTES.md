# Notes

## Open questions about the spec
- **What is "a nearby inner point"?** We take it to be one that's no farther from the edge than the edge is long. The nearest is tried first, even if a new edge would be longer than the old one, since no dig could otherwise enter a bay with straight walls. If that dig is rejected, the others are tried, nearest first, but only those that give two shorter edges. Trying them all would cut thin cracks deep into a cluster.
- **Should a dig be allowed to make an edge much longer?** Today there's no limit, since each dig to the nearest point may lengthen it again. Take three rows of 100 points, 100 apart along a row and 500 between rows. A setting of 500 gives their rectangle, but 499 gives an edge that's 9,813 long. Allowing only shorter edges would stop that, but would leave a bay with straight walls undug.
- **Does "couldn't be dug" have to mean that no dig was possible?** Today it means that the nearest point was rejected, and that no other gives two shorter edges. In random scatters, about 1 stuck edge in 40 still had a sound dig to a nearby point, which wouldn't have given two shorter edges.
- **May a dig go to a point that's already on the outline?** We say no, since the spec has "inner point". So points along the two arms of an exact L come back as a triangle, with its long side stuck.
- **How large may a position be?** The spec gives no limit. Coordinates from -10^18 to 10^18 are accepted, which lets all the geometry be exact in 128 bits. Others are refused.
- **Is a long segment an edge that couldn't be dug?** We say yes, and report it once.

## Rules that must always hold
1. Every point that I give is inside the outline or on it.
2. The outline never crosses or touches itself.
3. A tighter setting never gives me a larger area.
4. Points that are all in one line come back as a segment between the two outermost.
5. I'm told of every edge that's longer than my setting, and none of them could have been dug into two shorter ones.
6. If I replay the digs on the convex hull, I get the outline.

## Other rules
- A point's distance from an edge is how far it is from the edge's line, plus how far it is past the nearer end, if it's past one.
- Of two edges that are equally long, the one whose start has the lower x, and then the lower y, is dug first. A tie between two points is settled in the same way.
- A dig is also rejected if another point would lie partway along one of its new edges. So every point that's on a polygon's outline is in `boundary`.
- An edge is tried once. If it can't be dug then, it stays.
