# Notes

## Open questions about the spec
There are none.

## Rules that must always hold
Of an outline, whether it's alone or is a patch's, and with or without a corner limit:

1. Every point that I give is inside the outline or on it.
2. The outline never crosses or touches itself.
3. A tighter setting never gives me a larger area.
4. Points that are all in one line come back as a segment between the two outermost.
5. I'm told of every edge that's longer than my setting, and none of them could have been dug into two shorter ones. With a corner limit, that's the setting that's reported.
6. If I replay the digs on the convex hull, I get the outline.

Of patches, with or without a corner limit:

7. Each of my items is either a stray or a member of exactly one patch, and a member is inside or on its patch's outline.
8. No two patches overlap or touch, and no stray is inside or on a patch.
9. With the same gap and least count, and the same corner limit if there is one, a tighter longest edge gives me the same members and strays, and never a larger total area.

Of a corner limit:

10. An outline is said to meet the limit exactly when it has no more corners than the limit.
11. An outline is exactly the one that `outline` gives its items at the setting that it reports.

Of every call:

12. A call asks for each item's position once at most, and every rule holds of the positions that it was given.

## Other rules
Of a dig:

- A dig goes only to an inner point, and never to one that's already on the outline. So points along the two arms of an exact L come back as a triangle, with its long side stuck.
- A point is nearby if it's no farther from the edge than the edge is long. Its distance is how far it is from the edge's line, plus how far it is past the nearer end, if it's past one.
- The nearest point is tried first, and a dig to it may make an edge longer, without limit. If that dig is rejected, the others are tried, nearest first, but only those that give two shorter edges.
- A dig is also rejected if another point would lie partway along one of its new edges. So every point that's on a polygon's outline is in `boundary`.
- An edge is tried once, and is stuck if none of those digs is accepted then. A segment that's too long is one stuck edge.
- Of two edges that are equally long, the one whose start has the lower x, and then the lower y, is dug first. A tie between two points is settled in the same way.

Of patches:

- A step between two items is a straight line, measured exactly.
- Two outlines meet if they have any point in common, inside or on them, even if they're segments or single points.
- In each round of joining, all the groups that meet, directly or through others, are joined at once.
- A gap that's too small is refused even with no items. If it's below both 0 and the longest edge, the message says that it's below 0.
- A coordinate that's out of range is refused with its index in the whole list, even if its item would be a stray.

Of a corner limit:

- The limit may be any integer, and the setting may be negative. An outline that already fits at a longest edge of -1 reports -1, and is the same as at 0.

Of speed:

- A hundred thousand scattered items take seconds at most, whatever the corner limit, however many patches and strays they make, and however wide the gap.
