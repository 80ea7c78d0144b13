# Notes

## Open questions about the spec
There are none.

## Rules that must always hold
Of an outline, whether it's alone or is a patch's, and with or without a corner limit:

1. Every point that I give is inside the outline or on it.
2. The outline never crosses or touches itself.
3. A tighter setting never gives me a larger area.
4. Points that are all in one line come back as a segment between the two outermost.
5. I'm told of every edge that's longer than my setting, and none of them could have been dug into two shorter ones. With a corner limit, that's the setting that's reported.
6. If I replay the digs on the convex hull, I get the outline.

Of patches, with or without a corner limit:

7. Each of my items is either a stray or a member of exactly one patch, and a member is inside or on its patch's outline.
8. No two patches overlap or touch, and no stray is inside or on a patch.
9. With the same gap and least count, and the same corner limit if there is one, a tighter longest edge gives me the same members and strays, and never a larger total area.

Of a corner limit:

10. An outline is said to meet the limit exactly when it has no more corners than the limit.
11. An outline is exactly the one that `outline` gives its items at the setting that it reports.

Of every call:

12. A call asks for each item's position once at most, and every rule holds of the positions that it was given.

## Other rules
Of an outline:

- Coordinates from -10^18 to 10^18 are accepted, and others are refused.
- A dig goes only to an inner point, and never to one that's already on the outline. So points along the two arms of an exact L come back as a triangle, with its long side stuck.
- A point is nearby if it's no farther from the edge than the edge is long. The nearest is tried first. If that dig is rejected, the others are tried, nearest first, but only those that give two shorter edges.
- A dig to the nearest point may make an edge longer, without limit.
- An edge "couldn't be dug" if the nearest point was rejected, and no other gives two shorter edges. Some other dig may still have been sound.
- A segment that's too long is stuck, and is reported once.
- A point's distance from an edge is how far it is from the edge's line, plus how far it is past the nearer end, if it's past one.
- Of two edges that are equally long, the one whose start has the lower x, and then the lower y, is dug first. A tie between two points is settled in the same way.
- A dig is also rejected if another point would lie partway along one of its new edges. So every point that's on a polygon's outline is in `boundary`.
- An edge is tried once. If it can't be dug then, it stays.

Of `patches`:

- Items are in one group if a chain of items links them with no step longer than the gap. Steps are straight lines, measured exactly.
- Each group is outlined with the gap as its setting. Two outlines meet if they have any point in common, inside or on them, even if they're segments or single points.
- All groups that meet, directly or through others, are joined at once. The joined groups are then outlined afresh, and that repeats until none meet.
- From the 21st round of joining, the groups that meet also take in every group that a chain of longer steps leads to from them. Those steps are up to twice the gap in the 21st round, and double again in each one after it. So there are never more than 82 rounds.
- Only then is a group with fewer items than the least count set aside. Every item counts, even at a repeated position.
- Every other group is a patch, with exactly the outline that `outline` gives its members at the longest edge.
- Members and strays are in the order given, but that order has no effect on which positions go together.
- The patch with the most members comes first. A tie goes to the one with the lowest position, by x and then y.
- A gap below 0, or below the longest edge, is refused, even with no items. If it's below both, the message says that it's below 0.
- A coordinate out of range is refused after that, with its index in the whole list, even if it would be a stray.
- A hundred thousand scattered items take seconds at most, however many patches and strays they make, and however wide the gap.

Of a corner limit:

- It may be any integer. Corners are the items in the boundary, including those along a straight side.
- The setting is the smallest integer, not below the longest edge, that keeps the outline within the limit. It may be negative: an outline that already fits at a longest edge of -1 reports -1, and is the same as at 0.
- If none does, it's the smallest one, not below the longest edge, that gives the fewest corners. That isn't a failure.
- The limit applies to each patch by itself, and has no say in the members, the strays or the patches' order. The total area is that of the outlines returned.
- A patch's setting may be above the gap. But one at which another patch's member or a stray would be inside or on its outline is ruled out, and the choice is made among the rest. So a patch stops short of its limit rather than take in another patch or a stray.
- A hundred thousand scattered items take seconds at most.
