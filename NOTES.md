# Notes

## Open questions about the spec
- Should rule 13 override the tolerance in a very thin figure? The owner has said that the tolerance stays, so "where it belongs" is taken to include it. Circles around (0, 0) and (1, 0) through (1000000, 1) still count as touching, so that point's reflection is drawn at (1000000, 0), and not at (1000000, −1).

## Rules that must always hold
1. No object depends on itself, or on an object that is gone.
2. When an intersection vanishes, everything built on it is undefined, and all of it returns when the intersection does.
3. While I drag, a crossing doesn't trade places with its twin. A crossing is known by its side, and not by where it last was, so there are four exceptions:
   - A line's two points, or two circles' centers, are dragged through each other.
   - One of a line's points, or a circle's center, is where two other lines cross, or follows that crossing through other points, such as a midpoint. Those lines are dragged past parallel. That point then comes back from the opposite side.
   - Branch `03`'s point comes nearer to the crossing that it had chosen. That can't happen if the point is on both curves.
   - Two curves are dragged past touching, and the point that I mean goes from one branch to the other. That happens to a point that both curves are built through. It also happens to a parallelogram's fourth corner, made by two circles, when the opposite corner is dragged across the diagonal. Branch `03` avoids the first with the common point, and keeps the parallelogram with the opposite corner.
4. The figure on my calculator comes from a single revision.
5. Every coordinate that my calculator is sent fits its screen.
6. If my calculator falls behind, it gets one combined change, and it holds nobody else up.
7. A request that is refused changes nothing.
8. Hiding or showing never changes where anything is, or whether it's defined.
9. After each FIGURE, my calculator has exactly that revision's shown objects, and the hidden ones too only if it asked.
10. A crossing on a segment or ray is either just where the whole line's would be, or undefined.
11. Where an object is, and whether it's defined, doesn't depend on the order in which the objects were drawn.
12. When I drag a point, everything that's built on it moves in that same revision, whatever its id.
13. However long the construction, an object is either drawn where it belongs or undefined.
14. A line, a ray or a segment that's drawn passes within about a pixel of each of its two points that's on the screen.

## Other rules
- Nothing survives a restart, which begins an empty construction.
- Anyone may edit any object, so run the server only on the classroom's network.
- The same free points always give the same figure, however they got there.
- Points coincide, and curves touch, when they're within 10^-12 units. Lines are parallel when they're within 10^-18 radians.
- That tolerance holds even in the thinnest figures. So in the triangle (0, 0), (10946, 6765), (6765, 4181), whose height is 0.00008 units, a constructed tangent vanishes and constructed parallels cross. In one that's about 200 times longer and thinner, the server can't tell whether two segments' crossing is past their corner, so it's undefined.
- If a radius, or the distance between two centers, is under a unit, curves only touch within 10^-12 of that length. Between that and 10^-12 units, their crossings are undefined.
- An object is undefined if rounding may have moved it by more than 0.01 units, or changed the answer to one of those tolerances. A line, and so a segment or a ray, has to be within 0.01 pixels in every view that a device could choose, even far from its points.
- A crossing with a coordinate beyond 10^12 units has vanished.
- A device that has said HELLO may be silent for as long as it likes. It's dropped after 60 seconds of silence before that or in the middle of a frame.
- A device is dropped, with no GOODBYE, if the server is waiting to write and TCP reports no reading for 10 minutes. The slowest link is 9600 baud, and a device that reads steadily at that speed or more is never dropped for that, so long as it reads each FIGURE before it asks again. One that keeps sending NEXT with figures unread may be.
- When the server is full, a newcomer takes the place of a connection that hasn't said HELLO within about 5 seconds. A device that has said it keeps its place, unless one of its frames has been arriving for 60 seconds.
- There's no limit on connections from one address, so one machine may take every place.
- The screen ends 0.49 pixels past the centers of its outer pixels. A line, a ray or a segment that lies along that very edge, as far as rounding can tell, is on the screen.
- A segment or a ray is undefined whenever the line through its points would be. It's drawn from its first point toward its second, and an end that's on the screen has the same pixel as its point.
- A crossing on a segment or a ray has its whole line's branches, and is undefined if it's more than 10^-12 units past an end of either curve. Its twin never stands in for it. Two that lie along one line have no crossing, even at a shared end.
- HIDE and SHOW list 1 to 1000 ids, and make one revision for the whole class, even if ids repeat or are already as asked. If any names no object, the whole request is refused.
- A frame over 64 bytes is malformed as soon as its length or its first byte shows that it's no HIDE or SHOW.
- An object from ADD HIDDEN is hidden from its first revision.
- A hidden object can be built on or edited, counts toward the 1000, and keeps its parents from being removed. Only SHOW unhides it, and hiding doesn't pass to its parents or children.
- While REVEAL is on, that device alone also gets the hidden objects, marked as hidden. It's off after HELLO, and LOOK leaves it alone. It makes a FIGURE due, but no revision.
- REDEFINE may name any object, earlier or later, except the one that it redefines and those that are built on that one, directly or through others. Branch `03`'s point counts, and so do hidden and undefined objects. So two crossings can't each be the one that's farther from the other.
- A FIGURE lists its items, and the ids to remove, in the order of their ids, even where an object is built on a later one.
