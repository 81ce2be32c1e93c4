# Notes

## Rules that must always hold
1. No object depends on itself, or on an object that is gone.
2. When an intersection vanishes, everything built on it is undefined, and all of it returns when the intersection does.
3. While I drag, a crossing doesn't trade places with its twin. A crossing is known by its side, and not by where it last was, so there are four exceptions:
   - A line's two points, or two circles' centers, are dragged through each other.
   - One of a line's points, or a circle's center, is where two other lines cross, or follows that crossing through other points, such as a midpoint. Those lines are dragged past parallel. That point then comes back from the opposite side.
   - Branch `03`'s point comes nearer to the crossing that it had chosen. That can't happen if the point is on both curves.
   - Two curves are dragged past touching, and the point that I mean goes from one branch to the other. That happens to a point that both curves are built through. It also happens to a parallelogram's fourth corner, made by two circles, when the opposite corner is dragged across the diagonal. Branch `03` avoids the first with the common point, and keeps the parallelogram with the opposite corner.
4. After each FIGURE, my calculator has exactly one revision's shown objects, and the hidden ones too only if it asked. When I drag a point, everything that's built on it moves in that same revision, whatever its id.
5. Every coordinate that my calculator is sent fits its screen.
6. If my calculator falls behind, it gets one combined change, and it holds nobody else up.
7. A request that is refused changes nothing.
8. The same definitions always give the same figure. Where an object is, and whether it's defined, doesn't depend on how the free points got where they are, on the order in which the objects were drawn, or on which of them are hidden.
9. A crossing on a segment or ray is either just where the whole line's would be, or undefined.
10. However long the construction, an object is either drawn where it belongs or undefined. The exception is an extremely thin figure, where curves that all but touch count as touching, so their crossing can be drawn out of place.
11. A line, a ray or a segment that's drawn passes within about a pixel of each of its two points that's on the screen.

## Other rules

### Tolerances
- Points coincide, and curves touch, when they're within 10^-12 units. Lines are parallel when they're within 10^-18 radians. If rounding may have changed one of those answers, the object is undefined.
- If a radius, or the distance between two centers, is under a unit, curves only touch within 10^-12 of that length. Between that and 10^-12 units, their crossings are undefined.
- The tolerances hold even in the thinnest figures:
  - Circles around (0, 0) and (1, 0) through (1000000, 1) count as touching, so that point's reflection is drawn at (1000000, 0), and not at (1000000, −1).
  - In the triangle (0, 0), (10946, 6765), (6765, 4181), whose height is 0.00008 units, a constructed tangent vanishes and constructed parallels cross.
  - In the triangle (0, 0), (2178309, 1346269), (1346269, 832040), which is about 200 times longer and thinner, the server can't tell whether two sides' crossing is past their corner, so it's undefined.
- A crossing with a coordinate beyond 10^12 units has vanished.
- The screen ends 0.49 pixels past the centers of its outer pixels. A line, a ray or a segment that lies along that very edge, as far as rounding can tell, is on the screen.

### Connections
- A device that has said HELLO may be silent for as long as it likes. It's dropped after 60 seconds of silence before that or in the middle of a frame.
- A device is dropped, with no GOODBYE, if the server is waiting to write and TCP reports no reading for 10 minutes. The slowest link is 9600 baud, and a device that reads steadily at that speed or more is never dropped for that, so long as it reads each FIGURE before it asks again. One that keeps sending NEXT with figures unread may be.
- When the server is full, a newcomer takes the place of a connection that hasn't said HELLO within about 5 seconds. A device that has said it keeps its place, unless one of its frames has been arriving for 60 seconds.
- There's no limit on connections from one address, so one machine may take every place.

### Frames
- A frame over 64 bytes is malformed as soon as its length or its first byte shows that it's no HIDE or SHOW.
- A FIGURE lists its items, and the ids to remove, in the order of their ids, even where an object is built on a later one.
