# Notes

## Open questions about the spec
- **Should the construction outlive the server?** The spec doesn't ask, so it's kept in memory, and a restart begins an empty one.
- **Who may change what?** The spec has no teacher and no owners, so any device that can connect may change any object. Run the server only on the classroom's network.
- **What does "which crossing is which" mean when a figure turns inside out?** Here a crossing is known by its side, and not by where it last was. So the same free points always give the same figure, however they got there. The price is that two crossings trade places if a line's two points, or two circles' centers, are dragged through each other.
- **Should rule 3 allow three more swaps?** They follow from PROTOCOL.md's definition of the branches, so preventing them would change the protocol. Until that's decided, they break rule 3 as it's written.
  - If one of a line's points is where two other lines cross, and those are dragged past parallel, that point comes back from the opposite side. The line then heads the other way, so its crossings with a circle trade places. The same goes for a circle's center.
  - Branch `03` jumps to the twin when its point comes nearer to the crossing that it had chosen. That can't happen if the point is on both curves, which is what the branch is for, but the server accepts any point.
  - If two curves are built through the same point and dragged past touching, that point goes from being the first crossing to the second. Nothing jumps, but the crossing that was moving stops, and its twin moves on. Branch `03` avoids this, but the device has to choose it.
- **Is a tolerance good enough for the thinnest figures?** Curves that overlap by less than 10^-12 units touch, though their crossings may be much farther apart than that. So in the triangle (0, 0), (10946, 6765), (6765, 4181), whose height is 0.00008 units, a constructed tangent vanishes and constructed parallels cross. The alternative is exact arithmetic, whose cost has no bound in a deep construction.
- **Is 9600 baud the slowest link?** The spec gives no speed. A slower device with large socket buffers can be dropped partway through a large figure. The alternative is never to drop a device for not reading.

## Rules that must always hold
1. No object depends on itself, or on an object that is gone.
2. When an intersection vanishes, everything built on it is undefined, and all of it returns when the intersection does.
3. While I drag, a crossing doesn't trade places with its twin, apart from the case above.
4. The figure on my calculator comes from a single revision.
5. Every coordinate that my calculator is sent fits its screen.
6. If my calculator falls behind, it gets one combined change, and it holds nobody else up.
7. A request that is refused changes nothing.

## Other rules
- Points coincide, and curves touch, when they're within 10^-12 units. Lines are parallel when they're within 10^-18 radians.
- A crossing with a coordinate beyond 10^12 units has vanished.
- A device that has said HELLO may be silent for as long as it likes. It's dropped after 60 seconds of silence before that or in the middle of a frame.
- A device is dropped, with no GOODBYE, if the server is waiting to write and TCP reports no reading for 10 minutes. One that reads steadily at 9600 baud or more is never dropped for that.
- When the server is full, a newcomer takes the place of a connection that hasn't said HELLO within about 5 seconds. A device that has said it keeps its place.
- The screen ends 0.49 pixels past the centers of its outer pixels.
