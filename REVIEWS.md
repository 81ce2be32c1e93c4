# Reviews

## 2027-01-07, at b22cda6
One bug was found.

### Bug: a long construction is drawn in the wrong place, with no warning
Neither figure below is thin, nearly tangent or near the horizon, so NOTES.md's exceptions don't cover them.

**A triangular grid, drawn ring by ring.** Each new point is where the line through two earlier ones leaves a neighbor's circle. Nine rings take 809 objects. Run this on an empty construction, with README.md's `ask`, and read the next FIGURE:

```python
add = lambda layout, *fields: int.from_bytes(ask("B" + layout, 2, *fields)[-4:], "big")
ask("B4sHHiiI", 1, b"GEO1", 320, 240, -16000, 12000, 100)
point = {0: add("Bii", 1, 0, 0), 1: add("Bii", 1, 1000, 100)}  # i + j*1j is the grid's (i, j)
circle = {0: add("BIII", 5, 1, 1, 2), 1: add("BIII", 5, 2, 2, 1)}
steps = [1, 1j, -1 + 1j, -1, -1j, 1 - 1j]
rings = [r * steps[s] + k * steps[s - 4] for r in range(1, 10) for s in range(6) for k in range(1, r + 1)]
for q in (q for q in rings if q != 1):
    near = sorted((q + s for s in steps if q + s in point), key=point.get)
    if behind := [n for n in near if 2 * n - q in point]:
        n = behind[-1]
        point[q] = add("BIIB", 3, add("BII", 4, point[2 * n - q], point[n]), circle[n], 2)
    else:
        point[q] = add("BIIB", 3, circle[0], circle[near[-1]], 1)
    circle[q] = add("BIII", 5, point[q], point[q], point[near[0]])
```

- Right answer: every triangle is equilateral, so the grid's (i, j) is at i × (1000, 100), plus j × that step turned by 60°. All 271 points are on the screen, 10 pixels apart. Point 595 is at the pixel (121, 185), 598 at (127, 193), and 616 at (187, 187).
- The program: 595 is at (135, 233), 598 is off the screen, and 616 is at (95, 38). In all, 69 points of the eighth and ninth rings are more than a pixel out. Moving point 2 to (1000, 101), which is a hundredth of a pixel, makes 589 jump from (109, 182) to (102, 205).

**A compass that's stepped around a circle** shows it with 225 objects. The screen is 96 by 64, with the view (−48, 32) at scale 1. Add points 1 at (0, 0) and 2 at (25, 0), circle 3 around 1 through 2, circle 4 around 2 through 1, and crossing 5 of 3 and 4, with branch `01`. Then, 110 times, add the circle around the latest crossing through 2, and the crossing of 3 and that circle, with branch `03` and point 2.

- Right answer: each step doubles the angle from point 2, so the crossings alternate between 120° and 240°, at the pixels (36, 10) and (36, 54). Crossing 225 is at (36, 54). A line through 7 and 135 is undefined, since they coincide.
- The program: 219 is at (30, 15), 223 at (23, 34), and 225 at (73, 29). The line through 7 and 135 is drawn, from (54, 0) to (0, 31).

Objects can wrongly vanish, too. In a grid of 500 points and their circles, drawn by compass alone in rows of eight, 90 objects were undefined, though all of them exist.

### For the owner to decide
- **May a full server drop a device that has said HELLO?** NOTES.md says that it keeps its place. With all 80 places taken (128 open files), a device that sent a long HIDE at 10 bytes every 5 seconds got GOODBYE 2 after 60 seconds, and a newcomer got in. That's how the server library holds off slow callers, and it's far below 9600 baud, so it isn't counted as a bug.
- **May one machine take every place?** Eighty connections from one address that said only HELLO filled that server, and each newcomer got GOODBYE 2. They may stay silent forever.
- These could hurt a class, but the owner has settled them, and each behaved as NOTES.md says: a restart loses the lesson, a stranger can remove an object, twins trade places when a line is dragged past touching, and a tangent vanishes in the thin triangle.

### What else was tried, with nothing found
- About 2,300 random lessons of 300 edits each, against a separate model with 120 digits. They had every kind of request, redefinitions on later objects, loops, ties on small grids, the full range of positions and scales, and screens from 1 by 1 to 1024 by 1024. Answers, revisions, items and pixels all agreed.
- Feuerbach's touching circles in 1,500 triangles, and chains of up to 1000 objects: a rosette, reflected triangles, a number line, the spiral of Theodorus, nested triangles and Poncelet's triangle.
- Two devices racing to make a loop, 1.5 million MOVEs from a device that didn't read at first, 40 of the largest screens with 998 circles, and a 1001st object.
- Malformed frames, a half-closed connection, frames sent a byte at a time, and the 60-second limits on a real clock.
- A server that's full of connections with no HELLO or part of one, a shutdown during five bursts and in the middle of a frame, and a restart.

## 2027-01-07, at d551c67
This review looked where the one above didn't, and found one small bug. The code hasn't changed, so the bug above is still open.

### Bug: a line or a ray along the screen's very edge can shrink to a dot
The screen is README.md's: 96 by 64, with the view (0, 0) at scale 100. Add points 1 at (4000, −1000), 2 at (4000, −4000) and 3 at (6000, 49). Reflect 3, with circle 4 around 1 through 3, circle 5 around 2 through 3, and crossing 6 of 4 and 5, with branch `03` and point 3. Add line 7 from 3 through 6, and ray 8 from 6 through 3.

- Right answer: 6 is at (2000, 49), and the program shows 3 and 6 at the pixels (60, 0) and (20, 0). So 7 has the stroke (95, 0), (0, 0), and 8 has (20, 0), (95, 0). A line from 3 through a free point at (2000, 49) does get the whole stroke.
- The program: 7 has the stroke (0, 0), (0, 0), a dot in the corner that's on neither of its points. 8 has (20, 0), (20, 0), and never reaches 3.

It was seen only exactly on the edge, 0.49 pixels out. With 3 at (6000, 48) the line is whole, and at (6000, 50) it's rightly off the screen. Of 1,000 such reflections on the top and bottom edges, 101 gave a dot.

### For the owner to decide
- **Should rule 3 name two more ways in which twins trade places?** Both follow from knowing a crossing by its side, which is settled, so they aren't counted as bugs. But neither is among the four exceptions. The screen here is 96 by 64, with the view (−48, 32) at scale 1.
  - A parallelogram turns into a trapezoid. Take A (−20, 0), B (−10, 10) and C (20, 0). Cross the circle around A of radius BC with the one around C of radius AB. Branch `02` is the fourth corner, at the pixel (58, 42). Drag B to (−10, −10): that corner is now branch `01`, at (58, 22), and `02` is back at (58, 42). These circles aren't built through a common point. Branch `03` with B avoids it.
  - The second exception reaches through other points. Let X be where the line through O (0, 0) and U (10, 0) meets the one through (0, 20) and P (30, 19). Cross the line from O through the midpoint of O and X with the circle around O through U. Drag P to (30, 21), and branch `01` jumps from (38, 32) to (58, 32).
- **Does "never dropped" at 9600 baud cover a device that asks faster than it reads?** With 998 moving circles on the largest screen, a device read 60 bursts of figures at full speed, and Linux grew its receive buffer to 32 MB. It then read 960 bytes and sent NEXT every second, and was dropped after 11 minutes, with no GOODBYE. This was tried once. NOTES.md promises otherwise, but the device was hours behind, and PROTOCOL.md says to draw a figure before asking again, so it isn't counted as a bug. Nine other steady readers, with smaller buffers or fewer NEXTs, were kept for all of their 13 or 21 minutes.

### What else was tried, with nothing found
- The build from before the ticket (032ac9e) beside this one. About 180,000 random requests got the same bytes from both, and dragging 1000 objects is as quick as it was.
- Nine classroom figures, in 7,000 positions each, against a model with 100 digits: Simson's and Euler's lines, Pascal, Pappus, Miquel, the incircle, tangents from a point, radical axes and inversion. They were drawn on coarse grids, at scales from 1 to 10^7, and 2 × 10^9 units from the origin. Every point's pixel agreed, and so did which objects were defined.
- 3,000 circles across the screen and its edges, with radii up to 10^12 pixels. No stroke strayed by more than 0.8 pixels.
- On a real clock: 11 minutes in which every packet ended partway through a frame, half a frame after 11 minutes of silence, a request that waited two minutes behind unread figures, and a server that was paused for 90 seconds in the middle of a frame.
- Leaks: 120,000 rounds of REMOVE, ADD and HIDE by three devices, and 12,000 connections that were closed or reset. Memory and open files stayed level.
- Thirty of the largest screens that kept sending LOOK, REVEAL and NEXT, which delayed a drag by 55 ms at most. A thousand that read nothing took 1 GB, within the 2 MB allowed for each.
- Missing and bad options, and listening on IPv6.
