# Reviews

## 2027-01-07, at b22cda6
One bug was found.

### Bug: a long construction is drawn in the wrong place, with no warning
Neither figure below is thin, nearly tangent or near the horizon, so NOTES.md's exceptions don't cover them.

**A triangular grid, drawn ring by ring.** Each new point is where the line through two earlier ones leaves a neighbor's circle. Nine rings take 809 objects. Run this on an empty construction, with README.md's `ask`, and read the next FIGURE:

```python
add = lambda layout, *fields: int.from_bytes(ask("B" + layout, 2, *fields)[-4:], "big")
ask("B4sHHiiI", 1, b"GEO1", 320, 240, -16000, 12000, 100)
point = {0: add("Bii", 1, 0, 0), 1: add("Bii", 1, 1000, 100)}  # i + j*1j is the grid's (i, j)
circle = {0: add("BIII", 5, 1, 1, 2), 1: add("BIII", 5, 2, 2, 1)}
steps = [1, 1j, -1 + 1j, -1, -1j, 1 - 1j]
rings = [r * steps[s] + k * steps[s - 4] for r in range(1, 10) for s in range(6) for k in range(1, r + 1)]
for q in (q for q in rings if q != 1):
    near = sorted((q + s for s in steps if q + s in point), key=point.get)
    if behind := [n for n in near if 2 * n - q in point]:
        n = behind[-1]
        point[q] = add("BIIB", 3, add("BII", 4, point[2 * n - q], point[n]), circle[n], 2)
    else:
        point[q] = add("BIIB", 3, circle[0], circle[near[-1]], 1)
    circle[q] = add("BIII", 5, point[q], point[q], point[near[0]])
```

- Right answer: every triangle is equilateral, so the grid's (i, j) is at i × (1000, 100), plus j × that step turned by 60°. All 271 points are on the screen, 10 pixels apart. Point 595 is at the pixel (121, 185), 598 at (127, 193), and 616 at (187, 187).
- The program: 595 is at (135, 233), 598 is off the screen, and 616 is at (95, 38). In all, 69 points of the eighth and ninth rings are more than a pixel out. Moving point 2 to (1000, 101), which is a hundredth of a pixel, makes 589 jump from (109, 182) to (102, 205).

**A compass that's stepped around a circle** shows it with 225 objects. The screen is 96 by 64, with the view (−48, 32) at scale 1. Add points 1 at (0, 0) and 2 at (25, 0), circle 3 around 1 through 2, circle 4 around 2 through 1, and crossing 5 of 3 and 4, with branch `01`. Then, 110 times, add the circle around the latest crossing through 2, and the crossing of 3 and that circle, with branch `03` and point 2.

- Right answer: each step doubles the angle from point 2, so the crossings alternate between 120° and 240°, at the pixels (36, 10) and (36, 54). Crossing 225 is at (36, 54). A line through 7 and 135 is undefined, since they coincide.
- The program: 219 is at (30, 15), 223 at (23, 34), and 225 at (73, 29). The line through 7 and 135 is drawn, from (54, 0) to (0, 31).

Objects can wrongly vanish, too. In a grid of 500 points and their circles, drawn by compass alone in rows of eight, 90 objects were undefined, though all of them exist.

### For the owner to decide
- **May a full server drop a device that has said HELLO?** NOTES.md says that it keeps its place. With all 80 places taken (128 open files), a device that sent a long HIDE at 10 bytes every 5 seconds got GOODBYE 2 after 60 seconds, and a newcomer got in. That's how the server library holds off slow callers, and it's far below 9600 baud, so it isn't counted as a bug.
- **May one machine take every place?** Eighty connections from one address that said only HELLO filled that server, and each newcomer got GOODBYE 2. They may stay silent forever.
- These could hurt a class, but the owner has settled them, and each behaved as NOTES.md says: a restart loses the lesson, a stranger can remove an object, twins trade places when a line is dragged past touching, and a tangent vanishes in the thin triangle.

### What else was tried, with nothing found
- About 2,300 random lessons of 300 edits each, against a separate model with 120 digits. They had every kind of request, redefinitions on later objects, loops, ties on small grids, the full range of positions and scales, and screens from 1 by 1 to 1024 by 1024. Answers, revisions, items and pixels all agreed.
- Feuerbach's touching circles in 1,500 triangles, and chains of up to 1000 objects: a rosette, reflected triangles, a number line, the spiral of Theodorus, nested triangles and Poncelet's triangle.
- Two devices racing to make a loop, 1.5 million MOVEs from a device that didn't read at first, 40 of the largest screens with 998 circles, and a 1001st object.
- Malformed frames, a half-closed connection, frames sent a byte at a time, and the 60-second limits on a real clock.
- A server that's full of connections with no HELLO or part of one, a shutdown during five bursts and in the middle of a frame, and a restart.
