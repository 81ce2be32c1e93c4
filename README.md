# Classroom Geometry Link

This server lets a class work on one ruler-and-compass construction together, each pupil on their own graphing calculator. Anyone can draw points, lines, segments, rays, circles, midpoints and crossings, and build more on them. When a pupil drags a point, all that's built on it follows, on every screen. Objects can also be redefined, or hidden once they've served as scaffolding.

The server does all the geometry, and sends each calculator just what has changed on its own screen, in whole pixels. A calculator asks for the next picture when it's ready, so a slow one skips straight to the latest. If two curves are dragged apart, their crossing becomes *undefined*, and so does all that's built on it. It all returns when they meet again.

Calculators talk to the server over TCP, in binary messages that [PROTOCOL.md](PROTOCOL.md) describes and names in capitals. Each edit makes a new *revision* of the construction, and a FIGURE is the message that brings a screen up to the latest one. [NOTES.md](NOTES.md) has the rules that must always hold.

## Running it
    stet build
    tmp/main --listen 127.0.0.1:7400

The construction holds up to 1000 objects. It's kept in memory, so a restart begins an empty one. Anyone who can connect may edit any object, so run the server only on the classroom's network.

While the server is running, run this Python program in another terminal. It plays a calculator that crosses two circles, drags one away until the crossing vanishes, and brings it back.

```python
import io, socket, struct

link = socket.create_connection(("127.0.0.1", 7400)).makefile("rwb")
screen = {}  # each object's strokes by its id, or None while it's undefined

def ask(layout, *fields):  # Sends one request, and returns the answer.
    body = struct.pack(">" + layout, *fields)
    link.write(struct.pack(">I", len(body)) + body)
    link.flush()
    return link.read(int.from_bytes(link.read(4), "big"))

def add(layout, *definition):  # Sends ADD, and returns the new object's id.
    return int.from_bytes(ask("B" + layout, 2, *definition)[-4:], "big")

def draw(figure):  # Applies a FIGURE to the screen.
    body = io.BytesIO(figure[9:])
    number = lambda size: int.from_bytes(body.read(size), "big")
    stroke = lambda: [(number(2), number(2)) for _ in range(number(1))]
    for _ in range(number(2)):
        del screen[number(4)]
    for _ in range(number(2)):
        id, kind, count = number(4), number(1), number(1)
        screen[id] = None if count == 0xFF else [stroke() for _ in range(count)]

# HELLO, with a screen of 96 by 64 that has (0, 0) in the middle, and pixels of one unit.
draw(ask("B4sHHiiI", 1, b"GEO1", 96, 64, -48, 32, 1))

a, b, c = add("Bii", 1, 0, 0), add("Bii", 1, 40, 0), add("Bii", 1, 25, 0)  # free points
around_a = add("BIII", 5, a, a, c)  # Both circles' radius is the distance from a to c.
around_b = add("BIII", 5, b, a, c)
crossing = add("BIIB", 3, around_a, around_b, 1)

for x in (40, 60, 40):
    ask("BIii", 3, b, x, 0)  # MOVE
    draw(ask("B", 6))        # NEXT
    strokes = screen[crossing]
    print(f"With b at ({x}, 0), the crossing is",
          "undefined" if strokes is None else f"at the pixel {strokes[0][0]}")
```

It prints:

    With b at (40, 0), the crossing is at the pixel (68, 17)
    With b at (60, 0), the crossing is undefined
    With b at (40, 0), the crossing is at the pixel (68, 17)

## Long constructions
The server works to about 31 digits, which is plenty for an ordinary lesson. But as on paper, some constructions magnify the smallest slip at every step. **An object that the server can't place reliably is undefined,** like a vanished crossing, and so is all that's built on it. It's missing from every calculator alike, and returns as soon as it can be placed. What is drawn is right to a hundredth of a pixel, before it's rounded to whole pixels. The exception is an extremely thin figure, where curves that all but touch count as touching (see NOTES.md).

It's the magnifying that counts, and not the length:
- A strip of 1000 objects, with each triangle built on the last, is all there.
- A triangular grid that's extended from its own edge, ring by ring, gets six whole rings.
- A compass that doubles its angle around a circle at each step gets about 65 to 90 steps, and the most on a small circle.

A point where curves just touch, or that's right at a segment's end, goes sooner than its neighbors. To bring objects back, build them from points nearer the start of the construction, or redefine a point along the way as a free one.

## What's proved, and what's only tested
`stet prove --thorough` checks the proofs, and `stet test --thorough --scripts` runs the tests. The proofs begin at a request that has been parsed, and end at a FIGURE that's about to become bytes. They don't say that the picture is right.

### Edits
**Proved:** No object depends on itself, directly or through others, or on an object that is gone. An edit is done if PROTOCOL.md allows it, and refused if not, for a reason that's true of it. So a REDEFINE is refused if it would make a loop, and never just for naming a later object. A refused edit changes nothing. One that's done changes just the objects that it's about, and makes the next revision. Ids count up by one, and aren't used again. An object is hidden just when HIDE or ADD HIDDEN hid it, and no SHOW has listed it since.

**Only tested:** Tests check which reason is given for a REDEFINE that has several faults, and what happens when devices edit at once.

### Working out the figure
**Proved:** The shared figure is always that of the present revision, and each object is computed from its parents in that same figure. So a drag recomputes all that is built on the point in one revision, whatever their ids. Computing a figure never panics.

Everything built on an undefined object is undefined. A free point never is, and nor is the midpoint of two defined points. An object comes back exactly as it was once its own definition and those that it's built on do, whatever else has changed. Where it is, and whether it's defined, doesn't depend on the ids, on the order in which the objects were drawn or redefined, or on which are hidden.

A segment or a ray is undefined just when the line through its points would be. A crossing on one is either just where the whole line's would be, or undefined, and so is every point that's built on it.

**Only tested:** No proof says where any object is, even a free point or a midpoint, or when a line, a circle or a crossing exists. Tests compare crossings on a grid with whole numbers, including those at an end, and try both sides of each tolerance and of the farthest that a crossing may be. They follow crossings through generated drags to see that the two of a pair don't trade places. They check that constructed tangents, parallels and corners survive rounding. NOTES.md has the drags and the very thin triangles that are exceptions.

The limit on long constructions is only tested too. Generated constructions are compared with a model that has 115 decimal places, to see that each object is where it belongs or undefined, and that short ones lose nothing. The server's measure of its own rounding is a cautious estimate, and not a strict bound (src/drift.stet).

### Drawing on a screen
**Proved:** Every pixel in a FIGURE is on the screen that the device gave in its HELLO. A line, a segment or a ray is drawn as at most one stroke, of two pixels. An end that's on the screen shows, with the pixel that a point there would have.

**Only tested:** Tests check that an object in view is drawn, that a point lands on its own pixel, and that a segment's or a ray's ends are the points named in its definition. They check that strokes follow the true curves to within a pixel, even along the screen's very edge.

### Keeping each device up to date
**Proved:** A FIGURE leaves a device with exactly the shown objects of one revision. While that device has asked to see the hidden ones, by REVEAL, it has those too, marked as hidden. A FIGURE repeats nothing that the device has, and removes only what the device has and mustn't keep. One is due just when the device has asked for it, and has yet to see the latest revision, change of view or REVEAL. Its counts and its length fit their fields, so writing it never panics.

**Only tested:** No proof says that a connection acts on each request, or sends each FIGURE that's due. Generated lessons with every kind of request are compared with a model of who is sent what, and when. The bytes of each message are checked against a calculator that's written from PROTOCOL.md. Tests also show that a FIGURE goes in the order of the ids, and that each request is answered however its bytes are split among packets.

### Connections and shutdown
**Proved:** A connection begins no edit if its last check found the server shutting down.

**Only tested:** Tests show that it makes that check before each edit, and that each edit that's done is answered before the server says goodbye. On a simulated network and clock, they try the time limits and a full server, and show that a device that reads nothing, or sends a burst, holds nobody else up. slow/serial_link.stet, which is run by hand, reads the largest figure from the real build at 9600 baud.

### What's checked as it runs
An arc may need at most 100 chords. That's the one way that drawing can panic, and in tests no circle needs half as many. Outside working out a figure, drawing it and writing a FIGURE, the usual guards against overflow remain. A panic would end the connection that met it, and leave the construction whole.

## Speed
The largest load that's tested is 1000 objects, mostly moving circles, on 40 screens of 1024 by 1024. The timings depend on the machine. On one, a drag, a REDEFINE, or a HIDE or a SHOW of all 1000 takes about 0.25 ms, and a device's figure about 3 ms. The slowest drag, of nearly 1000 crossings of circles, takes about 1 ms there, and 1.9 ms on another. To time yours:

    stet build && PROGRAM=tmp/main PORT=7401 stet run test/run.stet
