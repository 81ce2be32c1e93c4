# Classroom Geometry Link

A binary TCP server that shares one ruler-and-compass construction among graphing calculators. Devices define points, lines, segments, rays, circles, midpoints and crossings, drag the free points, redefine an object on earlier or later ones, and hide the scaffolding. The server recomputes the figure and sends each device what has changed on its own screen, in whole pixels. A device asks for the next figure when it's ready, so a slow one skips straight to the latest.

[PROTOCOL.md](PROTOCOL.md) describes the frames, and [NOTES.md](NOTES.md) has the rules.

## Running it
    stet build
    tmp/main --listen 127.0.0.1:7400

The construction holds up to 1000 objects. It's kept in memory, so a restart begins an empty one. Anyone who can connect may edit any object, so run the server only on the classroom's network.

This Python program joins with a 96 by 64 screen, and draws a line through two points:

```python
import socket, struct

link = socket.create_connection(("127.0.0.1", 7400)).makefile("rwb")

def ask(layout, *fields):
    body = struct.pack(">" + layout, *fields)
    link.write(struct.pack(">I", len(body)) + body)
    link.flush()
    return link.read(int.from_bytes(link.read(4), "big"))

ask("B4sHHiiI", 1, b"GEO1", 96, 64, 0, 0, 100)  # HELLO
a = ask("BBii", 2, 1, 1000, -2000)[-4:]         # ADD a free point
b = ask("BBii", 2, 1, 3000, -2000)[-4:]
ask("BB4s4s", 2, 4, a, b)                       # ADD a line
print(struct.unpack(">4H", ask("B", 6)[-8:]))   # NEXT
```

It prints `(0, 20, 95, 20)`, the pixels where the line meets the screen's edges.

## Long constructions
The server works to about 31 digits, which is plenty for an ordinary lesson. But as on paper, some constructions magnify the smallest slip at every step. **An object that the server can't place reliably is undefined,** like a vanished crossing, and so is all that's built on it. It's missing from every calculator alike, and returns as soon as it can be placed. What is drawn is right to a hundredth of a pixel, before it's rounded to whole pixels. The exception is an extremely thin figure, where curves that all but touch count as touching (see NOTES.md).

It's the magnifying that counts, and not the length:
- A strip of 1000 objects, with each triangle built on the last, is all there.
- A triangular grid that's extended from its own edge, ring by ring, gets six whole rings.
- A compass that doubles its angle around a circle at each step gets about 65 to 90 steps, and the most on a small circle.

A point where curves just touch, or that's right at a segment's end, goes sooner than its neighbors. To bring objects back, build them from points nearer the start of the construction, or redefine a point along the way as a free one.

## What's proved
- No object depends on itself, directly or through others, or on an object that is gone.
- An edit is done if PROTOCOL.md allows it, and refused if not, for a reason that's true of it. A refused one changes nothing. So a REDEFINE is refused if it would make a loop, and never just for naming a later object.
- An edit changes just the objects that it's about, and makes the next revision. Ids count up by one, and aren't used again.
- An object is hidden just when HIDE or ADD HIDDEN hid it, and no SHOW has listed it since.
- Hiding or showing never changes where anything is, or whether it's defined.
- The shared figure is always that of the present revision, and each object is computed from its parents in that same figure. So a drag recomputes all that is built on the point in one revision, whatever their ids. Computing a figure never panics.
- Where an object is, and whether it's defined, doesn't depend on the ids, or on the order in which the objects were drawn or redefined.
- Everything built on an undefined object is undefined. A free point never is, and nor is the midpoint of two defined points.
- An object comes back exactly as it was once the definitions that it's built on do, whatever else has changed.
- A segment or a ray is undefined just when the line through its points would be.
- A crossing on a segment or a ray is either just where the whole line's would be, or undefined, and so is every point that's built on it.
- A segment or a ray is drawn as at most one stroke, of two pixels. An end that's on the screen shows, with the pixel that a point there would have. That the ends are the points named in its definition is only tested.
- A FIGURE leaves a device with exactly the shown objects of one revision. While its REVEAL is on, it has the hidden ones too, marked as hidden.
- A FIGURE repeats nothing that the device has, and removes only what the device has and mustn't keep.
- A FIGURE is due just when the device has asked for one, and has yet to see the latest revision, LOOK or REVEAL.
- Every pixel in a FIGURE is on the screen that the device gave in its HELLO.
- Every FIGURE's counts and length fit its fields, so writing it never panics.
- A connection begins no edit if its last check found the server shutting down. That it checks before each edit is only tested.

The proofs leave two things to the tests:
- **That the picture is right.** They don't say where any object is, even a free point or a midpoint, or when a line, a circle or a crossing exists. Nor do they say that an object in view is drawn, or on the right pixels.
- **Reading and sending.** They begin at a request that has been parsed, and end at a FIGURE that's about to become bytes. They don't say that a connection acts on each request, or that it sends each FIGURE that's due.

## What's checked as it runs
- An arc may need at most 100 chords. That's the one way that clipping can panic, and in tests no circle needs half as many.
- Outside solving, clipping and writing a FIGURE, the usual guards against overflow remain.

A panic would end the connection that met it, and leave the construction whole.

## What's only tested
- The arithmetic: where curves cross, that constructed tangents and parallels survive rounding (NOTES.md has a triangle so thin that they don't), and both sides of each tolerance and of the horizon.
- That each object is where it belongs or undefined, and that short constructions lose nothing. Generated ones are compared with a model that has 115 decimal places. The server's measure of its own rounding is a cautious estimate, and not a strict bound (src/drift.stet).
- When a crossing is past an end. Segments and rays on a grid are compared with whole numbers, and sides meet at their corners in generated triangles. NOTES.md has one so thin that they don't.
- Which crossing is which. Two circles, and a line and a circle, are followed through generated drags. NOTES.md has the cases in which twins do trade places.
- That a point lands on its own pixel, and that strokes follow the true curves to within a pixel. That includes lines, rays and segments along the screen's very edge.
- The bytes of each frame, against a calculator that's written from PROTOCOL.md, and that a FIGURE goes in the order of the ids.
- Which reason is given for a REDEFINE that has several faults.
- Who is sent what, and when. Generated lessons with every kind of request are compared with a model, which shows that each edit wakes the devices that wait.
- That a device that reads nothing, or sends a burst, holds nobody else up, and the time limits. These run on a simulated network and clock. slow/serial_link.stet reads the largest figure from the real build at 9600 baud.
- Devices that edit at once, a full server, and shutdown, including that each edit that's done is answered before the GOODBYE.
- That each request is answered, however its bytes are split among packets.
- The largest load, which is 1000 objects, mostly moving circles, on 40 screens of 1024 by 1024. There a drag, a REDEFINE, or a HIDE or a SHOW of all 1000 takes about 0.25 ms, and a device's figure about 3 ms. The slowest drag, of nearly 1000 crossings of circles, takes about 1 ms.
