# Classroom Geometry Link

A binary TCP server that shares one ruler-and-compass construction among graphing calculators. Devices define points, lines, circles, midpoints and crossings, and drag the free points. The server recomputes the figure and sends each device what has changed on its own screen, in whole pixels. A device asks for the next figure when it's ready, so a slow one skips straight to the latest.

[PROTOCOL.md](PROTOCOL.md) describes the frames, and [NOTES.md](NOTES.md) has the rules and the open questions.

## Running it
    stet build
    tmp/main --listen 127.0.0.1:7400

The construction is kept in memory, and holds up to 1000 objects. Anyone who can connect may change it.

This Python program joins with a 96 by 64 screen, and draws a line through two points:

```python
import socket, struct

link = socket.create_connection(("127.0.0.1", 7400)).makefile("rwb")

def ask(layout, *fields):
    body = struct.pack(">" + layout, *fields)
    link.write(struct.pack(">I", len(body)) + body)
    link.flush()
    return link.read(int.from_bytes(link.read(4), "big"))

ask("B4sHHiiI", 1, b"GEO1", 96, 64, 0, 0, 100)  # HELLO
a = ask("BBii", 2, 1, 1000, -2000)[-4:]         # ADD a free point
b = ask("BBii", 2, 1, 3000, -2000)[-4:]
ask("BB4s4s", 2, 4, a, b)                       # ADD a line
print(struct.unpack(">4H", ask("B", 6)[-8:]))   # NEXT
```

It prints `(0, 20, 95, 20)`, the pixels where the line meets the screen's edges.

## What's proved
- No object depends on itself, directly or through others, or on an object that is gone.
- An edit changes just the object that it's about, and makes the next revision. A refused one changes nothing, and a drag of a free point is never refused.
- Everything built on an undefined object is undefined.
- The shared figure is computed from the present definitions alone, and each object from its parents in that same figure. So objects return when what they're built on does.
- An update takes a device from the picture that it had to the picture of one revision, and repeats nothing that it has. There's an update just when the device has asked for one and is behind.
- Every pixel in an update is on that device's screen.

These proofs are about edits, figures and updates as values. The code that carries them to and from the sockets is only tested. They don't rule out a panic, which would end the connection that met it and leave the construction as it was.

## What's only tested
- The arithmetic: where curves cross, which crossing is which, and that constructed tangents and parallels survive rounding.
- That the strokes follow the true curves to within a pixel.
- Reading and writing frames, waking the devices that wait, devices that edit at once, and shutdown.
- The largest load, which is 1000 objects, mostly moving circles, on 40 screens of 1024 by 1024. There an edit takes about 0.1 ms, and a device's figure about 3 ms.
