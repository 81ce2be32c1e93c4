# The protocol

A device keeps one TCP connection open. Each frame, in either direction, is a `u32` length and then a body of that many bytes. The body's first byte says what it is. Numbers are big-endian.

A *position* is `x: i32, y: i32`, in whole units of the plane, with y pointing up. An *id* is a `u32`.

A *view* is the position at the center of the screen's top left pixel, and then `scale: u32`, the units in a pixel, which is at least 1. So pixel (x, y) is at (left + x × scale, top − y × scale). A device that starts at a scale of 100 or so has room to zoom in.

## What a device sends
| Byte | Request | Fields | Answer |
|-|-|-|-|
| `01` | HELLO | the letters `GEO1`, `width: u16`, `height: u16`, view | The first FIGURE |
| `02` | ADD | definition | DONE or REFUSED |
| `03` | MOVE | id of a free point, position | DONE or REFUSED |
| `04` | REDEFINE | id, definition | DONE or REFUSED |
| `05` | REMOVE | id | DONE or REFUSED |
| `06` | NEXT | | A FIGURE, once there's a newer one |
| `07` | LOOK | view | VIEW SET |
| `08` | HIDE | a `u16` count, from 1 to 1000, and that many ids | DONE or REFUSED |
| `09` | SHOW | the same | DONE or REFUSED |
| `0a` | ADD HIDDEN | definition | DONE or REFUSED |
| `0b` | REVEAL | `u8`: `01` for on, `00` for off | VIEW SET |

HELLO comes first, and only once. The width and height are from 1 to 1024 pixels. A frame that isn't exactly one of these, or is out of range, ends the connection.

A device may send many requests without waiting. DONE, REFUSED and VIEW SET come in the order of their requests, and a FIGURE may come anywhere among them. The first FIGURE comes before them all.

### Definitions
| Byte | Kind | Role | Fields |
|-|-|-|-|
| `01` | Free point | point | position |
| `02` | Midpoint | point | ids of two points |
| `03` | Crossing | point | ids of two curves, branch |
| `04` | Line | curve | ids of two points that it passes through. It has no ends |
| `05` | Circle | curve | ids of three points: the center, and two that are a radius apart |
| `06` | Segment | curve | ids of the two points that it runs between |
| `07` | Ray | curve | ids of the point that it starts from, and one that it passes through |

For the circle around A through B, send A, A, B. A *branch* is `01` for the first crossing, `02` for the second, or `03` and the id of a point, for the one that's farther from that point.

An object is *built on* each one that its definition names, including the point of branch `03`.

REDEFINE keeps an object's id and role, whether it's hidden, and all that is built on it. The new definition may name objects that were drawn later, but it can't make a loop. So it can't name the object itself, or one that's built on it, directly or through others, even hidden or undefined ones.

### Which crossing is which
| Curves | First | Second |
|-|-|-|
| A line and a circle, in either order | Where the line enters the circle, heading from its first point toward its second | Where it leaves |
| Two circles | On the left, looking from the first one's center to the other's | On the right |
| Two lines, or curves that touch | The one place where they meet | The same |

Branch `03` is for curves that share a known point, as when P is reflected by two circles through it. It stays on the other crossing even when P changes sides. It also keeps a parallelogram's fourth corner, made by two circles, if its point is the opposite corner. If both are equally far, it's the first.

A crossing with a segment or a ray is worked out as for its whole line, with the same branches. It's then undefined if that place is more than 10^-12 units past an end of either curve, and its twin never stands in for it. Two that lie along one line have no crossing, even at a shared end.

An object is *undefined* while it's a crossing of curves that don't meet or that are the same curve, a line, segment or ray through coinciding points, a circle with no radius, one that the server can't place reliably, or built on anything undefined. It keeps its id and definition, and returns as soon as it can.

### The limit on long constructions
Some constructions magnify the server's tiny rounding errors at every step. An object is only drawn while the server can place it to within a hundredth of a pixel, however far a device zooms in, and wherever it looks. The server also has to be able to tell whether curves touch, whether a crossing is past an end, and which crossing is the farther.

Otherwise the object is undefined, just like a vanished crossing, and so is all that's built on it. It returns as soon as it can be placed. That's the same on every device, whatever its view, and doesn't depend on ids or on earlier drags. Length alone is no reason to be undefined. [README.md](README.md#long-constructions) has examples.

### Hiding
HIDE and SHOW are edits for the whole class. Each makes exactly one revision, and its DONE has the first id listed. Ids may repeat, or already be as asked. If any names no object, the whole request is refused. ADD HIDDEN is like ADD, but its object is hidden from its first revision.

A hidden object works like any other. It can be built on or edited, counts toward the 1000, and keeps its parents from being removed. Only SHOW unhides it, and hiding doesn't pass to its parents or children.

A FIGURE leaves hidden objects out. So a device that has a newly hidden object gets its id to remove, and nothing more about it until it's shown, when it arrives as a new item. A device is never told to remove an object that it doesn't have.

While REVEAL is on, that device alone also gets the hidden objects, with hex `80` added to the kind's byte. So it gets an item anew whenever that's hidden or shown. REVEAL is off after HELLO, and LOOK leaves it alone. Like LOOK, it makes no revision, and makes a FIGURE due.

## What the server sends
| Byte | Frame | Fields |
|-|-|-|
| `80` | GOODBYE | `reason: u8`. The connection then closes |
| `81` | DONE | `revision: u64`, and the id of the object |
| `82` | REFUSED | `reason: u8`. Nothing has changed |
| `83` | FIGURE | `revision: u64`, a `u16` count and that many ids to remove, a `u16` count and that many items |
| `84` | VIEW SET | Each later FIGURE follows that LOOK or REVEAL |

The empty construction is revision 0, and each edit that's done makes the next. Ids count up from 1, and are never used again.

| GOODBYE | Reason |
|-|-|
| 1 | A frame was malformed |
| 2 | The server has no room for this connection |
| 3 | The device took too long to send a frame |
| 4 | The server is shutting down. A request that hasn't been answered wasn't done |

| REFUSED | Reason |
|-|-|
| 1 | The construction has 1000 objects, or every id has been used |
| 2 | An id names no object |
| 3 | A definition names the object itself, or one that's built on it, directly or through others |
| 4 | A point was given for a curve, or a curve for a point |
| 5 | The object to move isn't a free point |
| 6 | Another object is built on the one to remove |

### Figures
A FIGURE is the difference between the one before it, or an empty screen, and the latest revision. Apply all of it, draw the screen, and then send NEXT. The server sends no other FIGURE until then, so a slow device skips the revisions in between. A NEXT that arrives while another is still unanswered adds nothing, but one that arrives after the answer was sent asks again, even if the device has yet to read it. A FIGURE is sent for a new revision, a LOOK or a REVEAL even if nothing on the screen differs.

An *item* adds or replaces one object. It's the object's id, its kind's byte, and a `u8` count of strokes. The count is 0 if the object is off the screen, and `ff`, with no strokes, if it's undefined.

A *stroke* is a `u8` count of pixels, each `x: u16, y: u16` from the top left, to be joined with straight lines. Always, x < width and y < height. A point is one stroke of one pixel, a line is one of two, and a circle has a stroke for each quarter that shows.

A segment or a ray is one stroke of two pixels, which may be equal. It heads from its first point toward its second, and is cut at the screen's edges. An end that's on the screen has the same pixel as its point.
