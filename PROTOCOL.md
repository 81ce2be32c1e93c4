# The protocol

A device keeps one TCP connection open. Each frame, in either direction, is a `u32` length and then a body of that many bytes. The body's first byte says what it is. Numbers are big-endian.

A *position* is `x: i32, y: i32`, in whole units of the plane, with y pointing up. An *id* is a `u32`.

## What a device sends
| Byte | Request | Fields | Answer |
|-|-|-|-|
| `02` | ADD | definition | DONE or REFUSED |

A device may send many requests without waiting, and they're answered in order. A frame that isn't exactly one of these ends the connection.

### Definitions
| Byte | Kind | Fields |
|-|-|-|
| `01` | Free point | position |

## What the server sends
| Byte | Frame | Fields |
|-|-|-|
| `80` | GOODBYE | `reason: u8`. The connection then closes |
| `81` | DONE | `revision: u64`, and the id of the object |
| `82` | REFUSED | `reason: u8`. Nothing has changed |

The empty construction is revision 0, and each edit that's done makes the next. Ids count up from 1, and are never used again.

| GOODBYE | Reason |
|-|-|
| 1 | A frame was malformed |
| 2 | The server has no room for this connection |
| 3 | The device took too long to send a frame |
| 4 | The server is shutting down |

| REFUSED | Reason |
|-|-|
| 1 | The construction has 1000 objects, or every id has been used |
