// Writes the frames that the server sends. PROTOCOL.md describes them.
import ./classroom { Receipt }
import ./construction { Refusal }
import ./definition { Kind }
import ./feed { Item, Update }

const undefined_mark: u8 = 0xff
const hidden_mark: u8 = 0x80

pub table Goodbye | code: u8 {
  malformed       | 1
  server_full     | 2
  timed_out       | 3
  shutting_down   | 4
}

table refusal_code(refusal: Refusal) -> u8 {
  :full           => 1
  :no_such_object => 2
  :circular       => 3
  :wrong_role     => 4
  :not_free       => 5
  :in_use         => 6
}

table kind_code(kind: Kind) -> u8 {
  :free_point => 1
  :midpoint   => 2
  :crossing   => 3
  :line       => 4
  :circle     => 5
  :segment    => 6
  :ray        => 7
}

pub fn done(receipt: Receipt) -> List<u8> {
  var fields = List<u8>()
  fields.put_be64(u64(receipt.revision))
  fields.put_be32(receipt.id)
  frame(0x81, fields)
}

pub fn refused(refusal: Refusal) -> List<u8> { frame(0x82, [refusal_code(refusal)]) }

pub fn figure(update: Update) -> List<u8> {
  proved require update.fits_a_frame()

  claim never panics

  var fields = List<u8>()
  fields.put_be64(u64(update.revision))
  fields.put_be16(u16(update.removed.size))
  for id in update.removed { fields.put_be32(id) }

  fields.put_be16(u16(update.changed.size))
  for id, item in update.changed {
    invariant fields.size
      <= 12 + 4 * update.removed.size + 4100 * (update.changed.size - _rest.size())

    fields.put_be32(id)
    put_item(edit fields, item)
  }

  frame(0x83, fields)
}

fn put_item(edit fields: List<u8>, item: Item) {
  proved require item.fits_a_frame() and fields.size <= 1 << 30

  claim never panics

  // Four strokes of 255 pixels fit in this. It shows that a whole frame's length fits in a u32.
  claim fields.size <= old fields.size + 4096

  fields.push(kind_code(item.kind) | if item.is_hidden { hidden_mark } else { 0 })
  strokes = item.strokes else return fields.push(undefined_mark)
  fields.push(u8(strokes.size))
  for at, stroke in strokes {
    invariant fields.size <= old fields.size + 2 + 1021 * at

    fields.push(u8(stroke.size))
    for pixel in stroke {
      fields.put_be16(pixel.x)
      fields.put_be16(pixel.y)
    }
  }
}

pub fn view_set() -> List<u8> { frame(0x84, []) }

pub fn goodbye(reason: Goodbye) -> List<u8> { frame(0x80, [reason.code]) }

fn frame(kind: u8, fields: [u8]) -> List<u8> {
  var bytes = List<u8>()
  bytes.put_be32(u32(1 + fields.size))
  bytes.push(kind)
  bytes.extend(fields)
  bytes
}
