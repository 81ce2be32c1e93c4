// Writes the frames that the server sends. PROTOCOL.md describes them.
import ./classroom { Receipt }
import ./construction { Refusal }

pub table Goodbye | code: u8 {
  malformed       | 1
  server_full     | 2
  timed_out       | 3
  shutting_down   | 4
}

table refusal_code(refusal: Refusal) -> u8 {
  :full           => 1
  :no_such_object => 2
  :not_earlier    => 3
  :wrong_role     => 4
  :not_free       => 5
  :in_use         => 6
}

pub fn done(receipt: Receipt) -> List<u8> {
  var fields = List<u8>()
  fields.put_be64(u64(receipt.revision))
  fields.put_be32(receipt.id)
  frame(0x81, fields)
}

pub fn refused(refusal: Refusal) -> List<u8> { frame(0x82, [refusal_code(refusal)]) }

pub fn goodbye(reason: Goodbye) -> List<u8> { frame(0x80, [reason.code]) }

fn frame(kind: u8, fields: [u8]) -> List<u8> {
  var bytes = List<u8>()
  bytes.put_be32(u32(1 + fields.size))
  bytes.push(kind)
  bytes.extend(fields)
  bytes
}
