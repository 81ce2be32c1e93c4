// Reads the frames that devices send. PROTOCOL.md describes them.
import cursor { Cursor }
import ./construction { Edit, IdList }
import ./definition { Branch, Definition, Id, Position }
import ./screen { Scale, Screen, Side, View }

const protocol_name = "GEO1"
const length_size = 4
const max_short_body_size = 64  // Only HIDE and SHOW can be longer.
const max_list_body_size = 3 + 4 * 1000

pub type Request = hello(Screen, View) | change(Edit) | next | look(View) | set_revealing(Bool)

pub data Malformed {}

// Returns the request at the front of `input` and the size of its frame, or none if more of the
// frame has yet to arrive.
pub fn parse_frame(input: [u8]) -> (Request, Size)? fails Malformed {
  body_size = Int(try input.be32(0))
  if not is_worth_reading(body_size, input.get(length_size)) { fail Malformed {} }
  frame_size = length_size + body_size
  var body = cursor.new(try input.slice(length_size, frame_size))
  request = read_request(edit body) catch _ { fail Malformed {} }
  if not body.is_at_end() { fail Malformed {} }
  (request, frame_size)
}

// A long frame is refused as soon as its length or its first byte rules out a HIDE and a SHOW.
fn is_worth_reading(body_size: Int, first_byte: u8?) -> Bool {
  fits_a_list = body_size <= max_list_body_size and body_size % 4 == 3
  body_size <= max_short_body_size or (fits_a_list and first_byte is none | some(0x08 | 0x09))
}

fn read_request(edit body: Cursor) -> Request {
  match body.u8() {
    0x01 => {
      if body.bytes(protocol_name.size) != protocol_name.bytes { fail Malformed {} }
      :hello(
        Screen { width: read_side(edit body), height: read_side(edit body) },
        read_view(edit body),
      )
    }
    0x02 => :change(:add(read_definition(edit body)))
    0x03 => :change(:move(body.be32(), read_position(edit body)))
    0x04 => :change(:redefine(body.be32(), read_definition(edit body)))
    0x05 => :change(:remove(body.be32()))
    0x06 => :next
    0x07 => :look(read_view(edit body))
    0x08 => :change(:hide(read_ids(edit body)))
    0x09 => :change(:show(read_ids(edit body)))
    0x0a => :change(:add_hidden(read_definition(edit body)))
    0x0b => :set_revealing(read_switch(edit body))
    else => fail Malformed {}
  }
}

fn read_definition(edit body: Cursor) -> Definition {
  match body.u8() {
    1 => :free_point(read_position(edit body))
    2 => :midpoint(body.be32(), body.be32())
    3 => :crossing(body.be32(), body.be32(), read_branch(edit body))
    4 => :line(body.be32(), body.be32())
    5 => :circle(body.be32(), body.be32(), body.be32())
    6 => :segment(body.be32(), body.be32())
    7 => :ray(body.be32(), body.be32())
    else => fail Malformed {}
  }
}

fn read_branch(edit body: Cursor) -> Branch {
  match body.u8() {
    1 => :first
    2 => :second
    3 => :away_from(body.be32())
    else => fail Malformed {}
  }
}

fn read_ids(edit body: Cursor) -> IdList {
  var ids = List<Id>()
  for _ in 0..body.be16() { ids.push(body.be32()) }
  IdList.of(ids) else fail Malformed {}
}

fn read_switch(edit body: Cursor) -> Bool {
  match body.u8() {
    0 => false
    1 => true
    else => fail Malformed {}
  }
}

fn read_position(edit body: Cursor) -> Position {
  Position { x: i32.wrap(body.be32()), y: i32.wrap(body.be32()) }
}

fn read_side(edit body: Cursor) -> Side { Side.of(body.be16()) else fail Malformed {} }

fn read_view(edit body: Cursor) -> View {
  corner = read_position(edit body)
  View { corner, units_per_pixel: Scale.of(body.be32()) else fail Malformed {} }
}
