// Reads the frames that devices send. PROTOCOL.md describes them.
import cursor { Cursor }
import ./construction { Edit }
import ./definition { Branch, Definition, Position }
import ./screen { Scale, Screen, Side, View }

const protocol_name = "GEO1"
const length_size = 4
const max_body_size = 64

pub type Request = hello(Screen, View) | change(Edit) | next | look(View)

pub data Malformed {}

// Returns the request at the front of `input` and the size of its frame, or none if more of the
// frame has yet to arrive.
pub fn parse_frame(input: [u8]) -> (Request, Size)? fails Malformed {
  body_size = Int(try input.be32(0))
  if body_size > max_body_size { fail Malformed {} }
  frame_size = length_size + body_size
  var body = cursor.new(try input.slice(length_size, frame_size))
  request = read_request(edit body) catch _ { fail Malformed {} }
  if not body.is_at_end() { fail Malformed {} }
  (request, frame_size)
}

fn read_request(edit body: Cursor) -> Request {
  match body.u8() {
    0x01 => {
      if body.bytes(protocol_name.size) != protocol_name.bytes { fail Malformed {} }
      :hello(
        Screen { width: read_side(edit body), height: read_side(edit body) },
        read_view(edit body),
      )
    }
    0x02 => :change(:add(read_definition(edit body)))
    0x03 => :change(:move(body.be32(), read_position(edit body)))
    0x04 => :change(:redefine(body.be32(), read_definition(edit body)))
    0x05 => :change(:remove(body.be32()))
    0x06 => :next
    0x07 => :look(read_view(edit body))
    else => fail Malformed {}
  }
}

fn read_definition(edit body: Cursor) -> Definition {
  match body.u8() {
    1 => :free_point(read_position(edit body))
    2 => :midpoint(body.be32(), body.be32())
    3 => :crossing(body.be32(), body.be32(), read_branch(edit body))
    4 => :line(body.be32(), body.be32())
    5 => :circle(body.be32(), body.be32(), body.be32())
    6 => :segment(body.be32(), body.be32())
    7 => :ray(body.be32(), body.be32())
    else => fail Malformed {}
  }
}

fn read_branch(edit body: Cursor) -> Branch {
  match body.u8() {
    1 => :first
    2 => :second
    3 => :away_from(body.be32())
    else => fail Malformed {}
  }
}

fn read_position(edit body: Cursor) -> Position {
  Position { x: i32.wrap(body.be32()), y: i32.wrap(body.be32()) }
}

fn read_side(edit body: Cursor) -> Side { Side.of(body.be16()) else fail Malformed {} }

fn read_view(edit body: Cursor) -> View {
  corner = read_position(edit body)
  View { corner, units_per_pixel: Scale.of(body.be32()) else fail Malformed {} }
}
