import /test/support/calculator { Calculator }
import ./helpers { frame, hex, request_frame }

fn parse(body: Str) -> Request {
  (request, size) = parse_frame(frame(body)) else panic("the frame is whole")
  expect size == frame(body).size
  request
}

expect parse("02 01 00000007 fffffffe") == :change(:add(:free_point(Position { x: 7, y: -2 })))
expect parse("02 02 00000001 00000002") == :change(:add(:midpoint(1, 2)))
expect parse("02 03 00000001 00000002 01") == :change(:add(:crossing(1, 2, :first)))
expect parse("02 03 00000001 00000002 02") == :change(:add(:crossing(1, 2, :second)))
expect parse("02 03 00000001 00000002 03 00000009") == :change(:add(:crossing(1, 2, :away_from(9))))
expect parse("02 03 00000001 00000002 04") fails Malformed {}
expect parse("02 04 00000001 00000002") == :change(:add(:line(1, 2)))
expect parse("02 05 00000001 00000002 00000003") == :change(:add(:circle(1, 2, 3)))
expect parse("02 06 00000001 00000002") == :change(:add(:segment(1, 2)))
expect parse("02 07 00000001 00000002") == :change(:add(:ray(1, 2)))
expect parse("02 08 00000001 00000002") fails Malformed {}
expect parse("03 00000009 00000007 fffffffe") == :change(:move(9, Position { x: 7, y: -2 }))
expect parse("04 00000009 04 00000001 00000002") == :change(:redefine(9, :line(1, 2)))
expect parse("05 00000009") == :change(:remove(9))
expect parse("08 0002 00000009 00000001") == :change(:hide([9, 1]))
expect parse("09 0002 00000009 00000009") == :change(:show([9, 9]))
expect parse("0a 06 00000001 00000002") == :change(:add_hidden(:segment(1, 2)))

expect parse("06") == :next
expect parse("0b 00") == :set_revealing(false) and parse("0b 01") == :set_revealing(true)

test "a screen has 1 to 1024 pixels each way, and a pixel is at least one unit" {
  view = View { corner: Position { x: -1, y: 2 }, units_per_pixel: 3 }
  expect parse("07 ffffffff 00000002 00000003") == :look(view)
  expect parse("07 ffffffff 00000002 00000000") fails Malformed {}
  expect parse("01 47454f31 0001 0400 ffffffff 00000002 00000003")
    == :hello(Screen { width: 1, height: 1024 }, view)

  start = each("47454f32 0060 0040", "47454f31 0000 0040", "47454f31 0060 0401")
  expect parse("01 {start} ffffffff 00000002 00000003") fails Malformed {}
}

test "a calculator writes its HELLO just as PROTOCOL.md lays it out" {
  expect Calculator { width: 96, height: 64 }.hello(-48, 32, 1)
    == frame("01 47454f31 0060 0040 ffffffd0 00000020 00000001")
}

test "any request is read as a calculator wrote it, whatever follows it" (
  request: Request,
  rest: List<u8>,
) {
  bytes = request_frame(request)
  expect parse_frame(bytes + rest) == (request, bytes.size)
  for size in 0..bytes.size { expect parse_frame(bytes[..size]) is none }
}

test "part of a frame waits for the rest" {
  whole = frame("02 01 00000007 fffffffe")
  expect parse_frame(whole[..each(0..14)]) is none
}

test "a body has to be exactly one request" {
  body = each("", "00", "ff", "02", "02 00", "02 01 00000007", "02 01 00000007 00000007 00")
  expect parse(body) fails Malformed {}
}

test "REVEAL is either on or off" {
  expect parse(each("0b", "0b 02", "0b 81", "0b ff", "0b 01 00")) fails Malformed {}
}

// A length that's too large is refused before its body arrives.
expect parse_frame(hex("00000041")) fails Malformed {}
expect parse_frame(hex("ffffffff")) fails Malformed {}
expect parse_frame(hex("00000fa7")) fails Malformed {}

test "a long frame is only awaited if it's a HIDE or a SHOW" {
  length = each("00000043", "00000fa3")
  for start in ["", "08", "09"] { expect parse_frame(hex("{length} {start}")) is none }
  for start in ["01", "02", "07", "0a", "ff"] {
    expect parse_frame(hex("{length} {start}")) fails Malformed {}
  }
}

test "HIDE and SHOW have from 1 to 1000 ids, and as many as their count says" {
  (kind, id) = (each("08", "09"), "00000007")
  for count in [1, 15, 16, 1000] {
    expect parse("{kind} {count.hex(4)} {id.repeat(count)}") is :change(:hide(ids) | :show(ids))
      and ids.size == count
  }

  for (count, given) in [(0, 0), (1001, 1001), (0, 1), (1, 2), (2, 1), (1001, 1000), (0xffff, 1)] {
    expect parse("{kind} {count.hex(4)} {id.repeat(given)}") fails Malformed {}
  }
}

test "a damaged frame is read whole, awaited or refused" (at: u8, byte: u8) {
  var input = frame("02 01 00000007 fffffffe")
  input[Int(at) % input.size] = byte
  parsed = parse_frame(input) catch Malformed(_) { return }
  if parsed is some((_, size)) { expect size == input.size }
}
