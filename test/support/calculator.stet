// A calculator's side of the protocol, for tests. It's written from PROTOCOL.md and uses none of
// the server's code. It panics at anything that the server mustn't send.
import cursor { Cursor }

// An ADD frame's definition comes after its length and its first byte.
const definition_start = 5

pub type Pixel = (Int, Int)

pub data Item { kind: u8, strokes: List<List<Pixel>>? }

pub type Answer = done(revision: Int, id: Int) | refused(reason: u8) | view_set

pub data Calculator {
  width: Int,
  height: Int,
  items: Map<Int, Item> = Map(),
  revision: Int = -1,
  figures_received: Int = 0,
  answers: List<Answer> = [],
  has_new_view: Bool = false,  // true from a VIEW SET until the next FIGURE
  unread: List<u8> = [],
}

pub fn Calculator.hello(self, left: Int, top: Int, scale: Int) -> List<u8> {
  var start = concat([[0x01], "GEO1"])
  start.put_be16(u16(@width))
  start.put_be16(u16(@height))
  frame(start, [left, top, scale])
}

pub fn add_point(x: Int, y: Int) -> List<u8> { frame([0x02, 1], [x, y]) }

pub fn add_midpoint(a: Int, b: Int) -> List<u8> { frame([0x02, 2], [a, b]) }

pub fn add_crossing(a: Int, b: Int, branch: u8) -> List<u8> { frame([0x02, 3], [a, b], [branch]) }

pub fn add_far_crossing(a: Int, b: Int, away_from: Int) -> List<u8> {
  frame([0x02, 3], [a, b], concat([[3], u32(away_from).be_bytes()]))
}

pub fn add_line(a: Int, b: Int) -> List<u8> { frame([0x02, 4], [a, b]) }

pub fn add_circle(center: Int, a: Int, b: Int) -> List<u8> { frame([0x02, 5], [center, a, b]) }

pub fn add_segment(a: Int, b: Int) -> List<u8> { frame([0x02, 6], [a, b]) }

pub fn add_ray(a: Int, b: Int) -> List<u8> { frame([0x02, 7], [a, b]) }

// Adds the object that the frame `add` would, but hidden.
pub fn add_hidden(add: [u8]) -> List<u8> {
  require add.size > definition_start

  frame([0x0a], [], add[definition_start..])
}

pub fn move(id: Int, x: Int, y: Int) -> List<u8> { frame([0x03], [id, x, y]) }

// Defines the object as the frame `add` would define a new one.
pub fn redefine(id: Int, add: [u8]) -> List<u8> {
  require add.size > definition_start

  frame([0x04], [id], add[definition_start..])
}

pub fn remove(id: Int) -> List<u8> { frame([0x05], [id]) }

pub fn next() -> List<u8> { frame([0x06], []) }

pub fn look(left: Int, top: Int, scale: Int) -> List<u8> { frame([0x07], [left, top, scale]) }

pub fn hide(ids: [Int]) -> List<u8> { frame(concat([[0x08], u16(ids.size).be_bytes()]), ids) }

pub fn show(ids: [Int]) -> List<u8> { frame(concat([[0x09], u16(ids.size).be_bytes()]), ids) }

pub fn reveal_hidden(is_on: Bool) -> List<u8> {
  frame([0x0b, if is_on { 1 } else { 0 }], [])
}

fn frame(start: [u8], numbers: [Int], end: [u8] = []) -> List<u8> {
  var bytes = List<u8>()
  bytes.put_be32(u32(start.size + 4 * numbers.size + end.size))
  bytes.extend(start)
  for number in numbers { bytes.put_be32(u32.wrap(number)) }
  bytes.extend(end)
  bytes
}

// Takes bytes from the server, which may end partway through a frame.
pub fn Calculator.receive(edit self, bytes: [u8]) {
  input = @unread + bytes
  var at = 0
  while input.be32(at) is some(size) and input.slice(at + 4, at + 4 + Int(size)) is some(body) {
    @read_frame(body) catch _ { panic("a frame was cut short") }
    at += 4 + body.size
  }

  @unread = input[at..]
}

fn Calculator.read_frame(edit self, bytes: [u8]) {
  var body = cursor.new(bytes)
  match body.u8() {
    0x81 => @answers.push(:done(Int(body.be64()), Int(body.be32())))
    0x82 => @answers.push(:refused(body.u8()))
    0x83 => @read_figure(edit body)
    0x84 => {
      @answers.push(:view_set)
      @has_new_view = true
    }
    else => panic("a frame wasn't an answer or a FIGURE")
  }

  if not body.is_at_end() { panic("a frame was too long") }
}

fn Calculator.read_figure(edit self, edit body: Cursor) {
  revision = Int(body.be64())
  if revision < @revision { panic("a figure was older than the last") }
  if revision == @revision and not @has_new_view { panic("a figure was sent again") }
  @has_new_view = false
  @revision = revision
  @figures_received += 1

  for _ in 0..Int(body.be16()) {
    if @items.swap_remove(Int(body.be32())) is none { panic("an unknown object was removed") }
  }

  for _ in 0..Int(body.be16()) {
    id = Int(body.be32())
    item = Item { kind: body.u8(), strokes: @read_strokes(edit body) }
    if @items.get(id) == item { panic("an object was sent that hadn't changed") }
    @items[id] = item
  }
}

fn Calculator.read_strokes(self, edit body: Cursor) -> List<List<Pixel>>? {
  count = body.u8()
  if count == 0xff { return none }
  var strokes = List<List<Pixel>>()
  for _ in 0..count {
    var stroke = List<Pixel>()
    for _ in 0..body.u8() {
      (x, y) = (Int(body.be16()), Int(body.be16()))
      if x >= @width or y >= @height { panic("a pixel was off the screen") }
      stroke.push((x, y))
    }

    strokes.push(stroke)
  }

  strokes
}

// Returns none if the object is undefined or off the screen.
pub fn Calculator.pixel_of(self, id: Int) -> Pixel? {
  strokes = try (@items.get(id) else panic("no such object")).strokes
  (try strokes.first())[0]
}

pub fn Calculator.undefined(self) -> List<Int> {
  @items.filter_map((id, item) => if item.strokes is none { id } else { none }).sorted()
}

// Returns the revisions that this device's own edits made.
pub fn Calculator.revisions_made(self) -> List<Int> {
  @answers.filter_map(answer => if answer is :done(revision, _) { revision } else { none })
}
