// Helpers that the tests of several modules share.
import codec
import /test/support/calculator { Calculator }
import ./construction { Construction, Edit }
import ./definition { Definition, Position }
import ./geometry { Coverage, Curve, Point }
import ./request { Request }
import ./screen { Stroke }

// Reads hexadecimal digits, which may have spaces among them.
pub fn hex(digits: Str) -> List<u8> {
  codec.from_hex(digits.replace(" ", "")) else panic("these aren't hexadecimal digits")
}

// Puts the length in front of a body that's written in hexadecimal.
pub fn frame(body: Str) -> List<u8> { hex("{hex(body).size.hex(8)} {body}") }

pub fn at(x: Int, y: Int) -> Point { Point(F64(x), F64(y)) }

pub fn ruled(from: Point, to: Point, coverage: Coverage = :endless) -> Curve {
  :straight(geometry.line(from, to) else panic("no line"), coverage)
}

pub fn free_point(x: Int, y: Int) -> Definition { :free_point(Position { x: i32(x), y: i32(y) }) }

// Adds the definitions in order, so their ids count up from 1.
pub fn construction_of(definitions: [Definition]) -> Construction {
  var construction = Construction()
  for definition in definitions { _ = construction.apply(:add(definition)) }
  construction
}

fn add_frame(definition: Definition) -> List<u8> {
  match definition {
    :free_point(position) => calculator.add_point(position.x, position.y)
    :midpoint(a, b) => calculator.add_midpoint(a, b)
    :crossing(a, b, :first) => calculator.add_crossing(a, b, 1)
    :crossing(a, b, :second) => calculator.add_crossing(a, b, 2)
    :crossing(a, b, :away_from(other)) => calculator.add_far_crossing(a, b, other)
    :line(a, b) => calculator.add_line(a, b)
    :circle(center, a, b) => calculator.add_circle(center, a, b)
    :segment(a, b) => calculator.add_segment(a, b)
    :ray(a, b) => calculator.add_ray(a, b)
  }
}

// An ADD for each of the definitions.
pub fn adding(definitions: [Definition]) -> List<List<u8>> {
  definitions.map(definition => add_frame(definition))
}

fn edit_frame(change: Edit) -> List<u8> {
  match change {
    :add(definition) => add_frame(definition)
    :add_hidden(definition) => calculator.add_hidden(add_frame(definition))
    :move(id, to) => calculator.move(id, to.x, to.y)
    :redefine(id, definition) => calculator.redefine(id, add_frame(definition))
    :remove(id) => calculator.remove(id)
    :hide(ids) => calculator.hide(ids.map(id => Int(id)))
    :show(ids) => calculator.show(ids.map(id => Int(id)))
  }
}

// The frame that a calculator sends for this request.
pub fn request_frame(request: Request) -> List<u8> {
  match request {
    :hello(screen, view) => Calculator { width: screen.width, height: screen.height }.hello(
      view.corner.x, view.corner.y, view.units_per_pixel,
    )
    :change(change) => edit_frame(change)
    :next => calculator.next()
    :look(view) => calculator.look(view.corner.x, view.corner.y, view.units_per_pixel)
    :set_revealing(is_on) => calculator.reveal_hidden(is_on)
  }
}

// The strokes in the form that a Calculator keeps them.
pub fn as_pairs(strokes: [Stroke]) -> List<List<calculator.Pixel>> {
  strokes.map(stroke => stroke.map(pixel => (Int(pixel.x), Int(pixel.y))))
}
