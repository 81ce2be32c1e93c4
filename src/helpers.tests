import codec
import ./construction { Construction }
import ./definition { Definition, Position }

// Reads hexadecimal digits, which may have spaces among them.
pub fn hex(digits: Str) -> List<u8> {
  codec.from_hex(digits.replace(" ", "")) else panic("these aren't hexadecimal digits")
}

// Puts the length in front of a body that's written in hexadecimal.
pub fn frame(body: Str) -> List<u8> { hex("{hex(body).size.hex(8)} {body}") }

pub fn point(x: i32, y: i32) -> Definition { :free_point(Position { x, y }) }

// Adds the definitions in order, so their ids count up from 1.
pub fn construction_of(definitions: [Definition]) -> Construction {
  var construction = Construction()
  for definition in definitions { _ = construction.apply(:add(definition)) }
  construction
}
