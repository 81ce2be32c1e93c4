import codec

// Reads hexadecimal digits, which may have spaces among them.
pub fn hex(digits: Str) -> List<u8> {
  codec.from_hex(digits.replace(" ", "")) else panic("these aren't hexadecimal digits")
}

// Puts the length in front of a body that's written in hexadecimal.
pub fn frame(body: Str) -> List<u8> { hex("{hex(body).size.hex(8)} {body}") }
