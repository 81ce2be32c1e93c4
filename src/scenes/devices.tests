// What the scenes share. A scene runs the real main on a simulated network and clock.
//
// Write each request with `calculator`, whose bytes request.tests checks. Only a frame that it
// can't write, such as a malformed one, is in hexadecimal. The figures in long_figures.tests are
// Definitions, since the model reads them too, and `helpers.adding` turns those into requests.
//
// A scene that's about the figure uses a Pupil, which reads its replies into a picture. One that's
// about the exact replies uses `send` or `exchange`, and writes those replies in hexadecimal.
import server/scenarios { write_bytes }
import /test/support/calculator { Calculator, Pixel }
import ../helpers { frame }
import ../main

pub fn with_server(scenario: fn()) {
  scenarios.run(main.main, settings: ["--listen", "127.0.0.1:8090"], scenario)
}

// The screen and the view that a device gives in its HELLO.
pub data Display { width: Int = 96, height: Int = 64, left: Int = 0, top: Int = 0, scale: Int = 1 }

// Here (x, y) is at the pixel (x + 48, 32 - y).
pub const centered = Display { left: -48, top: 32 }

fn Display.blank(self) -> Calculator { Calculator { width: @width, height: @height } }

pub fn hello(display: Display = centered) -> List<u8> {
  display.blank().hello(display.left, display.top, display.scale)
}

// For a scene that just needs an edit. On the centered display, its pixel is (0x37, 0x22).
pub const add_a_point: List<u8> = calculator.add_point(7, -2)

// Sends bytes on the named connection, and returns what arrives within a second.
pub fn send(connection: Str, bytes: [u8]) -> List<u8> { write_bytes(connection, bytes, 1s).bytes() }

// Sends bytes, and expects just these frames in return.
pub fn exchange(connection: Str, request: [u8], replies: [Str]) {
  expect send(connection, request) == replies.flat_map(body => frame(body))
}

// Each of these devices has the centered display. It gets the empty figure, and no other until it
// asks.
pub fn join(devices: [Str]) {
  for device in devices { exchange(device, hello(), ["83 0000000000000000 0000 0000"]) }
}

pub data Pupil { name: Text, device: Calculator }

// Connects, says HELLO and reads the first figure.
pub fn Pupil.new(name: Str, display: Display = Display {}) -> Pupil {
  // A long search damages bytes in transit, and the calculator is meant to panic at those. The
  // scenes that have no pupil still try the server with them.
  run_as_written()

  var pupil = Pupil { name, device: display.blank() }
  pupil.send([hello(display)])
  pupil
}

pub fn Pupil.send(edit self, frames: [List<u8>]) { @device.receive(send(@name, frames.join([]))) }

// Sends the requests, and then gets the figure that they lead to.
pub fn Pupil.draw(edit self, frames: [List<u8>]) { @send(frames + [calculator.next()]) }

// Returns none if the object is undefined.
pub fn Pupil.strokes_of(self, id: Int) -> List<List<Pixel>>? {
  (@device.items.get(id) else panic("no such object")).strokes
}
