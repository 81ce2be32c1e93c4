// A calculator with the largest screen, on a real connection.
import net
import ./calculator { Calculator }

const shutdown_goodbye: [u8; 6] = [0, 0, 0, 2, 0x80, 4]

pub data Device { socket: net.Conn, state: Calculator }

// Returns once the device has its first figure.
pub fn connect(port: net.Port) -> Device {
  var device = Device {
    socket: net.connect("127.0.0.1", port),
    state: Calculator { width: 1024, height: 1024 },
  }

  device.socket.add(device.state.hello(-512, 512, 1))
  device.read_until(state => state.figures_received == 1)
  device
}

pub fn Device.read_until(edit self, is_done: fn(Calculator) -> Bool) {
  while not is_done(@state) {
    @state.receive(@socket.next() else panic("the server hung up"))
  }
}

// Sends the edits all at once, and waits until they're done.
pub fn Device.submit(edit self, edits: [List<u8>]) {
  target = @state.answers.size + edits.size
  @socket.add(edits.join([]))
  @read_until(state => state.answers.size == target)
  if @state.answers.any(answer => answer is not :done(_, _)) { panic("an edit was refused") }
}

// Returns the new object's id.
pub fn Device.add(edit self, request: List<u8>) -> Int {
  @submit([request])
  some(:done(_, id)) = @state.answers.last() else panic("it was done")
  id
}

pub fn Device.catch_up(edit self, revision: Int) {
  while @state.revision < revision {
    received = @state.figures_received
    @socket.add(calculator.next())
    @read_until(state => state.figures_received > received)
  }
}

pub fn Device.read_until_shutdown(edit self) {
  var rest = List<u8>()
  while (@socket.next() catch _ { panic("a connection was reset") }) is some(bytes) {
    rest.extend(bytes)
  }

  @state.receive(rest.strip_suffix(shutdown_goodbye) else panic("a device wasn't told goodbye"))
  if @state.unread != [] { panic("a frame was cut short") }
}
