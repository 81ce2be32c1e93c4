// Runs the built server at its largest: 1000 objects that nearly all move with one point, and a
// class of 40 devices with the largest screens. Then it builds them on a later point, hides them
// all, and swaps them for the slowest to solve.
import exec
import net
import tasks
import unix
import ./support/built_server
import ./support/calculator { Calculator, Item }

const class_size = 40
const object_count = 1000
const drags_each = 20
const burst_size = 5000
const tying_rounds = 500
const hiding_rounds = 500
const slowest_drags = 100
const shutdown_goodbye: [u8; 6] = [0, 0, 0, 2, 0x80, 4]

type Device { socket: net.Conn, state: Calculator }

fn connect(port: net.Port) -> Device {
  var device = Device {
    socket: net.connect("127.0.0.1", port),
    state: Calculator { width: 1024, height: 1024 },
  }

  device.socket.add(device.state.hello(-512, 512, 1))
  device.read_until(state => state.figures_received == 1)
  device
}

fn Device.read_until(edit self, is_done: fn(Calculator) -> Bool) {
  while not is_done(@state) {
    @state.receive(@socket.next() else panic("the server hung up"))
  }
}

// Sends the requests, of which `count` are edits, and waits until those are done.
fn Device.submit(edit self, requests: [u8], count: Int) {
  target = @state.answers.size + count
  @socket.add(requests)
  @read_until(state => state.answers.size == target)
  if @state.answers.any(answer => answer is not :done(_, _)) { panic("an edit was refused") }
}

fn Device.catch_up(edit self, revision: Int) {
  while @state.revision < revision {
    received = @state.figures_received
    @socket.add(calculator.next())
    @read_until(state => state.figures_received > received)
  }
}

fn Device.read_until_shutdown(edit self) {
  var rest = List<u8>()
  while (@socket.next() catch _ { panic("a connection was reset") }) is some(bytes) {
    rest.extend(bytes)
  }

  @state.receive(rest.strip_suffix(shutdown_goodbye) else panic("a device wasn't told goodbye"))
  if @state.unread != [] { panic("a frame was cut short") }
}

// Circles that fill the screen take the most work to draw, and their crossings the most to solve.
fn largest_construction() -> List<u8> {
  var frames = [calculator.add_point(0, 0), calculator.add_point(500, 0)].join([])
  for id in 3..=object_count {
    frames.extend(match id % 10 {
      3 => calculator.add_point(id / 100 + 1, id / 10 % 10)
      0 => calculator.add_crossing(id - 1, if id == 10 { 4 } else { id - 11 }, 1)
      else => calculator.add_circle(id - (id + 7) % 10, 1, 2)
    })
  }

  frames
}

// Nearly everything is built on point 2. This ties it to the last free point, drags that, and puts
// both back, many times over.
fn Device.tie_to_a_later_point(edit self) {
  round = [
    calculator.redefine(2, calculator.add_midpoint(993, 993)),
    calculator.move(993, 450, 0),
    calculator.redefine(2, calculator.add_point(499, 0)),
    calculator.move(993, 10, 9),
  ]
  @submit(List.filled(tying_rounds, round.join([])).join([]), round.size * tying_rounds)
}

// Hides all the objects and shows them again, many times over, and ends with them hidden.
fn Device.hide_everything(edit self) {
  ids = List.filled_by(object_count, i => i + 1)
  round = calculator.show(ids) + calculator.hide(ids)
  @submit(List.filled(hiding_rounds, round).join([]), 2 * hiding_rounds)
}

// Keeps points 1 and 2, and fills the rest with two circles and their crossings by branch 03.
fn Device.build_the_slowest(edit self) {
  count = object_count - 2
  removals = List.filled_by(count, i => calculator.remove(object_count - i))
  circles = [calculator.add_circle(1, 1, 2), calculator.add_circle(2, 2, 1)]
  crossing = calculator.add_far_crossing(object_count + 1, object_count + 2, 2)
  @submit((removals + circles + List.filled(count - 2, crossing)).join([]), 2 * count)
}

fn timed<E>(label: Str, work: fn() fails E) {
  start = Clock.monotonic()
  work()
  Console.print("{label}: {Clock.monotonic() - start}")
}

fn main() {
  server = built_server.start()

  var teacher = connect(server.port), sleeper = connect(server.port)
  timed("building", () => teacher.submit(largest_construction(), object_count))

  // This one asks for figures and never reads them.
  deaf = connect(server.port)
  var pupils = List.filled_by(class_size, _ => connect(server.port))
  timed("everyone dragging", () => tasks.each(edit pupils, (i, pupil) => {
    for step in 0..drags_each {
      deaf.socket.add(calculator.next())
      pupil.submit(calculator.move(2, 450 + i + step, 0), 1)
      pupil.catch_up(pupil.state.revision + 1)
    }
  }))

  burst = List.filled_by(burst_size, i => calculator.move(2, 400 + i % 100, 0)).join([])
  timed("a burst of drags", () => teacher.submit(burst, burst_size))

  var revision = object_count + class_size * drags_each + burst_size
  timed(
    "everyone catching up",
    () => tasks.each(edit pupils, (_, pupil) => pupil.catch_up(revision)),
  )
  sleeper.catch_up(revision)
  if sleeper.state.figures_received != 2 { panic("a device that slept got more than one change") }
  if sleeper.state.items.size != object_count { panic("objects are missing") }
  if pupils.any(pupil => pupil.state.items != sleeper.state.items) { panic("the screens differ") }

  timed("a burst of REDEFINEs and drags", () => teacher.tie_to_a_later_point())
  revision += 4 * tying_rounds
  teacher.catch_up(revision)
  if teacher.state.items != sleeper.state.items { panic("the figure didn't return") }

  timed("a burst of the longest HIDEs and SHOWs", () => teacher.hide_everything())
  revision += 2 * hiding_rounds
  teacher.socket.add(calculator.reveal_hidden(true))
  teacher.catch_up(revision)
  marked = Map.of_pairs(
    sleeper.state.items.map((id, item) => (id, Item { ..item, kind: item.kind + 0x80 }))
  )
  if teacher.state.items != marked { panic("hiding changed the figure") }
  tasks.each(edit pupils, (_, pupil) => pupil.catch_up(revision))
  if pupils.any(pupil => not pupil.state.items.is_empty()) { panic("a hidden object was left") }

  var latecomer = connect(server.port)
  latecomer.build_the_slowest()
  drags = List.filled_by(slowest_drags, i => calculator.move(2, 400, i % 100)).join([])
  timed("{slowest_drags} of the slowest drags", () => latecomer.submit(drags, slowest_drags))
  revision += 2 * (object_count - 2) + slowest_drags
  latecomer.catch_up(revision)
  if latecomer.state.undefined() != [] { panic("a crossing was lost") }

  // On Windows, :term is a kill.
  if Process.system() is :windows { return }

  // The server is stopped with far more work waiting than a shutdown has time for.
  for pupil in pupils { pupil.socket.add(burst) }
  pupils[0].read_until(state => state.answers.size > drags_each)
  _ = tasks.all(
    () => tasks.each(edit pupils, (_, pupil) => pupil.read_until_shutdown()),
    () => if exec.stop(server.process, :term, 10s) is not :exited(0) {
      panic("the server didn't stop cleanly")
    },
  )
  made = pupils.flat_map(pupil => pupil.state.revisions_made()).filter(later => later > revision)
  if made.max() != revision + made.size { panic("an edit was done but not answered") }
}
