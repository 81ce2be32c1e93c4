// Runs the built server at its largest, with 1000 objects and a class of 40 devices that have the
// largest screens. It prints how long each kind of work takes.
import exec
import net
import tasks
import unix
import ./support/built_server { Server }
import ./support/calculator { Item }
import ./support/device { Device, connect }

const class_size = 40
const object_count = 1000

fn main() {
  server = built_server.start()
  var class = gather_around_the_largest_figure(server.port)
  class.drag_at_once()
  class.catch_up_after_a_burst()
  class.tie_to_a_later_point()
  class.hide_everything()
  class.drag_the_slowest_figure()

  // On Windows, :term is a kill.
  if Process.system() is not :windows { class.shut_down_during_bursts(server) }
}

type Class {
  port: net.Port,
  teacher: Device,
  pupils: List<Device>,
  sleeper: Device,  // joins before anything is built, and doesn't ask until it's woken
  deaf: Device,     // asks for figures, and never reads them
}

// Only the teacher and the pupils edit.
fn Class.revisions_made(self) -> List<Int> {
  @teacher.state.revisions_made() + @pupils.flat_map(pupil => pupil.state.revisions_made())
}

// Each edit that's done makes one revision.
fn Class.latest_revision(self) -> Int { @revisions_made().size }

fn Class.let_the_pupils_catch_up(edit self) {
  revision = @latest_revision()
  tasks.each(edit @pupils, (_, pupil) => pupil.catch_up(revision))
}

fn gather_around_the_largest_figure(port: net.Port) -> Class {
  var teacher = connect(port)
  sleeper = connect(port)
  timed("building", () => teacher.submit(largest_figure()))

  deaf = connect(port)
  Class { port, teacher, pupils: List.filled_by(class_size, _ => connect(port)), sleeper, deaf }
}

// Circles that fill the screen take the most work to draw, and their crossings the most to solve.
// Nearly everything is built on point 2, which gives each circle its radius.
fn largest_figure() -> List<List<u8>> {
  var edits: List<List<u8>> = [calculator.add_point(0, 0), calculator.add_point(500, 0)]
  for id in 3..=object_count {
    edits.push(match id % 10 {
      3 => calculator.add_point(id / 100 + 1, id / 10 % 10)
      0 => calculator.add_crossing(id - 1, if id == 10 { 4 } else { id - 11 }, 1)
      else => calculator.add_circle(id - (id + 7) % 10, 1, 2)
    })
  }

  edits
}

fn Class.drag_at_once(edit self) {
  timed("everyone dragging", () => tasks.each(edit @pupils, (i, pupil) => {
    for step in 0..20 {
      @deaf.socket.add(calculator.next())
      pupil.submit([calculator.move(2, 450 + i + step, 0)])
      pupil.catch_up(pupil.state.revision + 1)
    }
  }))
}

fn burst_of_drags() -> List<List<u8>> {
  List.filled_by(5000, i => calculator.move(2, 400 + i % 100, 0))
}

fn Class.catch_up_after_a_burst(edit self) {
  burst = burst_of_drags()
  timed("a burst of drags", () => @teacher.submit(burst))
  timed("everyone catching up", () => @let_the_pupils_catch_up())

  @sleeper.catch_up(@latest_revision())
  woken = @sleeper.state
  if woken.figures_received != 2 { panic("a device that slept got more than one change") }
  if woken.items.size != object_count { panic("objects are missing") }
  if @pupils.any(pupil => pupil.state.items != woken.items) { panic("the screens differ") }
}

// Ties point 2 to the last free point, drags that, and puts both back, many times over.
fn Class.tie_to_a_later_point(edit self) {
  @teacher.submit([calculator.move(2, 499, 0), calculator.move(993, 10, 9)])
  onlooker = connect(@port)  // It never asks again, so it keeps the figure as it is now.
  round = [
    calculator.redefine(2, calculator.add_midpoint(993, 993)),
    calculator.move(993, 450, 0),
    calculator.redefine(2, calculator.add_point(499, 0)),
    calculator.move(993, 10, 9),
  ]
  timed("a burst of REDEFINEs and drags", () => @teacher.submit(repeated(round, 500)))

  @teacher.catch_up(@latest_revision())
  if @teacher.state.items != onlooker.state.items { panic("the figure didn't return") }
}

// Shows all the objects and hides them again, many times over, and leaves them hidden.
fn Class.hide_everything(edit self) {
  var inspector = connect(@port)
  marked = Map.of_pairs(
    inspector.state.items.map((id, item) => (id, Item { ..item, kind: item.kind + 0x80 }))
  )
  ids = List.filled_by(object_count, i => i + 1)
  round = [calculator.show(ids), calculator.hide(ids)]
  timed("a burst of the longest HIDEs and SHOWs", () => @teacher.submit(repeated(round, 500)))

  inspector.socket.add(calculator.reveal_hidden(true))
  inspector.catch_up(@latest_revision())
  if inspector.state.items != marked { panic("hiding changed the figure") }

  @let_the_pupils_catch_up()
  if @pupils.any(pupil => not pupil.state.items.is_empty()) { panic("a hidden object was left") }
}

// Keeps points 1 and 2, and replaces the rest with two circles and their crossings by branch 03.
fn Class.drag_the_slowest_figure(edit self) {
  @teacher.submit(List.filled_by(object_count - 2, i => calculator.remove(object_count - i)))
  one = @teacher.add(calculator.add_circle(1, 1, 2))
  another = @teacher.add(calculator.add_circle(2, 2, 1))
  @teacher.submit(List.filled(object_count - 4, calculator.add_far_crossing(one, another, 2)))

  drags = List.filled_by(100, y => calculator.move(2, 400, y))
  timed("{drags.size} of the slowest drags", () => @teacher.submit(drags))

  @teacher.catch_up(@latest_revision())
  if @teacher.state.undefined() != [] { panic("a crossing was lost") }
}

// The server is stopped with far more work waiting than a shutdown has time for.
fn Class.shut_down_during_bursts(edit self, server: Server) {
  burst = burst_of_drags().join([])
  answered = @pupils[0].state.answers.size
  for pupil in @pupils { pupil.socket.add(burst) }
  @pupils[0].read_until(state => state.answers.size > answered)
  _ = tasks.all(
    () => tasks.each(edit @pupils, (_, pupil) => pupil.read_until_shutdown()),
    () => if exec.stop(server.process, :term, 10s) is not :exited(0) {
      panic("the server didn't stop cleanly")
    },
  )

  made = @revisions_made()
  if made.max() != made.size { panic("an edit was done but not answered") }
}

fn repeated(edits: [List<u8>], times: Int) -> List<List<u8>> {
  List.filled_by(times * edits.size, i => edits[i % edits.size])
}

fn timed<E>(label: Str, work: fn() fails E) {
  start = Clock.monotonic()
  work()
  Console.print("{label}: {Clock.monotonic() - start}")
}
