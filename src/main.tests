// These tests run the real main on a simulated network and clock.
import tasks
import server/scenarios { checkpoint, run_command, send_sigterm, wait, write_bytes }
import /test/support/calculator
import ./helpers { adding, frame }
import ./long_figures
import ./scenes/devices { Display, Pupil, add_a_point, centered, hello, join, send, with_server }

test "a vanished crossing takes what's built on it off each screen, and returns" with scenarios {
  with_server(() => {
    var ann = Pupil("ann"), bob = Pupil("bob", Display { width: 45, height: 40 })
    ann.send([
      calculator.add_point(20, -30),
      calculator.add_point(60, -30),
      calculator.add_point(45, -30),
      calculator.add_circle(1, 1, 3),
      calculator.add_circle(2, 1, 3),
      calculator.add_crossing(4, 5, 1),
      calculator.add_crossing(4, 5, 2),
      calculator.add_line(6, 7),
      calculator.add_midpoint(6, 1),
      calculator.next(),
    ])
    bob.send([calculator.next()])
    expect ann.device.items.map((_, item) => item.kind) == [1, 1, 1, 5, 5, 3, 3, 4, 2]
    expect ann.device.pixel_of(6) == (40, 15) and ann.device.pixel_of(7) == (40, 45)
    expect bob.device.pixel_of(6) == (40, 15) and bob.device.pixel_of(7) is none
    expect bob.device.undefined() == []
    before = bob.device.items

    ann.send([calculator.move(2, 71, -30), calculator.next()])
    bob.send([calculator.next()])
    expect ann.device.undefined() == [6, 7, 8, 9] and bob.device.undefined() == [6, 7, 8, 9]

    bob.send([calculator.move(2, 60, -30), calculator.next()])
    expect bob.device.items == before
  })
}

test "segments and rays end at their points, or at the screen's edges" with scenarios {
  with_server(() => {
    var ann = Pupil("ann", centered)
    ann.draw([
      calculator.add_point(-10, 5),
      calculator.add_point(20, 5),
      calculator.add_segment(1, 2),
      calculator.add_ray(1, 2),
      calculator.add_ray(2, 1),
    ])
    expect ann.device.items.map((_, item) => item.kind) == [1, 1, 6, 7, 7]
    expect ann.strokes_of(3) == [[(38, 27), (68, 27)]]
    expect ann.strokes_of(4) == [[(38, 27), (95, 27)]]
    expect ann.strokes_of(5) == [[(68, 27), (0, 27)]]

    ann.draw([calculator.move(2, -10, 5)])
    expect ann.device.undefined() == [3, 4, 5]

    ann.draw([calculator.move(2, 500, 5), calculator.move(1, 100, 5)])
    expect ann.strokes_of(3) == [] and ann.strokes_of(4) == []
    expect ann.strokes_of(5) == [[(95, 27), (0, 27)]]
  })
}

// Circle 3 has radius 25 around the origin, and segment 6 runs from point 4 to 5, level at y = 15.
fn circle_and_segment(from_x: Int, to_x: Int) -> List<List<u8>> {
  [
    calculator.add_point(0, 0),
    calculator.add_point(25, 0),
    calculator.add_circle(1, 1, 2),
    calculator.add_point(from_x, 15),
    calculator.add_point(to_x, 15),
    calculator.add_segment(4, 5),
  ]
}

test "a crossing vanishes past a segment's end, and its twin stays" with scenarios {
  with_server(() => {
    var ann = Pupil("ann", centered)
    ann.send(circle_and_segment(-30, 30))
    ann.draw([
      calculator.add_crossing(6, 3, 1),
      calculator.add_crossing(6, 3, 2),
      calculator.add_midpoint(7, 8),
    ])
    places: List<calculator.Pixel?> = [(28, 17), (68, 17), (48, 17)]
    expect [7, 8, 9].map(id => ann.device.pixel_of(id)) == places

    ann.draw([calculator.move(4, -20, 15)])
    expect [7, 8, 9].map(id => ann.device.pixel_of(id)) == places

    ann.draw([calculator.move(4, -19, 15)])
    expect ann.device.undefined() == [7, 9] and ann.device.pixel_of(8) == (68, 17)

    ann.draw([calculator.redefine(6, calculator.add_line(4, 5))])
    expect [7, 8, 9].map(id => ann.device.pixel_of(id)) == places
  })
}

test "the nearer crossing doesn't stand in for a farther one that's past an end" with scenarios {
  with_server(() => {
    var ann = Pupil("ann", centered)
    ann.draw(circle_and_segment(-20, 0) + [calculator.add_far_crossing(6, 3, 4)])
    expect ann.device.undefined() == [7]

    ann.draw([calculator.redefine(6, calculator.add_ray(4, 5))])
    expect ann.device.pixel_of(7) == (68, 17)

    ann.draw([calculator.redefine(6, calculator.add_ray(5, 4))])
    expect ann.device.undefined() == [7]
  })
}

test "two segments cross at their corner, unless they lie along one line" with scenarios {
  with_server(() => {
    var ann = Pupil("ann", centered)
    ann.draw([
      calculator.add_point(0, 0),
      calculator.add_point(30, 0),
      calculator.add_point(10, 20),
      calculator.add_segment(1, 2),
      calculator.add_segment(2, 3),
      calculator.add_crossing(4, 5, 1),
    ])
    expect ann.device.pixel_of(6) == (78, 32)

    ann.draw([calculator.move(3, 40, 0)])
    expect ann.device.undefined() == [6]
  })
}

// The plane's origin is in the middle.
const zoomed_out = Display { width: 320, height: 240, left: -16_000, top: 12_000, scale: 100 }

fn Pupil.expect_there_or_undefined(self, id: Int, pixel: calculator.Pixel) {
  expect (@strokes_of(id) else [[pixel]]) == [[pixel]]
}

test "a grid has six whole rings, and each later point is right or undefined" with scenarios {
  with_server(() => {
    var ann = Pupil("ann", zoomed_out), bob = Pupil("bob")
    ann.draw(adding(long_figures.grid(1000, 100)))
    expect ann.device.items.size == 809 and ann.device.undefined().all(id => id > 377)
    expect ann.device.pixel_of(5) == (164, 111) and ann.device.pixel_of(376) == (220, 114)
    for (id, x, y) in [(595, 121, 185), (598, 127, 193), (616, 187, 187), (808, 250, 111)] {
      ann.expect_there_or_undefined(id, (x, y))
    }

    before = ann.device.items
    ann.draw([calculator.move(2, 1000, 101)])
    expect ann.device.pixel_of(376) == (220, 114)
    ann.expect_there_or_undefined(589, (109, 169))

    ann.draw([calculator.move(2, 1000, 100)])
    bob.draw([])
    expect ann.device.items == before and bob.device.undefined() == ann.device.undefined()
  })
}

test "a compass that's stepped around a circle is right or undefined, and returns" with scenarios {
  with_server(() => {
    var ann = Pupil("ann", centered)
    ann.draw(adding(long_figures.stepped_compass(28, 0, 110)) + [calculator.add_line(7, 135)])
    for id in 7..=225 by 2 {
      pixel = (34, if id % 4 == 3 { 8 } else { 56 })
      ann.expect_there_or_undefined(id, pixel)
    }

    expect ann.device.undefined().all(id => id > 145) and ann.strokes_of(226) is none

    ann.draw([calculator.redefine(223, calculator.add_point(0, 28))])
    expect ann.strokes_of(224) is not none and ann.device.pixel_of(225) == (20, 32)
  })
}

test "all 1000 objects of a strip of triangles are defined" with scenarios {
  with_server(() => {
    var ann = Pupil("ann", zoomed_out)
    ann.draw(adding(long_figures.strip(40, 10)))
    expect ann.device.undefined() == [] and ann.device.pixel_of(999) == (189, 21)

    ann.draw([calculator.move(2, -30, 20)])
    expect ann.device.undefined() == [] and ann.device.pixel_of(999) == (79, 160)
  })
}

test "a constructed line, ray or segment runs along the screen's very edge" with scenarios {
  with_server(() => {
    var ann = Pupil("ann", Display { scale: 100 })
    ann.draw([
      calculator.add_point(4000, -1000),
      calculator.add_point(4000, -4000),
      calculator.add_point(6000, 49),
      calculator.add_circle(1, 1, 3),
      calculator.add_circle(2, 2, 3),
      calculator.add_far_crossing(4, 5, 3),
      calculator.add_line(3, 6),
      calculator.add_ray(6, 3),
      calculator.add_segment(6, 3),
    ])
    expect ann.strokes_of(7) == [[(95, 0), (0, 0)]] and ann.strokes_of(8) == [[(20, 0), (95, 0)]]
    expect ann.strokes_of(9) == [[(20, 0), (60, 0)]]

    ann.draw([calculator.move(3, 10_200, 49)])
    expect ann.strokes_of(3) == [] and ann.strokes_of(6) == []
    expect ann.strokes_of(7) == [[(95, 0), (0, 0)]]
    for id in [8, 9] { expect ann.strokes_of(id) == [[(0, 0), (95, 0)]] }

    ann.draw([calculator.move(3, 6000, 50)])
    for id in [3, 6, 7, 8, 9] { expect ann.strokes_of(id) == [] }

    ann.draw([
      calculator.move(1, 4500, -3500),
      calculator.move(2, 4000, -3500),
      calculator.move(3, 9549, -5000),
    ])
    expect ann.strokes_of(7) == [[(95, 63), (95, 0)]]
      and ann.strokes_of(8) == [[(95, 20), (95, 63)]]

    ann.draw([
      calculator.move(1, 1500, -2600),
      calculator.move(2, 5500, -2600),
      calculator.move(3, -49, -3500),
    ])
    expect ann.strokes_of(7) == [[(0, 63), (0, 0)]] and ann.strokes_of(8) == [[(0, 17), (0, 63)]]
  })
}

test "a shutdown says goodbye, and doesn't wait for an idle device" with scenarios {
  with_server(() => {
    join(["ann"])
    since = checkpoint()
    send_sigterm()
    expect since.exit_codes() == [0]
    expect checkpoint().at - since.at < 1000
    expect send("ann", []) == frame("80 04")
  })
}

test "a shutdown says goodbye to a connection that hasn't said hello" with scenarios {
  with_server(() => {
    expect send("ann", []) == []
    since = checkpoint()
    send_sigterm()
    expect checkpoint().at - since.at < 1000
    expect send("ann", []) == frame("80 04")
  })
}

test "a shutdown says goodbye to a device that's partway through a frame" with scenarios {
  start = each(hello()[..5], hello() + add_a_point[..5])
  with_server(() => {
    _ = send("ann", start)
    since = checkpoint()
    send_sigterm()
    expect since.exit_codes() == [0] and checkpoint().at - since.at <= 4000
    expect send("ann", []) == frame("80 04")
  })
}

test "the exit code tells a port that's in use from a bad option" with scenarios {
  (arguments, code) = each(("--listen 127.0.0.1:8090", 1), ("--listen nowhere", 2), ("", 2))
  with_server(() => { expect run_command(arguments).exit_code == code })
}

type Errand = drag | refused_edit | look
type Errands = List<Errand> where 1 <= it.size <= 3

fn Errand.request(self) -> List<u8> {
  match self {
    :drag => calculator.move(1, 2, 3)
    :refused_edit => calculator.remove(2)
    :look => calculator.look(0, 0, 1)
  }
}

// The burst arrives with the signal. Work takes no time in a scene, so this counts the answers, and
// test/run.stet stops the server partway through bursts.
test "a shutdown doesn't wait for a burst, and ends it with a goodbye" (
  errands: Errands,
  is_cut_short: Bool,
) with scenarios {
  with_server(() => {
    var ann = Pupil("ann")
    ann.send([calculator.add_point(0, 0)])
    burst = List.filled_by(2000, i => errands[i % errands.size].request()).join([])
    since = checkpoint()
    (reply, _) = tasks.all(
      () => write_bytes("ann", burst[..burst.size - if is_cut_short { 1 } else { 0 }], 1s),
      () => send_sigterm(),
    )
    expect since.exit_codes() == [0] and reply.is_closed()

    bytes = reply.bytes()
    expect bytes.ends_with(frame("80 04"))
    ann.device.receive(bytes[..bytes.size - 6])
    expect ann.device.unread == [] and ann.device.answers.size <= 20
  })
}

// The real limit depends on the machine's memory.
fn main_with_one_seat() -> u8 {
  with Classroom = classroom.new() {
    _ = listener.serve(
      "127.0.0.1",
      8090,
      listener.Options { ..session.options, max_connections: 1 },
      _ => {},
      connection => session.handle_connection(edit connection),
      session.send_goodbye,
    )
  }

  0
}

test "a full server turns a newcomer away, and a silent watcher keeps its place" with scenarios {
  scenarios.run(main_with_one_seat, () => {
    join(["ann"])
    wait(10m)
    expect write_bytes("bob", hello(), 30s).bytes() == frame("80 02")
    expect send("ann", add_a_point) == frame("81 0000000000000001 00000001")
  })
}
