// Starting the server, filling it and shutting it down. The scenes on other subjects are in
// scenes/.
import tasks
import server/scenarios { checkpoint, run_command, send_sigterm, wait, write_bytes }
import /test/support/calculator
import ./helpers { frame }
import ./scenes/devices { Pupil, add_a_point, exchange, hello, join, send, with_server }

test "the exit code tells a port that's in use from a bad option" with scenarios {
  (arguments, code) = each(("--listen 127.0.0.1:8090", 1), ("--listen nowhere", 2), ("", 2))
  with_server(() => { expect run_command(arguments).exit_code == code })
}

// The real limit depends on the machine's memory.
fn main_with_seats(seats: Int) -> u8 {
  with Classroom = classroom.new() {
    _ = listener.serve(
      "127.0.0.1",
      8090,
      listener.Options { ..session.options, max_connections: seats },
      _ => {},
      connection => session.handle_connection(edit connection),
      session.send_goodbye,
    )
  }

  0
}

test "a full server turns a newcomer away, and a silent watcher keeps its place" with scenarios {
  scenarios.run(
    () => main_with_seats(1),
    () => {
      join(["ann"])
      wait(10m)
      expect write_bytes("bob", hello(), 30s).bytes() == frame("80 02")
      expect send("ann", add_a_point) == frame("81 0000000000000001 00000001")
    },
  )
}

test "a full server gives a newcomer the place of a connection that has sent nothing"
    with scenarios {
  scenarios.run(
    () => main_with_seats(3),
    () => {
      join(["ann", "bob"])
      exchange("silent", [], [])
      wait(9s)  // That exchange took the first of its 10 seconds.
      join(["cy"])
      farewell = write_bytes("silent", [], 1s)
      expect farewell.bytes() == frame("80 02") and farewell.is_closed()

      expect write_bytes("dee", hello(), 30s).bytes() == frame("80 02")
      for i, device in ["ann", "bob", "cy"] {
        exchange(device, add_a_point, ["81 {(i + 1).hex(16)} {(i + 1).hex(8)}"])
      }
    },
  )
}

test "a shutdown says goodbye, and doesn't wait for an idle device" with scenarios {
  with_server(() => {
    join(["ann"])
    since = checkpoint()
    send_sigterm()
    expect since.exit_codes() == [0]
    expect checkpoint().at - since.at < 1000
    expect send("ann", []) == frame("80 04")
  })
}

test "a shutdown says goodbye to a connection that hasn't said hello" with scenarios {
  with_server(() => {
    expect send("ann", []) == []
    since = checkpoint()
    send_sigterm()
    expect checkpoint().at - since.at < 1000
    expect send("ann", []) == frame("80 04")
  })
}

test "a shutdown says goodbye to a device that's partway through a frame" with scenarios {
  start = each(hello()[..5], hello() + add_a_point[..5])
  with_server(() => {
    _ = send("ann", start)
    since = checkpoint()
    send_sigterm()
    expect since.exit_codes() == [0] and checkpoint().at - since.at <= 4000
    expect send("ann", []) == frame("80 04")
  })
}

type Errand = drag | refused_edit | look
type Errands = List<Errand> where 1 <= it.size <= 3

fn Errand.request(self) -> List<u8> {
  match self {
    :drag => calculator.move(1, 2, 3)
    :refused_edit => calculator.remove(2)
    :look => calculator.look(0, 0, 1)
  }
}

// The burst arrives with the signal. Work takes no time in a scene, so this counts the answers, and
// test/run.stet stops the server partway through bursts.
test "a shutdown doesn't wait for a burst, and ends it with a goodbye" (
  errands: Errands,
  is_cut_short: Bool,
) with scenarios {
  with_server(() => {
    var ann = Pupil("ann")
    ann.send([calculator.add_point(0, 0)])
    burst = List.filled_by(2000, i => errands[i % errands.size].request()).join([])
    since = checkpoint()
    (reply, _) = tasks.all(
      () => write_bytes("ann", burst[..burst.size - if is_cut_short { 1 } else { 0 }], 1s),
      () => send_sigterm(),
    )
    expect since.exit_codes() == [0] and reply.is_closed()

    bytes = reply.bytes()
    expect bytes.ends_with(frame("80 04"))
    ann.device.receive(bytes[..bytes.size - 6])
    expect ann.device.unread == [] and ann.device.answers.size <= 20
  })
}
