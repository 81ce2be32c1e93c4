// Reads the largest figure from the built server as a calculator on a 9600 baud cable would, behind
// a computer with ordinary socket buffers. It takes over three minutes, so the gate doesn't run it:
//
//     stet build && PROGRAM=tmp/main PORT=7400 stet run slow/serial_link.stet
import exec
import net
import tasks
import /test/support/built_server
import /test/support/calculator { Calculator }

const bytes_per_second = 960
const slow_seconds = 200

fn read_some(socket: net.Conn, edit device: Calculator, max_bytes: Int) {
  var bytes = List<u8>()
  if Net.read(socket, edit bytes, max_bytes) is not :ok(_) { panic("the server hung up") }
  device.receive(bytes)
}

fn main() {
  server = built_server.start()

  var teacher = Calculator { width: 1024, height: 1024 }, pupil = copy teacher
  fast_link = net.connect("127.0.0.1", server.port)
  fast_link.add(teacher.hello(-512, 512, 1))
  fast_link.add(calculator.add_point(0, 0) + calculator.add_point(511, 0))
  fast_link.add(List.filled(998, calculator.add_circle(1, 1, 2)).join([]))
  while teacher.answers.size < 1000 { read_some(fast_link, edit teacher, 1 << 16) }

  slow_link = net.connect("127.0.0.1", server.port)
  slow_link.add(pupil.hello(-512, 512, 1))
  for _ in 0..slow_seconds {
    read_some(slow_link, edit pupil, bytes_per_second)
    _ = tasks.sleep(1s)
  }

  while pupil.figures_received == 0 { read_some(slow_link, edit pupil, 1 << 16) }
  if pupil.items.size != 1000 { panic("objects are missing") }
  Console.print("the slow device got its figure")
  _ = exec.stop(server.process, :term, 4s)
}
