// Starts the built server for a script. PROGRAM is its path, and PORT is a free port.
import exec
import net
import settings

pub data Server { process: exec.Child, port: net.Port }

// Returns once the server is listening.
pub fn start() -> Server {
  program = Env.get("PROGRAM") else panic("PROGRAM isn't set")
  port = settings.port("PORT") else panic("PORT isn't set")
  command = exec.any_program(program, ["--listen", "127.0.0.1:{port}"])
  :started(process) = exec.start(command, exec.Start { output: :pipe, error: :inherit })
    else panic("the server didn't start")
  if Exec.stream(process, :output)?.next() is none { panic("the server didn't start") }
  Server { process, port }
}
