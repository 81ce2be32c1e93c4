// Serves one device's connection.
import net
import tasks
import server/listener { Connection, EndReason }
import ./classroom
import ./reply { Goodbye }
import ./request { Malformed, Request }

pub const options: listener.Options = listener.Options {
  shutdown_timeout: 4s,
  files_per_connection: 0,
  limits: tasks.Limits { cpu: :per_slice(10s), memory: 16 << 20 },
}

pub fn handle_connection(edit connection: Connection) fails EndReason {
  serve(edit connection) catch Malformed(_) { connection.send(reply.goodbye(:malformed)) }
}

fn serve(edit connection: Connection) {
  loop {
    connection.mark_idle()
    if take_request(edit connection) is some(next) {
      answer(edit connection, next)
    } else {
      connection.fill_buffer()
    }
  }
}

// Consumes the next request, if all of it has arrived.
fn take_request(edit connection: Connection) -> Request? fails Malformed {
  (next, size) = try request.parse_frame(connection.buffered())
  connection.skip(size)
  next
}

fn answer(edit connection: Connection, next: Request) {
  match next {
    :change(change) => {
      outcome = reply.done(classroom.submit(change)) catch refusal { reply.refused(refusal) }
      connection.send(outcome)
    }
  }
}

// The listener calls this whenever a connection ends, unless handle_connection returned normally.
pub fn send_goodbye(socket: net.Conn, reason: EndReason) {
  goodbye: Goodbye = match reason {
    :too_long => :malformed
    :full => :server_full
    :idle => :timed_out
    :draining => :shutting_down
    :stopped(_) | :closed | :aborted => return
  }

  _ = Net.write(socket, reply.goodbye(goodbye))
}
