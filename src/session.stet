// Serves one device's connection.
import net
import tasks
import server/listener { Connection, EndReason }
import ./classroom
import ./feed { Feed }
import ./reply { Goodbye }
import ./request { Malformed, Request }

pub const options: listener.Options = listener.Options {
  shutdown_timeout: 4s,
  // TCP reports a device's reading in steps of up to 360 KB, which take 6.4 minutes at 9600 baud.
  write_timeout: 10m,
  files_per_connection: 0,
  memory_per_connection: 2 << 20,  // for the largest figure, on the largest screen
  limits: tasks.Limits { cpu: :per_slice(10s), memory: 16 << 20 },
}

pub fn handle_connection(edit connection: Connection) fails EndReason {
  serve(edit connection) catch Malformed(_) { connection.send(reply.goodbye(:malformed)) }
}

fn serve(edit connection: Connection) {
  // Each figure that's written fits the screen that this device gave in its hello.
  claim before reply.figure(update) { last read_hello returned first and update.fits(first.screen) }

  // No edit is begun during a shutdown, when there may be no time left to answer it.
  claim before classroom.submit(_) { last listener.is_draining returned false }

  var feed = read_hello(edit connection)

  // HELLO is answered at once, or a NEXT that came with it would be spent on the first figure.
  send_figure_if_due(edit connection, edit feed)
  loop {
    while take_request(edit connection) is some(asked) {
      // A wait would notice a shutdown, but a busy device's next request is always there already.
      if listener.is_draining() { fail EndReason.draining }
      answer(edit connection, edit feed, asked)
      connection.mark_idle()
      _ = tasks.yield_now()  // One device's burst of requests mustn't hold up the others.
    }

    send_figure_if_due(edit connection, edit feed)

    // A device may only watch, so it has no time limit. TCP keepalive drops a dead one.
    _ = connection.wait_for_more_input_or(
      classroom.figure_changed,
      forever,
      () => feed.is_due(classroom.latest_figure().revision),
    )
  }
}

fn read_hello(edit connection: Connection) -> Feed {
  claim if succeeds {
    last take_request returned some(:hello(screen, _)) and result.screen == screen
  }

  connection.mark_idle()
  loop {
    match take_request(edit connection) {
      some(:hello(screen, view)) => return Feed(screen, view)
      some(_) => fail Malformed {}
      none => connection.fill_buffer()
    }
  }
}

// Consumes the next request, if all of it has arrived.
fn take_request(edit connection: Connection) -> Request? fails Malformed {
  (asked, size) = try request.parse_frame(connection.buffered())
  connection.skip(size)
  asked
}

fn answer(edit connection: Connection, edit feed: Feed, asked: Request) {
  match asked {
    :hello(_, _) => fail Malformed {}
    :change(change) => {
      outcome = reply.done(classroom.submit(change)) catch refusal { reply.refused(refusal) }
      connection.send(outcome)
    }
    :next => feed.mark_ready()
    :look(view) => {
      feed.set_view(view)
      connection.send(reply.view_set())
    }
    :set_revealing(is_on) => {
      feed.set_revealing(is_on)
      connection.send(reply.view_set())
    }
  }
}

fn send_figure_if_due(edit connection: Connection, edit feed: Feed) {
  if feed.advance(classroom.latest_figure()) is some(update) {
    connection.send(reply.figure(update))
  }

  connection.mark_idle()
}

// The listener calls this whenever a connection ends, unless handle_connection returned normally.
pub fn send_goodbye(socket: net.Conn, reason: EndReason) {
  goodbye: Goodbye = match reason {
    :too_long => :malformed
    :full => :server_full
    :idle => :timed_out
    :draining => :shutting_down
    :stopped(_) | :closed | :aborted => return
  }

  _ = Net.write(socket, reply.goodbye(goodbye))
}
