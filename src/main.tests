// These tests run the real main on a simulated network and clock.
import tasks
import server/scenarios { checkpoint, send_sigterm, write_bytes }
import ./helpers { frame, hex }

const add_point = "02 01 00000007 fffffffe"

fn with_server(scenario: fn()) {
  scenarios.run(main, settings: ["--listen", "127.0.0.1:8090"], scenario)
}

// Sends bytes on the named connection, and returns what arrives within a second.
fn send(connection: Str, bytes: [u8]) -> List<u8> { write_bytes(connection, bytes, 1s).bytes() }

test "devices add to one construction" with scenarios {
  with_server(() => {
    expect send("ann", frame(add_point)) == hex("0000000d 81 0000000000000001 00000001")
    expect send("bob", frame(add_point)) == hex("0000000d 81 0000000000000002 00000002")
  })
}

test "a refusal gives its reason, and the connection goes on" with scenarios {
  with_server(() => {
    _ = send("ann", frame(add_point) + frame("02 02 00000001 00000001"))
    expect send("ann", frame("05 00000003")) == frame("82 02")
    expect send("ann", frame("04 00000002 02 00000001 00000002")) == frame("82 03")
    expect send("ann", frame("02 03 00000001 00000002 01")) == frame("82 04")
    expect send("ann", frame("03 00000002 00000000 00000000")) == frame("82 05")
    expect send("ann", frame("05 00000001")) == frame("82 06")
    expect send("ann", frame("05 00000002")) == frame("81 0000000000000003 00000002")
  })
}

test "a malformed frame ends the connection, and nothing after it is done" with scenarios {
  with_server(() => {
    reply = write_bytes("ann", frame("7f") + frame(add_point), 1s)
    expect reply.bytes() == frame("80 01") and reply.is_closed()
    expect send("bob", frame(add_point)) == frame("81 0000000000000001 00000001")
  })
}

test "devices that add at once each get an id of their own" with scenarios {
  with_server(() => {
    replies =
      simulate(only: [], () => tasks.map_index(3, i => send("device-{i}", frame(add_point))))
    expect replies.sorted()
      == List.filled_by(3, i => frame("81 {(i + 1).hex(16)} {(i + 1).hex(8)}"))
  })
}

test "a shutdown says goodbye, and doesn't wait for an idle device" with scenarios {
  with_server(() => {
    _ = send("ann", frame(add_point))
    since = checkpoint()
    send_sigterm()
    expect since.exit_codes() == [0]
    expect checkpoint().at - since.at < 1000
    expect send("ann", []) == frame("80 04")
  })
}
