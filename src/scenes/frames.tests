// The order of a connection's frames, and what happens at one that's malformed.
import server/scenarios { wait, write_bytes }
import ../helpers { frame }
import ./devices { add_a_point, hello, join, send, with_server }

test "a connection has to begin with a hello, and soon" with scenarios {
  with_server(() => {
    reply = write_bytes("ann", add_a_point, 1s)
    expect reply.bytes() == frame("80 01") and reply.is_closed()

    expect send("bob", hello()[..5]) == []
    wait(2m)
    expect send("bob", []) == frame("80 03")
  })
}

test "the first figure comes before anything that was sent with the HELLO" with scenarios {
  (request, answer) = each((add_a_point, "81 0000000000000001 00000001"), (frame("7f"), "80 01"))
  with_server(() => {
    expect send("ann", hello() + request) == frame("83 0000000000000000 0000 0000") + frame(answer)
  })
}

test "a malformed frame ends the connection, and nothing after it is done" with scenarios {
  with_server(() => {
    join(["ann", "bob"])
    reply = write_bytes("ann", each(frame("7f"), hello()) + add_a_point, 1s)
    expect reply.bytes() == frame("80 01") and reply.is_closed()
    expect send("bob", add_a_point) == frame("81 0000000000000001 00000001")
  })
}

test "requests ahead of a malformed frame are still done and answered" with scenarios {
  with_server(() => {
    join(["ann"])
    reply = write_bytes("ann", add_a_point + frame("7f"), 1s)
    expect reply.bytes() == frame("81 0000000000000001 00000001") + frame("80 01")
  })
}
