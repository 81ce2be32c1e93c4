// Edits that are done or refused, from one device or from several at once.
import tasks
import server/scenarios
import /test/support/calculator
import ../helpers { frame, hex }
import ./devices { add_a_point, join, send, with_server }

test "devices add to one construction" with scenarios {
  with_server(() => {
    join(["ann", "bob"])
    expect send("ann", add_a_point) == hex("0000000d 81 0000000000000001 00000001")
    expect send("bob", add_a_point) == hex("0000000d 81 0000000000000002 00000002")
  })
}

test "a refusal gives its reason, and the connection goes on" with scenarios {
  with_server(() => {
    join(["ann"])
    _ = send("ann", add_a_point + calculator.add_midpoint(1, 1))
    expect send("ann", calculator.remove(3)) == frame("82 02")
    expect send("ann", calculator.redefine(2, calculator.add_midpoint(1, 2))) == frame("82 03")
    expect send("ann", calculator.add_crossing(1, 2, 1)) == frame("82 04")
    expect send("ann", calculator.move(2, 0, 0)) == frame("82 05")
    expect send("ann", calculator.remove(1)) == frame("82 06")
    expect send("ann", calculator.remove(2)) == frame("81 0000000000000003 00000002")
  })
}

test "devices that add at once each get an id of their own" with scenarios {
  with_server(() => {
    join(["device-0", "device-1", "device-2"])
    replies = simulate(only: [], () => tasks.map_index(3, i => send("device-{i}", add_a_point)))
    expect replies.sorted()
      == List.filled_by(3, i => frame("81 {(i + 1).hex(16)} {(i + 1).hex(8)}"))
  })
}

test "if one device removes a point as another builds on it, just one of them does" with scenarios {
  with_server(() => {
    join(["ann", "bob"])
    _ = send("ann", add_a_point)
    requests = [("ann", calculator.remove(1)), ("bob", calculator.add_line(1, 1))]
    replies = simulate(only: [], () => tasks.map(requests, ((who, bytes)) => send(who, bytes)))
    expect replies == [frame("81 0000000000000002 00000001"), frame("82 02")]
      or replies == [frame("82 06"), frame("81 0000000000000002 00000002")]
  })
}
