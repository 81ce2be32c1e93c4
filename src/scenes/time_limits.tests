// How long a device may take to send a frame.
import server/scenarios { wait }
import /test/support/calculator
import ../helpers { frame }
import ./devices { Pupil, add_a_point, hello, join, send, with_server }

test "a connection that sends no hello is dropped after 60 seconds" with scenarios {
  with_server(() => {
    expect send("ann", hello()[..each(0, 5)]) == []
    wait(55s)
    expect send("ann", []) == []
    wait(5s)
    expect send("ann", []) == frame("80 03")
  })
}

test "a device that stalls in the middle of a frame is dropped" with scenarios {
  with_server(() => {
    join(["ann"])
    _ = send("ann", add_a_point[..6])
    wait(55s)
    expect send("ann", []) == []
    wait(10s)
    expect send("ann", []) == frame("80 03")
  })
}

test "sending a figure doesn't give a stalled frame more time" with scenarios {
  with_server(() => {
    join(["ann", "bob"])
    _ = send("ann", calculator.next() + add_a_point[..6])
    wait(50s)
    _ = send("bob", add_a_point)
    expect send("ann", []).be64(5) == 1
    wait(12s)
    expect send("ann", []) == frame("80 03")
  })
}

test "a device may send a frame slowly, so long as it never pauses for 60 seconds" with scenarios {
  with_server(() => {
    join(["ann"])
    for piece in add_a_point[..12].chunks(4) {
      expect send("ann", piece) == []
      wait(55s)
    }

    expect send("ann", add_a_point[12..]) == frame("81 0000000000000001 00000001")
  })
}

test "the longest HIDE may arrive slowly, and figures keep coming meanwhile" with scenarios {
  with_server(() => {
    var ann = Pupil("ann"), bob = Pupil("bob")
    ann.draw(List.filled(1000, calculator.add_point(0, 0)))
    request = calculator.hide(List.filled_by(1000, i => 1000 - i))
    for i, piece in request[..4000].chunks(500) {
      bob.send([calculator.move(1, i, -1)])
      ann.send([if i == 0 { calculator.next() + piece } else { copy piece }])
      wait(30s)
    }

    expect ann.device.revision == 1001
    ann.draw([request[4000..]])
    expect ann.device.answers.last() == :done(1009, 1000) and ann.device.items.is_empty()
  })
}
