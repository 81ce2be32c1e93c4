// When a device is sent a FIGURE, and which revision that has.
import tasks
import server/scenarios { close, wait }
import /test/support/calculator
import ../helpers { frame }
import ./devices { Pupil, add_a_point, hello, join, send, with_server }

test "a device that's ready is sent the next revision, however long it has waited" with scenarios {
  with_server(() => {
    join(["ann", "bob"])
    expect send("bob", calculator.next()) == []
    wait(2h)
    _ = send("ann", add_a_point)
    expect send("bob", []) == frame("83 0000000000000001 0000 0001 00000001 01 01 01 0037 0022")
  })
}

test "each kind of edit reaches every device that's waiting" with scenarios {
  (change, figure) = each(
    (add_a_point, "0000 0001 00000002 01 01 01 0037 0022"),
    (calculator.move(1, 1, 2), "0000 0001 00000001 01 01 01 0031 001e"),
    (calculator.redefine(1, calculator.add_point(1, 2)), "0000 0001 00000001 01 01 01 0031 001e"),
    (calculator.redefine(1, add_a_point), "0000 0000"),
    (calculator.remove(1), "0001 00000001 0000"),
  )
  with_server(() => {
    join(["ann", "bob", "cy"])
    _ = send("ann", add_a_point)
    for watcher in ["bob", "cy"] {
      _ = send(watcher, calculator.next())
      expect send(watcher, calculator.next()) == []
    }

    _ = send("ann", change)
    for watcher in ["bob", "cy"] {
      expect send(watcher, []) == frame("83 0000000000000002 {figure}")
    }
  })
}

test "a NEXT that arrives with the HELLO still brings a figure of its own" with scenarios {
  with_server(() => {
    join(["ann"])
    expect send("bob", hello() + calculator.next()) == frame("83 0000000000000000 0000 0000")
    _ = send("ann", add_a_point)
    expect send("bob", []) == frame("83 0000000000000001 0000 0001 00000001 01 01 01 0037 0022")
  })
}

test "sending NEXT twice doesn't bring two figures" with scenarios {
  with_server(() => {
    join(["ann", "bob"])
    _ = send("bob", calculator.next() + calculator.next())
    _ = send("ann", add_a_point)
    expect send("bob", []).be64(5) == 1
    _ = send("ann", calculator.remove(1))
    expect send("bob", []) == []
    expect send("bob", calculator.next()) == frame("83 0000000000000002 0001 00000001 0000")
  })
}

test "figures keep coming while a request is only partly sent" with scenarios {
  with_server(() => {
    join(["ann", "bob"])
    _ = send("bob", calculator.next() + add_a_point[..6])
    _ = send("ann", add_a_point)
    expect send("bob", []).be64(5) == 1
    expect send("bob", add_a_point[6..]) == frame("81 0000000000000002 00000002")
  })
}

test "a new view redraws the figure for that device alone" with scenarios {
  with_server(() => {
    join(["ann", "bob"])
    _ = send("ann", add_a_point + calculator.next())
    _ = send("bob", calculator.next())
    _ = send("ann", calculator.next())
    expect send("bob", calculator.look(1, 0, 2)) == frame("84")
    expect send("bob", calculator.next())
      == frame("83 0000000000000001 0000 0001 00000001 01 01 01 0003 0001")
    expect send("ann", []) == []
  })
}

test "a device that reconnects gets the whole figure" with scenarios {
  with_server(() => {
    var ann = Pupil("ann")
    ann.send([calculator.add_point(3, -4), calculator.next(), calculator.move(1, 9, 9)[..7]])
    close("ann")
    expect Pupil("ann").device.items == ann.device.items and ann.device.pixel_of(1) == (3, 4)
  })
}

test "while pupils drag at once, each figure comes from one revision" with scenarios {
  with_server(() => {
    var teacher = Pupil("teacher")
    teacher.send([calculator.add_point(0, 0), calculator.add_point(0, 0)])
    teacher.send([calculator.add_midpoint(1, 2)])

    // Each pupil drags one point by two pixels at a time, so the revision says how far they've
    // gone.
    var pupils = simulate(only: [], () => tasks.map_index(2, i => {
      var pupil = Pupil("pupil-{i}")
      for step in 1..=4 {
        pupil.send([calculator.next(), calculator.move(1 + i, 2 * step, 0)])
        xs = [1, 2, 3].map(id => (pupil.device.pixel_of(id) else panic("it's on the screen")).0)
        expect xs[0] + xs[1] == 2 * xs[2] and xs[2] == pupil.device.revision - 3
      }

      pupil
    }))

    for edit pupil in pupils {
      pupil.send([calculator.next()])
      expect pupil.device.revision == 11 and pupil.device.pixel_of(3) == (8, 0)
    }
  })
}
