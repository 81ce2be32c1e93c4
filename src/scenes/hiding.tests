// HIDE, SHOW, ADD HIDDEN and REVEAL.
import tasks
import server/scenarios { close }
import /test/support/calculator { Item }
import ./devices { Display, Pupil, add_a_point, centered, exchange, hello, join, with_server }

// Line 7 is the perpendicular bisector of points 1 and 2, and objects 3 to 6 are its scaffolding.
fn bisector() -> List<List<u8>> {
  [
    calculator.add_point(-10, 0),
    calculator.add_point(10, 0),
    calculator.add_circle(1, 1, 2),
    calculator.add_circle(2, 2, 1),
    calculator.add_crossing(3, 4, 1),
    calculator.add_crossing(3, 4, 2),
    calculator.add_line(5, 6),
  ]
}

// Items, once point 2 of the bisector is at (20, 0).
const item_1 = "00000001 01 01 01 0026 0020"
const item_2 = "00000002 01 01 01 0044 0020"
const item_7 = "00000007 04 01 02 0035 0000 0035 003f"

// Leaves ann with revision 9, in which the scaffolding is hidden.
fn hide_the_scaffolding() {
  var ann = Pupil("ann", centered)
  ann.draw(bisector())
  expect ann.device.revision == 7

  exchange("ann", calculator.hide([3, 4, 5, 6]), ["81 0000000000000008 00000003"])
  exchange("ann", calculator.next(), [
    "83 0000000000000008 0004 00000003 00000004 00000005 00000006 0000",
  ])
  exchange("ann", calculator.move(2, 20, 0), ["81 0000000000000009 00000002"])
  exchange("ann", calculator.next(), ["83 0000000000000009 0000 0002 {item_2} {item_7}"])
}

test "hidden objects leave every screen, and still hold the figure together" with scenarios {
  with_server(() => {
    hide_the_scaffolding()
    exchange("ann", calculator.remove(1), ["82 06"])
    exchange("ann", calculator.show([3, 99]), ["82 02"])
    exchange("bob", hello(), ["83 0000000000000009 0000 0003 {item_1} {item_2} {item_7}"])
    exchange("cy", hello(), ["83 0000000000000009 0000 0003 {item_1} {item_2} {item_7}"])
    exchange("cy", calculator.hide([]), ["80 01"])

    exchange("bob", calculator.show([5]), ["81 000000000000000a 00000005"])
    exchange("ann", calculator.next(), [
      "83 000000000000000a 0000 0001 00000005 03 01 01 0035 0006",
    ])
  })
}

test "REVEAL brings the hidden objects, and a device that's behind gets just the net change"
    with scenarios {
  with_server(() => {
    hide_the_scaffolding()
    var bob = Pupil("bob", centered)
    bob.draw([calculator.reveal_hidden(true)])
    expect bob.device.answers == [:view_set] and bob.device.revision == 9
    expect bob.device.items.map((id, item) => (id, Int(item.kind)))
      == [(1, 1), (2, 1), (7, 4), (3, 0x85), (4, 0x85), (5, 0x83), (6, 0x83)]
    expect bob.device.pixel_of(5) == (53, 6) and bob.device.pixel_of(6) == (53, 58)

    exchange("bob", calculator.show([5]), ["81 000000000000000a 00000005"])
    for device in ["ann", "bob"] {
      exchange(device, calculator.next(), [
        "83 000000000000000a 0000 0001 00000005 03 01 01 0035 0006",
      ])
    }

    exchange("bob", calculator.reveal_hidden(false), ["84"])
    exchange("bob", calculator.next(), ["83 000000000000000a 0003 00000003 00000004 00000006 0000"])

    bob.send([
      calculator.hide([7, 7]),
      calculator.show([7, 3]),
      calculator.hide([3]),
      calculator.add_hidden(calculator.add_midpoint(1, 2)),
      calculator.remove(8),
    ])
    expect bob.device.answers[1..]
      == [:done(11, 7), :done(12, 7), :done(13, 3), :done(14, 8), :done(15, 8)]
    exchange("ann", calculator.next(), ["83 000000000000000f 0000 0000"])
  })
}

test "REVEAL always makes a figure due, and lasts through LOOK but not a new HELLO" with scenarios {
  with_server(() => {
    join(["ann"])
    exchange("ann", calculator.next() + calculator.reveal_hidden(false), [
      "84",
      "83 0000000000000000 0000 0000",
    ])
    exchange("ann", calculator.reveal_hidden(true) + add_a_point, [
      "84",
      "81 0000000000000001 00000001",
    ])
    exchange("ann", calculator.next(), [
      "83 0000000000000001 0000 0001 00000001 01 01 01 0037 0022",
    ])
    exchange("ann", calculator.hide([1]), ["81 0000000000000002 00000001"])
    exchange("ann", calculator.next(), [
      "83 0000000000000002 0000 0001 00000001 81 01 01 0037 0022",
    ])
    exchange("ann", calculator.look(1, 0, 2), ["84"])
    exchange("ann", calculator.next(), [
      "83 0000000000000002 0000 0001 00000001 81 01 01 0003 0001",
    ])

    close("ann")
    exchange("ann", hello(), ["83 0000000000000002 0000 0000"])
  })
}

test "an object that's added hidden never reaches a device that's waiting" with scenarios {
  with_server(() => {
    join(["ann", "bob"])
    exchange("bob", calculator.next(), [])
    exchange("ann", calculator.add_hidden(add_a_point), ["81 0000000000000001 00000001"])
    exchange("bob", calculator.next(), ["83 0000000000000001 0000 0000"])
    exchange("ann", calculator.show([1]), ["81 0000000000000002 00000001"])
    exchange("bob", [], ["83 0000000000000002 0000 0001 00000001 01 01 01 0037 0022"])
  })
}

test "a hidden object that's undefined, and then returns, only reaches a device with REVEAL on"
    with scenarios {
  with_server(() => {
    var ann = Pupil("ann", Display { scale: 100 }), bob = Pupil("bob", Display { scale: 100 })
    bob.send([calculator.reveal_hidden(true)])
    ann.draw([
      calculator.add_point(0, 0),
      calculator.add_point(0, 0),
      calculator.add_hidden(calculator.add_line(1, 2)),
    ])
    bob.draw([])
    expect bob.device.items.get(3) == Item { kind: 0x84, strokes: none }
    expect ann.device.revision == 3 and ann.device.items.keys() == [1, 2]

    ann.draw([calculator.move(2, 1000, 0)])
    bob.draw([])
    expect bob.device.items.get(3) == Item { kind: 0x84, strokes: [[(0, 0), (95, 0)]] }
    expect ann.device.revision == 4 and ann.device.items.keys() == [1, 2]
  })
}

test "if one device removes a point as another hides it, all or none are hidden" with scenarios {
  with_server(() => {
    var pupils: List<Pupil> = [Pupil("ann"), Pupil("bob")]
    pupils[0].send(List.filled(3, calculator.add_point(0, 0)))
    requests = [calculator.remove(2), calculator.hide([1, 2, 3])]
    simulate(only: [], () => tasks.each(edit pupils, (i, pupil) => pupil.send([requests[i]])))
    left = Pupil("cy").device.items.keys()
    expect (pupils[1].device.answers == [:done(4, 1)] and left == [])
      or (pupils[1].device.answers == [:refused(2)] and left == [1, 3])
  })
}
