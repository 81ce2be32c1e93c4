// REDEFINE on objects that were drawn later, and the loops that it mustn't make.
import tasks
import server/scenarios
import /test/support/calculator
import ../helpers { frame }
import ./devices { Pupil, add_a_point, centered, exchange, join, send, with_server }

fn redefine_as_midpoint(id: Int, a: Int, b: Int) -> List<u8> {
  calculator.redefine(id, calculator.add_midpoint(a, b))
}

test "a point that's redefined on later ones follows them, until it's set free" with scenarios {
  with_server(() => {
    var ann = Pupil("ann", centered)
    ann.draw([
      calculator.add_point(0, 0),
      calculator.add_point(30, 0),
      calculator.add_segment(1, 2),
      calculator.add_midpoint(1, 2),
      calculator.add_point(-20, 10),
      calculator.add_point(-20, 30),
    ])
    expect ann.device.revision == 6

    exchange("ann", redefine_as_midpoint(1, 5, 6), ["81 0000000000000007 00000001"])
    items = [
      "00000001 02 01 01 001c 000c",
      "00000003 06 01 02 001c 000c 004e 0020",
      "00000004 02 01 01 0035 0016",
    ].join(" ")
    exchange("ann", calculator.next(), ["83 0000000000000007 0000 0003 {items}"])

    ann.draw([calculator.move(6, 0, 30)])
    expect ann.device.revision == 8
    expect ann.device.pixel_of(1) == (38, 12) and ann.device.pixel_of(4) == (58, 22)
    exchange("ann", calculator.move(1, 0, 0), ["82 05"])
    exchange("ann", calculator.remove(6), ["82 06"])

    ann.send([calculator.redefine(1, calculator.add_point(0, 0)), calculator.remove(6)])
    expect ann.device.answers.last_items(2) == [:done(9, 1), :done(10, 6)]
  })
}

test "1000 points follow one drag when each is built on the next" with scenarios {
  with_server(() => {
    var ann = Pupil("ann", centered)
    ann.send(List.filled(1000, calculator.add_point(0, 0)))
    ann.send(List.filled_by(999, i => redefine_as_midpoint(i + 1, i + 2, i + 2)))
    ann.draw([calculator.move(1000, 10, 10)])
    expect ann.device.revision == 2000
    for id in 1..=1000 { expect ann.device.pixel_of(id) == (58, 22) }

    exchange("ann", redefine_as_midpoint(1000, 1, 1), ["82 03"])
  })
}

// Corner 3 of a triangle is where the hidden ray 9, from 6 through 8, leaves circle 7.
fn Pupil.put_a_corner_on_a_circle(edit self) {
  @draw([
    calculator.add_point(-20, -15),
    calculator.add_point(20, -15),
    calculator.add_point(5, 5),
    calculator.add_segment(1, 3),
    calculator.add_segment(2, 3),
    calculator.add_point(0, 0),
    calculator.add_circle(6, 6, 1),
    calculator.add_point(3, 4),
    calculator.add_hidden(calculator.add_ray(6, 8)),
    calculator.redefine(3, calculator.add_crossing(9, 7, 2)),
  ])
}

test "a corner runs around a circle that was drawn later, and can be tied elsewhere"
    with scenarios {
  with_server(() => {
    var ann = Pupil("ann", centered)
    ann.put_a_corner_on_a_circle()
    expect ann.device.pixel_of(3) == (63, 12) and ann.strokes_of(4) == [[(28, 47), (63, 12)]]
    expect not ann.device.items.has(9)

    ann.draw([calculator.move(8, 0, 0)])
    expect ann.device.undefined() == [3, 4, 5]
    ann.draw([calculator.move(8, -7, 24)])
    expect ann.device.pixel_of(3) == (41, 8) and ann.strokes_of(5) == [[(68, 47), (41, 8)]]

    ann.draw([
      calculator.add_point(7, -24),
      calculator.redefine(3, calculator.add_far_crossing(9, 7, 10)),
    ])
    expect ann.device.pixel_of(3) == (41, 8)
    exchange("ann", calculator.remove(10), ["82 06"])
    ann.draw([calculator.redefine(4, calculator.add_segment(1, 10))])
    expect ann.strokes_of(4) == [[(28, 47), (55, 56)]]

    exchange("ann", redefine_as_midpoint(3, 6, 7), ["82 04"])
    exchange("ann", redefine_as_midpoint(3, 6, 99), ["82 02"])
    ann.draw([calculator.hide([3]), redefine_as_midpoint(3, 6, 10)])
    expect not ann.device.items.has(3) and ann.strokes_of(5) is some([[(68, 47), _]])
    ann.draw([calculator.move(10, 8, -24)])
    expect ann.strokes_of(5) == [[(68, 47), (52, 44)]]
  })
}

test "a loop is refused, even through objects that are earlier, hidden or undefined"
    with scenarios {
  with_server(() => {
    var ann = Pupil("ann", centered)
    ann.put_a_corner_on_a_circle()
    ann.draw([calculator.move(8, 0, 0)])
    exchange("ann", calculator.next() + redefine_as_midpoint(8, 2, 3), ["82 03"])
  })
}

test "if two devices tie two points to each other at once, just one of them does" with scenarios {
  with_server(() => {
    join(["ann", "bob"])
    _ = send("ann", add_a_point + add_a_point)
    requests = [("ann", redefine_as_midpoint(1, 2, 2)), ("bob", redefine_as_midpoint(2, 1, 1))]
    replies = simulate(only: [], () => tasks.map(requests, ((who, bytes)) => send(who, bytes)))
    expect replies == [frame("81 0000000000000003 00000001"), frame("82 03")]
      or replies == [frame("82 03"), frame("81 0000000000000003 00000002")]
  })
}
