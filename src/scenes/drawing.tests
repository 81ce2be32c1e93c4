// What a device sees of crossings, segments and rays, and at the edges of its screen.
import server/scenarios
import /test/support/calculator { Pixel }
import ./devices { Display, Pupil, centered, with_server }

test "a vanished crossing takes what's built on it off each screen, and returns" with scenarios {
  with_server(() => {
    var ann = Pupil("ann"), bob = Pupil("bob", Display { width: 45, height: 40 })
    ann.send([
      calculator.add_point(20, -30),
      calculator.add_point(60, -30),
      calculator.add_point(45, -30),
      calculator.add_circle(1, 1, 3),
      calculator.add_circle(2, 1, 3),
      calculator.add_crossing(4, 5, 1),
      calculator.add_crossing(4, 5, 2),
      calculator.add_line(6, 7),
      calculator.add_midpoint(6, 1),
      calculator.next(),
    ])
    bob.send([calculator.next()])
    expect ann.device.items.map((_, item) => item.kind) == [1, 1, 1, 5, 5, 3, 3, 4, 2]
    expect ann.device.pixel_of(6) == (40, 15) and ann.device.pixel_of(7) == (40, 45)
    expect bob.device.pixel_of(6) == (40, 15) and bob.device.pixel_of(7) is none
    expect bob.device.undefined() == []
    before = bob.device.items

    ann.send([calculator.move(2, 71, -30), calculator.next()])
    bob.send([calculator.next()])
    expect ann.device.undefined() == [6, 7, 8, 9] and bob.device.undefined() == [6, 7, 8, 9]

    bob.send([calculator.move(2, 60, -30), calculator.next()])
    expect bob.device.items == before
  })
}

// Circle 3 has radius 25 around the origin, and segment 6 runs from point 4 to 5, level at y = 15.
fn circle_and_segment(from_x: Int, to_x: Int) -> List<List<u8>> {
  [
    calculator.add_point(0, 0),
    calculator.add_point(25, 0),
    calculator.add_circle(1, 1, 2),
    calculator.add_point(from_x, 15),
    calculator.add_point(to_x, 15),
    calculator.add_segment(4, 5),
  ]
}

test "a crossing vanishes past a segment's end, and its twin stays" with scenarios {
  with_server(() => {
    var ann = Pupil("ann", centered)
    ann.send(circle_and_segment(-30, 30))
    ann.draw([
      calculator.add_crossing(6, 3, 1),
      calculator.add_crossing(6, 3, 2),
      calculator.add_midpoint(7, 8),
    ])
    places: List<Pixel?> = [(28, 17), (68, 17), (48, 17)]
    expect [7, 8, 9].map(id => ann.device.pixel_of(id)) == places

    ann.draw([calculator.move(4, -20, 15)])
    expect [7, 8, 9].map(id => ann.device.pixel_of(id)) == places

    ann.draw([calculator.move(4, -19, 15)])
    expect ann.device.undefined() == [7, 9] and ann.device.pixel_of(8) == (68, 17)

    ann.draw([calculator.redefine(6, calculator.add_line(4, 5))])
    expect [7, 8, 9].map(id => ann.device.pixel_of(id)) == places
  })
}

test "the nearer crossing doesn't stand in for a farther one that's past an end" with scenarios {
  with_server(() => {
    var ann = Pupil("ann", centered)
    ann.draw(circle_and_segment(-20, 0) + [calculator.add_far_crossing(6, 3, 4)])
    expect ann.device.undefined() == [7]

    ann.draw([calculator.redefine(6, calculator.add_ray(4, 5))])
    expect ann.device.pixel_of(7) == (68, 17)

    ann.draw([calculator.redefine(6, calculator.add_ray(5, 4))])
    expect ann.device.undefined() == [7]
  })
}

test "two segments cross at their corner, unless they lie along one line" with scenarios {
  with_server(() => {
    var ann = Pupil("ann", centered)
    ann.draw([
      calculator.add_point(0, 0),
      calculator.add_point(30, 0),
      calculator.add_point(10, 20),
      calculator.add_segment(1, 2),
      calculator.add_segment(2, 3),
      calculator.add_crossing(4, 5, 1),
    ])
    expect ann.device.pixel_of(6) == (78, 32)

    ann.draw([calculator.move(3, 40, 0)])
    expect ann.device.undefined() == [6]
  })
}

test "segments and rays end at their points, or at the screen's edges" with scenarios {
  with_server(() => {
    var ann = Pupil("ann", centered)
    ann.draw([
      calculator.add_point(-10, 5),
      calculator.add_point(20, 5),
      calculator.add_segment(1, 2),
      calculator.add_ray(1, 2),
      calculator.add_ray(2, 1),
    ])
    expect ann.device.items.map((_, item) => item.kind) == [1, 1, 6, 7, 7]
    expect ann.strokes_of(3) == [[(38, 27), (68, 27)]]
    expect ann.strokes_of(4) == [[(38, 27), (95, 27)]]
    expect ann.strokes_of(5) == [[(68, 27), (0, 27)]]

    ann.draw([calculator.move(2, -10, 5)])
    expect ann.device.undefined() == [3, 4, 5]

    ann.draw([calculator.move(2, 500, 5), calculator.move(1, 100, 5)])
    expect ann.strokes_of(3) == [] and ann.strokes_of(4) == []
    expect ann.strokes_of(5) == [[(95, 27), (0, 27)]]
  })
}

test "a constructed line, ray or segment runs along the screen's very edge" with scenarios {
  with_server(() => {
    var ann = Pupil("ann", Display { scale: 100 })
    ann.draw([
      calculator.add_point(4000, -1000),
      calculator.add_point(4000, -4000),
      calculator.add_point(6000, 49),
      calculator.add_circle(1, 1, 3),
      calculator.add_circle(2, 2, 3),
      calculator.add_far_crossing(4, 5, 3),
      calculator.add_line(3, 6),
      calculator.add_ray(6, 3),
      calculator.add_segment(6, 3),
    ])
    expect ann.strokes_of(7) == [[(95, 0), (0, 0)]] and ann.strokes_of(8) == [[(20, 0), (95, 0)]]
    expect ann.strokes_of(9) == [[(20, 0), (60, 0)]]

    ann.draw([calculator.move(3, 10_200, 49)])
    expect ann.strokes_of(3) == [] and ann.strokes_of(6) == []
    expect ann.strokes_of(7) == [[(95, 0), (0, 0)]]
    for id in [8, 9] { expect ann.strokes_of(id) == [[(0, 0), (95, 0)]] }

    ann.draw([calculator.move(3, 6000, 50)])
    for id in [3, 6, 7, 8, 9] { expect ann.strokes_of(id) == [] }

    ann.draw([
      calculator.move(1, 4500, -3500),
      calculator.move(2, 4000, -3500),
      calculator.move(3, 9549, -5000),
    ])
    expect ann.strokes_of(7) == [[(95, 63), (95, 0)]]
      and ann.strokes_of(8) == [[(95, 20), (95, 63)]]

    ann.draw([
      calculator.move(1, 1500, -2600),
      calculator.move(2, 5500, -2600),
      calculator.move(3, -49, -3500),
    ])
    expect ann.strokes_of(7) == [[(0, 63), (0, 0)]] and ann.strokes_of(8) == [[(0, 17), (0, 63)]]
  })
}

test "a segment across the whole plane is drawn on the smallest screens" with scenarios {
  (least, most) = (-2_147_483_648, 2_147_483_647)
  two_by_two = Display { width: 2, height: 2, left: least, top: most, scale: 4_294_967_295 }
  with_server(() => {
    var ann = Pupil("ann", two_by_two)
    ann.draw([
      calculator.add_point(least, most),
      calculator.add_point(most, least),
      calculator.add_segment(2, 1),
    ])
    expect ann.device.pixel_of(1) == (0, 0) and ann.device.pixel_of(2) == (1, 1)
    expect ann.strokes_of(3) == [[(1, 1), (0, 0)]]

    bob = Pupil("bob", Display { ..two_by_two, width: 1, height: 1 })
    expect bob.device.pixel_of(1) == (0, 0) and bob.strokes_of(2) == []
    expect bob.strokes_of(3) == [[(0, 0), (0, 0)]]
  })
}
