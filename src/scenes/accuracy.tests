// What a device sees of a construction that strains the arithmetic.
import server/scenarios
import /test/support/calculator { Pixel }
import ../helpers { adding }
import ../long_figures
import ./devices { Display, Pupil, centered, exchange, with_server }

// The plane's origin is in the middle.
const zoomed_out = Display { width: 320, height: 240, left: -16_000, top: 12_000, scale: 100 }

fn Pupil.expect_there_or_undefined(self, id: Int, pixel: Pixel) {
  expect (@strokes_of(id) else [[pixel]]) == [[pixel]]
}

test "a grid has six whole rings, and each later point is right or undefined" with scenarios {
  with_server(() => {
    var ann = Pupil("ann", zoomed_out), bob = Pupil("bob")
    ann.draw(adding(long_figures.grid(1000, 100)))
    expect ann.device.items.size == 809 and ann.device.undefined().all(id => id > 377)
    expect ann.device.pixel_of(5) == (164, 111) and ann.device.pixel_of(376) == (220, 114)
    for (id, x, y) in [(595, 121, 185), (598, 127, 193), (616, 187, 187), (808, 250, 111)] {
      ann.expect_there_or_undefined(id, (x, y))
    }

    before = ann.device.items
    ann.draw([calculator.move(2, 1000, 101)])
    expect ann.device.pixel_of(376) == (220, 114)
    ann.expect_there_or_undefined(589, (109, 169))

    ann.draw([calculator.move(2, 1000, 100)])
    bob.draw([])
    expect ann.device.items == before and bob.device.undefined() == ann.device.undefined()
  })
}

test "a compass that's stepped around a circle is right or undefined, and returns" with scenarios {
  with_server(() => {
    var ann = Pupil("ann", centered)
    ann.draw(adding(long_figures.stepped_compass(28, 0, 110)) + [calculator.add_line(7, 135)])
    for id in 7..=225 by 2 {
      pixel = (34, if id % 4 == 3 { 8 } else { 56 })
      ann.expect_there_or_undefined(id, pixel)
    }

    expect ann.device.undefined().all(id => id > 145) and ann.strokes_of(226) is none

    ann.draw([calculator.redefine(223, calculator.add_point(0, 28))])
    expect ann.strokes_of(224) is not none and ann.device.pixel_of(225) == (20, 32)
  })
}

test "all 1000 objects of a strip of triangles are defined" with scenarios {
  with_server(() => {
    var ann = Pupil("ann", zoomed_out)
    ann.draw(adding(long_figures.strip(40, 10)))
    expect ann.device.undefined() == [] and ann.device.pixel_of(999) == (189, 21)

    ann.draw([calculator.move(2, -30, 20)])
    expect ann.device.undefined() == [] and ann.device.pixel_of(999) == (79, 160)
  })
}

// Point 166 has the error of 80 steps, and so slight an angle magnifies that along the lines.
test "lines that are both drawn may meet too slightly for their crossing to be placed"
    with scenarios {
  with_server(() => {
    var ann = Pupil("ann", centered)
    ann.send(adding(long_figures.stepped_compass(28, 0, 80)))
    ann.draw([
      calculator.add_midpoint(163, 165),
      calculator.add_point(1_000_000_000, 1),
      calculator.add_line(166, 167),
      calculator.add_line(1, 2),
      calculator.add_crossing(168, 169, 1),
    ])
    expect ann.device.pixel_of(166) == (34, 32) and ann.strokes_of(170) is none
    for id in [168, 169] { expect ann.strokes_of(id) == [[(0, 32), (95, 32)]] }
    exchange("ann", calculator.remove(168), ["82 06"])

    ann.draw([calculator.move(167, 1_000_000_000, 1_000_000_000)])
    expect ann.device.pixel_of(170) == (34, 32)
  })
}

// This is the exception to rule 10 in NOTES.md. At first, point 6 belongs at the pixel (10, 11).
test "in an extremely thin figure, circles that all but touch count as touching" with scenarios {
  with_server(() => {
    var ann = Pupil("ann", Display { left: 999_990, top: 10 })
    ann.draw([
      calculator.add_point(0, 0),
      calculator.add_point(1, 0),
      calculator.add_point(1_000_000, 1),
      calculator.add_circle(1, 1, 3),
      calculator.add_circle(2, 2, 3),
      calculator.add_far_crossing(4, 5, 3),
    ])
    expect ann.device.pixel_of(3) == (10, 9) and ann.device.pixel_of(6) == (10, 10)

    ann.draw([calculator.move(3, 1_000_000, 2)])
    expect ann.device.pixel_of(3) == (10, 8) and ann.device.pixel_of(6) == (10, 12)
  })
}
