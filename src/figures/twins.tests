// Which crossing is which, as a figure is dragged, and as its crossings vanish and return.
import math { tau }
import ../definition { Definition, Id }
import ../figure
import ../helpers { free_point }
import ./paper { Exponent, Grid, Paper, distance }

// Circles 5 and 6 have radius 500, and centers 1 and 2. They cross at 7 and 8.
fn built_on_two_circles() -> Paper {
  Paper([
    free_point(0, 0),
    free_point(800, 0),
    free_point(0, -1000),
    free_point(500, -1000),
    :circle(1, 3, 4),
    :circle(2, 3, 4),
    :crossing(5, 6, :first),
    :crossing(5, 6, :second),
    :line(7, 8),
    :line(1, 2),
    :crossing(9, 10, :first),
    :midpoint(11, 1),
    :circle(1, 1, 12),
    :crossing(5, 10, :away_from(7)),
    :midpoint(1, 2),
  ])
}

test "all that is built on a vanished crossing is undefined, and returns with it" {
  var paper = built_on_two_circles()
  before = copy paper
  expect before.undefined() == []
  expect before.has_point(7, 400, 300) and before.has_point(8, 400, -300)
  expect before.has_point(11, 400, 0) and before.has_point(12, 200, 0)

  expect paper.drag(2, 1001, 0).undefined() == [7, 8, 9, 11, 12, 13, 14]
  expect paper.drag(2, 0, 0).undefined() == [7, 8, 9, 10, 11, 12, 13, 14]

  // Circles that touch have both crossings, but there's no line through them.
  expect paper.drag(2, 1000, 0).undefined() == [9, 11, 12, 13]
  expect paper.drag(2, 800, 0).objects == before.objects
}

test "crossings don't trade places as one circle is dragged around the other" {
  var paper = built_on_two_circles(), last = copy paper
  for step in 1..=720 {
    angle = tau * F64(step) / 360.0
    x = (800.0 * angle.cos()).round().to_int() else panic("it's small")
    y = (800.0 * angle.sin()).round().to_int() else panic("it's small")
    next = paper.drag(2, x, y)
    expect distance(next.place_of(7), last.place_of(7)) < 12.0
      and distance(next.place_of(8), last.place_of(8)) < 12.0
    last = next
  }
}

test "a crossing that vanishes on one side of the figure comes back as itself on the other" {
  var paper = built_on_two_circles()
  for (x, y) in [(2000, 0), (0, 2000), (-2000, 0)] { _ = paper.drag(2, x, y) }
  figure = paper.drag(2, -800, 0)
  expect figure.has_point(7, -400, -300) and figure.has_point(8, -400, 300)
}

// Line 5 passes through points 1 and 2. Circle 6 has center 3, and passes through 4. They cross at
// 7 and 8, which are at (-400, 0) and (400, 0) to begin with.
fn line_and_circle(is_line_named_first: Bool) -> Paper {
  (a, b): (Id, Id) = if is_line_named_first { (5, 6) } else { (6, 5) }
  Paper([
    free_point(0, 0),
    free_point(800, 0),
    free_point(0, 300),
    free_point(0, -200),
    :line(1, 2),
    :circle(3, 3, 4),
    :crossing(a, b, :first),
    :crossing(a, b, :second),
  ])
}

// Drags a point in a straight line, and expects 7 and 8 to follow it without a jump. The crossings
// in these tests stay hundreds of units apart.
fn Paper.drag_smoothly(edit self, id: Id, x: Int, y: Int) {
  from = @position_of(id)
  (run, rise) = (x - from.x, y - from.y)
  var last = copy self
  for step in 1..=100 {
    next = @drag(id, x - run + run * step / 100, y - rise + rise * step / 100)
    expect distance(next.place_of(7), last.place_of(7)) < 50.0
      and distance(next.place_of(8), last.place_of(8)) < 50.0
    last = next
  }
}

// Halfway around, the line is back where it was, and each crossing is where its twin began.
test "crossings don't trade places as a line turns inside a circle" {
  var paper = line_and_circle(each(true, false))
  for (x, y) in [(0, 800), (-800, 0)] { paper.drag_smoothly(2, x, y) }
  expect paper.has_point(7, 400, 0) and paper.has_point(8, -400, 0)

  for (x, y) in [(0, -800), (800, 0)] { paper.drag_smoothly(2, x, y) }
  expect paper.has_point(7, -400, 0) and paper.has_point(8, 400, 0)
}

test "crossings don't trade places as a circle's center is dragged over a line" {
  var paper = line_and_circle(each(true, false))
  for (id, x, y) in [(4, 400, 0), (3, 0, -300)] { paper.drag_smoothly(Id(id), x, y) }
  expect paper.has_point(7, -400, 0) and paper.has_point(8, 400, 0)
}

test "crossings don't trade places as a line's own points slide past them" {
  var paper = line_and_circle(each(true, false))
  for (id, x) in [(1, 700), (1, -900), (2, -800)] { paper.drag_smoothly(Id(id), x, 0) }
  expect paper.has_point(7, -400, 0) and paper.has_point(8, 400, 0)
}

test "a line's crossings vanish together, and each comes back as itself" {
  var paper = line_and_circle(each(true, false))
  expect paper.drag(4, 0, 0).undefined() == []
  expect paper.drag(4, 0, 1).undefined() == [7, 8]

  // Meanwhile the circle goes over to the line's other side.
  _ = paper.drag(4, 0, 299)
  _ = paper.drag(4, 0, -299)
  expect paper.drag(3, 0, -300).undefined() == [7, 8]
  figure = paper.drag(4, 0, 200)
  expect figure.has_point(7, -400, 0) and figure.has_point(8, 400, 0)
}

test "a crossing's side goes by the order in a definition, and not by which id is smaller" {
  var paper = line_and_circle(each(true, false))
  _ = paper.apply(:redefine(5, :line(2, 1)))
  expect paper.has_point(7, 400, 0) and paper.has_point(8, -400, 0)

  paper = built_on_two_circles()
  _ = paper.apply(:redefine(7, :crossing(6, 5, :first)))
  expect paper.has_point(7, 400, -300)
}

test "where curves meet just once, every branch is that crossing" {
  var paper = line_and_circle(true)
  _ = paper.drag(4, 0, 0)
  _ = paper.apply(:redefine(6, each(:circle(3, 3, 4), :line(3, 4))))
  _ = paper.apply(:redefine(7, :crossing(5, 6, each(:first, :second, :away_from(2)))))
  expect paper.has_point(7, 0, 0)
}

test "a reflection follows its point through the mirror" {
  var paper = Paper([
    free_point(0, 0),
    free_point(100, 0),
    free_point(30, 40),
    :circle(1, 1, 3),
    :circle(2, 2, 3),
    :crossing(4, 5, :away_from(3)),
  ])
  for y in -40..=40 { expect paper.drag(3, 30, y).has_point(6, 30, -y) }
}

type Pair = line_and_circle | circle_and_line | two_circles
type Handle = u32 where 1 <= it <= 4
type Drags = List<(Handle, Grid, Grid)> where 1 <= it.size <= 6

// This is positive if the way from one point to another turned by less than a right angle, and
// negative if by more. For free points it's exact.
fn alignment(before: Paper, after: Paper, from: Id, to: Id) -> F64 {
  (was, now) = (
    before.place_of(to).minus(before.place_of(from)),
    after.place_of(to).minus(after.place_of(from)),
  )
  was.x.times(now.x).plus(was.y.times(now.y)).to_float()
}

// This doesn't say which crossing is the first. It only looks for a swap, which would reverse the
// chord between them. The drags go between places on a grid, so they pass through tangents, level
// lines and centers that are right on a line.
test "no drag makes twins trade places, unless it turns the figure inside out" (
  pair: Pair,
  drags: Drags,
  exponent: Exponent,
) {
  (step_size, steps) = (10.pow(exponent), 20)
  var places = [(0, 0), (2, 0), (1, 1), (1, -2)]
  (a, b): (Definition, Definition) = match pair {
    :line_and_circle => (:line(1, 2), :circle(3, 3, 4))
    :circle_and_line => (:circle(3, 3, 4), :line(1, 2))
    :two_circles => (:circle(1, 1, 3), :circle(2, 2, 4))
  }

  points = places.map(((x, y)) => free_point(x * steps * step_size, y * steps * step_size))
  var paper = Paper(points + [a, b, :crossing(5, 6, :first), :crossing(5, 6, :second)])
  var last = copy paper
  for (id, x, y) in drags {
    (from_x, from_y) = replace(edit places[id - 1], (x, y))
    for step in 1..=steps {
      next = paper.drag(
        id,
        (from_x * (steps - step) + x * step) * step_size,
        (from_y * (steps - step) + y * step) * step_size,
      )
      if last.undefined() + next.undefined() == [] and alignment(last, next, 1, 2) > 0.0 {
        expect alignment(last, next, 7, 8) >= 0.0
      }

      last = next
    }
  }
}

// The test above can't judge such a step, since the chord turns by a right angle, swapped or not.
test "twins keep their sides when one step turns a line by exactly a right angle" {
  var paper = line_and_circle(each(true, false))
  for (id, x, y) in [(2, 6000, 4000), (3, 2000, 2000), (4, 2000, -4000)] {
    _ = paper.drag(Id(id), x, y)
  }

  for figure in [paper.drag(1, 6200, 4600), paper.drag(1, 6300, 3900)] {
    expect distance(figure.place_of(7), figure.place_of(1))
      < distance(figure.place_of(7), figure.place_of(2))
    expect distance(figure.place_of(8), figure.place_of(2))
      < distance(figure.place_of(8), figure.place_of(1))
  }
}

// The next four follow PROTOCOL.md, but twins do trade places in them. They're among the
// exceptions to rule 3 in NOTES.md.
test "a line turns around when one of its points goes off to infinity and comes back" {
  var paper = Paper([
    free_point(0, 0),
    free_point(500, 0),
    free_point(0, 100),
    free_point(500, 99),
    :line(1, 2),
    :line(3, 4),
    :crossing(5, 6, :first),
    :line(1, 7),
    :circle(1, 1, 2),
    :crossing(8, 9, :first),
  ])
  expect paper.has_point(10, -500, 0)
  expect paper.drag(4, 500, 100).undefined() == [7, 8, 10]
  expect paper.drag(4, 500, 101).has_point(10, 500, 0)

  // It does so through a midpoint too.
  halfway = paper.apply(:add(:midpoint(1, 7)))
  _ = paper.apply(:redefine(8, :line(1, halfway)))
  expect paper.has_point(10, 500, 0)
  expect paper.drag(4, 500, 99).has_point(10, -500, 0)
}

test "the farther crossing changes when a point that isn't on the curves passes the middle" {
  var paper = line_and_circle(true)
  _ = paper.apply(:redefine(8, :crossing(5, 6, :away_from(1))))
  expect paper.drag(1, -1, 0).has_point(8, 400, 0)
  expect paper.drag(1, 1, 0).has_point(8, -400, 0)
}

test "a line through a point of a circle hands that point to the twin as it passes the tangent" {
  var paper = line_and_circle(true)
  _ = paper.drag(1, 0, -200)
  expect paper.drag(2, 800, -190).has_point(7, 0, -200)
  expect paper.drag(2, 800, -210).has_point(8, 0, -200)

  _ = paper.apply(:redefine(8, :crossing(5, 6, :away_from(1))))
  for y in [-190, -210] { expect not paper.drag(2, 800, y).has_point(8, 0, -200) }
}

test "a parallelogram's fourth corner changes branch, unless it's the farther crossing" {
  var paper = Paper([
    free_point(-20, 0),
    free_point(-10, 10),
    free_point(20, 0),
    :circle(1, 2, 3),
    :circle(3, 1, 2),
    :crossing(4, 5, :second),
    :crossing(4, 5, :away_from(2)),
  ])
  for y in -10..=10 {
    figure = paper.drag(2, -10, y)
    expect figure.has_point(6, 10, -y.abs()) and figure.has_point(7, 10, -y)
  }
}
