import math { tau }
import random { Rng }
import ./helpers { free_point }
import ./long_figures
import ./true_figure { Place, TrueFigure, TrueShape }
import ./figures/paper { Coordinate, Exponent, Grid, Paper, Ruler, distance, triangle }

// Circles 5 and 6 have radius 500, and centers 1 and 2. They cross at 7 and 8.
fn built_on_two_circles() -> Paper {
  Paper([
    free_point(0, 0),
    free_point(800, 0),
    free_point(0, -1000),
    free_point(500, -1000),
    :circle(1, 3, 4),
    :circle(2, 3, 4),
    :crossing(5, 6, :first),
    :crossing(5, 6, :second),
    :line(7, 8),
    :line(1, 2),
    :crossing(9, 10, :first),
    :midpoint(11, 1),
    :circle(1, 1, 12),
    :crossing(5, 10, :away_from(7)),
    :midpoint(1, 2),
  ])
}

test "all that is built on a vanished crossing is undefined, and returns with it" {
  var paper = built_on_two_circles()
  before = copy paper
  expect before.undefined() == []
  expect before.has_point(7, 400, 300) and before.has_point(8, 400, -300)
  expect before.has_point(11, 400, 0) and before.has_point(12, 200, 0)

  expect paper.drag(2, 1001, 0).undefined() == [7, 8, 9, 11, 12, 13, 14]
  expect paper.drag(2, 0, 0).undefined() == [7, 8, 9, 10, 11, 12, 13, 14]

  // Circles that touch have both crossings, but there's no line through them.
  expect paper.drag(2, 1000, 0).undefined() == [9, 11, 12, 13]
  expect paper.drag(2, 800, 0).objects == before.objects
}

test "crossings don't trade places as one circle is dragged around the other" {
  var paper = built_on_two_circles(), last = copy paper
  for step in 1..=720 {
    angle = tau * F64(step) / 360.0
    x = (800.0 * angle.cos()).round().to_int() else panic("it's small")
    y = (800.0 * angle.sin()).round().to_int() else panic("it's small")
    next = paper.drag(2, x, y)
    expect distance(next.place_of(7), last.place_of(7)) < 12.0
      and distance(next.place_of(8), last.place_of(8)) < 12.0
    last = next
  }
}

test "a crossing that vanishes on one side of the figure comes back as itself on the other" {
  var paper = built_on_two_circles()
  for (x, y) in [(2000, 0), (0, 2000), (-2000, 0)] { _ = paper.drag(2, x, y) }
  figure = paper.drag(2, -800, 0)
  expect figure.has_point(7, -400, -300) and figure.has_point(8, -400, 300)
}

// Line 5 passes through points 1 and 2. Circle 6 has center 3, and passes through 4. They cross at
// 7 and 8, which are at (-400, 0) and (400, 0) to begin with.
fn line_and_circle(is_line_named_first: Bool) -> Paper {
  (a, b): (Id, Id) = if is_line_named_first { (5, 6) } else { (6, 5) }
  Paper([
    free_point(0, 0),
    free_point(800, 0),
    free_point(0, 300),
    free_point(0, -200),
    :line(1, 2),
    :circle(3, 3, 4),
    :crossing(a, b, :first),
    :crossing(a, b, :second),
  ])
}

// Drags a point in a straight line, and expects 7 and 8 to follow it without a jump. The crossings
// in these tests stay hundreds of units apart.
fn Paper.drag_smoothly(edit self, id: Id, x: Int, y: Int) {
  from = @position_of(id)
  (run, rise) = (x - from.x, y - from.y)
  var last = copy self
  for step in 1..=100 {
    next = @drag(id, x - run + run * step / 100, y - rise + rise * step / 100)
    expect distance(next.place_of(7), last.place_of(7)) < 50.0
      and distance(next.place_of(8), last.place_of(8)) < 50.0
    last = next
  }
}

// Halfway around, the line is back where it was, and each crossing is where its twin began.
test "crossings don't trade places as a line turns inside a circle" {
  var paper = line_and_circle(each(true, false))
  for (x, y) in [(0, 800), (-800, 0)] { paper.drag_smoothly(2, x, y) }
  expect paper.has_point(7, 400, 0) and paper.has_point(8, -400, 0)

  for (x, y) in [(0, -800), (800, 0)] { paper.drag_smoothly(2, x, y) }
  expect paper.has_point(7, -400, 0) and paper.has_point(8, 400, 0)
}

test "crossings don't trade places as a circle's center is dragged over a line" {
  var paper = line_and_circle(each(true, false))
  for (id, x, y) in [(4, 400, 0), (3, 0, -300)] { paper.drag_smoothly(Id(id), x, y) }
  expect paper.has_point(7, -400, 0) and paper.has_point(8, 400, 0)
}

test "crossings don't trade places as a line's own points slide past them" {
  var paper = line_and_circle(each(true, false))
  for (id, x) in [(1, 700), (1, -900), (2, -800)] { paper.drag_smoothly(Id(id), x, 0) }
  expect paper.has_point(7, -400, 0) and paper.has_point(8, 400, 0)
}

test "a line's crossings vanish together, and each comes back as itself" {
  var paper = line_and_circle(each(true, false))
  expect paper.drag(4, 0, 0).undefined() == []
  expect paper.drag(4, 0, 1).undefined() == [7, 8]

  // Meanwhile the circle goes over to the line's other side.
  _ = paper.drag(4, 0, 299)
  _ = paper.drag(4, 0, -299)
  expect paper.drag(3, 0, -300).undefined() == [7, 8]
  figure = paper.drag(4, 0, 200)
  expect figure.has_point(7, -400, 0) and figure.has_point(8, 400, 0)
}

test "sides go by the order in a definition, and not by which id is smaller" {
  var paper = line_and_circle(each(true, false))
  _ = paper.apply(:redefine(5, :line(2, 1)))
  expect paper.has_point(7, 400, 0) and paper.has_point(8, -400, 0)

  paper = built_on_two_circles()
  _ = paper.apply(:redefine(7, :crossing(6, 5, :first)))
  expect paper.has_point(7, 400, -300)
}

test "where curves meet just once, every branch is that crossing" {
  var paper = line_and_circle(true)
  _ = paper.drag(4, 0, 0)
  _ = paper.apply(:redefine(6, each(:circle(3, 3, 4), :line(3, 4))))
  _ = paper.apply(:redefine(7, :crossing(5, 6, each(:first, :second, :away_from(2)))))
  expect paper.has_point(7, 0, 0)
}

// The next four follow PROTOCOL.md, but twins do trade places in them. They're among the
// exceptions to rule 3 in NOTES.md.
test "a line turns around when one of its points goes off to infinity and comes back" {
  var paper = Paper([
    free_point(0, 0),
    free_point(500, 0),
    free_point(0, 100),
    free_point(500, 99),
    :line(1, 2),
    :line(3, 4),
    :crossing(5, 6, :first),
    :line(1, 7),
    :circle(1, 1, 2),
    :crossing(8, 9, :first),
  ])
  expect paper.has_point(10, -500, 0)
  expect paper.drag(4, 500, 100).undefined() == [7, 8, 10]
  expect paper.drag(4, 500, 101).has_point(10, 500, 0)

  // It does so through a midpoint too.
  halfway = paper.apply(:add(:midpoint(1, 7)))
  _ = paper.apply(:redefine(8, :line(1, halfway)))
  expect paper.has_point(10, 500, 0)
  expect paper.drag(4, 500, 99).has_point(10, -500, 0)
}

test "the farther crossing changes when a point that isn't on the curves passes the middle" {
  var paper = line_and_circle(true)
  _ = paper.apply(:redefine(8, :crossing(5, 6, :away_from(1))))
  expect paper.drag(1, -1, 0).has_point(8, 400, 0)
  expect paper.drag(1, 1, 0).has_point(8, -400, 0)
}

test "a line through a point of a circle hands that point to the twin as it passes the tangent" {
  var paper = line_and_circle(true)
  _ = paper.drag(1, 0, -200)
  expect paper.drag(2, 800, -190).has_point(7, 0, -200)
  expect paper.drag(2, 800, -210).has_point(8, 0, -200)

  _ = paper.apply(:redefine(8, :crossing(5, 6, :away_from(1))))
  for y in [-190, -210] { expect not paper.drag(2, 800, y).has_point(8, 0, -200) }
}

test "a parallelogram's fourth corner changes branch, unless it's the farther crossing" {
  var paper = Paper([
    free_point(-20, 0),
    free_point(-10, 10),
    free_point(20, 0),
    :circle(1, 2, 3),
    :circle(3, 1, 2),
    :crossing(4, 5, :second),
    :crossing(4, 5, :away_from(2)),
  ])
  for y in -10..=10 {
    figure = paper.drag(2, -10, y)
    expect figure.has_point(6, 10, -y.abs()) and figure.has_point(7, 10, -y)
  }
}

type Pair = line_and_circle | circle_and_line | two_circles
type Handle = u32 where 1 <= it <= 4
type Drags = List<(Handle, Grid, Grid)> where 1 <= it.size <= 6

// This is positive if the way from one point to another turned by less than a right angle, and
// negative if by more. For free points it's exact.
fn alignment(before: Paper, after: Paper, from: Id, to: Id) -> F64 {
  (was, now) = (
    before.place_of(to).minus(before.place_of(from)),
    after.place_of(to).minus(after.place_of(from)),
  )
  was.x.times(now.x).plus(was.y.times(now.y)).to_float()
}

// This doesn't say which crossing is the first. It only looks for a swap, which would reverse the
// chord between them. The drags go between places on a grid, so they pass through tangents, level
// lines and centers that are right on a line.
test "no drag makes twins trade places, unless it turns the figure inside out" (
  pair: Pair,
  drags: Drags,
  exponent: Exponent,
) {
  (step_size, steps) = (10.pow(exponent), 20)
  var places = [(0, 0), (2, 0), (1, 1), (1, -2)]
  (a, b): (Definition, Definition) = match pair {
    :line_and_circle => (:line(1, 2), :circle(3, 3, 4))
    :circle_and_line => (:circle(3, 3, 4), :line(1, 2))
    :two_circles => (:circle(1, 1, 3), :circle(2, 2, 4))
  }

  points = places.map(((x, y)) => free_point(x * steps * step_size, y * steps * step_size))
  var paper = Paper(points + [a, b, :crossing(5, 6, :first), :crossing(5, 6, :second)])
  var last = copy paper
  for (id, x, y) in drags {
    (from_x, from_y) = replace(edit places[id - 1], (x, y))
    for step in 1..=steps {
      next = paper.drag(
        id,
        (from_x * (steps - step) + x * step) * step_size,
        (from_y * (steps - step) + y * step) * step_size,
      )
      if last.undefined() + next.undefined() == [] and alignment(last, next, 1, 2) > 0.0 {
        expect alignment(last, next, 7, 8) >= 0.0
      }

      last = next
    }
  }
}

// The test above can't judge such a step, since the chord turns by a right angle, swapped or not.
test "twins keep their sides when one step turns a line by exactly a right angle" {
  var paper = line_and_circle(each(true, false))
  for (id, x, y) in [(2, 6000, 4000), (3, 2000, 2000), (4, 2000, -4000)] {
    _ = paper.drag(Id(id), x, y)
  }

  for figure in [paper.drag(1, 6200, 4600), paper.drag(1, 6300, 3900)] {
    expect distance(figure.place_of(7), figure.place_of(1))
      < distance(figure.place_of(7), figure.place_of(2))
    expect distance(figure.place_of(8), figure.place_of(2))
      < distance(figure.place_of(8), figure.place_of(1))
  }
}

// Whether it covers the place that's `part / whole` of the way from its first point to its second.
fn Ruler.covers(self, part: Int, whole: Int) -> Bool {
  match self {
    :line => true
    :segment => 0 <= part * whole <= whole * whole
    :ray => 0 <= part * whole
  }
}

// On so small a grid, curves often meet right at an end, or lie along one line.
test "segments and rays cross just where whole numbers say, and where their lines do" (
  n: [Grid; 8],
  rulers: [Ruler; 2],
  exponent: Exponent,
) {
  corners =
    List.filled_by(4, i => free_point(n[2 * i] * 27.pow(exponent), n[2 * i + 1] * 27.pow(exponent)))
  figure = Paper(
    corners + [
      rulers[0].between(1, 2),
      rulers[1].between(3, 4),
      :crossing(5, 6, :first),
      :line(1, 2),
      :line(3, 4),
      :crossing(8, 9, :first),
    ]
  )
  (ax, ay, bx, by) = (n[2] - n[0], n[3] - n[1], n[6] - n[4], n[7] - n[5])
  (x, y, whole) = (n[4] - n[0], n[5] - n[1], ax * by - ay * bx)
  do_meet = whole != 0
    and rulers[0].covers(x * by - y * bx, whole)
    and rulers[1].covers(x * ay - y * ax, whole)
  expect figure.point(7) == if do_meet { figure.place_of(10) } else { none }
  for id in [Id(5), Id(6)] {
    expect figure.undefined().has(id) == figure.undefined().has(id + 3)
  }
}

test "a circle's crossing with a segment or a ray is its line's, and never the twin" (
  n: [Grid; 8],
  ruler: Ruler,
  is_circle_first: Bool,
) {
  branch: Branch = each(:first, :second, :away_from(1), :away_from(4))
  (a, b): (Id, Id) = if is_circle_first { (6, 5) } else { (5, 6) }
  corners = List.filled_by(4, i => free_point(n[2 * i], n[2 * i + 1]))
  figures = [ruler, Ruler.line].map(
    kind => Paper(corners + [kind.between(1, 2), :circle(3, 3, 4), :crossing(a, b, branch)])
  )
  (found, whole) = (figures[0].point(7), figures[1])
  place = whole.point(7) else {
    expect found is none
    return
  }

  // On this grid, a crossing is either at an end or well away from it.
  length = distance(whole.place_of(1), whole.place_of(2))
  (from_first, from_second) =
    (distance(place, whole.place_of(1)), distance(place, whole.place_of(2)))
  is_between = from_first + from_second < length + 1e-9
  is_covered = match ruler {
    :line => true
    :segment => is_between
    :ray => is_between or from_second < from_first
  }

  expect found == if is_covered { place } else { none }
}

test "a reflection follows its point through the mirror" {
  var paper = Paper([
    free_point(0, 0),
    free_point(100, 0),
    free_point(30, 40),
    :circle(1, 1, 3),
    :circle(2, 2, 3),
    :crossing(4, 5, :away_from(3)),
  ])
  for y in -40..=40 { expect paper.drag(3, 30, y).has_point(6, 30, -y) }
}

test "objects are placed in order after a removal" {
  var paper = Paper([free_point(9, 9), free_point(0, 0), free_point(4, 2), :midpoint(2, 3)])
  _ = paper.apply(:remove(1))
  expect paper.has_point(4, 2, 1)
}

test "an object that's built on later ones is placed after them, and so are its children" {
  var paper = Paper([
    free_point(0, 0),
    free_point(30, 0),
    :midpoint(1, 2),
    free_point(-20, 10),
    free_point(-20, 30),
  ])
  _ = paper.apply(:redefine(1, :midpoint(4, 5)))
  expect paper.has_point(3, 5, 10)
  expect paper.drag(5, 0, 30).has_point(3, 10, 10)
}

// Each object is first drawn as a stand-in, in the order of `turns`, and then redefined.
test "a figure is the same in whatever order its objects were drawn" (turns: [u8; 9]) {
  in_order = List.filled_by(9, i => Id(i + 1))
  expected = Paper(one_of_each(in_order))
  expect expected.undefined() == []

  // The stand-ins for curves are built on a spare point, which takes id 1.
  drawn = List.filled_by(9, i => i).sorted_by(i => turns[i])
  var paper = Paper([free_point(0, 0)]), ids = copy in_order
  for i in drawn {
    is_point = one_of_each(in_order)[i].role() is :point
    ids[i] = paper.apply(:add(if is_point { free_point(0, 0) } else { :line(1, 1) }))
  }

  for i in drawn { _ = paper.apply(:redefine(ids[i], one_of_each(ids)[i])) }

  for i, id in ids {
    expect paper.objects.get(id) == expected.objects.get(in_order[i])
  }
}

// An object of each kind, where `ids` has the id of each in turn.
fn one_of_each(ids: [Id]) -> List<Definition> {
  [
    free_point(0, 0),
    free_point(70, 30),
    :midpoint(ids[0], ids[1]),
    :circle(ids[2], ids[0], ids[1]),
    :ray(ids[0], ids[1]),
    :crossing(ids[4], ids[3], :away_from(ids[0])),
    :line(ids[5], ids[2]),
    :crossing(ids[3], ids[6], :second),
    :segment(ids[7], ids[5]),
  ]
}

test "a crossing beyond the horizon has vanished" {
  var paper = Paper([
    free_point(0, 0),
    free_point(1_000_000, 0),
    free_point(0, 1_000_001),
    free_point(999_999, 1_000_000),
    :line(1, 2),
    :line(3, 4),
    :crossing(5, 6, :first),
  ])
  expect paper.has_point(7, 999_999_999_999, 0)
  expect paper.drag(4, 1_000_000, 1_000_000).undefined() == [7]
}

// The lines meet `run * rise` steps from the origin, where a step is (east, north).
fn far_crossing(run: Int, rise: Int, east: Int, north: Int) -> List<Definition> {
  corners = [(0, 0), (1, 0), (0, rise), (run, rise - 1)].map(
    ((along, across)) => free_point(along * east - across * north, along * north + across * east)
  )

  corners[..] + [:line(1, 2), :line(3, 4), :crossing(5, 6, :first)]
}

test "the horizon is a square, and a crossing that's right on it is still there" {
  (east, north) = each((1, 0), (1, 1), (0, 1), (-1, 1), (-1, 0), (-1, -1), (0, -1), (1, -1))
  last = Paper(far_crossing(1_000_000, 1_000_000, east, north))
  expect last.has_point(7, east * 10.pow(12), north * 10.pow(12))

  // These two multiply to 10^12 + 1.
  expect Paper(far_crossing(99_990_001, 10_001, east, north)).undefined() == [7]
}

test "a circle's crossing vanishes at the horizon too, and its twin stays" {
  around_far_point: List<Definition> = [
    :circle(7, 7, 1),
    :crossing(5, 8, :first),
    :crossing(5, 8, :second),
    :crossing(5, 8, :away_from(1)),
  ]
  figure = Paper(far_crossing(600_000, 1_000_000, 0, 1) + around_far_point)
  expect figure.undefined() == [10, 11] and figure.has_point(9, 0, 0)
}

fn has_a_tangent(corners: [Definition]) -> Bool {
  figure = Paper(
    corners + [
      :circle(1, 1, 3),
      :circle(2, 2, 3),
      :crossing(4, 5, :away_from(3)),
      :midpoint(3, 6),  // This is the foot of the perpendicular from 3 to the line through 1 and 2.
      :circle(3, 3, 7),
      :line(1, 2),
      :crossing(8, 9, :first),
      :crossing(8, 9, :second),
    ]
  )

  figure.undefined() == [] and figure.place_of(10) == figure.place_of(11)
}

fn has_parallels(corners: [Definition]) -> Bool {
  // Lines 11 and 12 are both perpendicular to the side from 1 to 2.
  figure = Paper(
    corners + [
      :circle(1, 1, 3),
      :circle(2, 2, 3),
      :circle(1, 1, 2),
      :circle(2, 2, 1),
      :crossing(4, 5, :away_from(3)),
      :crossing(6, 7, :first),
      :crossing(6, 7, :second),
      :line(3, 8),
      :line(9, 10),
      :crossing(11, 12, :first),
    ]
  )

  figure.undefined() == [13]
}

test "constructed tangents touch and parallels never cross" (
  n: [Coordinate; 6],
  exponent: Exponent,
) {
  corners = triangle(n, exponent) else return
  expect has_a_tangent(corners) and has_parallels(corners)
}

// Each of these crossings is right at an end, so rounding could easily lose it.
test "sides meet at their corners, and a radius meets its circle" (
  n: [Coordinate; 6],
  exponent: Exponent,
) {
  corners = triangle(n, exponent) else return
  figure = Paper(
    corners + [
      :segment(1, 2),
      :segment(2, 3),
      :ray(3, 1),
      :circle(1, 1, 2),
      :crossing(4, 5, :first),
      :crossing(6, 5, :first),
      :crossing(4, 6, :first),
      :crossing(4, 7, :second),
    ]
  )
  expect figure.undefined() == []
}

// Plain floats failed on the first three. The others are the thinnest that there are at this size.
test "that holds in thin triangles too" {
  n: [Coordinate; 6] = each(
    [1, 0, 0, 0, -707, 1],
    [0, 1, 1, 1, 708, 0],
    [1, 0, 0, 0, -150, 1],
    [-2000, -2000, -1999, -1999, 2000, 1999],
    [-2000, -2000, 0, -1, 1999, 1997],
    [-2000, -2000, 2000, 1999, 1999, 1998],
  )
  corners = triangle(n, each(0, 3, 6)) else panic("these aren't in a line")
  expect has_a_tangent(corners) and has_parallels(corners)
}

// The third corner is 0.00008 units from the opposite side, so the circles that reflect it overlap
// by less than the slack, and count as touching. NOTES.md accepts that.
test "it doesn't hold in a triangle that's thin enough for the slack to flatten" {
  corners = [free_point(0, 0), free_point(10_946, 6765), free_point(6765, 4181)]
  expect not has_a_tangent(corners) and not has_parallels(corners)
}

// The sides are so nearly parallel that rounding moves their lines' crossing along them, by more
// than the slack. NOTES.md has this too.
test "a corner can be lost in a triangle that's a thousand times longer and thinner than that" {
  corners = [free_point(0, 0), free_point(9_227_465, 5_702_887), free_point(5_702_887, 3_524_578)]
  sides: List<Definition> = [:segment(1, 2), :segment(3, 1), :line(1, 2), :line(3, 1)]
  figure = Paper(corners + sides + [:crossing(4, 5, :first), :crossing(6, 7, :first)])
  expect figure.undefined() == [8]
    and 1e-12 < distance(figure.place_of(9), figure.place_of(1)) < 1e-9
}

fn rounded(place: Place) -> Point { Point(place.x.to_float(), place.y.to_float()) }

// How many units a shape is from where it belongs. A line is judged where it passes each far corner
// of the plane, since a device may zoom in there.
fn displacement(shape: Shape, truth: TrueShape) -> F64 {
  match (shape, truth) {
    (:point(found), :point(place)) => distance(found, rounded(place))
    (:curve(:circle(found)), :circle(center, radius)) =>
      distance(found.center, rounded(center)) + (found.radius.to_float() - radius.to_float()).abs()
    (:curve(:straight(found, _)), :straight(from, to, _)) => {
      var worst = 0.0
      for (x, y) in [(2.1e9, 2.1e9), (2.1e9, -2.1e9), (-2.1e9, 2.1e9), (-2.1e9, -2.1e9)] {
        foot = rounded(Place(x, y).foot_on(from, to))
        worst = max(worst, distance(found.point_nearest(foot), foot))
      }

      worst
    }
    else => panic("they're of different kinds")
  }
}

fn expect_right_or_undefined(truth: TrueFigure) {
  for id, object in Paper(truth.definitions).objects {
    shape = object.shape else continue
    expect truth.shape(id) is some(right) and displacement(shape, right) <= 0.01
  }
}

// Adds random objects, on the given points and on one another. On so few points, many of them
// coincide, touch, are parallel or meet at an end.
fn TrueFigure.doodle(edit self, start: [Id], count: Int, edit rng: Rng) {
  var points = start.filter(id => @shape(id) is not none), curves = List<Id>()
  for _ in 0..count {
    (a, b, c) = (pick(points, edit rng), pick(points, edit rng), pick(points, edit rng))
    definition: Definition = if curves.size >= 4 and rng.chance(0.6) {
      branch = pick([Branch.first, :second, :away_from(a)], edit rng)
      :crossing(pick(curves, edit rng), pick(curves, edit rng), branch)
    } else {
      straight = pick(Ruler.all, edit rng).between(a, b)
      pick([straight, straight, :circle(a, a, b), :circle(a, b, c), :midpoint(a, b)], edit rng)
    }

    id = @add(definition)
    if @shape(id) is none { continue }
    if definition.role() is :point { points.push(id) } else { curves.push(id) }
  }
}

fn pick<T: Copy>(choices: [T], edit rng: Rng) -> T { choices[rng.below(choices.size)] }

fn any_position(edit rng: Rng) -> (i32, i32) {
  size = 10.pow(rng.between(0, 9))
  (i32(rng.between(1, size)), i32(rng.between(-size, size)))
}

// The compass hands the doodles points with every degree of error, from none to hopeless.
test "however long the construction, each object is where it belongs or undefined" (seed: u64) {
  var rng = random.new(seed)
  (x, y) = any_position(edit rng)
  var truth = TrueFigure(long_figures.stepped_compass(x, y, rng.between(2, 110)))
  last = Id(truth.definitions.size)
  for _ in 0..8 { truth.doodle([1, 2, 7, last - 2, last], 40, edit rng) }
  expect_right_or_undefined(truth)
}

test "that holds for every object of a grid and of a strip, large or small" {
  (x, y): (i32, i32) = each((1, 0), (1000, 100), (1000, 101), (-3_000_001, 777_777))
  expect_right_or_undefined(TrueFigure(each(long_figures.grid(x, y), long_figures.strip(x, y))))
}

test "in a short construction, all that exists is defined" (seed: u64) {
  var rng = random.new(seed)
  (x, y) = any_position(edit rng)
  var truth = TrueFigure(long_figures.stepped_compass(x, y, 2))
  for _ in 0..8 { truth.doodle([1, 2, 5, 7, 9], 40, edit rng) }
  expect Paper(truth.definitions).undefined().all(id => truth.shape(id) is none)
  expect_right_or_undefined(truth)
}

// Halves a triangle toward its first corner, many times, and returns the altitude from its third.
fn altitude_after_shrinking(corners: [Definition], halvings: Int) -> Line? {
  var figure = copy corners, b: Id = 2, c: Id = 3
  for _ in 0..halvings {
    b = long_figures.add(edit figure, :midpoint(1, b))
    c = long_figures.add(edit figure, :midpoint(1, c))
  }

  last = Id(figure.size)
  figure.extend([
    :circle(1, 1, c),
    :circle(b, b, c),
    :crossing(last + 1, last + 2, :away_from(c)),
    :line(c, last + 3),
  ])
  :straight(altitude, _) = try Paper(figure).curve(last + 4) else panic("it's a line")
  altitude
}

fn expect_altitude_to_keep_its_direction(corners: [Definition], halvings: Int) {
  full_size = altitude_after_shrinking(corners, 0) else panic("a triangle has an altitude")
  match altitude_after_shrinking(corners, halvings) {
    some(shrunk) => expect distance(shrunk.direction, full_size.direction) < 1e-11
    none => expect halvings > 25
  }
}

test "a triangle that has shrunk to the size of the tolerance gets no false altitude" {
  expect_altitude_to_keep_its_direction(
    [free_point(0, 0), free_point(40, 0), free_point(20, 10)],
    43,
  )
}

// Unlike the model, this knows nothing of the tolerance.
test "however far a triangle shrinks, its altitude is right or undefined" (n: [Grid; 6]) {
  corners = triangle([n[0], n[1], n[2], n[3], n[4], n[5]], 0) else return
  for halvings in 20..=50 { expect_altitude_to_keep_its_direction(corners, halvings) }
}
