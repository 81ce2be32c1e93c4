import ./helpers { at, ruled }

fn around(center: Point, radius: Int) -> Curve {
  :circle(circle(center, at(0, 0), at(radius, 0)) else panic("no circle"))
}

fn Real.is_near(self, whole: Int) -> Bool { @minus(Real(F64(whole))).to_float().abs() < 1e-18 }

fn meet_at(a: Curve, b: Curve, first: Point, second: Point) -> Bool {
  found = crossings(a, b) else return false
  distance(found.first, first).is_near(0) and distance(found.second, second).is_near(0)
}

const x_axis: Curve = ruled(at(0, 0), at(1, 0))

expect midpoint(at(1, 2), at(4, -2)) == Point(2.5, 0.0)
expect line(at(3, 3), at(3, 3)) is none
expect circle(at(0, 0), at(3, 3), at(3, 3)) is none

test "lines cross once, unless they're parallel or the same" {
  expect meet_at(x_axis, ruled(at(1, 1), at(3, 2)), at(-1, 0), at(-1, 0))
  expect crossings(x_axis, ruled(at(5, 1), at(2, 1))) is none
  expect crossings(x_axis, ruled(at(5, 0), at(2, 0))) is none
}

test "a line enters a circle at the first crossing, whichever is named first" {
  round = around(at(10, 3), 5)
  expect meet_at(x_axis, round, at(6, 0), at(14, 0))
  expect meet_at(round, x_axis, at(6, 0), at(14, 0))
  expect meet_at(ruled(at(1, 0), at(0, 0)), round, at(14, 0), at(6, 0))
  expect meet_at(x_axis, around(at(10, 5), 5), at(10, 0), at(10, 0))
  expect crossings(x_axis, around(at(10, 6), 5)) is none
}

test "two circles' first crossing is on the left" {
  expect meet_at(around(at(0, 0), 5), around(at(8, 0), 5), at(4, 3), at(4, -3))
  expect meet_at(around(at(8, 0), 5), around(at(0, 0), 5), at(4, -3), at(4, 3))
}

test "circles touch from outside and from inside" {
  expect meet_at(around(at(0, 0), 5), around(at(8, 0), 3), at(5, 0), at(5, 0))
  expect meet_at(around(at(0, 0), 5), around(at(2, 0), 3), at(5, 0), at(5, 0))
  expect meet_at(around(at(2, 0), 3), around(at(0, 0), 5), at(5, 0), at(5, 0))
}

test "circles that are apart, nested or the same don't cross" {
  other = each(around(at(9, 0), 3), around(at(1, 0), 3), around(at(0, 0), 3), around(at(0, 0), 5))
  expect crossings(around(at(0, 0), 5), other) is none
}

test "the farther crossing is the first in a tie" {
  both = Crossings { first: at(-4, 0), second: at(4, 0) }
  expect both.farther_from(at(-1, 0)) == at(4, 0)
  expect both.farther_from(at(1, 0)) == at(-4, 0)
  expect both.farther_from(Point(-1e-13, 7.0)) == at(-4, 0)
}

// Both lines head for the origin, and the angle between them is 1 / (2 * n^2) radians.
fn thin_wedge(n: Int) -> (Curve, Curve) {
  (ruled(at(n + 1, n), at(0, 0)), ruled(at(n, n - 1), at(0, 0)))
}

test "lines at 1.02 * 10^-18 radians cross, and in the right place" {
  (a, b) = thin_wedge(700_000_000)
  found = each(crossings(a, b), crossings(b, a))
  expect found is some(both) and distance(both.first, at(0, 0)).to_float() < 0.001
}

test "lines at 0.99 * 10^-18 radians are parallel" {
  (a, b) = thin_wedge(710_000_000)
  expect crossings(a, b) is none and crossings(b, a) is none
}

const within_slack = 0.9e-12
const beyond_slack = 1.1e-12

test "points coincide when they're within 10^-12 units" {
  (gap, is_apart) = each((within_slack, false), (beyond_slack, true))
  (a, b) = (at(0, 0), each(Point(gap, 0.0), Point(0.0, -gap)))
  expect (line(a, b) is not none) == is_apart
  expect (circle(at(9, 9), a, b) is not none) == is_apart
  expect (crossings(around(a, 5), around(b, 5)) is not none) == is_apart

  // Here the second is farther by `gap`.
  both = Crossings { first: at(-4, 0), second: Point(4.0 + gap, 0.0) }
  expect both.farther_from(at(0, 0)) == if is_apart { both.second } else { both.first }
}

fn crossing_count(a: Curve, b: Curve) -> Int {
  found = crossings(a, b) else return 0
  if found.first == found.second { 1 } else { 2 }
}

test "curves touch when they're within 10^-12 units" {
  (gap, count) = each((-beyond_slack, 2), (-within_slack, 1), (within_slack, 1), (beyond_slack, 0))
  round = around(at(0, 0), 5)
  other = each(
    ruled(Point(5.0 + gap, 0.0), Point(5.0 + gap, 1.0)),
    around(Point(8.0 + gap, 0.0), 3),
    around(Point(2.0 - gap, 0.0), 3),
  )
  expect crossing_count(round, other) == count and crossing_count(other, round) == count
}

test "where a radius or the centers' distance is under a unit, touching takes a finer gap" {
  (gap, count) = each((-1.1e-18, 0), (-0.9e-18, 1), (0.9e-18, 1), (1.1e-18, 0))
  (origin, edge) = (at(0, 0), Point(1e-6 + gap, 0.0))
  speck = Curve.circle(circle(origin, origin, Point(1e-6, 0.0)) else panic("no circle"))
  (a, b) = each(
    (speck, ruled(edge, edge.plus(at(0, 1)))),
    (speck, around(edge.plus(at(3, 0)), 3)),
    (
      around(edge, 3),
      Curve.circle(circle(origin, at(-3, 0), Point(1e-6, 0.0)) else panic("no circle")),
    ),
  )
  expect crossing_count(a, b) == count and crossing_count(b, a) == count
}

test "a point is past an end when it's more than 10^-12 units beyond it" {
  (gap, is_past) = each((within_slack, false), (beyond_slack, true))
  (length, direction) = (each(1.0, 2e9), each(Point(1.0, 0.0), Point(-0.6, 0.8)))
  end = direction.times(Real(length))
  whole = line(at(0, 0), end) else panic("no line")
  (before, after) = (direction.times(Real(-gap)), end.plus(direction.times(Real(gap))))
  (segment, ray) = (Curve.straight(whole, :segment(end)), Curve.straight(whole, :ray))
  expect segment.stops_short_of(before) == is_past and segment.stops_short_of(after) == is_past
  expect ray.stops_short_of(before) == is_past and not ray.stops_short_of(after)
}

// Returns the number with a doubt of about `doubt`, as if a long construction had led to it.
fn doubtful(value: F64, doubt: F64) -> Real {
  long = Real(1.0).plus(Real(1e-20))
  lost = long.plus(Real(1e-40)).minus(long)
  Real(value).plus(lost.times(Real(doubt / lost.doubt())))
}

test "what hangs on a tolerance is undefined once the doubt is larger than that" {
  (doubt, is_known) = each((within_slack, true), (beyond_slack, false))
  (edge, center) = (Point { x: doubtful(5.0, doubt), y: Real(0.0) }, at(0, 0))
  tangent = each(
    Curve.straight(Line { origin: edge, direction: at(0, 1) }, :endless),
    around(edge.plus(at(3, 0)), 3),
    around(edge.minus(at(3, 0)), 3),
  )
  count = if is_known { 1 } else { 0 }
  expect crossing_count(around(center, 5), tangent) == count
  expect crossing_count(tangent, around(center, 5)) == count

  whole = line(center, at(5, 0)) else panic("no line")
  expect Curve.straight(whole, :segment(at(5, 0))).stops_short_of(edge) != is_known
  expect (Crossings { first: at(-5, 0), second: edge }.farther_from(center) is not none) == is_known
}

test "points that may coincide count as coinciding" {
  (doubt, is_apart) = each((0.9e-14, true), (1.1e-14, false))
  (a, b) = (at(0, 0), Point { x: doubtful(1.01e-12, doubt), y: Real(0.0) })
  expect line(a, b) is none  // Even if they're apart, its direction is in doubt.
  expect (circle(at(9, 9), a, b) is not none) == is_apart
  expect (crossings(around(a, 5), around(b, 5)) is not none) == is_apart
}

test "lines that may be parallel don't cross" {
  (doubt, count) = each((0.9e-18, 1), (1.1e-18, 0))
  tilted = Line { origin: at(0, 0), direction: Point { x: Real(1.0), y: doubtful(2e-18, doubt) } }
  expect crossing_count(x_axis, :straight(tilted, :endless)) == count
}

test "an object has to be within 0.01 units, and a line has to be so all across the plane" {
  (doubt, is_placed) = each((0.009, true), (0.011, false))
  point = Point { x: Real(0.0), y: doubtful(7.0, doubt) }
  expect point.is_reliable() == is_placed
  expect (circle(point, at(0, 0), at(1, 0)) is not none) == is_placed
  expect (circle(at(0, 0), at(0, 0), point) is not none) == is_placed
  expect (line(at(0, 0), Point { x: Real(2.2), y: doubtful(0.0, doubt / 1e9) }) is not none)
    == is_placed
}

test "a crossing has to be within 0.01 units, even where both of its lines are" {
  (doubt, is_placed) = each((0.009, true), (0.011, false))
  start = Point { x: Real(0.0), y: doubtful(1.0, doubt / 1000.0) }
  slope = Line { origin: start, direction: Point(1000.0, 1.0).over(Real(1_000_001.0).sqrt()) }
  expect slope.doubt() < 0.0001
  expect (crossing(x_axis, :straight(slope, :endless), :first) is not none) == is_placed
}

// On a small grid, whole numbers say exactly whether curves meet, and they often touch.
type Small = Int where -6 <= it <= 6
type Radius = Int where 1 <= it <= 8

// The figure is tried as it is, enlarged, and in the far corner of the plane.
table Setting | factor: Int | shift: Int {
  plain       | 1           | 0
  enlarged    | 100_000_000 | 0
  far_away    | 1000        | 2_000_000_000
}

fn Setting.at(self, x: Int, y: Int) -> Point { at(x * @factor + @shift, y * @factor - @shift) }

test "two circles agree with whole numbers" (
  x: Small,
  y: Small,
  r: Radius,
  s: Radius,
  on: Setting,
) {
  (a, b) = (on.at(0, 0), on.at(x, y))
  found = crossings(around(a, r * on.factor), around(b, s * on.factor))
  (square, least, most) = (x * x + y * y, (r - s) * (r - s), (r + s) * (r + s))
  expect (found is not none) == (square > 0 and least <= square <= most)

  Crossings { first, second } = found else return
  expect (first == second) == (square == least or square == most)
  for point in [first, second] {
    expect distance(point, a).is_near(r * on.factor)
    expect distance(point, b).is_near(s * on.factor)
  }

  expect b.minus(a).cross(first.minus(second)).to_float() >= 0.0
}

test "a line and a circle agree with whole numbers" (
  x: Small,
  y: Small,
  run: Small,
  rise: Small,
  r: Radius,
  on: Setting,
) {
  straight = line(on.at(x, y), on.at(x + run, y + rise)) else return
  found = crossings(:straight(straight, :endless), around(on.at(0, 0), r * on.factor))
  spare = r * r * (run * run + rise * rise) - (x * rise - y * run).pow(2)
  expect (found is not none) == (spare >= 0)

  Crossings { first, second } = found else return
  expect (first == second) == (spare == 0)
  for point in [first, second] {
    expect distance(point, on.at(0, 0)).is_near(r * on.factor)
    expect point.minus(straight.origin).cross(straight.direction).is_near(0)
  }

  expect second.minus(first).dot(at(run, rise)).to_float() >= 0.0
}

test "two lines agree with whole numbers" (n: [Small; 6], on: Setting) {
  a = line(on.at(0, 0), on.at(n[0], n[1])) else return
  b = line(on.at(n[2], n[3]), on.at(n[2] + n[4], n[3] + n[5])) else return
  found = crossings(:straight(a, :endless), :straight(b, :endless))
  expect (found is none) == (n[0] * n[5] == n[1] * n[4])

  Crossings { first, second } = found else return
  expect first == second
  for each_line in [a, b] {
    expect first.minus(each_line.origin).cross(each_line.direction).is_near(0)
  }
}
