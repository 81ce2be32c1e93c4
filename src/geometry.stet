// Points, lines and circles on the plane, and where they cross.
//
// Nothing here guesses. If rounding may have changed whether something exists, or which of two
// places it's at, the answer is none.
import ./real { Real }

// The distance that counts as nothing. It's far more than rounding does in an ordinary lesson, so
// that a tangent or a parallel that was constructed stays one while it's dragged, and far less than
// anyone can see. NOTES.md has a figure for which it's too wide.
const slack = 1e-12

// The same for the angle between two lines, in radians.
const parallel_angle = 1e-18

// How many units an object may be from where it belongs. A pixel is at least one unit wide.
pub const max_doubt = 0.01

// No coordinate on a screen is larger than this, counted in that screen's pixels.
pub const view_reach = 2.2e9

// A crossing beyond this has vanished. Lines that are all but parallel, built on one another, could
// otherwise reach numbers too large to draw accurately, or infinity.
const horizon = 1e12

pub data Point { x: Real, y: Real }

// Only `line` and `circle` make these, so a direction has length 1 and a radius is positive.
pub type Line { pub readonly origin: Point, pub readonly direction: Point }
pub type Circle { pub readonly center: Point, pub readonly radius: Real }

// How much of a line a curve covers. A segment and a ray begin at the line's origin.
pub type Coverage = endless | segment(end: Point) | ray

pub type Curve = straight(Line, Coverage) | circle(Circle)

// The two places where curves meet. They're the same place if the curves touch, or are both lines.
pub data Crossings { first: Point, second: Point }

pub type Choice = first | second | farther_from(Point)

pub fn Point.new(x: F64, y: F64) -> Point { Point { x: Real(x), y: Real(y) } }

fn Point.plus(self, other: Point) -> Point { Point { x: @x.plus(other.x), y: @y.plus(other.y) } }

pub fn Point.minus(self, other: Point) -> Point {
  Point { x: @x.minus(other.x), y: @y.minus(other.y) }
}

fn Point.times(self, factor: Real) -> Point { Point { x: @x.times(factor), y: @y.times(factor) } }

fn Point.over(self, divisor: Real) -> Point { Point { x: @x.over(divisor), y: @y.over(divisor) } }

fn Point.dot(self, other: Point) -> Real { @x.times(other.x).plus(@y.times(other.y)) }

fn Point.cross(self, other: Point) -> Real { @x.times(other.y).minus(@y.times(other.x)) }

fn Point.turned_left(self) -> Point { Point { x: @y.negated(), y: @x } }

fn Point.largest_coordinate(self) -> F64 { max(@x.to_float().abs(), @y.to_float().abs()) }

fn Point.doubt(self) -> F64 { @x.doubt() + @y.doubt() }

fn Point.is_reliable(self) -> Bool { @doubt() <= max_doubt }

pub fn distance(a: Point, b: Point) -> Real {
  step = a.minus(b)
  step.dot(step).sqrt()
}

pub fn midpoint(a: Point, b: Point) -> Point {
  Point { x: a.x.plus(b.x).half(), y: a.y.plus(b.y).half() }
}

// Returns none if the points coincide, or don't fix the line reliably.
pub fn line(from: Point, to: Point) -> Line? {
  length = distance(from, to)
  if length.least() <= slack { return none }
  found = Line { origin: from, direction: to.minus(from).over(length) }
  if found.doubt() <= max_doubt { found } else { none }
}

// A line's error grows with the distance from its origin, and a device may look anywhere along it.
pub fn Line.doubt(self) -> F64 {
  @origin.doubt() + @direction.doubt() * (@origin.largest_coordinate() + view_reach)
}

// Returns none if `from` and `to`, which give the radius, coincide, or if it isn't reliable.
pub fn circle(center: Point, from: Point, to: Point) -> Circle? {
  radius = distance(from, to)
  if radius.least() <= slack or center.doubt() + radius.doubt() > max_doubt { return none }
  Circle { center, radius }
}

// Returns none if the curves don't meet, or if the chosen crossing is past an end, isn't reliable
// or is beyond the horizon. Curves that are reliable themselves may still meet at too slight an
// angle.
pub fn crossing(a: Curve, b: Curve, choice: Choice) -> Point? {
  both = try crossings(a, b)
  chosen = match choice {
    :first => both.first
    :second => both.second
    :farther_from(other) => try both.farther_from(other)
  }

  // The choice is made before the ends are looked at, so that the twin can't stand in for it.
  if a.stops_short_of(chosen) or b.stops_short_of(chosen) { return none }
  if not chosen.is_reliable() { return none }

  // This can ignore the doubt. The horizon only keeps numbers in range, and a reliable point that's
  // kept is where it belongs, even if that's a hair beyond.
  if chosen.largest_coordinate() <= horizon { chosen } else { none }
}

fn Line.point_at(self, along: Real) -> Point { @origin.plus(@direction.times(along)) }

pub fn Line.point_nearest(self, point: Point) -> Point {
  @point_at(point.minus(@origin).dot(@direction))
}

// Whether a point that's on a segment's or a ray's whole line is past one of its ends, or may be.
fn Curve.stops_short_of(self, point: Point) -> Bool {
  match self {
    :straight(_, :endless) | :circle(_) => false
    :straight(whole, :ray) => whole.is_ahead(whole.origin, point)
    :straight(whole, :segment(end)) =>
      whole.is_ahead(whole.origin, point) or whole.is_ahead(point, end)
  }
}

// Whether `a` may be farther along the line than `b`, by more than the slack.
fn Line.is_ahead(self, a: Point, b: Point) -> Bool { a.minus(b).dot(@direction).most() > slack }

// Returns none if the curves miss each other, or are the same curve. A segment or a ray counts as
// its whole line.
//
// A crossing is known by its side, which only changes when a curve does something degenerate. So
// crossings follow a drag smoothly, however large its steps, and need no memory to come back.
pub fn crossings(a: Curve, b: Curve) -> Crossings? {
  match (a, b) {
    (:straight(one, _), :straight(other, _)) => cross_lines(one, other)
    (:straight(straight, _), :circle(round)) | (:circle(round), :straight(straight, _)) =>
      cross_line_and_circle(straight, round)
    (:circle(one), :circle(other)) => cross_circles(one, other)
  }
}

fn only(point: Point) -> Crossings { Crossings { first: point, second: point } }

fn cross_lines(a: Line, b: Line) -> Crossings? {
  sine = a.direction.cross(b.direction)
  if sine.abs().least() <= parallel_angle { return none }
  only(a.point_at(b.origin.minus(a.origin).cross(b.direction).over(sine)))
}

type Contact = touching | crossing

// How curves meet that overlap by this much. Returns none if they miss, or if it's in doubt.
//
// `size` is the shortest of their radii and the distance between their centers. In a figure that
// has shrunk to a speck, curves can be within the slack and nowhere near tangent. A float will do
// for it, since it only decides between touching and undefined, and an error in it moves that limit
// by just 10^-12 of the error.
fn contact(overlap: Real, size: F64) -> Contact? {
  if overlap.least() > slack { return :crossing }
  if overlap.abs().most() <= slack * min(size, 1.0) { :touching } else { none }
}

// The first crossing is where the line enters the circle, and the second is where it leaves.
fn cross_line_and_circle(straight: Line, round: Circle) -> Crossings? {
  foot = straight.point_nearest(round.center)
  offset = distance(foot, round.center)
  overlap = round.radius.minus(offset)
  if (try contact(overlap, round.radius.to_float())) is :touching { return only(foot) }

  half_chord = straight.direction.times(overlap.times(round.radius.plus(offset)).sqrt())
  Crossings { first: foot.minus(half_chord), second: foot.plus(half_chord) }
}

// Looking from a's center to b's, the first crossing is on the left.
fn cross_circles(a: Circle, b: Circle) -> Crossings? {
  apart = distance(a.center, b.center)
  if apart.least() <= slack { return none }

  sum = a.radius.plus(b.radius)
  difference = a.radius.minus(b.radius)

  // Along the line of their centers, these say how far the circles overlap, and how far each sticks
  // out of the other. They cross if all three are positive, and touch if one is nothing.
  overlap = sum.minus(apart)
  (a_sticks_out, b_sticks_out) = (apart.plus(difference), apart.minus(difference))
  size = min(apart.to_float(), min(a.radius.to_float(), b.radius.to_float()))
  meeting = try contact(narrower(overlap, narrower(a_sticks_out, b_sticks_out)), size)

  axis = Line { origin: a.center, direction: b.center.minus(a.center).over(apart) }
  to_chord = apart.plus(difference.times(sum).over(apart)).half()
  if meeting is :touching {
    // Here `to_chord` is a's radius or its negative. That's never within its doubt of zero, so the
    // float has the right sign.
    return only(
      axis.point_at(if to_chord.to_float() < 0.0 { a.radius.negated() } else { a.radius })
    )
  }

  // This is Heron's formula, which stays accurate when one circle is far larger than the other.
  product = sum.plus(apart).times(overlap).times(a_sticks_out).times(b_sticks_out)
  half_chord = axis.direction.turned_left().times(product.sqrt().over(apart).half())
  middle = axis.point_at(to_chord)
  Crossings { first: middle.plus(half_chord), second: middle.minus(half_chord) }
}

fn narrower(a: Real, b: Real) -> Real {
  if a.least() <= b.least() { a } else { b }
}

// A tie goes to the first.
fn Crossings.farther_from(self, point: Point) -> Point? {
  lead = distance(@second, point).minus(distance(@first, point))
  if lead.least() > slack { return @second }
  if lead.most() <= slack { @first } else { none }
}
