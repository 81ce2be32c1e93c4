// Points, lines and circles on the plane, and where they cross.
import ./real { Real }

// The distance that counts as nothing. It's far more than rounding does, so that a tangent or a
// parallel that was constructed stays one while it's dragged, and far less than anyone can see.
// NOTES.md has a figure for which it's too wide.
const slack = 1e-12

// The same for the angle between two lines, in radians.
const parallel_angle = 1e-18

pub data Point { x: Real, y: Real }

// Only `line` and `circle` make these, so a direction has length 1 and a radius is positive.
pub type Line { pub readonly origin: Point, pub readonly direction: Point }
pub type Circle { pub readonly center: Point, pub readonly radius: Real }

// How much of a line a curve covers. A segment and a ray begin at the line's origin.
pub type Coverage = endless | segment(end: Point) | ray

pub type Curve = straight(Line, Coverage) | circle(Circle)

// The two places where curves meet. They're the same place if the curves touch, or are both lines.
pub data Crossings { first: Point, second: Point }

pub fn Point.new(x: F64, y: F64) -> Point { Point { x: Real(x), y: Real(y) } }

fn Point.plus(self, other: Point) -> Point { Point { x: @x.plus(other.x), y: @y.plus(other.y) } }

pub fn Point.minus(self, other: Point) -> Point {
  Point { x: @x.minus(other.x), y: @y.minus(other.y) }
}

fn Point.times(self, factor: Real) -> Point { Point { x: @x.times(factor), y: @y.times(factor) } }

fn Point.over(self, divisor: Real) -> Point { Point { x: @x.over(divisor), y: @y.over(divisor) } }

fn Point.dot(self, other: Point) -> Real { @x.times(other.x).plus(@y.times(other.y)) }

fn Point.cross(self, other: Point) -> Real { @x.times(other.y).minus(@y.times(other.x)) }

fn Point.turned_left(self) -> Point { Point { x: @y.negated(), y: @x } }

pub fn Point.largest_coordinate(self) -> F64 { max(@x.to_float().abs(), @y.to_float().abs()) }

pub fn distance(a: Point, b: Point) -> Real {
  step = a.minus(b)
  step.dot(step).sqrt()
}

pub fn midpoint(a: Point, b: Point) -> Point {
  Point { x: a.x.plus(b.x).half(), y: a.y.plus(b.y).half() }
}

// Returns none if the points coincide.
pub fn line(from: Point, to: Point) -> Line? {
  length = distance(from, to)
  if length.to_float() <= slack { return none }
  Line { origin: from, direction: to.minus(from).over(length) }
}

// Returns none if `from` and `to`, which give the radius, coincide.
pub fn circle(center: Point, from: Point, to: Point) -> Circle? {
  radius = distance(from, to)
  if radius.to_float() <= slack { return none }
  Circle { center, radius }
}

fn Line.point_at(self, along: Real) -> Point { @origin.plus(@direction.times(along)) }

pub fn Line.point_nearest(self, point: Point) -> Point {
  @point_at(point.minus(@origin).dot(@direction))
}

// Whether a point that's on a segment's or a ray's whole line is past one of its ends.
pub fn Curve.stops_short_of(self, point: Point) -> Bool {
  match self {
    :straight(_, :endless) | :circle(_) => false
    :straight(whole, :ray) => whole.is_ahead(whole.origin, point)
    :straight(whole, :segment(end)) =>
      whole.is_ahead(whole.origin, point) or whole.is_ahead(point, end)
  }
}

// Whether `a` is farther along the line than `b`, by more than the slack.
fn Line.is_ahead(self, a: Point, b: Point) -> Bool { a.minus(b).dot(@direction).to_float() > slack }

// Returns none if the curves miss each other, or are the same curve. A segment or a ray counts as
// its whole line.
//
// A crossing is known by its side, which only changes when a curve does something degenerate. So
// crossings follow a drag smoothly, however large its steps, and need no memory to come back.
pub fn crossings(a: Curve, b: Curve) -> Crossings? {
  match (a, b) {
    (:straight(one, _), :straight(other, _)) => cross_lines(one, other)
    (:straight(straight, _), :circle(round)) | (:circle(round), :straight(straight, _)) =>
      cross_line_and_circle(straight, round)
    (:circle(one), :circle(other)) => cross_circles(one, other)
  }
}

fn only(point: Point) -> Crossings { Crossings { first: point, second: point } }

fn cross_lines(a: Line, b: Line) -> Crossings? {
  sine = a.direction.cross(b.direction)
  if sine.to_float().abs() <= parallel_angle { return none }
  only(a.point_at(b.origin.minus(a.origin).cross(b.direction).over(sine)))
}

// The first crossing is where the line enters the circle, and the second is where it leaves.
fn cross_line_and_circle(straight: Line, round: Circle) -> Crossings? {
  foot = straight.point_nearest(round.center)
  offset = distance(foot, round.center)
  overlap = round.radius.minus(offset)
  if overlap.to_float() < -slack { return none }
  if overlap.to_float() <= slack { return only(foot) }

  half_chord = straight.direction.times(overlap.times(round.radius.plus(offset)).sqrt())
  Crossings { first: foot.minus(half_chord), second: foot.plus(half_chord) }
}

// Looking from a's center to b's, the first crossing is on the left.
fn cross_circles(a: Circle, b: Circle) -> Crossings? {
  apart = distance(a.center, b.center)
  sum = a.radius.plus(b.radius)
  difference = a.radius.minus(b.radius)
  gaps = [sum.minus(apart), apart.plus(difference), apart.minus(difference)]
  overlap = min(gaps[0].to_float(), min(gaps[1].to_float(), gaps[2].to_float()))
  if apart.to_float() <= slack or overlap < -slack { return none }

  axis = Line { origin: a.center, direction: b.center.minus(a.center).over(apart) }
  to_chord = apart.plus(difference.times(sum).over(apart)).half()
  if overlap <= slack {
    return only(
      axis.point_at(if to_chord.to_float() < 0.0 { a.radius.negated() } else { a.radius })
    )
  }

  // This is Heron's formula, which stays accurate when one circle is far larger than the other.
  product = sum.plus(apart).times(gaps[0]).times(gaps[1]).times(gaps[2])
  half_chord = axis.direction.turned_left().times(product.sqrt().over(apart).half())
  middle = axis.point_at(to_chord)
  Crossings { first: middle.plus(half_chord), second: middle.minus(half_chord) }
}

// A tie goes to the first.
pub fn Crossings.farther_from(self, point: Point) -> Point {
  lead = distance(@second, point).minus(distance(@first, point))
  if lead.to_float() > slack { @second } else { @first }
}
