// Points, lines and circles on the plane, and where they cross.

// A crossing beyond this has vanished. Lines that are all but parallel, built on one another, could
// otherwise reach numbers too large to draw accurately, or infinity.
const horizon = 1e12

pub data Point { x: F64, y: F64 }

// Only `line` and `circle` make these, so a line has a direction and a circle has a radius.
pub type Line { pub readonly from: Point, pub readonly to: Point }
pub type Circle { pub readonly center: Point, pub readonly radius: F64 }

pub type Curve = line(Line) | circle(Circle)

// The two places where curves meet. They're the same place if the curves touch, or are both lines.
pub data Crossings { first: Point, second: Point }

pub fn Point.plus(self, other: Point) -> Point { Point { x: @x + other.x, y: @y + other.y } }

pub fn Point.minus(self, other: Point) -> Point { Point { x: @x - other.x, y: @y - other.y } }

pub fn Point.times(self, factor: F64) -> Point { Point { x: @x * factor, y: @y * factor } }

pub fn Point.dot(self, other: Point) -> F64 { @x * other.x + @y * other.y }

pub fn Point.length(self) -> F64 { @dot(self).sqrt() }

fn Point.cross(self, other: Point) -> F64 { @x * other.y - @y * other.x }

fn Point.turned_left(self) -> Point { Point { x: -@y, y: @x } }

pub fn Point.is_within_horizon(self) -> Bool { @x.abs() <= horizon and @y.abs() <= horizon }

pub fn distance(a: Point, b: Point) -> F64 { a.minus(b).length() }

// The distance that counts as nothing among these points. It's thousands of times what one rounding
// can do, so that a tangent or a parallel that was constructed stays one while it's dragged.
fn slack(points: [Point]) -> F64 {
  var size = 1e6
  for point in points { size = max(size, max(point.x.abs(), point.y.abs())) }
  size * 1e-12
}

pub fn midpoint(a: Point, b: Point) -> Point { a.plus(b).times(0.5) }

// Returns none if the points coincide.
pub fn line(from: Point, to: Point) -> Line? {
  if distance(from, to) <= slack([from, to]) { return none }
  Line { from, to }
}

// Returns none if `from` and `to`, which give the radius, coincide.
pub fn circle(center: Point, from: Point, to: Point) -> Circle? {
  radius = distance(from, to)
  if radius <= slack([from, to]) { return none }
  Circle { center, radius }
}

// Has length 1.
pub fn Line.direction(self) -> Point { @to.minus(@from).times(1.0 / distance(@from, @to)) }

pub fn Line.point_nearest(self, point: Point) -> Point {
  direction = @direction()
  @from.plus(direction.times(point.minus(@from).dot(direction)))
}

// Stands for the circle's size, in a call of `slack`.
fn Circle.far_corner(self) -> Point {
  Point { x: @center.x.abs() + @radius, y: @center.y.abs() + @radius }
}

// Returns none if the curves miss each other, or are the same curve.
//
// A crossing is known by its side, which only changes when a curve does something degenerate. So
// crossings follow a drag smoothly, however large its steps, and need no memory to come back.
pub fn crossings(a: Curve, b: Curve) -> Crossings? {
  match (a, b) {
    (:line(one), :line(other)) => cross_lines(one, other)
    (:line(straight), :circle(round)) | (:circle(round), :line(straight)) =>
      cross_line_and_circle(straight, round)
    (:circle(one), :circle(other)) => cross_circles(one, other)
  }
}

fn only(point: Point) -> Crossings { Crossings { first: point, second: point } }

fn cross_lines(a: Line, b: Line) -> Crossings? {
  along_a = a.to.minus(a.from)
  along_b = b.to.minus(b.from)
  turn = along_a.cross(along_b)

  // They're parallel if moving one of their points by the slack could make them so.
  tolerance = slack([a.from, a.to, b.from, b.to])
  if turn.abs() <= tolerance * (along_a.length() + along_b.length()) { return none }
  only(a.from.plus(along_a.times(b.from.minus(a.from).cross(along_b) / turn)))
}

// The first crossing is where the line enters the circle, and the second is where it leaves.
fn cross_line_and_circle(straight: Line, round: Circle) -> Crossings? {
  foot = straight.point_nearest(round.center)
  offset = distance(foot, round.center)
  overlap = round.radius - offset
  tolerance = slack([straight.from, straight.to, round.far_corner()])
  if overlap < -tolerance { return none }
  if overlap <= tolerance { return only(foot) }

  half_chord = straight.direction().times((overlap * (round.radius + offset)).sqrt())
  Crossings { first: foot.minus(half_chord), second: foot.plus(half_chord) }
}

// Looking from a's center to b's, the first crossing is on the left.
fn cross_circles(a: Circle, b: Circle) -> Crossings? {
  apart = distance(a.center, b.center)
  sum = a.radius + b.radius
  difference = a.radius - b.radius
  overlap = min(sum - apart, apart - difference.abs())
  tolerance = slack([a.far_corner(), b.far_corner()])
  if apart <= tolerance or overlap < -tolerance { return none }

  direction = b.center.minus(a.center).times(1.0 / apart)
  to_chord = (apart + difference * sum / apart) / 2.0
  if overlap <= tolerance {
    return only(a.center.plus(direction.times(if to_chord < 0.0 { -a.radius } else { a.radius })))
  }

  // This is Heron's formula, which stays accurate when one circle is far larger than the other.
  product = (sum + apart) * (sum - apart) * (apart + difference) * (apart - difference)
  half_chord = direction.turned_left().times(product.sqrt() / (2.0 * apart))
  middle = a.center.plus(direction.times(to_chord))
  Crossings { first: middle.plus(half_chord), second: middle.minus(half_chord) }
}

// A tie goes to the first.
pub fn Crossings.farther_from(self, point: Point) -> Point {
  lead = distance(@second, point) - distance(@first, point)
  if lead > slack([@first, @second, point]) { @second } else { @first }
}
