// Turns a shape into strokes of whole pixels, and leaves out what's off the screen.
import ./figure { Shape }
import ./geometry { Circle, Coverage, Line, Point }
import ./screen { Pixel, Screen, Side, Stroke, View }

// How far the screen reaches past the centers of its outer pixels. It's just under half a pixel, so
// that a place on the very edge rounds to a pixel that's on the screen.
const margin = 0.49

// A line within this many radians of an edge runs along it. That has to be more than rounding can
// tilt a reliable line, and less than the least tilt of a line through two free points, which is
// one unit across the whole plane.
const along_edge = 1e-10

expect geometry.max_doubt / geometry.view_reach < along_edge < 1.0 / F64(u32.max_value())

// How many pixels a spot near the screen may be out by, just from being kept in floats.
const spot_doubt = 1e-12

// How many pixels a chord may stray from the arc that it stands for, before its ends are rounded.
const max_sag = 0.25

// The signs of x and y in each quarter of a circle.
const quarters: [(F64, F64); 4] = [(1.0, -1.0), (-1.0, -1.0), (-1.0, 1.0), (1.0, 1.0)]

// A place that's measured in pixels, but isn't rounded yet, and may be far off the screen.
data Spot { x: F64, y: F64 }

// The numbers from `low` to `high`. There are none if `low` is the greater.
data Span { low: F64, high: F64 }

pub fn draw(shape: Shape, screen: Screen, view: View) -> List<Stroke> {
  claim never panics except [chord_count]
  claim screen.fits(result)
  claim result.size <= 4 and every stroke in result { 1 <= stroke.size <= 101 }

  // A line, a segment or a ray is at most one stroke, of two pixels.
  claim if shape is :curve(:straight(_, _)) { result is [] | [[_, _]] }

  // An end that's on the screen shows, and has the same pixel as its point.
  claim if shape is :curve(:straight(line, :segment(_) | :ray))
      and draw_point(locate(line.origin, view), screen) is [[pixel]] {
    result is [[first, _]] and first == pixel
  }

  claim if shape is :curve(:straight(_, :segment(end)))
      and draw_point(locate(end, view), screen) is [[pixel]] {
    result is [[_, last]] and last == pixel
  }

  match shape {
    :point(point) => draw_point(locate(point, view), screen)
    :curve(:straight(line, coverage)) => draw_straight(line, coverage, screen, view)
    :curve(:circle(circle)) => draw_circle(circle, screen, view)
  }
}

fn draw_point(spot: Spot, screen: Screen) -> List<Stroke> {
  if pixel_at(spot, screen) is some(pixel) { [[pixel]] } else { [] }
}

// Returns none if the spot is off the screen.
fn pixel_at(spot: Spot, screen: Screen) -> Pixel? {
  is_visible = extent(screen.width).has(spot.x) and extent(screen.height).has(spot.y)
  if is_visible { nearest_pixel(spot, screen) } else { none }
}

fn draw_straight(line: Line, coverage: Coverage, screen: Screen, view: View) -> List<Stroke> {
  // Floats are accurate enough from here on, since this is near the screen if any of the line is.
  start = locate(line.point_nearest(corner(view)), view)
  step = Spot { x: line.direction.x.to_float(), y: -line.direction.y.to_float() }
  doubt = line.doubt() / F64(view.units_per_pixel) + spot_doubt
  across = steps_between_edges(screen.width, start.x, step.x, doubt)
  var visible = across.overlap(steps_between_edges(screen.height, start.y, step.y, doubt))

  // An end is rounded just as its point is. Stepping along to it could give the next pixel.
  var first: Pixel? = none, last: Pixel? = none
  if coverage is :segment(_) | :ray {
    spot = locate(line.origin, view)
    visible.low = max(visible.low, start.steps_to(spot, step))
    first = pixel_at(spot, screen)
  }

  if coverage is :segment(end) {
    spot = locate(end, view)
    visible.high = min(visible.high, start.steps_to(spot, step))
    last = pixel_at(spot, screen)
  }

  if visible.is_empty() {
    // Rounding can leave nothing of a curve whose end is on the very edge, but that end shows.
    end = first else last else return []
    return [[end, last else end]]
  }

  from = first else nearest_pixel(start.after(visible.low, step), screen)
  to = last else nearest_pixel(start.after(visible.high, step), screen)
  [[from, to]]
}

// A line that runs along an edge gets the benefit of the doubt. Otherwise rounding alone would
// decide where it crosses that edge, and it could be cut anywhere.
fn steps_between_edges(side: Side, start: F64, step: F64, doubt: F64) -> Span {
  leeway = if step.abs() < along_edge { doubt } else { 0.0 }
  steps_within(extent(side).widened(leeway), start, step)
}

fn Spot.after(self, steps: F64, step: Spot) -> Spot {
  Spot { x: @x + steps * step.x, y: @y + steps * step.y }
}

// The step has length 1.
fn Spot.steps_to(self, other: Spot, step: Spot) -> F64 {
  (other.x - @x) * step.x + (other.y - @y) * step.y
}

// A circle can't be sent as a center and a radius, since its center may be off the screen.
fn draw_circle(circle: Circle, screen: Screen, view: View) -> List<Stroke> {
  center = locate(circle.center, view)
  radius = circle.radius.to_float() / F64(view.units_per_pixel)
  quarters.filter_map(
    ((x, y)) => draw_quarter(center, Spot { x: x * radius, y: y * radius }, screen)
  )
}

// Draws the spots at `center + reach * (cos, sin)` of the angles up to a right angle. Neither
// coordinate turns back along the way, so the part that's on the screen is in one piece.
fn draw_quarter(center: Spot, reach: Spot, screen: Screen) -> Stroke? {
  unit = Span { low: 0.0, high: 1.0 }
  cosines = unit.overlap(steps_within(extent(screen.width), center.x, reach.x))
  sines = unit.overlap(steps_within(extent(screen.height), center.y, reach.y))
  if cosines.is_empty() or sines.is_empty() { return none }
  across = Span { low: cosines.high.acos(), high: cosines.low.acos() }
  angles = across.overlap(Span { low: sines.low.asin(), high: sines.high.asin() })
  if angles.is_empty() { return none }

  sweep = angles.high - angles.low
  chords = chord_count(sweep, reach.x.abs())
  var stroke = List.filled_by(chords + 1, i => {
    angle = angles.low + sweep * F64(i) / F64(chords)
    spot = Spot { x: center.x + reach.x * angle.cos(), y: center.y + reach.y * angle.sin() }
    nearest_pixel(spot, screen)
  })

  stroke.dedup()
  stroke
}

// A chord across an angle a sags by at most radius * a² / 8. The most that any arc needs is about
// 40 chords, since a larger circle is flatter, and less of it is on the screen.
fn chord_count(sweep: F64, radius: F64) -> Int {
  needed = (sweep * (radius / (8.0 * max_sag)).sqrt()).ceil()
  max(1, needed.to_int(0, 100) else panic("an arc on a screen needs few chords"))
}

// Returns each t for which `start + t * step` is within `span`.
fn steps_within(span: Span, start: F64, step: F64) -> Span {
  if step == 0.0 {
    end = if span.has(start) { F64.infinity() } else { -F64.infinity() }
    return Span { low: -end, high: end }
  }

  (a, b) = ((span.low - start) / step, (span.high - start) / step)
  Span { low: min(a, b), high: max(a, b) }
}

fn corner(view: View) -> Point { Point(F64(view.corner.x), F64(view.corner.y)) }

fn locate(point: Point, view: View) -> Spot {
  offset = point.minus(corner(view))
  scale = F64(view.units_per_pixel)
  Spot { x: offset.x.to_float() / scale, y: -offset.y.to_float() / scale }
}

// The spot has been clipped already. The clamp only makes sure that rounding can't undo that.
fn nearest_pixel(spot: Spot, screen: Screen) -> Pixel {
  claim screen.has(result)

  x = spot.x.round().to_int_clamped(0, screen.width - 1)
  y = spot.y.round().to_int_clamped(0, screen.height - 1)
  Pixel { x: u16(x), y: u16(y) }
}

fn extent(side: Side) -> Span { Span { low: -margin, high: F64(side - 1) + margin } }

fn Span.has(self, value: F64) -> Bool { @low <= value <= @high }

fn Span.is_empty(self) -> Bool { @low > @high }

fn Span.widened(self, amount: F64) -> Span { Span { low: @low - amount, high: @high + amount } }

fn Span.overlap(self, other: Span) -> Span {
  Span { low: max(@low, other.low), high: min(@high, other.high) }
}
