import ./definition { Position }
import ./geometry
import ./helpers { at, ruled }
import ./real { Real }
import ./screen { Scale }

// In this view, pixels are 10 units wide, and the plane's origin is at pixel (48, 32).
const small_screen = Screen { width: 96, height: 64 }
const centered = View { corner: Position { x: -480, y: 320 }, units_per_pixel: 10 }

fn line(from: Point, to: Point) -> Shape { :curve(ruled(from, to)) }

fn segment(from: Point, to: Point) -> Shape { :curve(ruled(from, to, :segment(to))) }

fn ray(from: Point, to: Point) -> Shape { :curve(ruled(from, to, :ray)) }

fn through(center: Point, point: Point) -> Shape {
  :curve(:circle(geometry.circle(center, center, point) else panic("no circle")))
}

fn drawn(shape: Shape) -> Text {
  strokes = draw(shape, small_screen, centered)
  strokes.map(stroke => stroke.map(pixel => "{pixel.x},{pixel.y}").join(" ")).join("; ")
}

test "a point is the nearest pixel, if the screen has that" {
  expect drawn(:point(at(0, 0))) == "48,32"
  expect drawn(:point(at(14, 16))) == "49,30"
  expect drawn(:point(at(-484, 324))) == "0,0"
  expect drawn(:point(at(474, -314))) == "95,63"
  expect drawn(:point(each(at(-486, 0), at(476, 0), at(0, 326), at(0, -316)))) == ""
}

test "a line runs from edge to edge, in its own direction" {
  expect drawn(line(at(0, 0), at(1, 0))) == "0,32 95,32"
  expect drawn(line(at(0, 0), at(0, 1))) == "48,63 48,0"
  expect drawn(line(at(0, 0), at(1, 1))) == "17,63 80,0"
  expect drawn(line(at(470, 320), at(471, 319))) == "95,0 95,0"
}

test "a line that misses the screen isn't drawn" {
  expect drawn(line(at(0, 330), at(1, 330))) == ""
  expect drawn(line(at(-490, 0), at(-490, 1))) == ""
  expect drawn(line(at(480, 330), at(481, 329))) == ""
}

test "a line is accurate when its points are close together and far away" {
  expect drawn(line(at(999_999_999_999, 999_999_999_999), at(10.pow(12), 10.pow(12))))
    == "17,63 80,0"
}

test "a segment runs from its first point to its second, and is cut at the edges" {
  expect drawn(segment(at(-100, 50), at(200, -50))) == "38,27 68,37"
  expect drawn(segment(at(200, -50), at(-100, 50))) == "68,37 38,27"
  expect drawn(segment(at(0, 0), at(0, 900))) == "48,32 48,0"
  expect drawn(segment(at(900, 0), at(0, 0))) == "95,32 48,32"
  expect drawn(segment(at(-900, -900), at(900, 900))) == "17,63 80,0"
  expect drawn(segment(at(0, 0), at(1, 1))) == "48,32 48,32"
}

test "a ray runs from its first point to the edge, wherever its second is" {
  expect drawn(ray(at(0, 0), at(each(1, 100, 9000), 0))) == "48,32 95,32"
  expect drawn(ray(at(-9000, 0), at(-8999, 0))) == "0,32 95,32"
}

test "a segment or a ray may miss the screen when its line doesn't" {
  expect drawn(segment(at(480, 0), at(900, 0))) == ""
  expect drawn(segment(at(900, 0), at(480, 0))) == ""
  expect drawn(ray(at(480, 0), at(900, 0))) == ""
}

test "a segment is accurate when its ends are far away" {
  far = 10.pow(12)
  expect drawn(segment(at(far, far), at(0, 0))) == "80,0 48,32"
  expect drawn(segment(at(-far, -far), at(far, far))) == "17,63 80,0"
  expect drawn(ray(at(-far, -far), at(1 - far, 1 - far))) == "17,63 80,0"
}

test "an end that's on the screen's very edge shows, when all the rest is outside" {
  view = View { corner: Position { x: 0, y: 0 }, units_per_pixel: 100 }
  (end, outside) = (at(-49, each(49, -700)), at(each(-60..-49), each(49..55)))
  shape = each(segment(end, outside), segment(outside, end), ray(end, outside))
  pixel = draw(:point(end), small_screen, view)[0][0]
  expect draw(shape, small_screen, view) == [[pixel, pixel]]
}

test "a circle is a stroke for each quarter that shows" {
  expect drawn(through(at(0, 0), at(30, 0)))
    == "51,32 50,30 48,29; 45,32 46,30 48,29; 45,32 46,34 48,35; 51,32 50,34 48,35"
  expect drawn(through(at(-490, 330), at(-490, 300))) == "2,0 1,1 0,2"
}

test "a circle that's beside the screen, or all around it, isn't drawn" {
  expect drawn(through(at(1000, 0), at(480, 0))) == ""
  expect drawn(through(at(0, 0), at(600, 0))) == ""
}

test "a circle that's smaller than a pixel is a dot" {
  expect drawn(through(at(0, 0), at(1, 0))) == "48,32; 48,32; 48,32; 48,32"
}

test "a vast circle is as straight as a line" {
  expect drawn(through(at(0, -(10.pow(12))), at(0, 0))) == "95,32 48,32; 0,32 48,32"
  expect drawn(through(at(10.pow(12), -(10.pow(12))), at(0, 0))) == "17,63 80,0"
}

type SmallSide = Int where 1 <= it <= 40
type Near = Int where -300 <= it <= 300
type SmallScale = u32 where 1 <= it <= 12

fn Pixel.spot(self) -> Spot { Spot { x: F64(@x), y: F64(@y) } }

fn gap_to_segment(spot: Spot, a: Spot, b: Spot) -> F64 {
  (run, rise) = (b.x - a.x, b.y - a.y)
  along = ((spot.x - a.x) * run + (spot.y - a.y) * rise) / max(run * run + rise * rise, 1.0)
  share = along.clamp(0.0, 1.0)
  (a.x + share * run - spot.x).hypot(a.y + share * rise - spot.y)
}

// Compares strokes with the true curve, whose distance from a spot is `gap`, in both directions.
// All of each stroke has to be within a pixel of the curve. And where the curve passes through the
// screen near a pixel's center, a stroke has to be near too.
fn expect_faithful(strokes: [Stroke], screen: Screen, gap: fn(Spot) -> F64) {
  var segments = List<(Spot, Spot)>()
  for stroke in strokes {
    for i, pixel in stroke {
      expect pixel.x < screen.width and pixel.y < screen.height
      segments.push((stroke[max(i - 1, 0)].spot(), pixel.spot()))
    }
  }

  for (a, b) in segments {
    for share in [0.0, 0.25, 0.5, 0.75, 1.0] {
      expect gap(Spot { x: a.x + share * (b.x - a.x), y: a.y + share * (b.y - a.y) }) <= 1.0
    }
  }

  for x in 0..screen.width {
    for y in 0..screen.height {
      spot = Spot { x: F64(x), y: F64(y) }
      if gap(spot) > 0.48 { continue }
      expect segments.any(((a, b)) => gap_to_segment(spot, a, b) <= 1.48)
    }
  }
}

test "a line's stroke follows the line" (
  n: [Near; 4],
  width: SmallSide,
  height: SmallSide,
  corner: Position,
  scale: SmallScale,
) {
  // The four numbers are measured from the view's corner, to the right and down.
  (run, rise) = (F64(n[2]), F64(n[3]))
  if run == 0.0 and rise == 0.0 { return }
  (x, y) = (Int(corner.x) + n[0], Int(corner.y) - n[1])
  screen = Screen { width, height }
  view = View { corner, units_per_pixel: scale }
  strokes = draw(line(at(x, y), at(x + n[2], y - n[3])), screen, view)
  expect_faithful(strokes, screen, spot => {
    (right, down) = (spot.x - F64(n[0]) / F64(scale), spot.y - F64(n[1]) / F64(scale))
    (right * rise - down * run).abs() / run.hypot(rise)
  })
}

type Magnitude = Int where 0 <= it <= 9
type Nearer = Int where -20 <= it <= 100

// Small scales put many ends halfway between two pixels, where rounding could go either way.
test "a segment's or a ray's stroke follows it, and ends on its points' pixels" (
  n: [Nearer; 4],
  is_ray: Bool,
  width: SmallSide,
  height: SmallSide,
  corner: Position,
  scale: SmallScale,
) {
  if n[0] == n[2] and n[1] == n[3] { return }
  (from, to) = (at(corner.x + n[0], corner.y - n[1]), at(corner.x + n[2], corner.y - n[3]))
  screen = Screen { width, height }
  view = View { corner, units_per_pixel: scale }
  strokes = draw(if is_ray { ray(from, to) } else { segment(from, to) }, screen, view)
  expect strokes.size <= 1 and strokes.all(stroke => stroke.size == 2)
  if draw(:point(from), screen, view) is [dot] { expect strokes[0][0] == dot[0] }
  if not is_ray and draw(:point(to), screen, view) is [dot] { expect strokes[0][1] == dot[0] }

  (run, rise) = (n[2] - n[0], n[3] - n[1])
  for stroke in strokes {
    expect (Int(stroke[1].x) - stroke[0].x) * run >= 0
    expect (Int(stroke[1].y) - stroke[0].y) * rise >= 0
  }

  // A ray is as good as a segment that's a thousand times as long.
  length = if is_ray { 1000 } else { 1 }
  a = Spot { x: F64(n[0]), y: F64(n[1]) }
  b = Spot { x: F64(n[0] + run * length), y: F64(n[1] + rise * length) }
  units = F64(scale)
  expect_faithful(
    strokes,
    screen,
    spot => gap_to_segment(Spot { x: spot.x * units, y: spot.y * units }, a, b) / units,
  )
}

// The circle passes through a point that's near the screen, and its center may be very far away.
test "a circle's strokes follow the circle" (
  n: [Near; 4],
  far: Magnitude,
  width: SmallSide,
  height: SmallSide,
  scale: SmallScale,
) {
  if n[2] == 0 and n[3] == 0 { return }
  (run, rise) = (n[2] * 10.pow(far), n[3] * 10.pow(far))
  screen = Screen { width, height }
  view = View { corner: Position { x: 0, y: 0 }, units_per_pixel: scale }
  strokes = draw(through(at(n[0] + run, -n[1] - rise), at(n[0], -n[1])), screen, view)
  expect_faithful(strokes, screen, spot => {
    (right, down) = (spot.x * F64(scale) - F64(n[0] + run), spot.y * F64(scale) - F64(n[1] + rise))
    (right.hypot(down) - F64(run).hypot(F64(rise))).abs() / F64(scale)
  })
}

test "circles of all sizes are drawn on the largest screen, in short strokes" {
  screen = Screen { width: 1024, height: 1024 }
  view = View { corner: Position { x: 0, y: 0 }, units_per_pixel: 1 }
  (center, radius) = each((512, 511), (512, 600), (0, 1023), (-200, 1230), (-9000, 13_500))
  strokes = draw(through(at(center, -center), at(center + radius, -center)), screen, view)
  expect strokes.all(stroke => stroke.size <= 41)
  expect_faithful(
    strokes,
    screen,
    spot => ((spot.x - F64(center)).hypot(spot.y - F64(center)) - F64(radius)).abs(),
  )
}

test "lines run right across the largest screen" {
  screen = Screen { width: 1024, height: 1024 }
  view = View { corner: Position { x: 0, y: 0 }, units_per_pixel: 1 }
  (run, rise) = each((1, 0), (0, -1), (1, 1), (-7, 3))
  strokes = draw(line(at(600, -400), at(600 + run, -400 - rise)), screen, view)
  expect_faithful(strokes, screen, spot => {
    ((spot.x - 600.0) * F64(rise) - (spot.y - 400.0) * F64(run)).abs() / F64(run).hypot(F64(rise))
  })
}

type Index = Int where -2 <= it <= 1025
type Percent = Int where -48 <= it <= 48

test "a point lands on its own pixel, in any view" (
  screen: Screen,
  view: View,
  column: Index,
  row: Index,
  off_center: [Percent; 2],
) {
  scale = Int(view.units_per_pixel)
  x = view.corner.x + column * scale + off_center[0] * scale / 100
  y = view.corner.y - row * scale + off_center[1] * scale / 100
  strokes = draw(:point(at(x, y)), screen, view)
  if 0 <= column < screen.width and 0 <= row < screen.height {
    expect strokes == [[Pixel { x: u16(column), y: u16(row) }]]
  } else {
    expect strokes == []
  }
}

type Doublings = Int where 0 <= it <= 28

// Doubling a float is exact, so this carries the tests above over to the largest scales.
test "a figure that grows with the scale looks the same" (
  n: [Near; 4],
  scale: SmallScale,
  doublings: Doublings,
) {
  if n[0] == n[2] and n[1] == n[3] { return }
  pictures = [1, 1 << doublings].map(factor => {
    (a, b) = (at(n[0] * factor, n[1] * factor), at(n[2] * factor, n[3] * factor))
    view = View { corner: Position { x: 0, y: 0 }, units_per_pixel: Scale(scale * factor) }
    draw(line(a, b), small_screen, view) + draw(through(a, b), small_screen, view)
  })

  expect pictures[0] == pictures[1]
}

type UpToHorizon = Int where -1_000_000_000_000 <= it <= 1_000_000_000_000
type Shrinking = Int where 0 <= it <= 40

// `chord_count` has the one panic in drawing that isn't proved to be out of reach.
test "any circle through the largest screen is drawn, with chords to spare" (
  column: Side,
  row: Side,
  center: [UpToHorizon; 2],
  shrinking: [Shrinking; 2],
) {
  (run, rise) = (center[0] >> shrinking[0], center[1] >> shrinking[1])
  if run == 0 and rise == 0 { return }
  screen = Screen { width: 1024, height: 1024 }
  view = View { corner: Position { x: 1, y: -1 }, units_per_pixel: 1 }
  strokes = draw(through(at(column + run, rise - row), at(column, -row)), screen, view)
  expect strokes != [] and strokes.all(stroke => stroke.size <= 50)
}

// The screen's four corners in turn. At a scale that's a multiple of 100, they're whole numbers.
fn very_corners(screen: Screen, view: View) -> List<Point> {
  hundredth = Int(view.units_per_pixel) / 100
  (right, bottom) = (100 * screen.width - 51, 100 * screen.height - 51)
  [(-49, -49), (right, -49), (right, bottom), (-49, bottom)].map(
    ((x, y)) => at(view.corner.x + x * hundredth, view.corner.y - y * hundredth)
  )
}

// The point that's `sevenths` of the way from one to the other.
fn between(from: Point, to: Point, sevenths: Int) -> Point {
  (step, share) = (from.minus(to), Real(F64(sevenths)).over(Real(7.0)))
  from.minus(Point { x: step.x.times(share), y: step.y.times(share) })
}

// The same point, with the rounding errors of a construction that magnifies them 10^digits times.
fn constructed(point: Point, seed: u8, digits: Int) -> Point {
  errors = [F64(seed) + 0.5, F64(seed) + 1.5].map(square => {
    root = Real(square).sqrt()
    root.times(root).minus(Real(square)).times(Real(F64(10).powi(digits)))
  })

  point.minus(Point { x: errors[0], y: errors[1] })
}

type Hundreds = u32 where 1 <= it <= 42_949_672
type Edge = Int where 0 <= it <= 3
type Sevenths = Int where -3 <= it <= 10
type Digits = Int where 0 <= it <= 20

test "a line, a ray or a segment along an edge covers all of the edge that it reaches" (
  screen: Screen,
  corner: Position,
  hundreds: Hundreds,
  edge: Edge,
  places: [Sevenths; 2],
  seeds: [u8; 2],
  digits: Digits,
) {
  view = View { corner, units_per_pixel: 100 * hundreds }
  corners = very_corners(screen, view)
  (start, end) = (corners[edge], corners[(edge + 1) % 4])
  points = List.filled_by(2, i => constructed(between(start, end, places[i]), seeds[i], digits))
  whole = geometry.line(points[0], points[1]) else return
  far = 100 * (places[1] - places[0])
  (coverage, from, to) = each(
    (Coverage.endless, -far, far),
    (Coverage.ray, places[0], far),
    (Coverage.segment(points[1]), places[0], places[1]),
  )

  // One that only reaches a corner may show there or not, as its point may.
  if max(from, to) == 0 or min(from, to) == 7 { return }
  ends = [from, to].map(
    place => draw(:point(between(start, end, place.clamp(0, 7))), screen, view)[0][0]
  )
  is_beside = max(from, to) < 0 or min(from, to) > 7
  strokes = draw(:curve(:straight(whole, coverage)), screen, view)
  expect strokes.size == if is_beside { 0 } else { 1 }
  for stroke in strokes { expect stroke == ends }
}

type Tilt = Int where 0 <= it <= 120

// The first point is on an edge or at a corner, and the second is off that edge by any small angle.
test "a line, a ray or a segment passes each of its points that shows" (
  screen: Screen,
  corner: Position,
  hundreds: Hundreds,
  edge: Edge,
  places: [Sevenths; 2],
  tilt: Tilt,
) {
  view = View { corner, units_per_pixel: 100 * hundreds }
  corners = very_corners(screen, view)
  on_edge = places.map(place => between(corners[edge], corners[(edge + 1) % 4], place))
  nudge = each(1000.0, -1000.0) * F64(view.units_per_pixel) / F64(2).powi(tilt)
  off_edge = on_edge[1].minus(if edge % 2 == 0 { Point(0.0, nudge) } else { Point(nudge, 0.0) })
  for (from, to) in [(on_edge[0], off_edge), (off_edge, on_edge[0])] {
    if geometry.line(from, to) is none { return }
    for dot in draw(:point(from), screen, view) + draw(:point(to), screen, view) {
      for shape in [line(from, to), ray(from, to), segment(from, to)] {
        match draw(shape, screen, view) {
          [[a, b]] => expect gap_to_segment(dot[0].spot(), a.spot(), b.spot()) <= 1.42
          else => expect places.any(place => place is 0 | 7)  // It only grazes a corner.
        }
      }
    }
  }
}
