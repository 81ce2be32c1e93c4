// When a crossing is past the end of a segment or a ray.
import ../definition { Branch, Definition, Id }
import ../figure
import ../helpers { free_point }
import ./paper { Coordinate, Exponent, Grid, Paper, Ruler, distance, triangle }

// Whether it covers the place that's `part / whole` of the way from its first point to its second.
fn Ruler.covers(self, part: Int, whole: Int) -> Bool {
  match self {
    :line => true
    :segment => 0 <= part * whole <= whole * whole
    :ray => 0 <= part * whole
  }
}

// On so small a grid, curves often meet right at an end, or lie along one line.
test "segments and rays cross just where whole numbers say, and where their lines do" (
  n: [Grid; 8],
  rulers: [Ruler; 2],
  exponent: Exponent,
) {
  corners =
    List.filled_by(4, i => free_point(n[2 * i] * 27.pow(exponent), n[2 * i + 1] * 27.pow(exponent)))
  figure = Paper(
    corners + [
      rulers[0].between(1, 2),
      rulers[1].between(3, 4),
      :crossing(5, 6, :first),
      :line(1, 2),
      :line(3, 4),
      :crossing(8, 9, :first),
    ]
  )
  (ax, ay, bx, by) = (n[2] - n[0], n[3] - n[1], n[6] - n[4], n[7] - n[5])
  (x, y, whole) = (n[4] - n[0], n[5] - n[1], ax * by - ay * bx)
  do_meet = whole != 0
    and rulers[0].covers(x * by - y * bx, whole)
    and rulers[1].covers(x * ay - y * ax, whole)
  expect figure.point(7) == if do_meet { figure.place_of(10) } else { none }
  for id in [Id(5), Id(6)] {
    expect figure.undefined().has(id) == figure.undefined().has(id + 3)
  }
}

test "a circle's crossing with a segment or a ray is its line's, and never the twin" (
  n: [Grid; 8],
  ruler: Ruler,
  is_circle_first: Bool,
) {
  branch: Branch = each(:first, :second, :away_from(1), :away_from(4))
  (a, b): (Id, Id) = if is_circle_first { (6, 5) } else { (5, 6) }
  corners = List.filled_by(4, i => free_point(n[2 * i], n[2 * i + 1]))
  figures = [ruler, Ruler.line].map(
    kind => Paper(corners + [kind.between(1, 2), :circle(3, 3, 4), :crossing(a, b, branch)])
  )
  (found, whole) = (figures[0].point(7), figures[1])
  place = whole.point(7) else {
    expect found is none
    return
  }

  // On this grid, a crossing is either at an end or well away from it.
  length = distance(whole.place_of(1), whole.place_of(2))
  (from_first, from_second) =
    (distance(place, whole.place_of(1)), distance(place, whole.place_of(2)))
  is_between = from_first + from_second < length + 1e-9
  is_covered = match ruler {
    :line => true
    :segment => is_between
    :ray => is_between or from_second < from_first
  }

  expect found == if is_covered { place } else { none }
}

// Each of these crossings is right at an end, so rounding could easily lose it.
test "a triangle's sides meet at their corners, and a radius meets its circle" (
  n: [Coordinate; 6],
  exponent: Exponent,
) {
  corners = triangle(n, exponent) else return
  figure = Paper(
    corners + [
      :segment(1, 2),
      :segment(2, 3),
      :ray(3, 1),
      :circle(1, 1, 2),
      :crossing(4, 5, :first),
      :crossing(6, 5, :first),
      :crossing(4, 6, :first),
      :crossing(4, 7, :second),
    ]
  )
  expect figure.undefined() == []
}

// Crossing 8 is where two sides meet at corner 1, and 9 is where their whole lines do.
fn first_corner(corners: [Definition]) -> Paper {
  sides: List<Definition> = [:segment(1, 2), :segment(3, 1), :line(1, 2), :line(3, 1)]
  Paper(corners + sides + [:crossing(4, 5, :first), :crossing(6, 7, :first)])
}

// NOTES.md has this triangle.
test "a corner is lost in a thin triangle that's two million units long" {
  corners = [free_point(0, 0), free_point(2_178_309, 1_346_269), free_point(1_346_269, 832_040)]
  expect first_corner(corners).undefined() == [8]
}

// The sides are so nearly parallel that rounding moves their lines' crossing along them.
test "a corner is lost if rounding moves its sides' crossing by more than the slack" {
  corners = [free_point(0, 0), free_point(9_227_465, 5_702_887), free_point(5_702_887, 3_524_578)]
  figure = first_corner(corners)
  expect figure.undefined() == [8]
    and 1e-12 < distance(figure.place_of(9), figure.place_of(1)) < 1e-9
}
