// Constructed tangents and parallels, and figures that are as thin or as small as the tolerance.
import ../definition { Definition, Id }
import ../figure
import ../geometry { Line }
import ../helpers { free_point }
import ../long_figures
import ./paper { Coordinate, Exponent, Grid, Paper, distance, triangle }

fn has_a_tangent(corners: [Definition]) -> Bool {
  figure = Paper(
    corners + [
      :circle(1, 1, 3),
      :circle(2, 2, 3),
      :crossing(4, 5, :away_from(3)),
      :midpoint(3, 6),  // This is the foot of the perpendicular from 3 to the line through 1 and 2.
      :circle(3, 3, 7),
      :line(1, 2),
      :crossing(8, 9, :first),
      :crossing(8, 9, :second),
    ]
  )

  figure.undefined() == [] and figure.place_of(10) == figure.place_of(11)
}

fn has_parallels(corners: [Definition]) -> Bool {
  // Lines 11 and 12 are both perpendicular to the side from 1 to 2.
  figure = Paper(
    corners + [
      :circle(1, 1, 3),
      :circle(2, 2, 3),
      :circle(1, 1, 2),
      :circle(2, 2, 1),
      :crossing(4, 5, :away_from(3)),
      :crossing(6, 7, :first),
      :crossing(6, 7, :second),
      :line(3, 8),
      :line(9, 10),
      :crossing(11, 12, :first),
    ]
  )

  figure.undefined() == [13]
}

test "constructed tangents touch and parallels never cross" (
  n: [Coordinate; 6],
  exponent: Exponent,
) {
  corners = triangle(n, exponent) else return
  expect has_a_tangent(corners) and has_parallels(corners)
}

// Plain floats failed on the first three. The others are the thinnest that there are at this size.
test "constructed tangents touch and parallels never cross, even in thin triangles" {
  n: [Coordinate; 6] = each(
    [1, 0, 0, 0, -707, 1],
    [0, 1, 1, 1, 708, 0],
    [1, 0, 0, 0, -150, 1],
    [-2000, -2000, -1999, -1999, 2000, 1999],
    [-2000, -2000, 0, -1, 1999, 1997],
    [-2000, -2000, 2000, 1999, 1999, 1998],
  )
  corners = triangle(n, each(0, 3, 6)) else panic("these aren't in a line")
  expect has_a_tangent(corners) and has_parallels(corners)
}

// The third corner is 0.00008 units from the opposite side, so the circles that reflect it overlap
// by less than the slack, and count as touching. NOTES.md accepts that.
test "a tangent vanishes and parallels cross in a triangle that the slack flattens" {
  corners = [free_point(0, 0), free_point(10_946, 6765), free_point(6765, 4181)]
  expect not has_a_tangent(corners) and not has_parallels(corners)
}

// Halves a triangle toward its first corner, many times, and returns the altitude from its third.
fn altitude_after_shrinking(corners: [Definition], halvings: Int) -> Line? {
  var figure = copy corners, b: Id = 2, c: Id = 3
  for _ in 0..halvings {
    b = long_figures.add(edit figure, :midpoint(1, b))
    c = long_figures.add(edit figure, :midpoint(1, c))
  }

  last = Id(figure.size)
  figure.extend([
    :circle(1, 1, c),
    :circle(b, b, c),
    :crossing(last + 1, last + 2, :away_from(c)),
    :line(c, last + 3),
  ])
  :straight(altitude, _) = try Paper(figure).curve(last + 4) else panic("it's a line")
  altitude
}

fn expect_altitude_to_keep_its_direction(corners: [Definition], halvings: Int) {
  full_size = altitude_after_shrinking(corners, 0) else panic("a triangle has an altitude")
  match altitude_after_shrinking(corners, halvings) {
    some(shrunk) => expect distance(shrunk.direction, full_size.direction) < 1e-11
    none => expect halvings > 25
  }
}

test "a triangle that has shrunk to the size of the tolerance gets no false altitude" {
  expect_altitude_to_keep_its_direction(
    [free_point(0, 0), free_point(40, 0), free_point(20, 10)],
    43,
  )
}

// Unlike the model in true_figure.tests, this knows nothing of the tolerance.
test "however far a triangle shrinks, its altitude is right or undefined" (n: [Grid; 6]) {
  corners = triangle([n[0], n[1], n[2], n[3], n[4], n[5]], 0) else return
  for halvings in 20..=50 { expect_altitude_to_keep_its_direction(corners, halvings) }
}
