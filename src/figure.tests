import random { Rng }
import ./helpers { free_point }
import ./long_figures
import ./true_figure { Place, TrueFigure, TrueShape }
import ./figures/paper { Coordinate, Exponent, Grid, Paper, Ruler, distance, triangle }

test "objects are placed in order after a removal" {
  var paper = Paper([free_point(9, 9), free_point(0, 0), free_point(4, 2), :midpoint(2, 3)])
  _ = paper.apply(:remove(1))
  expect paper.has_point(4, 2, 1)
}

test "an object that's built on later ones is placed after them, and so are its children" {
  var paper = Paper([
    free_point(0, 0),
    free_point(30, 0),
    :midpoint(1, 2),
    free_point(-20, 10),
    free_point(-20, 30),
  ])
  _ = paper.apply(:redefine(1, :midpoint(4, 5)))
  expect paper.has_point(3, 5, 10)
  expect paper.drag(5, 0, 30).has_point(3, 10, 10)
}

// Each object is first drawn as a stand-in, in the order of `turns`, and then redefined.
test "a figure is the same in whatever order its objects were drawn" (turns: [u8; 9]) {
  in_order = List.filled_by(9, i => Id(i + 1))
  expected = Paper(one_of_each(in_order))
  expect expected.undefined() == []

  // The stand-ins for curves are built on a spare point, which takes id 1.
  drawn = List.filled_by(9, i => i).sorted_by(i => turns[i])
  var paper = Paper([free_point(0, 0)]), ids = copy in_order
  for i in drawn {
    is_point = one_of_each(in_order)[i].role() is :point
    ids[i] = paper.apply(:add(if is_point { free_point(0, 0) } else { :line(1, 1) }))
  }

  for i in drawn { _ = paper.apply(:redefine(ids[i], one_of_each(ids)[i])) }

  for i, id in ids {
    expect paper.objects.get(id) == expected.objects.get(in_order[i])
  }
}

// An object of each kind, where `ids` has the id of each in turn.
fn one_of_each(ids: [Id]) -> List<Definition> {
  [
    free_point(0, 0),
    free_point(70, 30),
    :midpoint(ids[0], ids[1]),
    :circle(ids[2], ids[0], ids[1]),
    :ray(ids[0], ids[1]),
    :crossing(ids[4], ids[3], :away_from(ids[0])),
    :line(ids[5], ids[2]),
    :crossing(ids[3], ids[6], :second),
    :segment(ids[7], ids[5]),
  ]
}

fn has_a_tangent(corners: [Definition]) -> Bool {
  figure = Paper(
    corners + [
      :circle(1, 1, 3),
      :circle(2, 2, 3),
      :crossing(4, 5, :away_from(3)),
      :midpoint(3, 6),  // This is the foot of the perpendicular from 3 to the line through 1 and 2.
      :circle(3, 3, 7),
      :line(1, 2),
      :crossing(8, 9, :first),
      :crossing(8, 9, :second),
    ]
  )

  figure.undefined() == [] and figure.place_of(10) == figure.place_of(11)
}

fn has_parallels(corners: [Definition]) -> Bool {
  // Lines 11 and 12 are both perpendicular to the side from 1 to 2.
  figure = Paper(
    corners + [
      :circle(1, 1, 3),
      :circle(2, 2, 3),
      :circle(1, 1, 2),
      :circle(2, 2, 1),
      :crossing(4, 5, :away_from(3)),
      :crossing(6, 7, :first),
      :crossing(6, 7, :second),
      :line(3, 8),
      :line(9, 10),
      :crossing(11, 12, :first),
    ]
  )

  figure.undefined() == [13]
}

test "constructed tangents touch and parallels never cross" (
  n: [Coordinate; 6],
  exponent: Exponent,
) {
  corners = triangle(n, exponent) else return
  expect has_a_tangent(corners) and has_parallels(corners)
}

// Plain floats failed on the first three. The others are the thinnest that there are at this size.
test "that holds in thin triangles too" {
  n: [Coordinate; 6] = each(
    [1, 0, 0, 0, -707, 1],
    [0, 1, 1, 1, 708, 0],
    [1, 0, 0, 0, -150, 1],
    [-2000, -2000, -1999, -1999, 2000, 1999],
    [-2000, -2000, 0, -1, 1999, 1997],
    [-2000, -2000, 2000, 1999, 1999, 1998],
  )
  corners = triangle(n, each(0, 3, 6)) else panic("these aren't in a line")
  expect has_a_tangent(corners) and has_parallels(corners)
}

// The third corner is 0.00008 units from the opposite side, so the circles that reflect it overlap
// by less than the slack, and count as touching. NOTES.md accepts that.
test "it doesn't hold in a triangle that's thin enough for the slack to flatten" {
  corners = [free_point(0, 0), free_point(10_946, 6765), free_point(6765, 4181)]
  expect not has_a_tangent(corners) and not has_parallels(corners)
}

fn rounded(place: Place) -> Point { Point(place.x.to_float(), place.y.to_float()) }

// How many units a shape is from where it belongs. A line is judged where it passes each far corner
// of the plane, since a device may zoom in there.
fn displacement(shape: Shape, truth: TrueShape) -> F64 {
  match (shape, truth) {
    (:point(found), :point(place)) => distance(found, rounded(place))
    (:curve(:circle(found)), :circle(center, radius)) =>
      distance(found.center, rounded(center)) + (found.radius.to_float() - radius.to_float()).abs()
    (:curve(:straight(found, _)), :straight(from, to, _)) => {
      var worst = 0.0
      for (x, y) in [(2.1e9, 2.1e9), (2.1e9, -2.1e9), (-2.1e9, 2.1e9), (-2.1e9, -2.1e9)] {
        foot = rounded(Place(x, y).foot_on(from, to))
        worst = max(worst, distance(found.point_nearest(foot), foot))
      }

      worst
    }
    else => panic("they're of different kinds")
  }
}

fn expect_right_or_undefined(truth: TrueFigure) {
  for id, object in Paper(truth.definitions).objects {
    shape = object.shape else continue
    expect truth.shape(id) is some(right) and displacement(shape, right) <= 0.01
  }
}

// Adds random objects, on the given points and on one another. On so few points, many of them
// coincide, touch, are parallel or meet at an end.
fn TrueFigure.doodle(edit self, start: [Id], count: Int, edit rng: Rng) {
  var points = start.filter(id => @shape(id) is not none), curves = List<Id>()
  for _ in 0..count {
    (a, b, c) = (pick(points, edit rng), pick(points, edit rng), pick(points, edit rng))
    definition: Definition = if curves.size >= 4 and rng.chance(0.6) {
      branch = pick([Branch.first, :second, :away_from(a)], edit rng)
      :crossing(pick(curves, edit rng), pick(curves, edit rng), branch)
    } else {
      straight = pick(Ruler.all, edit rng).between(a, b)
      pick([straight, straight, :circle(a, a, b), :circle(a, b, c), :midpoint(a, b)], edit rng)
    }

    id = @add(definition)
    if @shape(id) is none { continue }
    if definition.role() is :point { points.push(id) } else { curves.push(id) }
  }
}

fn pick<T: Copy>(choices: [T], edit rng: Rng) -> T { choices[rng.below(choices.size)] }

fn any_position(edit rng: Rng) -> (i32, i32) {
  size = 10.pow(rng.between(0, 9))
  (i32(rng.between(1, size)), i32(rng.between(-size, size)))
}

// The compass hands the doodles points with every degree of error, from none to hopeless.
test "however long the construction, each object is where it belongs or undefined" (seed: u64) {
  var rng = random.new(seed)
  (x, y) = any_position(edit rng)
  var truth = TrueFigure(long_figures.stepped_compass(x, y, rng.between(2, 110)))
  last = Id(truth.definitions.size)
  for _ in 0..8 { truth.doodle([1, 2, 7, last - 2, last], 40, edit rng) }
  expect_right_or_undefined(truth)
}

test "that holds for every object of a grid and of a strip, large or small" {
  (x, y): (i32, i32) = each((1, 0), (1000, 100), (1000, 101), (-3_000_001, 777_777))
  expect_right_or_undefined(TrueFigure(each(long_figures.grid(x, y), long_figures.strip(x, y))))
}

test "in a short construction, all that exists is defined" (seed: u64) {
  var rng = random.new(seed)
  (x, y) = any_position(edit rng)
  var truth = TrueFigure(long_figures.stepped_compass(x, y, 2))
  for _ in 0..8 { truth.doodle([1, 2, 5, 7, 9], 40, edit rng) }
  expect Paper(truth.definitions).undefined().all(id => truth.shape(id) is none)
  expect_right_or_undefined(truth)
}

// Halves a triangle toward its first corner, many times, and returns the altitude from its third.
fn altitude_after_shrinking(corners: [Definition], halvings: Int) -> Line? {
  var figure = copy corners, b: Id = 2, c: Id = 3
  for _ in 0..halvings {
    b = long_figures.add(edit figure, :midpoint(1, b))
    c = long_figures.add(edit figure, :midpoint(1, c))
  }

  last = Id(figure.size)
  figure.extend([
    :circle(1, 1, c),
    :circle(b, b, c),
    :crossing(last + 1, last + 2, :away_from(c)),
    :line(c, last + 3),
  ])
  :straight(altitude, _) = try Paper(figure).curve(last + 4) else panic("it's a line")
  altitude
}

fn expect_altitude_to_keep_its_direction(corners: [Definition], halvings: Int) {
  full_size = altitude_after_shrinking(corners, 0) else panic("a triangle has an altitude")
  match altitude_after_shrinking(corners, halvings) {
    some(shrunk) => expect distance(shrunk.direction, full_size.direction) < 1e-11
    none => expect halvings > 25
  }
}

test "a triangle that has shrunk to the size of the tolerance gets no false altitude" {
  expect_altitude_to_keep_its_direction(
    [free_point(0, 0), free_point(40, 0), free_point(20, 10)],
    43,
  )
}

// Unlike the model, this knows nothing of the tolerance.
test "however far a triangle shrinks, its altitude is right or undefined" (n: [Grid; 6]) {
  corners = triangle([n[0], n[1], n[2], n[3], n[4], n[5]], 0) else return
  for halvings in 20..=50 { expect_altitude_to_keep_its_direction(corners, halvings) }
}
