// Compares figures with the model in true_figure.tests, to see what rounding has done to them.
import random { Rng }
import ../definition { Branch, Definition, Id }
import ../figure { Shape }
import ../geometry { Point }
import ../long_figures
import ../true_figure { Place, TrueFigure, TrueShape }
import ./paper { Paper, Ruler, distance }

fn rounded(place: Place) -> Point { Point(place.x.to_float(), place.y.to_float()) }

// How many units a shape is from where it belongs. A line is judged where it passes each far corner
// of the plane, since a device may zoom in there.
fn displacement(shape: Shape, truth: TrueShape) -> F64 {
  match (shape, truth) {
    (:point(found), :point(place)) => distance(found, rounded(place))
    (:curve(:circle(found)), :circle(center, radius)) =>
      distance(found.center, rounded(center)) + (found.radius.to_float() - radius.to_float()).abs()
    (:curve(:straight(found, _)), :straight(from, to, _)) => {
      var worst = 0.0
      for (x, y) in [(2.1e9, 2.1e9), (2.1e9, -2.1e9), (-2.1e9, 2.1e9), (-2.1e9, -2.1e9)] {
        foot = rounded(Place(x, y).foot_on(from, to))
        worst = max(worst, distance(found.point_nearest(foot), foot))
      }

      worst
    }
    else => panic("they're of different kinds")
  }
}

fn expect_right_or_undefined(truth: TrueFigure) {
  for id, object in Paper(truth.definitions).objects {
    shape = object.shape else continue
    expect truth.shape(id) is some(right) and displacement(shape, right) <= 0.01
  }
}

// Adds random objects, on the given points and on one another. On so few points, many of them
// coincide, touch, are parallel or meet at an end.
fn TrueFigure.doodle(edit self, start: [Id], count: Int, edit rng: Rng) {
  var points = start.filter(id => @shape(id) is not none), curves = List<Id>()
  for _ in 0..count {
    (a, b, c) = (pick(points, edit rng), pick(points, edit rng), pick(points, edit rng))
    definition: Definition = if curves.size >= 4 and rng.chance(0.6) {
      branch = pick([Branch.first, :second, :away_from(a)], edit rng)
      :crossing(pick(curves, edit rng), pick(curves, edit rng), branch)
    } else {
      straight = pick(Ruler.all, edit rng).between(a, b)
      pick([straight, straight, :circle(a, a, b), :circle(a, b, c), :midpoint(a, b)], edit rng)
    }

    id = @add(definition)
    if @shape(id) is none { continue }
    if definition.role() is :point { points.push(id) } else { curves.push(id) }
  }
}

fn pick<T: Copy>(choices: [T], edit rng: Rng) -> T { choices[rng.below(choices.size)] }

fn any_position(edit rng: Rng) -> (i32, i32) {
  size = 10.pow(rng.between(0, 9))
  (i32(rng.between(1, size)), i32(rng.between(-size, size)))
}

// The compass hands the doodles points with every degree of error, from none to hopeless.
test "however long the construction, each object is where it belongs or undefined" (seed: u64) {
  var rng = random.new(seed)
  (x, y) = any_position(edit rng)
  var truth = TrueFigure(long_figures.stepped_compass(x, y, rng.between(2, 110)))
  last = Id(truth.definitions.size)
  for _ in 0..8 { truth.doodle([1, 2, 7, last - 2, last], 40, edit rng) }
  expect_right_or_undefined(truth)
}

test "each object of a grid or a strip, large or small, is where it belongs or undefined" {
  (x, y): (i32, i32) = each((1, 0), (1000, 100), (1000, 101), (-3_000_001, 777_777))
  expect_right_or_undefined(TrueFigure(each(long_figures.grid(x, y), long_figures.strip(x, y))))
}

test "in a short construction, all that exists is defined" (seed: u64) {
  var rng = random.new(seed)
  (x, y) = any_position(edit rng)
  var truth = TrueFigure(long_figures.stepped_compass(x, y, 2))
  for _ in 0..8 { truth.doodle([1, 2, 5, 7, 9], 40, edit rng) }
  expect Paper(truth.definitions).undefined().all(id => truth.shape(id) is none)
  expect_right_or_undefined(truth)
}
