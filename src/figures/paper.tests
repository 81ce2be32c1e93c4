// What the tests of whole figures share.
import ../construction { Construction, Edit }
import ../definition { Definition, Id, Position }
import ../figure { Object, solve }
import ../geometry { Curve, Point }
import ../helpers { at, construction_of, free_point }

// A construction, and its objects as `solve` places them.
pub type Paper { construction: Construction, pub readonly objects: Map<Id, Object> }

// The ids count up from 1.
pub fn Paper.new(definitions: [Definition]) -> Paper {
  construction = construction_of(definitions)
  Paper { objects: solve(construction).objects, construction }
}

pub fn Paper.apply(edit self, change: Edit) -> Id {
  id = @construction.apply(change)
  @objects = solve(@construction).objects
  id
}

// Returns a copy of the paper as the drag leaves it.
pub fn Paper.drag(edit self, id: Id, x: Int, y: Int) -> Paper {
  _ = @apply(:move(id, Position { x: i32(x), y: i32(y) }))
  self
}

pub fn Paper.position_of(self, id: Id) -> Position {
  some(:free_point(position)) = @construction.definitions.get(id) else panic("it isn't free")
  position
}

pub fn Paper.undefined(self) -> List<Id> {
  @objects.filter_map((id, object) => if object.shape is none { id } else { none })
}

// Returns none if it's undefined.
pub fn Paper.point(self, id: Id) -> Point? {
  :point(found) = try @objects[id].shape else panic("it isn't a point")
  found
}

// Returns none if it's undefined.
pub fn Paper.curve(self, id: Id) -> Curve? {
  :curve(found) = try @objects[id].shape else panic("it isn't a curve")
  found
}

pub fn Paper.place_of(self, id: Id) -> Point { @point(id) else panic("the point is undefined") }

pub fn Paper.has_point(self, id: Id, x: Int, y: Int) -> Bool {
  distance(@place_of(id), at(x, y)) < 1e-12
}

pub fn distance(a: Point, b: Point) -> F64 { geometry.distance(a, b).to_float() }

pub type Ruler = line | segment | ray

pub fn Ruler.between(self, from: Id, to: Id) -> Definition {
  match self {
    :line => :line(from, to)
    :segment => :segment(from, to)
    :ray => :ray(from, to)
  }
}

pub type Grid = Int where -4 <= it <= 4
pub type Coordinate = Int where -2000 <= it <= 2000

// A figure is enlarged by a number to this power.
pub type Exponent = Int where 0 <= it <= 6

// Returns three free points, or none if they're in a line.
pub fn triangle(n: [Coordinate; 6], exponent: Exponent) -> List<Definition>? {
  if (n[2] - n[0]) * (n[5] - n[1]) == (n[3] - n[1]) * (n[4] - n[0]) { return none }
  List.filled_by(3, i => free_point(n[2 * i] * 10.pow(exponent), n[2 * i + 1] * 10.pow(exponent)))
}
