// Works out where every object of a construction is. The lemmas about that are in a part.
part figure_proofs

import ./construction { Construction, max_objects, rank }
import ./definition { Branch, Definition, Id, Kind, Role }
import ./geometry { Choice, Curve, Line, Point }

pub type Shape = point(Point) | curve(Curve)

// An object that's undefined has no shape.
pub data Object { kind: Kind, shape: Shape? }

// One revision of a construction. Only `solve` makes a Figure, and nothing changes one.
pub type Figure {
  pub readonly revision: Size,
  pub readonly objects: Map<Id, Object>,  // the hidden ones too
  pub readonly hidden: Set<Id>,
}
  claim @objects.size <= max_objects

// Starts from nothing each time, so the figure doesn't depend on how the points got where they are.
pub fn solve(construction: Construction) -> Figure {
  claim never panics  // So no valid edit is lost because its figure couldn't be worked out.
  claim result.revision == construction.revision
  claim identical(result.hidden, construction.hidden)
  claim every id: Id { result.objects.has(id) == construction.definitions.has(id) }

  // Each object is where its definition puts it, given where its parents are in this same figure.
  claim every id, definition in construction.definitions {
    is_placed(result.objects, id, definition)
  }

  // Nothing is defined that's built on something undefined.
  claim every id, definition in construction.definitions {
    every parent: Id {
      if definition.names(parent) and is_defined(result.objects, id) {
        is_defined(result.objects, parent)
      }
    }
  }

  // A free point is never undefined, and nor is the midpoint of two points that are defined.
  claim every id, definition in construction.definitions {
    match definition {
      :free_point(_) => is_defined(result.objects, id)
      :midpoint(a, b) => is_defined(result.objects, id)
        == (is_defined(result.objects, a) and is_defined(result.objects, b))
      else => true
    }
  }

  // A segment or a ray is undefined just when the line through its points would be.
  claim every id, definition in construction.definitions {
    match definition {
      :segment(from, to) | :ray(from, to) =>
        is_defined(result.objects, id) == (place(:line(from, to), result.objects) is not none)
      else => true
    }
  }

  var objects = Map<Id, Object>()
  for at, id in construction.order {
    invariant objects.size <= at and is_solved_up_to(construction, objects, at)

    definition = construction.definitions.get(id) else panic("the id is one of the keys")
    proof next_can_be_placed(construction, objects, at, definition)
    spec before = objects
    objects[id] = Object { kind: definition.kind(), shape: place(definition, objects) }
    proof next_disturbs_nothing(construction, before, objects, at, definition)
  }

  proof parents_are_defined(construction, objects)
  Figure { revision: construction.revision, objects, hidden: construction.hidden }
}

// Returns none if a parent is undefined, if there's no such shape where the parents are now, or if
// it can't be placed reliably. A midpoint is as reliable as its parents.
fn place(definition: Definition, objects: Map<Id, Object>) -> Shape? {
  proved require can_place(definition, objects)

  claim never panics

  match definition {
    :free_point(position) => :point(Point(F64(position.x), F64(position.y)))
    :midpoint(a, b) => :point(geometry.midpoint(try point(objects, a), try point(objects, b)))
    :crossing(a, b, branch) => :point(try place_crossing(a, b, branch, objects))
    :line(from, to) => :curve(:straight(try line_through(from, to, objects), :endless))
    :segment(from, to) =>
      :curve(:straight(try line_through(from, to, objects), :segment(try point(objects, to))))
    :ray(from, through) => :curve(:straight(try line_through(from, through, objects), :ray))
    :circle(center, from, to) => {
      (start, end) = (try point(objects, from), try point(objects, to))
      :curve(:circle(try geometry.circle(try point(objects, center), start, end)))
    }
  }
}

fn place_crossing(a: Id, b: Id, branch: Branch, objects: Map<Id, Object>) -> Point? {
  proved require can_place(:crossing(a, b, branch), objects)

  claim never panics

  choice: Choice = match branch {
    :first => :first
    :second => :second
    :away_from(other) => :farther_from(try point(objects, other))
  }

  geometry.crossing(try curve(objects, a), try curve(objects, b), choice)
}

fn line_through(from: Id, to: Id, objects: Map<Id, Object>) -> Line? {
  proved require offers(objects, from, :point) and offers(objects, to, :point)

  claim never panics

  geometry.line(try point(objects, from), try point(objects, to))
}

fn point(objects: Map<Id, Object>, id: Id) -> Point? {
  proved require offers(objects, id, :point)

  claim never panics

  :point(found) = try placed(objects, id).shape else panic("a construction checks roles")
  found
}

fn curve(objects: Map<Id, Object>, id: Id) -> Curve? {
  proved require offers(objects, id, :curve)

  claim never panics

  :curve(found) = try placed(objects, id).shape else panic("a construction checks roles")
  found
}

fn placed(objects: Map<Id, Object>, id: Id) -> read Object {
  objects.get(id) else panic("a parent is placed before its children")
}

// The rest of this file defines the terms in the claims above.

spec fn is_defined(objects: Map<Id, Object>, id: Id) -> Bool {
  objects.get(id) is some(object) and object.shape is not none
}

// Says that each parent has been placed, and is a point or a curve as the definition needs.
spec fn can_place(definition: Definition, objects: Map<Id, Object>) -> Bool {
  match definition {
    :free_point(_) => true
    :midpoint(a, b) | :line(a, b) | :segment(a, b) | :ray(a, b) =>
      offers(objects, a, :point) and offers(objects, b, :point)
    :crossing(a, b, branch) => offers(objects, a, :curve)
      and offers(objects, b, :curve)
      and if branch is :away_from(other) { offers(objects, other, :point) }
    :circle(a, b, c) =>
      offers(objects, a, :point) and offers(objects, b, :point) and offers(objects, c, :point)
  }
}

spec fn offers(objects: Map<Id, Object>, id: Id, role: Role) -> Bool {
  object = objects.get(id) else return false
  if object.shape is some(shape) { (shape is :point(_)) == (role is :point) }
}

spec fn is_placed(objects: Map<Id, Object>, id: Id, definition: Definition) -> Bool {
  object = objects.get(id) else return false
  object.kind == definition.kind()
    and can_place(definition, objects)
    and identical(object.shape, place(definition, objects))
}
