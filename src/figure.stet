// Works out where every object of a construction is.
import ./construction { Construction, max_objects, rank }
import ./definition { Branch, Definition, Id, Kind, Role }
import ./geometry { Curve, Line, Point }

// A crossing beyond this has vanished. Lines that are all but parallel, built on one another, could
// otherwise reach numbers too large to draw accurately, or infinity.
const horizon = 1e12

pub type Shape = point(Point) | curve(Curve)

// An object that's undefined has no shape.
pub data Object { kind: Kind, shape: Shape? }

// One revision of a construction. Only `solve` makes a Figure, and nothing changes one.
pub type Figure {
  pub readonly revision: Size,
  pub readonly objects: Map<Id, Object>,  // the hidden ones too
  pub readonly hidden: Set<Id>,
}
  claim @objects.size <= max_objects

// Starts from nothing each time, so the figure doesn't depend on how the points got where they are.
pub fn solve(construction: Construction) -> Figure {
  claim never panics  // So no valid edit is lost because its figure couldn't be worked out.
  claim result.revision == construction.revision
  claim identical(result.hidden, construction.hidden)
  claim every id: Id { result.objects.has(id) == construction.definitions.has(id) }

  // Each object is where its definition puts it, given where its parents are in this same figure.
  claim every id, definition in construction.definitions {
    is_placed(result.objects, id, definition)
  }

  // Nothing is defined that's built on something undefined.
  claim every id, definition in construction.definitions {
    every parent: Id {
      if definition.names(parent) and is_defined(result.objects, id) {
        is_defined(result.objects, parent)
      }
    }
  }

  // A free point is never undefined, and nor is the midpoint of two points that are defined.
  claim every id, definition in construction.definitions {
    match definition {
      :free_point(_) => is_defined(result.objects, id)
      :midpoint(a, b) => is_defined(result.objects, id)
        == (is_defined(result.objects, a) and is_defined(result.objects, b))
      else => true
    }
  }

  // A segment or a ray is undefined just when the line through its points would be.
  claim every id, definition in construction.definitions {
    match definition {
      :segment(from, to) | :ray(from, to) =>
        is_defined(result.objects, id) == (place(:line(from, to), result.objects) is not none)
      else => true
    }
  }

  var objects = Map<Id, Object>()
  ids = construction.order
  for at, id in ids {
    invariant objects.size <= at
    invariant every done: Id { objects.has(done) == ids[..at].has(done) }
    invariant every done, earlier in construction.definitions {
      if objects.has(done) { is_placed(objects, done, earlier) }
    }

    invariant every done, earlier in construction.definitions {
      every parent: Id {
        if objects.has(done) and earlier.names(parent) { objects.has(parent) }
      }
    }

    definition = construction.definitions.get(id) else panic("the id is one of the keys")
    prove every parent: Id {
      if definition.names(parent) { objects.has(parent) }
    }

    prove every parent in definition.parents() { definition.names(parent.id) }
    prove every parent in definition.parents() { offers(objects, parent.id, parent.role) }
    prove can_place(definition, objects)
    spec before = objects
    objects[id] = Object { kind: definition.kind(), shape: place(definition, objects) }
    prove every done, earlier in construction.definitions {
      if objects.has(done) { is_placed(objects, done, earlier) }
    } by {
      if objects.has(done) { only_parents_matter(earlier, before, objects) }
    }
  }

  prove every id, definition in construction.definitions {
    every parent: Id {
      if definition.names(parent) and is_defined(objects, id) { is_defined(objects, parent) }
    }
  } by {
    parents_are_defined(definition, objects)
  }

  Figure { revision: construction.revision, objects, hidden: construction.hidden }
}

spec fn is_defined(objects: Map<Id, Object>, id: Id) -> Bool {
  objects.get(id) is some(object) and object.shape is not none
}

// Says that each parent has been placed, and is a point or a curve as the definition needs.
spec fn can_place(definition: Definition, objects: Map<Id, Object>) -> Bool {
  match definition {
    :free_point(_) => true
    :midpoint(a, b) | :line(a, b) | :segment(a, b) | :ray(a, b) =>
      offers(objects, a, :point) and offers(objects, b, :point)
    :crossing(a, b, branch) => offers(objects, a, :curve)
      and offers(objects, b, :curve)
      and if branch is :away_from(other) { offers(objects, other, :point) }
    :circle(a, b, c) =>
      offers(objects, a, :point) and offers(objects, b, :point) and offers(objects, c, :point)
  }
}

spec fn offers(objects: Map<Id, Object>, id: Id, role: Role) -> Bool {
  object = objects.get(id) else return false
  if object.shape is some(shape) { (shape is :point(_)) == (role is :point) }
}

spec fn is_placed(objects: Map<Id, Object>, id: Id, definition: Definition) -> Bool {
  object = objects.get(id) else return false
  object.kind == definition.kind()
    and can_place(definition, objects)
    and identical(object.shape, place(definition, objects))
}

// These are lemmas, and not claims of `place`. The prover won't look inside so large a function if
// it has a claim about its result.
proof fn only_parents_matter(definition: Definition, was: Map<Id, Object>, now: Map<Id, Object>) {
  require can_place(definition, was)
  require every parent: Id {
    if definition.names(parent) { identical(was.get(parent), now.get(parent)) }
  }

  claim can_place(definition, now) and identical(place(definition, was), place(definition, now))

  if definition is :crossing(a, b, branch) {
    prove identical(place_crossing(a, b, branch, was), place_crossing(a, b, branch, now))
  }
}

proof fn parents_are_defined(definition: Definition, objects: Map<Id, Object>) {
  require can_place(definition, objects)

  claim every parent: Id {
    if definition.names(parent) and place(definition, objects) is not none {
      is_defined(objects, parent)
    }
  }

  if definition is :crossing(a, b, branch) and place_crossing(a, b, branch, objects) is not none {
    prove is_defined(objects, a) and is_defined(objects, b)
    prove if branch is :away_from(other) { is_defined(objects, other) }
  }
}

// If nothing that an object is built on differs between two constructions, nor does the object. So
// it returns, exactly as it was, whatever else has happened in the meantime. `family` has the
// object and all that it's built on.
pub proof fn objects_return(before: Construction, after: Construction, family: Set<Id>, id: Id) {
  require family.has(id)
  require every member in family {
    before.definitions.get(member) is some(definition)
      and after.definitions.get(member) == definition
      and every parent: Id {
        if definition.names(parent) { family.has(parent) }
      }
  }

  claim if solve(before) returns was and solve(after) returns now {
    identical(was.objects.get(id), now.objects.get(id))
  }

  decreases rank(before.order, id)

  definition = before.definitions.get(id) else return
  match definition {
    :free_point(_) => {}
    :midpoint(a, b)
        | :line(a, b)
        | :segment(a, b)
        | :ray(a, b)
        | :crossing(a, b, :first | :second) => {
      objects_return(before, after, family, a)
      objects_return(before, after, family, b)
    }
    :circle(a, b, c) | :crossing(a, b, :away_from(c)) => {
      objects_return(before, after, family, a)
      objects_return(before, after, family, b)
      objects_return(before, after, family, c)
    }
  }

  if solve(before) returns was and solve(after) returns now {
    only_parents_matter(definition, was.objects, now.objects)
  }
}

// The objects' places follow from their definitions alone, whichever of them are hidden.
pub proof fn hiding_moves_nothing(before: Construction, after: Construction, id: Id) {
  require every other: Id {
    before.definitions.get(other) == after.definitions.get(other)
  }

  claim if solve(before) returns was and solve(after) returns now {
    identical(was.objects.get(id), now.objects.get(id))
  }

  decreases rank(before.order, id)

  definition = before.definitions.get(id) else return
  match definition {
    :free_point(_) => {}
    :midpoint(a, b)
        | :line(a, b)
        | :segment(a, b)
        | :ray(a, b)
        | :crossing(a, b, :first | :second) => {
      hiding_moves_nothing(before, after, a)
      hiding_moves_nothing(before, after, b)
    }
    :circle(a, b, c) | :crossing(a, b, :away_from(c)) => {
      hiding_moves_nothing(before, after, a)
      hiding_moves_nothing(before, after, b)
      hiding_moves_nothing(before, after, c)
    }
  }

  if solve(before) returns was and solve(after) returns now {
    only_parents_matter(definition, was.objects, now.objects)
  }
}

// If two constructions have the same objects under different ids, then each is in the same place
// in both, or undefined in both. So it doesn't matter in what order they were drawn or redefined.
// `new_ids` has the id in `redrawn` of the object, and of all that it's built on.
pub proof fn drawing_order_moves_nothing(
  drawn: Construction,
  redrawn: Construction,
  new_ids: Map<Id, Id>,
  id: Id,
) {
  require new_ids.has(id)
  require every member, new_id in new_ids {
    drawn.definitions.get(member) is some(definition)
      and redrawn.definitions.get(new_id) is some(other)
      and is_renumbered(definition, other, new_ids)
  }

  claim if solve(drawn) returns was and solve(redrawn) returns now {
    identical(was.objects.get(id), now.objects.get(new_ids[id]))
  }

  decreases rank(drawn.order, id)

  definition = drawn.definitions.get(id) else return
  match definition {
    :free_point(_) => {}
    :midpoint(a, b)
        | :line(a, b)
        | :segment(a, b)
        | :ray(a, b)
        | :crossing(a, b, :first | :second) => {
      drawing_order_moves_nothing(drawn, redrawn, new_ids, a)
      drawing_order_moves_nothing(drawn, redrawn, new_ids, b)
    }
    :circle(a, b, c) | :crossing(a, b, :away_from(c)) => {
      drawing_order_moves_nothing(drawn, redrawn, new_ids, a)
      drawing_order_moves_nothing(drawn, redrawn, new_ids, b)
      drawing_order_moves_nothing(drawn, redrawn, new_ids, c)
    }
  }

  other = redrawn.definitions.get(new_ids[id]) else return
  if solve(drawn) returns was and solve(redrawn) returns now {
    prove is_placed(was.objects, id, definition) and is_placed(now.objects, new_ids[id], other)
    place_ignores_ids(definition, was.objects, other, now.objects, new_ids)
  }
}

proof fn place_ignores_ids(
  one: Definition,
  was: Map<Id, Object>,
  other: Definition,
  now: Map<Id, Object>,
  new_ids: Map<Id, Id>,
) {
  require is_renumbered(one, other, new_ids) and can_place(one, was) and can_place(other, now)
  require every parent, new_id in new_ids {
    if one.names(parent) { identical(was.get(parent), now.get(new_id)) }
  }

  claim one.kind() == other.kind()
  claim identical(place(one, was), place(other, now))

  if one is :crossing(a, b, branch) and other is :crossing(x, y, new_branch) {
    prove identical(place_crossing(a, b, branch, was), place_crossing(x, y, new_branch, now))
  }
}

spec fn is_renumbered(one: Definition, other: Definition, new_ids: Map<Id, Id>) -> Bool {
  match (one, other) {
    (:free_point(here), :free_point(there)) => here == there
    (:midpoint(a, b), :midpoint(x, y))
      | (:line(a, b), :line(x, y))
      | (:segment(a, b), :segment(x, y))
      | (:ray(a, b), :ray(x, y))
      | (:crossing(a, b, :first), :crossing(x, y, :first))
      | (:crossing(a, b, :second), :crossing(x, y, :second)) =>
        new_ids.get(a) == x and new_ids.get(b) == y
    (:circle(a, b, c), :circle(x, y, z))
      | (:crossing(a, b, :away_from(c)), :crossing(x, y, :away_from(z))) =>
        new_ids.get(a) == x and new_ids.get(b) == y and new_ids.get(c) == z
    else => false
  }
}

// If `whole` is `cut` with a line for each segment and ray, then whatever is defined in `cut` is
// defined in `whole`, and in the same place. So an end can make a crossing vanish, but never move.
pub proof fn ends_move_nothing(cut: Construction, whole: Construction, id: Id) {
  require every member, definition in cut.definitions {
    whole.definitions.get(member) == definition_without_ends(definition)
  }

  claim if solve(cut) returns part and solve(whole) returns all {
    if part.objects.get(id) is some(object) and object.shape is some(shape) {
      all.objects.get(id) is some(other) and identical(other.shape, some(shape_without_ends(shape)))
    }
  }

  decreases rank(cut.order, id)

  definition = cut.definitions.get(id) else return
  match definition {
    :free_point(_) => {}
    :midpoint(a, b)
        | :line(a, b)
        | :segment(a, b)
        | :ray(a, b)
        | :crossing(a, b, :first | :second) => {
      ends_move_nothing(cut, whole, a)
      ends_move_nothing(cut, whole, b)
    }
    :circle(a, b, c) | :crossing(a, b, :away_from(c)) => {
      ends_move_nothing(cut, whole, a)
      ends_move_nothing(cut, whole, b)
      ends_move_nothing(cut, whole, c)
    }
  }

  if solve(cut) returns part and solve(whole) returns all {
    prove is_placed(all.objects, id, definition_without_ends(definition))
    place_ignores_ends(definition, part.objects, all.objects)
  }
}

proof fn place_ignores_ends(definition: Definition, part: Map<Id, Object>, all: Map<Id, Object>) {
  require can_place(definition, part) and can_place(definition, all)
  require every parent: Id {
    if definition.names(parent)
        and part.get(parent) is some(object)
        and object.shape is some(shape) {
      all.get(parent) is some(other) and identical(other.shape, some(shape_without_ends(shape)))
    }
  }

  claim if place(definition, part) is some(shape) {
    identical(place(definition_without_ends(definition), all), some(shape_without_ends(shape)))
  }

  if definition is :crossing(a, b, branch) and place_crossing(a, b, branch, part) is some(found) {
    one = curve(part, a) else return
    another = curve(part, b) else return
    whole = curve(all, a) else return
    other_whole = curve(all, b) else return
    prove identical(geometry.crossings(one, another), geometry.crossings(whole, other_whole))
    prove not whole.stops_short_of(found) and not other_whole.stops_short_of(found)
    prove identical(place_crossing(a, b, branch, all), some(found))
  }
}

spec fn definition_without_ends(definition: Definition) -> Definition {
  if definition is :segment(a, b) | :ray(a, b) { :line(a, b) } else { definition }
}

spec fn shape_without_ends(shape: Shape) -> Shape {
  if shape is :curve(:straight(line, _)) { :curve(:straight(line, :endless)) } else { shape }
}

// Returns none if a parent is undefined, if there's no such shape where the parents are now, or if
// it can't be placed reliably. A midpoint is as reliable as its parents.
fn place(definition: Definition, objects: Map<Id, Object>) -> Shape? {
  proved require can_place(definition, objects)

  claim never panics

  match definition {
    :free_point(position) => :point(Point(F64(position.x), F64(position.y)))
    :midpoint(a, b) => :point(geometry.midpoint(try point(objects, a), try point(objects, b)))
    :crossing(a, b, branch) => :point(try place_crossing(a, b, branch, objects))
    :line(from, to) => :curve(:straight(try line_through(from, to, objects), :endless))
    :segment(from, to) =>
      :curve(:straight(try line_through(from, to, objects), :segment(try point(objects, to))))
    :ray(from, through) => :curve(:straight(try line_through(from, through, objects), :ray))
    :circle(center, from, to) => {
      (start, end) = (try point(objects, from), try point(objects, to))
      :curve(:circle(try geometry.circle(try point(objects, center), start, end)))
    }
  }
}

fn place_crossing(a: Id, b: Id, branch: Branch, objects: Map<Id, Object>) -> Point? {
  proved require can_place(:crossing(a, b, branch), objects)

  claim never panics

  (one, another) = (try curve(objects, a), try curve(objects, b))
  both = try geometry.crossings(one, another)
  chosen = match branch {
    :first => both.first
    :second => both.second
    :away_from(other) => try both.farther_from(try point(objects, other))
  }

  // The branch is chosen before the ends are looked at, so that its twin can't stand in for it.
  if one.stops_short_of(chosen) or another.stops_short_of(chosen) { return none }
  if chosen.largest_coordinate() <= horizon and chosen.is_reliable() { chosen } else { none }
}

fn line_through(from: Id, to: Id, objects: Map<Id, Object>) -> Line? {
  proved require offers(objects, from, :point) and offers(objects, to, :point)

  claim never panics

  geometry.line(try point(objects, from), try point(objects, to))
}

fn point(objects: Map<Id, Object>, id: Id) -> Point? {
  proved require offers(objects, id, :point)

  claim never panics

  :point(found) = try placed(objects, id).shape else panic("a construction checks roles")
  found
}

fn curve(objects: Map<Id, Object>, id: Id) -> Curve? {
  proved require offers(objects, id, :curve)

  claim never panics

  :curve(found) = try placed(objects, id).shape else panic("a construction checks roles")
  found
}

fn placed(objects: Map<Id, Object>, id: Id) -> read Object {
  objects.get(id) else panic("a parent is placed before its children")
}
