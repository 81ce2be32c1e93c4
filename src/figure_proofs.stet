// What's proved about how two figures compare, and the lemmas that `solve` needs.
//
// There are two arguments here, one about ids and one about ends. Each is made for a single object,
// given its parents, and `by_induction` then carries it through the whole construction.
part of figure

proof fn by_induction(construction: Construction, holds: fn(Id) -> Bool, id: Id) {
  require every member: Id { is_inherited(construction, holds, member) }

  claim holds(id)

  decreases rank(construction.order, id)

  prove every parent: Id {
    if construction.is_built_on(id, parent) { holds(parent) }
  } by {
    by_induction(construction, holds, parent)
  }
}

// Says that what holds of all of this object's parents holds of it too.
spec fn is_inherited(construction: Construction, holds: fn(Id) -> Bool, id: Id) -> Bool {
  holds_of_parents = every parent: Id {
    if construction.is_built_on(id, parent) { holds(parent) }
  }

  if holds_of_parents { holds(id) }
}

// If two constructions have the same objects under different ids, then each is in the same place
// in both, or undefined in both. So it doesn't matter in what order they were drawn or redefined.
// `new_id` gives the id in `redrawn` of the object, and of all that it's built on.
pub proof fn drawing_order_moves_nothing(
  drawn: Construction,
  redrawn: Construction,
  new_id: fn(Id) -> Id?,
  id: Id,
) {
  require every member: Id {
    if new_id(member) is some(renumbered) {
      drawn.definitions.get(member) is some(definition)
        and redrawn.definitions.get(renumbered) is some(other)
        and is_renumbered(definition, other, new_id)
    }
  }

  claim if solve(drawn) returns was and solve(redrawn) returns now {
    stays_put(was.objects, now.objects, new_id, id)
  }

  if solve(drawn) returns was and solve(redrawn) returns now {
    prove every member: Id {
      is_inherited(drawn, object => stays_put(was.objects, now.objects, new_id, object), member)
    } by {
      if new_id(member) is some(renumbered)
          and drawn.definitions.get(member) is some(definition)
          and redrawn.definitions.get(renumbered) is some(other) {
        prove is_placed(was.objects, member, definition)
        prove is_placed(now.objects, renumbered, other)
        place_ignores_ids(definition, was.objects, other, now.objects, new_id)
      }
    }

    by_induction(drawn, object => stays_put(was.objects, now.objects, new_id, object), id)
  }
}

proof fn place_ignores_ids(
  one: Definition,
  was: Map<Id, Object>,
  other: Definition,
  now: Map<Id, Object>,
  new_id: fn(Id) -> Id?,
) {
  require is_renumbered(one, other, new_id) and can_place(one, was)

  spec parents_stay_put = every parent: Id {
    if one.names(parent) { stays_put(was, now, new_id, parent) }
  }

  claim one.kind() == other.kind()
  claim if parents_stay_put {
    can_place(other, now) and identical(place(one, was), place(other, now))
  }

  if parents_stay_put and one is :crossing(a, b, branch) and other is :crossing(x, y, new_branch) {
    prove identical(place_crossing(a, b, branch, was), place_crossing(x, y, new_branch, now))
  }
}

spec fn stays_put(
  was: Map<Id, Object>,
  now: Map<Id, Object>,
  new_id: fn(Id) -> Id?,
  id: Id,
) -> Bool {
  if new_id(id) is some(renumbered) { identical(was.get(id), now.get(renumbered)) }
}

spec fn is_renumbered(one: Definition, other: Definition, new_id: fn(Id) -> Id?) -> Bool {
  match (one, other) {
    (:free_point(here), :free_point(there)) => here == there
    (:midpoint(a, b), :midpoint(x, y))
      | (:line(a, b), :line(x, y))
      | (:segment(a, b), :segment(x, y))
      | (:ray(a, b), :ray(x, y))
      | (:crossing(a, b, :first), :crossing(x, y, :first))
      | (:crossing(a, b, :second), :crossing(x, y, :second)) => new_id(a) == x and new_id(b) == y
    (:circle(a, b, c), :circle(x, y, z))
      | (:crossing(a, b, :away_from(c)), :crossing(x, y, :away_from(z))) =>
        new_id(a) == x and new_id(b) == y and new_id(c) == z
    else => false
  }
}

// If nothing that an object is built on differs between two constructions, nor does the object. So
// it returns, exactly as it was, whatever else has happened in the meantime. `family` has the
// object and all that it's built on.
pub proof fn objects_return(before: Construction, after: Construction, family: Set<Id>, id: Id) {
  require family.has(id)
  require every member in family {
    before.definitions.get(member) is some(definition)
      and after.definitions.get(member) == definition
      and every parent: Id {
        if definition.names(parent) { family.has(parent) }
      }
  }

  claim if solve(before) returns was and solve(after) returns now {
    identical(was.objects.get(id), now.objects.get(id))
  }

  drawing_order_moves_nothing(
    before,
    after,
    member => if family.has(member) { some(member) } else { none },
    id,
  )
}

// The objects' places follow from their definitions alone, whichever of them are hidden.
pub proof fn hiding_moves_nothing(before: Construction, after: Construction, id: Id) {
  require every other: Id {
    before.definitions.get(other) == after.definitions.get(other)
  }

  claim if solve(before) returns was and solve(after) returns now {
    identical(was.objects.get(id), now.objects.get(id))
  }

  drawing_order_moves_nothing(
    before,
    after,
    member => if before.definitions.has(member) { some(member) } else { none },
    id,
  )
}

// If `whole` is `cut` with a line for each segment and ray, then whatever is defined in `cut` is
// defined in `whole`, and in the same place. So an end can make a crossing vanish, but never move.
pub proof fn ends_move_nothing(cut: Construction, whole: Construction, id: Id) {
  require every member, definition in cut.definitions {
    whole.definitions.get(member) == definition_without_ends(definition)
  }

  claim if solve(cut) returns part and solve(whole) returns all {
    only_loses_ends(part.objects, all.objects, id)
  }

  if solve(cut) returns part and solve(whole) returns all {
    prove every member: Id {
      is_inherited(cut, object => only_loses_ends(part.objects, all.objects, object), member)
    } by {
      if cut.definitions.get(member) is some(definition) {
        prove is_placed(all.objects, member, definition_without_ends(definition))
        place_ignores_ends(definition, part.objects, all.objects)
      }
    }

    by_induction(cut, object => only_loses_ends(part.objects, all.objects, object), id)
  }
}

proof fn place_ignores_ends(definition: Definition, part: Map<Id, Object>, all: Map<Id, Object>) {
  require can_place(definition, part) and can_place(definition, all)

  spec parents_only_lose_ends = every parent: Id {
    if definition.names(parent) { only_loses_ends(part, all, parent) }
  }

  claim if parents_only_lose_ends and place(definition, part) is some(shape) {
    identical(place(definition_without_ends(definition), all), some(shape_without_ends(shape)))
  }

  if parents_only_lose_ends
      and definition is :crossing(a, b, branch)
      and place_crossing(a, b, branch, part) is some(found) {
    one = curve(part, a) else return
    another = curve(part, b) else return
    prove identical(curve(all, a), some(curve_without_ends(one)))
    prove identical(curve(all, b), some(curve_without_ends(another)))
    match branch {
      :first => crossing_ignores_ends(one, another, :first)
      :second => crossing_ignores_ends(one, another, :second)
      :away_from(id) => {
        other = point(part, id) else return
        prove identical(point(all, id), some(other))
        crossing_ignores_ends(one, another, :farther_from(other))
      }
    }
  }
}

proof fn crossing_ignores_ends(a: Curve, b: Curve, choice: Choice) {
  claim if geometry.crossing(a, b, choice) is some(found) {
    identical(geometry.crossing(curve_without_ends(a), curve_without_ends(b), choice), some(found))
  }

  prove identical(
    geometry.crossings(a, b),
    geometry.crossings(curve_without_ends(a), curve_without_ends(b)),
  )
}

spec fn only_loses_ends(part: Map<Id, Object>, all: Map<Id, Object>, id: Id) -> Bool {
  if part.get(id) is some(object) and object.shape is some(shape) {
    all.get(id) is some(other) and identical(other.shape, some(shape_without_ends(shape)))
  }
}

spec fn definition_without_ends(definition: Definition) -> Definition {
  if definition is :segment(a, b) | :ray(a, b) { :line(a, b) } else { definition }
}

spec fn shape_without_ends(shape: Shape) -> Shape {
  if shape is :curve(cut) { :curve(curve_without_ends(cut)) } else { shape }
}

spec fn curve_without_ends(cut: Curve) -> Curve {
  if cut is :straight(line, _) { :straight(line, :endless) } else { cut }
}

// The rest of this file has the steps of `solve`. They're lemmas, and not claims of `place`, since
// the prover won't look inside so large a function if it has a claim about its result.

// Says that `objects` has just the first `count` in the construction's order, each in its place.
spec fn is_solved_up_to(construction: Construction, objects: Map<Id, Object>, count: Int) -> Bool {
  0 <= count <= construction.order.size
    and every id: Id { objects.has(id) == construction.order[..count].has(id) }
    and every id, definition in construction.definitions {
      if objects.has(id) { is_placed(objects, id, definition) }
    }
}

proof fn next_can_be_placed(
  construction: Construction,
  objects: Map<Id, Object>,
  at: Int,
  definition: Definition,
) {
  require is_solved_up_to(construction, objects, at) and at < construction.order.size
  require construction.definitions.get(construction.order[at]) == definition

  claim can_place(definition, objects)

  prove every parent: Id {
    if definition.names(parent) { objects.has(parent) }
  }

  prove every parent in definition.parents() { definition.names(parent.id) }
  prove every parent in definition.parents() { offers(objects, parent.id, parent.role) }
}

proof fn next_disturbs_nothing(
  construction: Construction,
  before: Map<Id, Object>,
  after: Map<Id, Object>,
  at: Int,
  definition: Definition,
) {
  require is_solved_up_to(construction, before, at) and at < construction.order.size
  require construction.definitions.get(construction.order[at]) == definition
  require can_place(definition, before)
  require after.get(construction.order[at]) is some(object)
    and object.kind == definition.kind()
    and identical(object.shape, place(definition, before))
  require every id: Id {
    if id != construction.order[at] { identical(after.get(id), before.get(id)) }
  }

  claim is_solved_up_to(construction, after, at + 1)

  prove every id, placed in construction.definitions {
    if after.has(id) { is_placed(after, id, placed) }
  } by {
    if after.has(id) {
      place_ignores_ids(placed, before, placed, after, same => some(same))
    }
  }
}

proof fn parents_are_defined(construction: Construction, objects: Map<Id, Object>) {
  require every id, definition in construction.definitions { is_placed(objects, id, definition) }

  claim every id, definition in construction.definitions {
    every parent: Id {
      if definition.names(parent) and is_defined(objects, id) { is_defined(objects, parent) }
    }
  } by {
    if definition is :crossing(a, b, branch) and place_crossing(a, b, branch, objects) is not none {
      prove is_defined(objects, a) and is_defined(objects, b)
      prove if branch is :away_from(other) { is_defined(objects, other) }
    }
  }
}
