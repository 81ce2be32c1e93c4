// What's proved about how one figure compares with another, and the lemmas that `solve` needs.
part of figure

// These are lemmas, and not claims of `place`. The prover won't look inside so large a function if
// it has a claim about its result.
proof fn only_parents_matter(definition: Definition, was: Map<Id, Object>, now: Map<Id, Object>) {
  require can_place(definition, was)
  require every parent: Id {
    if definition.names(parent) { identical(was.get(parent), now.get(parent)) }
  }

  claim can_place(definition, now) and identical(place(definition, was), place(definition, now))

  if definition is :crossing(a, b, branch) {
    prove identical(place_crossing(a, b, branch, was), place_crossing(a, b, branch, now))
  }
}

proof fn parents_are_defined(definition: Definition, objects: Map<Id, Object>) {
  require can_place(definition, objects)

  claim every parent: Id {
    if definition.names(parent) and place(definition, objects) is not none {
      is_defined(objects, parent)
    }
  }

  if definition is :crossing(a, b, branch) and place_crossing(a, b, branch, objects) is not none {
    prove is_defined(objects, a) and is_defined(objects, b)
    prove if branch is :away_from(other) { is_defined(objects, other) }
  }
}

// If nothing that an object is built on differs between two constructions, nor does the object. So
// it returns, exactly as it was, whatever else has happened in the meantime. `family` has the
// object and all that it's built on.
pub proof fn objects_return(before: Construction, after: Construction, family: Set<Id>, id: Id) {
  require family.has(id)
  require every member in family {
    before.definitions.get(member) is some(definition)
      and after.definitions.get(member) == definition
      and every parent: Id {
        if definition.names(parent) { family.has(parent) }
      }
  }

  claim if solve(before) returns was and solve(after) returns now {
    identical(was.objects.get(id), now.objects.get(id))
  }

  decreases rank(before.order, id)

  definition = before.definitions.get(id) else return
  match definition {
    :free_point(_) => {}
    :midpoint(a, b)
        | :line(a, b)
        | :segment(a, b)
        | :ray(a, b)
        | :crossing(a, b, :first | :second) => {
      objects_return(before, after, family, a)
      objects_return(before, after, family, b)
    }
    :circle(a, b, c) | :crossing(a, b, :away_from(c)) => {
      objects_return(before, after, family, a)
      objects_return(before, after, family, b)
      objects_return(before, after, family, c)
    }
  }

  if solve(before) returns was and solve(after) returns now {
    only_parents_matter(definition, was.objects, now.objects)
  }
}

// The objects' places follow from their definitions alone, whichever of them are hidden.
pub proof fn hiding_moves_nothing(before: Construction, after: Construction, id: Id) {
  require every other: Id {
    before.definitions.get(other) == after.definitions.get(other)
  }

  claim if solve(before) returns was and solve(after) returns now {
    identical(was.objects.get(id), now.objects.get(id))
  }

  decreases rank(before.order, id)

  definition = before.definitions.get(id) else return
  match definition {
    :free_point(_) => {}
    :midpoint(a, b)
        | :line(a, b)
        | :segment(a, b)
        | :ray(a, b)
        | :crossing(a, b, :first | :second) => {
      hiding_moves_nothing(before, after, a)
      hiding_moves_nothing(before, after, b)
    }
    :circle(a, b, c) | :crossing(a, b, :away_from(c)) => {
      hiding_moves_nothing(before, after, a)
      hiding_moves_nothing(before, after, b)
      hiding_moves_nothing(before, after, c)
    }
  }

  if solve(before) returns was and solve(after) returns now {
    only_parents_matter(definition, was.objects, now.objects)
  }
}

// If two constructions have the same objects under different ids, then each is in the same place
// in both, or undefined in both. So it doesn't matter in what order they were drawn or redefined.
// `new_ids` has the id in `redrawn` of the object, and of all that it's built on.
pub proof fn drawing_order_moves_nothing(
  drawn: Construction,
  redrawn: Construction,
  new_ids: Map<Id, Id>,
  id: Id,
) {
  require new_ids.has(id)
  require every member, new_id in new_ids {
    drawn.definitions.get(member) is some(definition)
      and redrawn.definitions.get(new_id) is some(other)
      and is_renumbered(definition, other, new_ids)
  }

  claim if solve(drawn) returns was and solve(redrawn) returns now {
    identical(was.objects.get(id), now.objects.get(new_ids[id]))
  }

  decreases rank(drawn.order, id)

  definition = drawn.definitions.get(id) else return
  match definition {
    :free_point(_) => {}
    :midpoint(a, b)
        | :line(a, b)
        | :segment(a, b)
        | :ray(a, b)
        | :crossing(a, b, :first | :second) => {
      drawing_order_moves_nothing(drawn, redrawn, new_ids, a)
      drawing_order_moves_nothing(drawn, redrawn, new_ids, b)
    }
    :circle(a, b, c) | :crossing(a, b, :away_from(c)) => {
      drawing_order_moves_nothing(drawn, redrawn, new_ids, a)
      drawing_order_moves_nothing(drawn, redrawn, new_ids, b)
      drawing_order_moves_nothing(drawn, redrawn, new_ids, c)
    }
  }

  other = redrawn.definitions.get(new_ids[id]) else return
  if solve(drawn) returns was and solve(redrawn) returns now {
    prove is_placed(was.objects, id, definition) and is_placed(now.objects, new_ids[id], other)
    place_ignores_ids(definition, was.objects, other, now.objects, new_ids)
  }
}

proof fn place_ignores_ids(
  one: Definition,
  was: Map<Id, Object>,
  other: Definition,
  now: Map<Id, Object>,
  new_ids: Map<Id, Id>,
) {
  require is_renumbered(one, other, new_ids) and can_place(one, was) and can_place(other, now)
  require every parent, new_id in new_ids {
    if one.names(parent) { identical(was.get(parent), now.get(new_id)) }
  }

  claim one.kind() == other.kind()
  claim identical(place(one, was), place(other, now))

  if one is :crossing(a, b, branch) and other is :crossing(x, y, new_branch) {
    prove identical(place_crossing(a, b, branch, was), place_crossing(x, y, new_branch, now))
  }
}

spec fn is_renumbered(one: Definition, other: Definition, new_ids: Map<Id, Id>) -> Bool {
  match (one, other) {
    (:free_point(here), :free_point(there)) => here == there
    (:midpoint(a, b), :midpoint(x, y))
      | (:line(a, b), :line(x, y))
      | (:segment(a, b), :segment(x, y))
      | (:ray(a, b), :ray(x, y))
      | (:crossing(a, b, :first), :crossing(x, y, :first))
      | (:crossing(a, b, :second), :crossing(x, y, :second)) =>
        new_ids.get(a) == x and new_ids.get(b) == y
    (:circle(a, b, c), :circle(x, y, z))
      | (:crossing(a, b, :away_from(c)), :crossing(x, y, :away_from(z))) =>
        new_ids.get(a) == x and new_ids.get(b) == y and new_ids.get(c) == z
    else => false
  }
}

// If `whole` is `cut` with a line for each segment and ray, then whatever is defined in `cut` is
// defined in `whole`, and in the same place. So an end can make a crossing vanish, but never move.
pub proof fn ends_move_nothing(cut: Construction, whole: Construction, id: Id) {
  require every member, definition in cut.definitions {
    whole.definitions.get(member) == definition_without_ends(definition)
  }

  claim if solve(cut) returns part and solve(whole) returns all {
    if part.objects.get(id) is some(object) and object.shape is some(shape) {
      all.objects.get(id) is some(other) and identical(other.shape, some(shape_without_ends(shape)))
    }
  }

  decreases rank(cut.order, id)

  definition = cut.definitions.get(id) else return
  match definition {
    :free_point(_) => {}
    :midpoint(a, b)
        | :line(a, b)
        | :segment(a, b)
        | :ray(a, b)
        | :crossing(a, b, :first | :second) => {
      ends_move_nothing(cut, whole, a)
      ends_move_nothing(cut, whole, b)
    }
    :circle(a, b, c) | :crossing(a, b, :away_from(c)) => {
      ends_move_nothing(cut, whole, a)
      ends_move_nothing(cut, whole, b)
      ends_move_nothing(cut, whole, c)
    }
  }

  if solve(cut) returns part and solve(whole) returns all {
    prove is_placed(all.objects, id, definition_without_ends(definition))
    place_ignores_ends(definition, part.objects, all.objects)
  }
}

proof fn place_ignores_ends(definition: Definition, part: Map<Id, Object>, all: Map<Id, Object>) {
  require can_place(definition, part) and can_place(definition, all)
  require every parent: Id {
    if definition.names(parent)
        and part.get(parent) is some(object)
        and object.shape is some(shape) {
      all.get(parent) is some(other) and identical(other.shape, some(shape_without_ends(shape)))
    }
  }

  claim if place(definition, part) is some(shape) {
    identical(place(definition_without_ends(definition), all), some(shape_without_ends(shape)))
  }

  if definition is :crossing(a, b, branch) and place_crossing(a, b, branch, part) is some(found) {
    one = curve(part, a) else return
    another = curve(part, b) else return
    whole = curve(all, a) else return
    other_whole = curve(all, b) else return
    prove identical(geometry.crossings(one, another), geometry.crossings(whole, other_whole))
    prove not whole.stops_short_of(found) and not other_whole.stops_short_of(found)
    prove identical(place_crossing(a, b, branch, all), some(found))
  }
}

spec fn definition_without_ends(definition: Definition) -> Definition {
  if definition is :segment(a, b) | :ray(a, b) { :line(a, b) } else { definition }
}

spec fn shape_without_ends(shape: Shape) -> Shape {
  if shape is :curve(:straight(line, _)) { :curve(:straight(line, :endless)) } else { shape }
}
