// The objects that callers have defined, and the rules for changing them.
import ./definition { Definition, Id, Parent, Position }

pub const max_objects = 1000

pub type IdList = List<Id> where 1 <= it.size <= 1000

pub type Edit =
  | add(Definition)
  | add_hidden(Definition)
  | move(id: Id, to: Position)
  | redefine(id: Id, definition: Definition)
  | remove(Id)
  | hide(IdList)
  | show(IdList)

pub type Refusal = full | no_such_object | circular | wrong_role | not_free | in_use

pub type Construction {
  pub readonly revision: Size = 0,
  pub readonly definitions: Map<Id, Definition> = Map(),
  pub readonly order: List<Id> = [],  // all the objects, each after those that it's built on
  pub readonly hidden: Set<Id> = Set(),
  // Ids are never used again, so a request from a device that is behind can't hit a newer object.
  last_id: Id = 0,
}
  claim @definitions.size <= max_objects
  claim every id, _ in @definitions { id <= @last_id }
  claim every id in @hidden { @definitions.has(id) }
  // Each object is built on ones that still exist, and have the roles that it needs.
  claim every _, definition in @definitions {
    every parent in definition.parents() { provides(@definitions, parent) }
  }
  // The order has each object once, and after its parents.
  claim @order.size == @definitions.size and @order.all_distinct(id => id)
  claim every id: Id { @order.has(id) == @definitions.has(id) }
  claim every id, definition in @definitions {
    every parent: Id {
      if definition.names(parent) { rank(@order, parent) < rank(@order, id) }
    }
  }

pub spec fn rank(order: [Id], id: Id) -> Int { order.find(id) else order.size }

spec fn provides(definitions: Map<Id, Definition>, parent: Parent) -> Bool {
  definitions.get(parent.id) is some(found) and found.role() == parent.role
}

pub spec fn Construction.is_built_on(self, id: Id, parent: Id) -> Bool {
  @definitions.get(id) is some(definition) and definition.names(parent)
}

// If each object in a chain is built on the next, the chain neither comes back nor dangles.
pub proof fn nothing_depends_on_itself(construction: Construction, chain: [Id]) {
  require chain.size >= 2
  require every i in 1..chain.size { construction.is_built_on(chain[i - 1], chain[i]) }

  claim rank(construction.order, chain[chain.size - 1]) < rank(construction.order, chain[0])
  claim construction.definitions.has(chain[chain.size - 1])

  if chain.size > 2 {
    nothing_depends_on_itself(construction, chain[..chain.size - 1])
  }
}

pub fn Construction.new() -> Construction {
  claim result.revision == 0 and result.definitions.is_empty() and result.last_id == 0
  claim result.hidden.is_empty()

  Construction {}
}

// Makes the next revision, and returns the id of the object that was edited, or the first of them.
pub fn Construction.apply(edit self, change: Edit) -> Id fails Refusal {
  // A valid edit is never refused, whatever it does to the figure, and no other is done.
  claim succeeds == (old self).allows(change)
  claim if fails refusal { (old self).has_fault(change, refusal) }
  claim if fails { identical(self, old self) } else { @follows(old self, change, result) }

  id = match change {
    :add(definition) => @add(definition)
    :add_hidden(definition) => @add_hidden(definition)
    :move(id, to) => @move(id, to)
    :redefine(id, definition) => @redefine(id, definition)
    :remove(id) => @remove(id)
    :hide(ids) => @hide(ids)
    :show(ids) => @show(ids)
  }

  @revision += 1
  id
}

fn Construction.add(edit self, definition: Definition) -> Id fails Refusal {
  if @definitions.size >= max_objects { fail Refusal.full }
  id = @last_id.checked_add(1) else fail Refusal.full
  @check_parents(definition, dependents: Set())
  @last_id = id
  @definitions[id] = definition
  @order.push(id)
  id
}

fn Construction.add_hidden(edit self, definition: Definition) -> Id fails Refusal {
  id = @add(definition)
  @hidden.add(id)
  id
}

fn Construction.move(edit self, id: Id, to: Position) -> Id fails Refusal {
  if @find(id) is not :free_point(_) { fail Refusal.not_free }
  @definitions[id] = :free_point(to)
  id
}

// The object keeps its role, so that whatever is built on it still makes sense.
fn Construction.redefine(edit self, id: Id, definition: Definition) -> Id fails Refusal {
  if @find(id).role() != definition.role() { fail Refusal.wrong_role }
  dependents = @dependents_of(id)
  prove dependents.has(id)
  prove every child, existing in @definitions {
    every parent: Id {
      if existing.names(parent) and dependents.has(parent) { dependents.has(child) }
    }
  }

  @check_parents(definition, dependents)
  prove every parent: Id {
    if definition.names(parent) { @order.has(parent) and not dependents.has(parent) }
  }

  @definitions[id] = definition
  @order = moved_to_end(@order, dependents)  // That puts them all after the new parents.
  id
}

fn Construction.remove(edit self, id: Id) -> Id fails Refusal {
  if not @definitions.has(id) { fail Refusal.no_such_object }
  if @is_in_use(id) { fail Refusal.in_use }
  @definitions.swap_remove(id)
  @order.retain(other => other != id)
  @hidden.swap_remove(id)
  id
}

fn Construction.hide(edit self, ids: IdList) -> Id fails Refusal {
  @check_all_exist(ids)
  @hidden.extend(ids)
  ids[0]
}

fn Construction.show(edit self, ids: IdList) -> Id fails Refusal {
  @check_all_exist(ids)
  @hidden.remove_all(Set.of(ids))
  ids[0]
}

fn Construction.check_all_exist(self, ids: [Id]) fails Refusal {
  if not ids.all(id => @definitions.has(id)) { fail Refusal.no_such_object }
}

fn Construction.find(self, id: Id) -> Definition fails Refusal {
  @definitions.get(id) else fail Refusal.no_such_object
}

// `dependents` are those of the object that's being defined.
fn Construction.check_parents(self, definition: Definition, dependents: Set<Id>) fails Refusal {
  spec names_a_dependent = any id: Id { definition.names(id) and dependents.has(id) }
  claim succeeds == (@can_build(definition) and not names_a_dependent)
  claim if succeeds {
    every parent in definition.parents() { provides(@definitions, parent) }
  }

  claim if fails refusal {
    match refusal {
      :no_such_object => @lacks_parent(definition)
      :circular => names_a_dependent
      :wrong_role => @misuses_parent(definition)
      else => false
    }
  }

  for parent in definition.parents() {
    found = @find(parent.id)
    if dependents.has(parent.id) { fail Refusal.circular }
    if found.role() != parent.role { fail Refusal.wrong_role }
  }
}

// Returns the object itself and all that is built on it, directly or through others.
fn Construction.dependents_of(self, id: Id) -> Set<Id> {
  claim every other: Id {
    result.has(other) == (@definitions.has(other) and @leads_to(other, id))
  }

  var found = Set<Id>()
  for at, other in @order {
    invariant every done: Id {
      found.has(done) == (rank(@order, done) < at and @leads_to(done, id))
    }

    prove rank(@order, other) == at
    prove every parent: Id {
      if @is_built_on(other, parent) { found.has(parent) == @leads_to(parent, id) }
    }

    if other == id or @definitions[other].parents().any(parent => found.has(parent.id)) {
      found.add(other)
    }
  }

  found
}

fn moved_to_end(order: [Id], moved: Set<Id>) -> List<Id> {
  claim is_permutation(result, order)
  claim every a in order {
    every b in moved {
      if not moved.has(a) { rank(result, a) < rank(result, b) }
    }
  }

  // Any other two keep their order.
  claim every a: Id {
    every b: Id {
      if rank(order, a) < rank(order, b) and order.has(b) and (moved.has(b) or not moved.has(a)) {
        rank(result, a) < rank(result, b)
      }
    }
  } by {
    filter_keeps_order(order, id => not moved.has(id), a, b)
    filter_keeps_order(order, id => moved.has(id), a, b)
  }

  proof permutation_partition(order, id => not moved.has(id), id => moved.has(id))
  order.filter(id => not moved.has(id)) + order.filter(id => moved.has(id))
}

proof fn filter_keeps_order(order: [Id], keeps: fn(Id) -> Bool, a: Id, b: Id) {
  claim if rank(order, a) < rank(order, b) and keeps(a) {
    rank(order.filter(keeps), a) < rank(order.filter(keeps), b)
  }

  if order.size > 0 { filter_keeps_order(order[..order.size - 1], keeps, a, b) }
}

fn Construction.is_in_use(self, id: Id) -> Bool {
  @definitions.any((_, definition) => definition.parents().any(parent => parent.id == id))
}

// The rest of this file says what PROTOCOL.md allows, for the claims on `apply`. It spells out the
// roles and limits again, so that a slip in `role`, `parents` or a constant can't change both.

pub spec fn Construction.allows(self, change: Edit) -> Bool {
  match change {
    :add(definition) | :add_hidden(definition) => @has_room() and @can_build(definition)
    :move(id, _) => @definitions.get(id) is some(:free_point(_))
    :redefine(id, definition) =>
      @keeps_role(id, definition) and @can_build(definition) and not @makes_loop(id, definition)
    :remove(id) => @definitions.has(id) and not @has_children(id)
    :hide(ids) | :show(ids) => every id in ids { @definitions.has(id) }
  }
}

// Says that this is the revision after `before`, and differs just by `change`, whose DONE has `id`.
pub spec fn Construction.follows(self, before: Construction, change: Edit, id: Id) -> Bool {
  is_done = match change {
    :add(definition) | :add_hidden(definition) =>
      id == before.last_id + 1 and @definitions.get(id) == definition
    :move(moved, to) => id == moved and @definitions.get(id) == :free_point(to)
    :redefine(redefined, definition) => id == redefined and @definitions.get(id) == definition
    :remove(removed) => id == removed and not @definitions.has(id)
    :hide(ids) | :show(ids) => id == ids[0] and @definitions.get(id) == before.definitions.get(id)
  }

  hides_as_asked = every other: Id {
    @hidden.has(other) == match change {
      :add(_) | :remove(_) => other != id and before.hidden.has(other)
      :add_hidden(_) => other == id or before.hidden.has(other)
      :move(_, _) | :redefine(_, _) => before.hidden.has(other)
      :hide(ids) => ids.has(other) or before.hidden.has(other)
      :show(ids) => not ids.has(other) and before.hidden.has(other)
    }
  }

  // Ids count up by one, so none is used again, and they don't run out early.
  last_id = if change is :add(_) | :add_hidden(_) { id } else { before.last_id }
  is_done
    and hides_as_asked
    and @revision == before.revision + 1
    and @last_id == last_id
    and every other: Id {
      other == id or @definitions.get(other) == before.definitions.get(other)
    }
}

spec fn Construction.has_room(self) -> Bool { @definitions.size < 1000 and @last_id < 0xffff_ffff }

spec fn Construction.has_point(self, id: Id) -> Bool {
  @definitions.get(id) is some(:free_point(_) | :midpoint(_, _) | :crossing(_, _, _))
}

spec fn Construction.has_curve(self, id: Id) -> Bool {
  @definitions.get(id) is some(:line(_, _) | :circle(_, _, _) | :segment(_, _) | :ray(_, _))
}

spec fn Construction.can_build(self, definition: Definition) -> Bool {
  match definition {
    :free_point(_) => true
    :midpoint(a, b) | :line(a, b) | :segment(a, b) | :ray(a, b) => @has_point(a) and @has_point(b)
    :crossing(a, b, :first | :second) => @has_curve(a) and @has_curve(b)
    :crossing(a, b, :away_from(other)) => @has_curve(a) and @has_curve(b) and @has_point(other)
    :circle(center, from, to) => @has_point(center) and @has_point(from) and @has_point(to)
  }
}

spec fn Construction.keeps_role(self, id: Id, definition: Definition) -> Bool {
  if definition is :line(_, _) | :circle(_, _, _) | :segment(_, _) | :ray(_, _) {
    @has_curve(id)
  } else {
    @has_point(id)
  }
}

spec fn Construction.makes_loop(self, id: Id, definition: Definition) -> Bool {
  any parent: Id { definition.names(parent) and @leads_to(parent, id) }
}

// Says that `id` is `target`, or is built on it, directly or through others.
spec fn Construction.leads_to(self, id: Id, target: Id) -> Bool {
  decreases rank(@order, id)

  id == target or any parent: Id { @is_built_on(id, parent) and @leads_to(parent, target) }
}

spec fn Construction.has_children(self, id: Id) -> Bool {
  any _, definition in @definitions { definition.names(id) }
}

// An edit may have several faults, and any of them will do as the reason for refusing it.
pub spec fn Construction.has_fault(self, change: Edit, fault: Refusal) -> Bool {
  match (fault, change) {
    (:full, :add(_) | :add_hidden(_)) => not @has_room()
    (:no_such_object, :add(definition) | :add_hidden(definition)) => @lacks_parent(definition)
    (:no_such_object, :move(id, _) | :remove(id)) => not @definitions.has(id)
    (:no_such_object, :redefine(id, definition)) =>
      not @definitions.has(id) or @lacks_parent(definition)
    (:no_such_object, :hide(ids) | :show(ids)) => any id in ids { not @definitions.has(id) }
    (:circular, :redefine(id, definition)) => @makes_loop(id, definition)
    (:wrong_role, :add(definition) | :add_hidden(definition)) => @misuses_parent(definition)
    (:wrong_role, :redefine(id, definition)) =>
      @definitions.has(id) and (not @keeps_role(id, definition) or @misuses_parent(definition))
    (:not_free, :move(id, _)) => @definitions.has(id) and not @allows(change)
    (:in_use, :remove(id)) => @has_children(id)
    else => false
  }
}

spec fn Construction.lacks_parent(self, definition: Definition) -> Bool {
  any parent: Id { definition.names(parent) and not @definitions.has(parent) }
}

spec fn Construction.misuses_parent(self, definition: Definition) -> Bool {
  match definition {
    :free_point(_) => false
    :midpoint(a, b) | :line(a, b) | :segment(a, b) | :ray(a, b) => @has_curve(a) or @has_curve(b)
    :crossing(a, b, :first | :second) => @has_point(a) or @has_point(b)
    :crossing(a, b, :away_from(other)) => @has_point(a) or @has_point(b) or @has_curve(other)
    :circle(center, from, to) => @has_curve(center) or @has_curve(from) or @has_curve(to)
  }
}
