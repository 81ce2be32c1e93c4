// The objects that callers have defined, and the rules for changing them.
import ./definition { Definition, Id }

pub const max_objects = 1000

pub type Edit = | add(Definition)

pub type Refusal = full

pub type Construction {
  pub readonly revision: Size = 0,
  pub readonly definitions: Map<Id, Definition> = Map(),
  // Ids are never used again, so a request from a device that is behind can't hit a newer object.
  last_id: Id = 0,
}
  claim @definitions.size <= max_objects
  claim every id, _ in @definitions { id <= @last_id }

pub fn Construction.new() -> Construction { Construction {} }

// Makes the next revision, and returns the id of the object that was edited.
pub fn Construction.apply(edit self, change: Edit) -> Id fails Refusal {
  claim if fails { identical(self, old self) } else { @revision == old @revision + 1 }

  id = match change {
    :add(definition) => @add(definition)
  }

  @revision += 1
  id
}

fn Construction.add(edit self, definition: Definition) -> Id fails Refusal {
  if @definitions.size >= max_objects { fail Refusal.full }
  id = @last_id.checked_add(1) else fail Refusal.full
  @last_id = id
  @definitions[id] = definition
  id
}
