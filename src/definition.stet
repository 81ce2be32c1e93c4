// What a caller can say that an object is.

pub type Id = u32

// A place on the plane, in whole units. The y axis points up.
pub data Position { x: i32, y: i32 }

// Which of two crossings is meant. PROTOCOL.md says which is the first.
pub type Branch = first | second | away_from(point: Id)

pub type Definition =
  | free_point(Position)
  | midpoint(a: Id, b: Id)
  | crossing(a: Id, b: Id, branch: Branch)
  | line(from: Id, to: Id)
  | circle(center: Id, from: Id, to: Id)  // The compass is opened from one point to another.
  | segment(from: Id, to: Id)
  | ray(from: Id, through: Id)

// What an object can be used for in another's definition.
pub type Role = point | curve

pub table Kind | role: Role {
  free_point   | :point
  midpoint     | :point
  crossing     | :point
  line         | :curve
  circle       | :curve
  segment      | :curve
  ray          | :curve
}

// An object that a definition is built on, and the role that it has to have.
pub data Parent { id: Id, role: Role }

pub fn Definition.kind(self) -> Kind {
  match self {
    :free_point(_) => :free_point
    :midpoint(_, _) => :midpoint
    :crossing(_, _, _) => :crossing
    :line(_, _) => :line
    :circle(_, _, _) => :circle
    :segment(_, _) => :segment
    :ray(_, _) => :ray
  }
}

pub fn Definition.role(self) -> Role { @kind().role }

pub spec fn Definition.names(self, id: Id) -> Bool {
  match self {
    :free_point(_) => false
    :midpoint(a, b) | :line(a, b) | :segment(a, b) | :ray(a, b) => id == a or id == b
    :crossing(a, b, branch) => id == a or id == b or (branch is :away_from(other) and id == other)
    :circle(center, from, to) => id == center or id == from or id == to
  }
}

pub fn Definition.parents(self) -> List<Parent> {
  claim every id: Id { @names(id) == result.any(parent => parent.id == id) }

  match self {
    :free_point(_) => []
    :midpoint(a, b) | :line(a, b) | :segment(a, b) | :ray(a, b) => [point(a), point(b)]
    :crossing(a, b, :first | :second) => [curve(a), curve(b)]
    :crossing(a, b, :away_from(other)) => [curve(a), curve(b), point(other)]
    :circle(center, from, to) => [point(center), point(from), point(to)]
  }
}

fn point(id: Id) -> Parent { Parent { id, role: :point } }

fn curve(id: Id) -> Parent { Parent { id, role: :curve } }
