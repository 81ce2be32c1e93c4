// Where objects belong. This model is written from PROTOCOL.md and the tolerances in NOTES.md, and
// shares no arithmetic with the server.
import ./definition { Branch, Definition, Id }
import ./exact { Exact }

pub data Place { x: Exact, y: Exact }

pub type TrueShape =
  | point(Place)
  | straight(from: Place, to: Place, end_count: Int)
  | circle(center: Place, radius: Exact)

// Objects are added with their parents first, and their ids count up from 1.
pub type TrueFigure {
  pub readonly definitions: List<Definition> = [],
  shapes: List<TrueShape?> = [],
}

pub fn TrueFigure.new(definitions: [Definition]) -> TrueFigure {
  var figure = TrueFigure {}
  for definition in definitions { _ = figure.add(definition) }
  figure
}

pub fn TrueFigure.add(edit self, definition: Definition) -> Id {
  @shapes.push(@work_out(definition))
  @definitions.push(definition)
  Id(@shapes.size)
}

pub fn TrueFigure.shape(self, id: Id) -> TrueShape? { @shapes[id - 1] }

fn TrueFigure.place(self, id: Id) -> Place? {
  :point(place) = try @shape(id) else panic("it isn't a point")
  place
}

fn TrueFigure.work_out(self, definition: Definition) -> TrueShape? {
  match definition {
    :free_point(at) => :point(Place(F64(at.x), F64(at.y)))
    :midpoint(a, b) => :point((try @place(a)).toward(try @place(b), Exact(0.5)))
    :crossing(a, b, branch) => :point(try @crossing(try @shape(a), try @shape(b), branch))
    :line(a, b) => straight(try @place(a), try @place(b), 0)
    :ray(a, b) => straight(try @place(a), try @place(b), 1)
    :segment(a, b) => straight(try @place(a), try @place(b), 2)
    :circle(center, a, b) => {
      radius = (try @place(a)).distance(try @place(b))
      if is_something(radius) { :circle(try @place(center), radius) } else { none }
    }
  }
}

fn is_something(length: Exact) -> Bool { length.to_float() > 1e-12 }

fn straight(from: Place, to: Place, end_count: Int) -> TrueShape? {
  if is_something(from.distance(to)) { :straight(from, to, end_count) } else { none }
}

fn TrueFigure.crossing(self, a: TrueShape, b: TrueShape, branch: Branch) -> Place? {
  (first, second) = try meetings(a, b)
  chosen = match branch {
    :first => first
    :second => second
    :away_from(id) => {
      other = try @place(id)
      if is_something(second.distance(other).minus(first.distance(other))) { second } else { first }
    }
  }

  if is_past_an_end(chosen, a) or is_past_an_end(chosen, b) { return none }
  if max(chosen.x.to_float().abs(), chosen.y.to_float().abs()) > 1e12 { none } else { chosen }
}

fn is_past_an_end(place: Place, shape: TrueShape) -> Bool {
  :straight(from, to, end_count) = shape else return false
  is_beyond = [(to, from), (from, to)].map(((start, end)) => {
    is_something(place.minus(end).dot(end.minus(start)).over(start.distance(end)))
  })

  is_beyond[..end_count].has(true)
}

fn meetings(a: TrueShape, b: TrueShape) -> (Place, Place)? {
  match (a, b) {
    (:straight(p, q, _), :straight(r, s, _)) => lines_meet(p, q, r, s)
    (:straight(p, q, _), :circle(center, radius)) | (:circle(center, radius), :straight(p, q, _)) =>
      line_meets_circle(p, q, center, radius)
    (:circle(p, r), :circle(q, s)) => circles_meet(p, r, q, s)
    else => panic("they aren't curves")
  }
}

fn lines_meet(p: Place, q: Place, r: Place, s: Place) -> (Place, Place)? {
  normal = s.minus(r).turned_left()
  approach = q.minus(p).dot(normal)
  if approach.over(p.distance(q).times(r.distance(s))).to_float().abs() <= 1e-18 { return none }
  place = p.toward(q, r.minus(p).dot(normal).over(approach))
  (place, place)
}

fn line_meets_circle(p: Place, q: Place, center: Place, radius: Exact) -> (Place, Place)? {
  foot = center.foot_on(p, q)
  height = center.distance(foot)
  if is_something(height.minus(radius)) { return none }
  if not is_something(radius.minus(height)) { return (foot, foot) }
  half_chord = q.minus(p).times(other_leg(radius, height).over(p.distance(q)))
  (foot.minus(half_chord), foot.plus(half_chord))
}

fn circles_meet(p: Place, r: Exact, q: Place, s: Exact) -> (Place, Place)? {
  apart = p.distance(q)
  triangles = [(apart, r.plus(s)), (r, apart.plus(s)), (s, apart.plus(r))]
  if not is_something(apart) { return none }
  if triangles.any(((side, others)) => is_something(side.minus(others))) { return none }

  along = apart.times(apart).plus(r.times(r)).minus(s.times(s)).over(apart.plus(apart))
  if triangles.any(((side, others)) => not is_something(others.minus(side))) {
    place = p.toward(q, r.over(apart).times(Exact(if along.to_float() < 0.0 { -1.0 } else { 1.0 })))
    return (place, place)
  }

  foot = p.toward(q, along.over(apart))
  half_chord = q.minus(p).turned_left().times(other_leg(r, along).over(apart))
  (foot.plus(half_chord), foot.minus(half_chord))
}

fn other_leg(hypotenuse: Exact, leg: Exact) -> Exact {
  hypotenuse.times(hypotenuse).minus(leg.times(leg)).sqrt()
}

pub fn Place.new(x: F64, y: F64) -> Place { Place { x: Exact(x), y: Exact(y) } }

fn Place.plus(self, other: Place) -> Place { Place { x: @x.plus(other.x), y: @y.plus(other.y) } }

fn Place.minus(self, other: Place) -> Place { Place { x: @x.minus(other.x), y: @y.minus(other.y) } }

fn Place.times(self, factor: Exact) -> Place { Place { x: @x.times(factor), y: @y.times(factor) } }

fn Place.dot(self, other: Place) -> Exact { @x.times(other.x).plus(@y.times(other.y)) }

fn Place.turned_left(self) -> Place { Place { x: Exact(0.0).minus(@y), y: @x } }

fn Place.toward(self, other: Place, share: Exact) -> Place { @plus(other.minus(self).times(share)) }

pub fn Place.distance(self, other: Place) -> Exact { @minus(other).dot(@minus(other)).sqrt() }

// The nearest place on the line through p and q.
pub fn Place.foot_on(self, p: Place, q: Place) -> Place {
  step = q.minus(p)
  p.toward(q, @minus(p).dot(step).over(step.dot(step)))
}
