import ./helpers { construction_of, free_point }

// Points 1 and 2, their midpoint 3, line 4, circle 5, their crossing 6, and a spare point 7.
fn sample() -> Construction {
  construction_of([
    free_point(0, 0),
    free_point(10, 0),
    :midpoint(1, 2),
    :line(1, 2),
    :circle(3, 3, 2),
    :crossing(4, 5, :first),
    free_point(5, 5),
  ])
}

fn refusal_of(change: Edit) -> Refusal? {
  var construction = sample()
  _ = construction.apply(change) catch refusal {
    expect construction == sample()
    return refusal
  }

  none
}

const origin = Position { x: 0, y: 0 }

test "an object can't depend on itself, directly or through others" {
  expect refusal_of(:add(:midpoint(1, 8))) == :no_such_object
  expect refusal_of(:redefine(3, :midpoint(1, 3))) == :circular
  expect refusal_of(:redefine(1, :midpoint(2, 6))) == :circular
  expect refusal_of(:redefine(6, :crossing(4, 5, :away_from(6)))) == :circular
  expect refusal_of(:redefine(6, :crossing(4, 5, :away_from(2)))) is none
}

test "a later object may be named where it makes no loop" {
  expect refusal_of(:redefine(3, :midpoint(1, 7))) is none
  expect refusal_of(:redefine(6, :crossing(4, 5, :away_from(7)))) is none
  curve: Definition =
    each(:line(7, 1), :segment(1, 7), :ray(7, 7), :circle(7, 1, 2), :circle(1, 2, 7))
  expect refusal_of(:redefine(4, curve)) is none
}

test "an earlier object makes a loop too, once it's built on the later one" {
  var construction = sample()
  _ = construction.apply(:redefine(1, :midpoint(7, 7)))
  _ = construction.apply(:hide([1, 3, 4, 5]))
  expect construction.apply(:redefine(7, :midpoint(2, each(1, 3, 6)))) fails :circular

  _ = construction.apply(:redefine(1, free_point(0, 0)))
  expect construction.apply(:redefine(7, :midpoint(2, 6))) == 7
}

test "two crossings can't each be the one that's farther from the other" {
  var construction = sample()
  _ = construction.apply(:add(:crossing(4, 5, :second)))
  _ = construction.apply(:redefine(6, :crossing(4, 5, :away_from(8))))
  expect construction.apply(:redefine(8, :crossing(4, 5, :away_from(6)))) fails :circular
}

test "a definition's first faulty id gives the reason, and a loop comes before a wrong role" {
  expect refusal_of(:redefine(1, each(:midpoint(3, 99), :midpoint(4, 2)))) == :circular
  expect refusal_of(:redefine(1, :midpoint(99, 3))) == :no_such_object
  expect refusal_of(:redefine(3, :midpoint(4, 6))) == :wrong_role
}

type Few = u32 where 1 <= it <= 6

// The model follows every path of parents, and knows nothing of the construction's order.
fn reaches(parents: Map<Id, (Id, Id)>, from: Id, to: Id) -> Bool {
  if from == to { return true }
  (a, b) = parents.get(from) else return false
  reaches(parents, a, to) or reaches(parents, b, to)
}

test "a point can be tied to any others but those that lead back to it" (
  ties: List<(Few, (Few, Few)?)>,
) {
  var construction = construction_of(List.filled(6, free_point(0, 0)))
  var parents = Map<Id, (Id, Id)>()
  for (id, tie) in ties {
    (a, b) = tie else {
      _ = construction.apply(:redefine(id, free_point(0, 0)))
      parents.swap_remove(id)
      continue
    }

    if reaches(parents, a, id) or reaches(parents, b, id) {
      expect construction.apply(:redefine(id, :midpoint(a, b))) fails :circular
    } else {
      expect construction.apply(:redefine(id, :midpoint(a, b))) == id
      parents[id] = (a, b)
    }
  }
}

test "points and curves can't stand in for each other" {
  expect refusal_of(:add(each(:midpoint(1, 4), :line(5, 1), :circle(1, 2, 4)))) == :wrong_role
  expect refusal_of(:add(each(:segment(1, 4), :ray(5, 1)))) == :wrong_role
  expect refusal_of(:add(:crossing(1, 4, :first))) == :wrong_role
  expect refusal_of(:add(:crossing(4, 5, :away_from(4)))) == :wrong_role
  expect refusal_of(:redefine(7, each(:line(1, 2), :segment(1, 2), :ray(1, 2)))) == :wrong_role
  expect refusal_of(:redefine(4, each(:circle(1, 1, 2), :segment(1, 2), :ray(1, 2)))) is none
}

test "a free point can be tied to other objects, and then set free again" {
  var construction = sample()
  _ = construction.apply(:redefine(7, each(:crossing(4, 5, :second), :midpoint(3, 6))))
  expect construction.apply(:move(7, origin)) fails :not_free

  _ = construction.apply(:redefine(7, free_point(5, 5)))
  expect construction.apply(:move(7, origin)) == 7
}

test "only a free point can be dragged" {
  expect refusal_of(:move(each(3, 4, 5, 6), origin)) == :not_free
  expect refusal_of(:move(each(1, 2, 7), origin)) is none
}

test "an object stays while anything is built on it" {
  expect refusal_of(:remove(each(1, 2, 3, 4, 5))) == :in_use
  expect refusal_of(:remove(each(6, 7))) is none
}

test "a removed object's id finds nothing, and isn't used again" {
  var construction = sample()
  _ = construction.apply(:remove(7))
  expect construction.apply(:add(free_point(1, 1))) == 8
  change: Edit =
    each(:move(7, origin), :redefine(7, free_point(0, 0)), :remove(7), :add(:line(1, 7)))
  expect construction.apply(change) fails :no_such_object
}

test "hiding or showing makes one revision, even if ids repeat or are already as asked" {
  var construction = sample()
  expect construction.apply(:hide([5, 3, 5])) == 5 and construction.apply(:hide([3])) == 3
  expect construction.hidden == Set.of([Id(3), Id(5)]) and construction.revision == 9
  expect construction.apply(:show([7, 5, 5])) == 7
  expect construction.hidden == Set.of([Id(3)]) and construction.revision == 10
}

test "one id that names nothing stops all of a HIDE or a SHOW" {
  var construction = sample()
  _ = construction.apply(:hide([2]))
  before = copy construction
  expect construction.apply(each(:hide([1, 8]), :hide([0, 1]), :show([2, 8]))) fails :no_such_object
  expect construction == before
}

test "a hidden object works like any other, and stays hidden when it's edited" {
  var construction = sample()
  _ = construction.apply(:hide([6, 7]))
  expect construction.apply(:remove(5)) fails :in_use
  edits: List<Edit> = [:move(7, origin), :redefine(6, free_point(1, 1)), :add(:line(6, 7))]
  for change in edits { _ = construction.apply(change) }
  expect construction.hidden == Set.of([Id(6), Id(7)])

  for id in [Id(8), Id(7)] { _ = construction.apply(:remove(id)) }
  expect construction.hidden == Set.of([Id(6)])
}

test "a construction holds 1000 objects" {
  var construction = Construction()
  for id in 1..=1000 { expect Int(construction.apply(:add(free_point(0, 0)))) == id }
  expect construction.apply(:add(free_point(0, 0))) fails :full
  expect construction.revision == 1000

  _ = construction.apply(:remove(500))
  expect construction.apply(:add(free_point(0, 0))) == 1001
}

test "hidden objects count toward the 1000" {
  var construction = Construction()
  for _ in 1..=1000 { _ = construction.apply(:add_hidden(free_point(0, 0))) }
  expect construction.apply(each(:add(free_point(0, 0)), :add_hidden(free_point(0, 0)))) fails :full
  expect construction.revision == 1000 and construction.hidden.size == 1000
}

expect refusal_of(:add_hidden(:midpoint(1, 8))) == :no_such_object
expect refusal_of(:add_hidden(:midpoint(1, 4))) == :wrong_role

test "ids run out, and don't start again" {
  var construction = Construction { last_id: 0xffff_fffe }
  expect construction.apply(:add(free_point(0, 0))) == 0xffff_ffff
  expect construction.apply(:add(free_point(0, 0))) fails :full
}
