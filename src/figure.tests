// The order in which objects are placed. The tests on where they end up are in figures/.
import ./helpers { free_point }
import ./figures/paper { Paper }

test "objects are placed in order after a removal" {
  var paper = Paper([free_point(9, 9), free_point(0, 0), free_point(4, 2), :midpoint(2, 3)])
  _ = paper.apply(:remove(1))
  expect paper.has_point(4, 2, 1)
}

test "an object that's built on later ones is placed after them, and so are its children" {
  var paper = Paper([
    free_point(0, 0),
    free_point(30, 0),
    :midpoint(1, 2),
    free_point(-20, 10),
    free_point(-20, 30),
  ])
  _ = paper.apply(:redefine(1, :midpoint(4, 5)))
  expect paper.has_point(3, 5, 10)
  expect paper.drag(5, 0, 30).has_point(3, 10, 10)
}

// Each object is first drawn as a stand-in, in the order of `turns`, and then redefined.
test "a figure is the same in whatever order its objects were drawn" (turns: [u8; 9]) {
  in_order = List.filled_by(9, i => Id(i + 1))
  expected = Paper(one_of_each(in_order))
  expect expected.undefined() == []

  // The stand-ins for curves are built on a spare point, which takes id 1.
  drawn = List.filled_by(9, i => i).sorted_by(i => turns[i])
  var paper = Paper([free_point(0, 0)]), ids = copy in_order
  for i in drawn {
    is_point = one_of_each(in_order)[i].role() is :point
    ids[i] = paper.apply(:add(if is_point { free_point(0, 0) } else { :line(1, 1) }))
  }

  for i in drawn { _ = paper.apply(:redefine(ids[i], one_of_each(ids)[i])) }

  for i, id in ids {
    expect paper.objects.get(id) == expected.objects.get(in_order[i])
  }
}

// An object of each kind, where `ids` has the id of each in turn.
fn one_of_each(ids: [Id]) -> List<Definition> {
  [
    free_point(0, 0),
    free_point(70, 30),
    :midpoint(ids[0], ids[1]),
    :circle(ids[2], ids[0], ids[1]),
    :ray(ids[0], ids[1]),
    :crossing(ids[4], ids[3], :away_from(ids[0])),
    :line(ids[5], ids[2]),
    :crossing(ids[3], ids[6], :second),
    :segment(ids[7], ids[5]),
  ]
}
