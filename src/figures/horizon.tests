// Crossings that are too far away to keep.
import ../definition { Definition }
import ../figure
import ../helpers { free_point }
import ./paper { Paper }

test "a crossing beyond the horizon has vanished" {
  var paper = Paper([
    free_point(0, 0),
    free_point(1_000_000, 0),
    free_point(0, 1_000_001),
    free_point(999_999, 1_000_000),
    :line(1, 2),
    :line(3, 4),
    :crossing(5, 6, :first),
  ])
  expect paper.has_point(7, 999_999_999_999, 0)
  expect paper.drag(4, 1_000_000, 1_000_000).undefined() == [7]
}

// The lines meet `run * rise` steps from the origin, where a step is (east, north).
fn far_crossing(run: Int, rise: Int, east: Int, north: Int) -> List<Definition> {
  corners = [(0, 0), (1, 0), (0, rise), (run, rise - 1)].map(
    ((along, across)) => free_point(along * east - across * north, along * north + across * east)
  )

  corners[..] + [:line(1, 2), :line(3, 4), :crossing(5, 6, :first)]
}

test "the horizon is a square, and a crossing that's right on it is still there" {
  (east, north) = each((1, 0), (1, 1), (0, 1), (-1, 1), (-1, 0), (-1, -1), (0, -1), (1, -1))
  last = Paper(far_crossing(1_000_000, 1_000_000, east, north))
  expect last.has_point(7, east * 10.pow(12), north * 10.pow(12))

  // These two multiply to 10^12 + 1.
  expect Paper(far_crossing(99_990_001, 10_001, east, north)).undefined() == [7]
}

test "a circle's crossing vanishes at the horizon too, and its twin stays" {
  around_far_point: List<Definition> = [
    :circle(7, 7, 1),
    :crossing(5, 8, :first),
    :crossing(5, 8, :second),
    :crossing(5, 8, :away_from(1)),
  ]
  figure = Paper(far_crossing(600_000, 1_000_000, 0, 1) + around_far_point)
  expect figure.undefined() == [10, 11] and figure.has_point(9, 0, 0)
}
