// Long constructions for tests. Each begins with point 1 at the origin and point 2 at (x, y).
import ./definition { Definition, Id }
import ./helpers { free_point }

// Returns the new object's id.
pub fn add(edit definitions: List<Definition>, definition: Definition) -> Id {
  definitions.push(definition)
  Id(definitions.size)
}

// Points 1 and 2, and the circle around each through the other.
fn first_four(x: i32, y: i32) -> List<Definition> {
  [free_point(0, 0), free_point(x, y), :circle(1, 1, 2), :circle(2, 2, 1)]
}

// Each step around circle 3 doubles the angle from point 2, and any error with it. Crossings 7, 11,
// 15 and so on belong at 120°, and 9, 13, 17 and so on at 240°.
pub fn stepped_compass(x: i32, y: i32, steps: Int) -> List<Definition> {
  var figure = first_four(x, y)
  var latest = add(edit figure, :crossing(3, 4, :first))
  for _ in 0..steps {
    compass = add(edit figure, :circle(latest, latest, 2))
    latest = add(edit figure, :crossing(3, compass, :away_from(2)))
  }

  figure
}

// A row of equilateral triangles, in 1000 objects. Its errors add up, but aren't magnified.
pub fn strip(x: i32, y: i32) -> List<Definition> {
  var figure = first_four(x, y)
  var corner: Id = 2, circles: (Id, Id) = (3, 4)
  for step in 0..498 {
    next = add(
      edit figure,
      :crossing(circles.0, circles.1, if step % 2 == 0 { :first } else { :second }),
    )
    circles = (circles.1, add(edit figure, :circle(next, next, corner)))
    corner = next
  }

  figure
}

// A place in a triangular grid: i steps toward point 2, and j steps at 60° to the left of that.
data Node { i: Int, j: Int }

const directions: [(Int, Int); 6] = [(1, 0), (0, 1), (-1, 1), (-1, 0), (0, -1), (1, -1)]

fn Node.after(self, steps: Int, direction: (Int, Int)) -> Node {
  Node { i: @i + steps * direction.0, j: @j + steps * direction.1 }
}

const middle = Node { i: 0, j: 0 }

fn nine_rings() -> List<Node> {
  var nodes = List<Node>()
  for ring in 1..=9 {
    for side, direction in directions {
      corner = middle.after(ring, direction)
      for step in 1..=ring { nodes.push(corner.after(step, directions[(side + 2) % 6])) }
    }
  }

  nodes
}

// Nine rings of a triangular grid, in 809 objects. After the first few, each point is where the
// line through two earlier ones leaves a neighbor's circle.
pub fn grid(x: i32, y: i32) -> List<Definition> {
  var figure = first_four(x, y)
  var points = Map.of_pairs([(middle, Id(1)), (Node { i: 1, j: 0 }, Id(2))])
  var circles = Map.of_pairs([(Id(1), Id(3)), (Id(2), Id(4))])  // by their centers
  for node in nine_rings() {
    if points.has(node) { continue }
    ways = directions
      .filter(way => points.has(node.after(1, way)))
      .sorted_by(way => points[node.after(1, way)])
    neighbors = ways.map(way => points[node.after(1, way)])
    crossing: Definition = if ways.last_where(way => points.has(node.after(2, way))) is some(way) {
      near = points[node.after(1, way)]
      :crossing(add(edit figure, :line(points[node.after(2, way)], near)), circles[near], :second)
    } else {
      :crossing(3, circles[neighbors[neighbors.size - 1]], :first)
    }

    point = add(edit figure, crossing)
    points[node] = point
    circles[point] = add(edit figure, :circle(point, point, neighbors[0]))
  }

  figure
}
