import /test/support/calculator { Calculator }
import ./construction { Construction }
import ./definition { Definition, Id, Position }
import ./feed { Feed }
import ./figure { solve }
import ./helpers { as_pairs, construction_of }
import ./screen { Screen, View }

expect refused(:full) == helpers.frame("82 01")
expect goodbye(:server_full) == helpers.frame("80 02")

test "a receipt's numbers arrive whole" (receipt: Receipt) {
  var device = Calculator { width: 1, height: 1 }
  device.receive(done(receipt))
  expect device.answers == [:done(receipt.revision, receipt.id)]
}

test "one figure can replace all 1000 objects, late in a construction's life" {
  ids = List.filled_by(2000, i => Id(0xffff_ffff - i))
  item = Item { kind: :line, strokes: none }
  (older, newer) = (Map.of(ids[..1000], id => (id, item)), Map.of(ids[1000..], id => (id, item)))
  var device = Calculator { width: 1, height: 1 }
  device.receive(figure(Update { revision: 1, removed: [], changed: older }))
  device.receive(figure(Update { revision: 1 << 50, removed: older.keys(), changed: newer }))
  expect device.revision == 1 << 50 and device.items.keys() == newer.keys().map(id => Int(id))
}

type Step =
  | midpoint(u8, u8)
  | line(u8, u8)
  | circle(u8, u8, u8)
  | segment(u8, u8)
  | ray(u8, u8)
  | crossing(u8, u8, u8)

// Picks among the objects that have the right role, so that no step is refused.
fn build(corners: [Position; 4], steps: [Step]) -> Construction {
  var construction = construction_of(corners.map(corner => Definition.free_point(corner)))
  var points: List<Id> = [1, 2, 3, 4]
  var curves = [Definition.line(1, 2), Definition.circle(3, 3, 4)].map(
    curve => construction.apply(:add(curve))
  )
  for step in steps {
    definition: Definition = match step {
      :midpoint(a, b) => :midpoint(pick(points, a), pick(points, b))
      :line(a, b) => :line(pick(points, a), pick(points, b))
      :circle(center, a, b) => :circle(pick(points, center), pick(points, a), pick(points, b))
      :segment(a, b) => :segment(pick(points, a), pick(points, b))
      :ray(a, b) => :ray(pick(points, a), pick(points, b))
      :crossing(a, b, c) => :crossing(pick(curves, a), pick(curves, b), :away_from(pick(points, c)))
    }

    id = construction.apply(:add(definition))
    if definition.role() is :point { points.push(id) } else { curves.push(id) }
  }

  construction
}

fn pick(ids: [Id], choice: u8) -> Id { ids[Int(choice) % ids.size] }

// A figure that couldn't be drawn or written would end every device's connection.
test "any figure reaches any screen as it was drawn" (
  corners: [Position; 4],
  steps: List<Step>,
  screen: Screen,
  view: View,
) {
  var feed = Feed(screen, view)
  update = feed.advance(solve(build(corners, steps))) else panic("the first figure is due")
  var device = Calculator { width: screen.width, height: screen.height }
  device.receive(figure(update))

  expect device.revision == steps.size + 6 and device.items.size == steps.size + 6
  for id, item in update.changed {
    drawn = item.strokes.map(strokes => as_pairs(strokes))
    expect device.items.get(Int(id)) is some(received) and received.strokes == drawn
  }
}
