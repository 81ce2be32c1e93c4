import ./construction { Construction, Edit }
import ./definition { Definition, Position }
import ./figure { solve }
import ./helpers { construction_of, free_point }
import ./screen { Pixel }

const small = Screen { width: 20, height: 10 }

fn view_from(x: i32) -> View { View { corner: Position { x, y: 9 }, units_per_pixel: 1 } }

fn dot(kind: Kind, x: u16, y: u16) -> Item { Item { kind, strokes: [[Pixel { x, y }]] } }

fn Feed.next(edit self, construction: Construction) -> Update {
  @mark_ready()
  @advance(solve(construction)) else panic("no update is due")
}

test "a device that falls behind gets one change, with only what differs in the end" {
  var construction =
    construction_of([free_point(0, 0), free_point(4, 4), free_point(9, 9), :midpoint(1, 2)])
  var feed = Feed(small, view_from(0))
  expect feed.advance(solve(construction))?.changed.size == 4

  edits: List<Edit> = [
    :move(1, Position { x: 7, y: 7 }),
    :add(free_point(1, 1)),
    :move(2, Position { x: 6, y: 6 }),
    :remove(5),
    :move(1, Position { x: 0, y: 0 }),
    :remove(3),
  ]
  for change in edits {
    _ = construction.apply(change)
    expect feed.advance(solve(construction)) is none
  }

  changed = Map.of_pairs([(Id(2), dot(:free_point, 6, 3)), (Id(4), dot(:midpoint, 3, 6))])
  expect feed.next(construction) == Update { revision: 10, removed: [3], changed }
}

test "a device that's up to date gets nothing until the figure or its view changes" {
  construction = construction_of([free_point(5, 0)])
  var feed = Feed(small, view_from(0))
  _ = feed.next(construction)
  feed.mark_ready()
  expect feed.advance(solve(construction)) is none

  feed.set_view(view_from(3))
  expect feed.next(construction).changed.get(1) == dot(:free_point, 2, 9)
}

test "an undefined object is told from one that's off the screen" {
  var feed = Feed(small, view_from(0))
  update = feed.next(construction_of([free_point(50, 0), :line(1, 1)]))
  expect update.changed.get(1) == Item { kind: :free_point, strokes: [] }
  expect update.changed.get(2) == Item { kind: :line, strokes: none }
}

test "an update goes by id, even where an object is built on a later one" {
  var construction = construction_of([free_point(0, 0), :midpoint(1, 1), free_point(4, 4)])
  _ = construction.apply(:redefine(1, :midpoint(3, 3)))
  var feed = Feed(small, view_from(0))
  expect feed.next(construction).changed.keys() == [1, 2, 3]

  _ = construction.apply(:hide([3, 2, 1]))
  expect feed.next(construction).removed == [1, 2, 3]
}

type Near = i32 where -3 <= it <= 12
type Few = u32 where 1 <= it <= 9

type Step =
  | drag(Few, Near, Near)
  | join(Few, Few)
  | cross(Few, Few)
  | erase(Few)
  | hide(Few)
  | show(Few)
  | pan(Near)
  | set_revealing(Bool)
  | ask

test "after any history, a device has what a new one would be sent" (steps: List<Step>) {
  var construction = construction_of([
    free_point(2, 2),
    free_point(8, 5),
    free_point(5, 2),
    :circle(1, 1, 3),
    :circle(2, 2, 3),
    :crossing(4, 5, :first),
  ])
  var view = view_from(0), feed = Feed(small, view), device = Map<Id, Item>()
  var is_revealing = false
  for step in steps + [Step.ask] {
    match step {
      :drag(id, x, y) => _ = construction.apply(:move(id, Position { x, y })) catch _ {}
      :join(a, b) => _ = construction.apply(:add(:line(a, b))) catch _ {}
      :cross(a, b) => _ = construction.apply(:add(:crossing(a, b, :second))) catch _ {}
      :erase(id) => _ = construction.apply(:remove(id)) catch _ {}
      :hide(id) => _ = construction.apply(:hide([id])) catch _ {}
      :show(id) => _ = construction.apply(:show([id])) catch _ {}
      :set_revealing(is_on) => {
        is_revealing = is_on
        feed.set_revealing(is_on)
      }
      :pan(x) => {
        view = view_from(x)
        feed.set_view(view)
      }
      :ask => feed.mark_ready()
    }

    update = feed.advance(solve(construction))
    if update is some(change) {
      for id in change.removed { expect device.swap_remove(id) is not none }
      for id, item in change.changed { device[id] = item }
    }

    var newcomer = Feed(small, view)
    newcomer.set_revealing(is_revealing)
    if update is not none or step is :ask { expect device == newcomer.next(construction).changed }
  }
}
