// Runs generated lessons through the real main, and through a model that has no sockets. The model
// borrows the construction, the solver and the clipping, which have claims and tests of their own.
// So this checks all that lies between them and the wire: who is sent what, and when.
import server/scenarios { close, write_bytes }
import /test/support/calculator { Calculator, Item }
import ./clip
import ./construction { Construction }
import ./definition { Definition, Id, Position }
import ./figure { solve }
import ./helpers { adding, as_pairs, free_point, request_frame }
import ./scenes/devices { with_server }
import ./screen { Screen, View }

// The definitions that each lesson begins with. Nothing is built on the last three.
const opening: List<Definition> = [
  free_point(4, -4),
  free_point(14, -8),
  :circle(1, 1, 2),
  :line(1, 2),
  :crossing(3, 4, :second),
  :midpoint(1, 2),
  free_point(9, -2),
]

table Seat | screen: Screen {
  ann      | Screen { width: 24, height: 16 }
  bob      | Screen { width: 9, height: 30 }
}

// These are small, so that requests often name the same objects, and points are often on a screen.
type Few = u32 where 1 <= it <= 8
type Near = i32 where -2 <= it <= 20
type TinyScale = u32 where 1 <= it <= 3

type Sketch =
  | point(Near, Near)
  | midpoint(Few, Few)
  | crossing(Few, Few, is_first: Bool)
  | far_crossing(Few, Few, Few)
  | line(Few, Few)
  | circle(Few, Few, Few)
  | segment(Few, Few)
  | ray(Few, Few)

type Several = List<Few> where 1 <= it.size <= 3

type Action =
  | add(Sketch)
  | add_hidden(Sketch)
  | move(Few, Near, Near)
  | redefine(Few, Sketch)
  | remove(Few)
  | hide(Several)
  | show(Several)
  | next
  | look(Near, Near, TinyScale)
  | set_revealing(Bool)
  | reconnect

// Before the action, each eager device catches up and asks again, so it is left waiting.
data Turn { seat: Seat, action: Action, is_eager: [Bool; 2] }
type Lesson = List<Turn> where it.size <= 12

fn Sketch.definition(self) -> Definition {
  match self {
    :point(x, y) => free_point(x, -y)
    :midpoint(a, b) => :midpoint(a, b)
    :crossing(a, b, is_first) => :crossing(a, b, if is_first { :first } else { :second })
    :far_crossing(a, b, other) => :crossing(a, b, :away_from(other))
    :line(a, b) => :line(a, b)
    :circle(center, a, b) => :circle(center, a, b)
    :segment(a, b) => :segment(a, b)
    :ray(a, b) => :ray(a, b)
  }
}

// Returns none for the one action that isn't a request.
fn Action.request(self) -> Request? {
  match self {
    :add(sketch) => :change(:add(sketch.definition()))
    :add_hidden(sketch) => :change(:add_hidden(sketch.definition()))
    :move(id, x, y) => :change(:move(id, Position { x, y: -y }))
    :redefine(id, sketch) => :change(:redefine(id, sketch.definition()))
    :remove(id) => :change(:remove(id))
    :hide(ids) => :change(:hide(ids.map(id => Id(id))))
    :show(ids) => :change(:show(ids.map(id => Id(id))))
    :next => :next
    :look(x, y, scale) => :look(View { corner: Position { x: -x, y }, units_per_pixel: scale })
    :set_revealing(is_on) => :set_revealing(is_on)
    :reconnect => none
  }
}

// The whole screen, drawn afresh. PROTOCOL.md numbers the kinds in the order that they're declared.
fn picture(
  construction: Construction,
  screen: Screen,
  view: View,
  is_revealing: Bool,
) -> Map<Int, Item> {
  var items = Map<Int, Item>()
  for id, object in solve(construction).objects {
    is_hidden = construction.hidden.has(id)
    if is_hidden and not is_revealing { continue }
    strokes = object.shape.map(shape => as_pairs(clip.draw(shape, screen, view)))
    kind = (construction.definitions.get(id) else panic("it was solved")).kind()
    items[Int(id)] = Item { kind: u8(Int(kind) + if is_hidden { 0x81 } else { 1 }), strokes }
  }

  items
}

// `real` has what the server has sent, and `model` has what it should have sent.
data Device {
  seat: Seat,
  real: Calculator,
  model: Calculator,
  view: View = View { corner: Position { x: 0, y: 0 }, units_per_pixel: 1 },
  is_revealing: Bool = false,
  has_asked: Bool = true,
}

fn Device.new(seat: Seat) -> Device {
  blank = Calculator { width: seat.screen.width, height: seat.screen.height }
  var device = Device { seat, real: blank, model: blank }
  device.send(blank.hello(0, 0, 1))
  device
}

fn Device.send(edit self, bytes: [u8]) { @real.receive(write_bytes(@seat.name, bytes, 1s).bytes()) }

fn Device.act(edit self, edit construction: Construction, action: Action) {
  if action.request() is some(asked) { return @ask(edit construction, asked) }
  close(@seat.name)
  self = Device(@seat)
}

// Sends the request to the server, and has the model answer it too.
fn Device.ask(edit self, edit construction: Construction, asked: Request) {
  @send(request_frame(asked))
  match asked {
    :hello(_, _) => panic("a device only says HELLO as it connects")
    :change(change) => {
      id = construction.apply(change) catch refusal {
        return @model.answers.push(:refused(u8(Int(refusal) + 1)))
      }

      @model.answers.push(:done(construction.revision, id))
    }
    :next => @has_asked = true
    :look(view) => {
      @view = view
      @model.answers.push(:view_set)
      @model.has_new_view = true
    }
    :set_revealing(is_on) => {
      @is_revealing = is_on
      @model.answers.push(:view_set)
      @model.has_new_view = true
    }
  }
}

fn Device.check(edit self, construction: Construction) {
  if @has_asked and (@model.revision < construction.revision or @model.has_new_view) {
    @model.items = picture(construction, @seat.screen, @view, @is_revealing)
    @model.revision = construction.revision
    @model.figures_received += 1
    @model.has_new_view = false
    @has_asked = false
  }

  @send([])
  expect @real == @model
}

test "each device is sent just what the protocol says, in any lesson" (lesson: Lesson)
    with scenarios {
  // A long search damages bytes in transit, and the calculator is meant to panic at those. The
  // scenes that have no calculator still try the server with them.
  run_as_written()

  with_server(() => {
    var construction = Construction(), devices = Seat.all.map(seat => Device(seat))
    for edit device in devices { device.check(construction) }
    for definition in opening { devices[0].ask(edit construction, :change(:add(definition))) }

    for turn in lesson {
      for i, edit device in devices {
        while turn.is_eager[i] and not device.has_asked {
          device.act(edit construction, :next)
          device.check(construction)
        }
      }

      devices[Int(turn.seat)].act(edit construction, turn.action)
      for edit device in devices { device.check(construction) }
    }
  })
}

type Batch = List<Action> where it.size <= 6

// In a lesson, a device waits for each answer. Here it sends its HELLO and a batch of requests
// without waiting, and they arrive in two pieces. A lost NEXT would leave its screen frozen.
test "each request is answered, however the bytes arrive" (batch: Batch, held_back: u8)
    with scenarios {
  run_as_written()

  with_server(() => {
    var ann = Device(:ann), bob = Calculator { width: 9, height: 30 }
    for add in adding(opening) { ann.send(add) }

    requests = batch.filter_map(action => action.request())
    bytes = bob.hello(0, 0, 1) + requests.flat_map(asked => request_frame(asked))
    cut = bytes.size - Int(held_back) % bytes.size
    for piece in [bytes[..cut], bytes[cut..]] { bob.receive(write_bytes("bob", piece, 1s).bytes()) }
    expect bob.answers.size == batch.count(action => action is not :next | :reconnect)

    // Now there's certainly a newer figure. Several NEXTs may share one.
    ann.send(calculator.add_point(0, 0))
    bob.receive(write_bytes("bob", [], 1s).bytes())
    nexts = batch.count(action => action is :next)
    expect 1 + min(nexts, 1) <= bob.figures_received <= 1 + nexts
  })
}
