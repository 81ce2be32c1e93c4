// What one device has on its screen, and the change that brings it up to date.
//
// Nothing is queued for a device. When it's ready, what it has is compared with the latest figure,
// so the positions in between are never drawn or sent.
import ./clip
import ./definition { Id, Kind }
import ./figure { Figure, Object }
import ./screen { Screen, Stroke, View }

// An object as a device has it. It has no strokes if it's off the screen, and none if undefined.
pub data Item { kind: Kind, strokes: List<Stroke>? }

pub data Update { revision: Size, removed: List<Id>, changed: Map<Id, Item> }

pub type Feed {
  pub readonly screen: Screen,
  view: View,
  shown: Map<Id, Item> = Map(),
  shown_revision: Size? = none,  // none if `shown` wasn't drawn in the present view
  is_ready: Bool = true,         // false from sending an update until the device asks for the next
}

pub fn Feed.new(screen: Screen, view: View) -> Feed { Feed { screen, view } }

pub fn Feed.mark_ready(edit self) { @is_ready = true }

pub fn Feed.set_view(edit self, view: View) {
  @view = view
  @shown_revision = none
}

pub fn Feed.is_due(self, latest_revision: Size) -> Bool {
  @is_ready and @shown_revision != latest_revision
}

// Returns the update that takes the device to `figure`, if it's due one. The caller has to send it.
pub fn Feed.advance(edit self, figure: Figure) -> Update? {
  if not @is_due(figure.revision) { return none }
  picture = render(figure.objects, @screen, @view)
  update = Update {
    revision: figure.revision,
    removed: @shown.keys().filter(id => not picture.has(id)),
    changed: picture.filter((id, item) => @shown.get(id) != item),
  }

  @shown = picture
  @shown_revision = figure.revision
  @is_ready = false
  update
}

fn render(objects: Map<Id, Object>, screen: Screen, view: View) -> Map<Id, Item> {
  var picture = Map<Id, Item>()
  for id, object in objects { picture[id] = item_for(object, screen, view) }
  picture
}

fn item_for(object: Object, screen: Screen, view: View) -> Item {
  Item { kind: object.kind, strokes: object.shape.map(shape => clip.draw(shape, screen, view)) }
}
