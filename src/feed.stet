// What one device has on its screen, and the change that brings it up to date.
//
// Nothing is queued for a device. When it's ready, what it has is compared with the latest figure,
// so the positions in between are never drawn or sent.
import ./clip
import ./construction { max_objects }
import ./definition { Id, Kind }
import ./figure { Figure, Object }
import ./screen { Screen, Stroke, View }

// An object as a device has it. It has no strokes if it's off the screen, and none if undefined.
pub data Item { kind: Kind, strokes: List<Stroke>?, is_hidden: Bool = false }

pub data Update { revision: Size, removed: List<Id>, changed: Map<Id, Item> }

pub type Feed {
  pub readonly screen: Screen,
  view: View,
  is_revealing: Bool = false,
  sent: Map<Id, Item> = Map(),
  sent_revision: Size? = none,  // none if `sent` is from before a LOOK or a REVEAL
  is_ready: Bool = true,        // false from sending an update until the device asks for the next
}
  claim @sent.size <= max_objects

pub fn Feed.new(screen: Screen, view: View) -> Feed {
  claim result.screen == screen and result.view == view and result.sent.is_empty()
  claim result.is_ready and result.sent_revision is none and not result.is_revealing

  Feed { screen, view }
}

pub fn Feed.mark_ready(edit self) {
  claim identical(self, Feed { ..old self, is_ready: true })

  @is_ready = true
}

pub fn Feed.set_view(edit self, view: View) {
  claim identical(self, Feed { ..old self, view, sent_revision: none })

  @view = view
  @sent_revision = none
}

pub fn Feed.set_revealing(edit self, is_revealing: Bool) {
  claim identical(self, Feed { ..old self, is_revealing, sent_revision: none })

  @is_revealing = is_revealing
  @sent_revision = none
}

pub fn Feed.is_due(self, latest_revision: Size) -> Bool {
  @is_ready and @sent_revision != latest_revision
}

// Returns the update that takes the device to `figure`, if it's due one. The caller has to send it.
pub fn Feed.advance(edit self, figure: Figure) -> Update? {
  // There's an update just when the device is ready and behind, and then none until it asks again.
  claim (result is not none) == (old @is_ready and old @sent_revision != figure.revision)
  claim if result is none { identical(self, old self) } else { not @is_ready }
  claim @screen == old @screen and @view == old @view and @is_revealing == old @is_revealing

  // Whatever the device had, the update leaves it with this figure's shown objects, and the hidden
  // ones too only if it asked.
  claim if result is some(update) {
    update.revision == figure.revision and @sent_revision == figure.revision and every id: Id {
      update.item_after(old @sent, id) == @sent.get(id) and @should_have(@sent.get(id), figure, id)
    }
  }

  // It repeats nothing that the device has, and only removes what the device has and mustn't keep.
  claim if result is some(update) {
    every id, item in update.changed { (old @sent).get(id) != item }
      and every id in update.removed { (old @sent).has(id) and not @sent.has(id) }
  }

  claim if result is some(update) { update.fits(@screen) and update.fits_a_frame() }

  if not @is_due(figure.revision) { return none }
  picture = @render(figure)
  update = Update {
    revision: figure.revision,
    removed: @sent.keys().filter(id => not picture.has(id)),
    changed: picture.filter((id, item) => @sent.get(id) != item),
  }

  @sent = picture
  @sent_revision = figure.revision
  @is_ready = false
  update
}

// What a device that had `before` has under this id, once it has applied the update.
spec fn Update.item_after(self, before: Map<Id, Item>, id: Id) -> Item? {
  if @changed.has(id) { @changed.get(id) } else if @removed.has(id) { none } else { before.get(id) }
}

spec fn Feed.should_have(self, item: Item?, figure: Figure, id: Id) -> Bool {
  if figure.hidden.has(id) and not @is_revealing { return item is none }
  shows(item, figure.objects.get(id), @screen, @view)
    and if item is some(drawn) { drawn.is_hidden == figure.hidden.has(id) }
}

spec fn shows(item: Item?, object: Object?, screen: Screen, view: View) -> Bool {
  source = object else return item is none
  drawn = item else return false
  shape = source.shape else return drawn.kind == source.kind and drawn.strokes is none
  drawn.kind == source.kind and drawn.strokes == clip.draw(shape, screen, view)
}

spec fn Item.fits(self, screen: Screen) -> Bool {
  if @strokes is some(strokes) { screen.fits(strokes) }
}

pub spec fn Update.fits(self, screen: Screen) -> Bool {
  every _, item in @changed { item.fits(screen) }
}

// Each count fits its field in a FIGURE, and no item's can be taken for the mark of an undefined
// one.
pub spec fn Update.fits_a_frame(self) -> Bool {
  @removed.size <= 0xffff
    and @changed.size <= 0xffff
    and every _, item in @changed { item.fits_a_frame() }
}

pub spec fn Item.fits_a_frame(self) -> Bool {
  if @strokes is some(strokes) {
    strokes.size <= 4 and every stroke in strokes { 1 <= stroke.size <= 0xff }
  }
}

fn Feed.render(self, figure: Figure) -> Map<Id, Item> {
  claim every id: Id { @should_have(result.get(id), figure, id) }
  claim every _, item in result { item.fits(@screen) and item.fits_a_frame() }
  claim result.size <= figure.objects.size

  var picture = Map<Id, Item>()
  entries = figure.objects.entry_list().sorted_by(entry => entry.key)  // A FIGURE goes by id.
  prove every entry in entries { identical(figure.objects.get(entry.key), some(entry.value)) }
  prove every id, _ in figure.objects { entries.any(entry => entry.key == id) }
  for at, entry in entries {
    invariant every id, item in picture { @should_have(item, figure, id) }
    invariant every done in entries[..at] { @should_have(picture.get(done.key), figure, done.key) }

    (id, object) = (entry.key, entry.value)
    is_hidden = figure.hidden.has(id)
    if @is_revealing or not is_hidden { picture[id] = item_for(object, is_hidden, @screen, @view) }
  }

  picture
}

fn item_for(object: Object, is_hidden: Bool, screen: Screen, view: View) -> Item {
  claim shows(result, object, screen, view) and result.fits(screen) and result.fits_a_frame()
  claim result.is_hidden == is_hidden

  strokes = object.shape.map(shape => clip.draw(shape, screen, view))
  Item { kind: object.kind, strokes, is_hidden }
}
