// Everything that the page keeps in the browser's local storage. Players' browsers already hold
// these keys, so none of them may change. cupboard.tests has a sample of each.
import storage
import widgets/toasts

// The stars and the form are each one value, of a fixed type, that views follow as it changes.
// That's what `storage.slot` is for, so progress.stet and workshop.stet each open one. A slot does
// its own saving and hears other tabs itself, so all that they need from here is its key.
pub const stars_slot = "vowels-walk-out"
pub const form_slot = "vowels-walk-out-form"

// The rest are texts. Each has a key of its own, so that neither damage nor another tab's save can
// reach the others.
const prefix = "vowels-walk-out/"

// A `street` is the fragment of its address, and a `code` is that of a friend's street.
pub type Key = game(street: Text) | last_moved | turn(code: Text) | par(code: Text)

fn Key.in_browser(self) -> Text {
  prefix + match self {
    :game(street) => "game/{street}"  // The street's game, as attempt.stet writes it.
    :last_moved => "last-moved"  // The street that was last moved in.
    :turn(code) => "friend/{code}"  // A number that's highest for the street opened last.
    :par(code) => "par/{code}"  // Its par, which Streets would otherwise have to solve it for.
  }
}

// What to do with the text that a key already has, if the browser won't store a newer one.
pub type Older = keep | erase

// A text that the browser wouldn't store, and what the browser had for its key just afterward.
data Refused { text: Text, left_in_browser: Text? }

// Each lasts until the page is reloaded, or another tab stores its key.
var refused = Map<Text, Refused>()
var has_warned = false

pub fn get(key: Key) -> Text? {
  name = key.in_browser()
  stored = Storage.get(:local, name)
  ours = @refused.get(name) else return stored
  has_other_tab_stored = stored is not none and stored != ours.left_in_browser
  if not has_other_tab_stored { return ours.text }
  _ = @refused.swap_remove(name)
  stored
}

pub fn put(key: Key, text: Str, older_if_refused: Older = :keep) {
  name = key.in_browser()
  if Storage.set(:local, name, text) {
    _ = @refused.swap_remove(name)
    return
  }

  if older_if_refused == :erase { _ = Storage.set(:local, name, none) }
  @refused[name] = Refused { text, left_in_browser: Storage.get(:local, name) }
  if not @has_warned {
    @has_warned = true
    toasts.show("This browser isn’t keeping your games, so a reload may lose them.", kind: :warning)
  }
}

pub fn remove(key: Key) {
  _ = @refused.swap_remove(key.in_browser())
  _ = Storage.set(:local, key.in_browser(), none)
}

pub fn streets_with_a_game() -> List<Text> { endings_of(:game("")) }

pub fn codes_with_a_turn() -> List<Text> { endings_of(:turn("")) }

// What follows `start` in each key that begins with it.
fn endings_of(start: Key) -> List<Text> {
  (names, beginning) = (Storage.keys(:local) + @refused.keys(), start.in_browser())
  Set.of(names).keys().filter_map(name => name.strip_prefix(beginning).map(rest => "{rest}"))
}

// Tells of each change that another tab may have made to one of the texts.
pub helper watch(on.outside_change) {
  live texts = storage.watch(prefix, on.outside_change: on.outside_change())
}
