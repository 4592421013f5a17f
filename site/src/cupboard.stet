// Texts that are kept in the browser. Each has a key of its own, so that neither damage nor another
// tab's save can reach the others.
import widgets/toasts

pub const prefix = "vowels-walk-out/"

// `over` is the older text that the browser still held.
data Unsaved { text: Text, over: Text? }

// What the browser wouldn't store lasts until the page is reloaded, or another tab stores that key.
var unsaved = Map<Text, Unsaved>()
var has_warned = false

pub fn get(key: Str) -> Text? {
  stored = Storage.get(:local, prefix + key)
  held = @unsaved.get(key) else return stored
  if stored is none or stored == held.over { return held.text }
  _ = @unsaved.swap_remove(key)
  stored
}

// What follows `start` in each key that begins with it.
pub fn keys_after(start: Str) -> List<Text> {
  keys = Storage.keys(:local) + @unsaved.keys().map(key => prefix + key)
  Set.of(keys).keys().filter_map(key => key.strip_prefix(prefix + start).map(rest => "{rest}"))
}

// If the browser refuses, whatever was stored before stays there.
pub fn put(key: Str, text: Str) {
  if Storage.set(:local, prefix + key, text) {
    _ = @unsaved.swap_remove(key)
    return
  }

  @unsaved[key] = Unsaved { text, over: Storage.get(:local, prefix + key) }
  if not @has_warned {
    @has_warned = true
    toasts.show("This browser isn’t keeping your games, so a reload may lose them.", kind: :warning)
  }
}

// The same, but if the browser refuses, a reload finds nothing rather than something out of date.
pub fn supersede(key: Str, text: Str) {
  put(key, text)
  if @unsaved.has(key) and Storage.set(:local, prefix + key, none) { @unsaved[key].over = none }
}

pub fn remove(key: Str) {
  _ = @unsaved.swap_remove(key)
  _ = Storage.set(:local, prefix + key, none)
}
