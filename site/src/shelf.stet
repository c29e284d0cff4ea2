// Texts that the browser keeps. One that it has no room for lasts until a reload.

// A text that storage wouldn't take, and what storage held instead. If that changes, another tab
// has made a later change.
data Refused { text: Text, held: Text? }

var refused = Map<Text, Refused>()

pub fn put(key: Str, text: Str) {
  _ = @refused.swap_remove(key)
  if Storage.set(:local, key, text) { return }

  // Otherwise a reload would bring back an earlier text, which isn't the one that was left.
  _ = Storage.set(:local, key, none)
  @refused[key] = Refused { text, held: Storage.get(:local, key) }
}

pub fn get(key: Str) -> Text? {
  held = Storage.get(:local, key)
  if @refused.get(key) is some(kept) and kept.held == held { return kept.text }
  held
}
