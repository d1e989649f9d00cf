// Where the browser keeps the diaries. Each cake has its own key, so neither a damaged diary nor a
// tab on another cake can spoil the rest.

pub const key_prefix = "evening/"

// The diaries that the browser wouldn't take, by cake. Each lasts as long as the page does, unless
// another tab saves that cake.
pub var refused = Map<Int, Text>()

// What was saved for each cake when this tab last looked, or saved it itself.
var last_seen = Map<Int, Text?>()

// This is none for a cake that hasn't been played.
pub fn fetch(cake_number: Int) -> Text? {
  if @refused.get(cake_number) is some(text) { return text }
  Storage.get(:local, "{key_prefix}{cake_number}")
}

// Takes note of what's saved, which wins if it's new. Call this before `fetch`.
pub fn look(cake_number: Int) {
  saved = Storage.get(:local, "{key_prefix}{cake_number}")
  if is_new(cake_number, saved) { _ = @refused.swap_remove(cake_number) }
  @last_seen[cake_number] = saved
}

// Returns false, and keeps nothing, if another tab has saved this cake since the last look.
pub fn keep(cake_number: Int, text: Str) -> Bool {
  key = "{key_prefix}{cake_number}"
  if is_new(cake_number, Storage.get(:local, key)) { return false }
  if Storage.set(:local, key, text) {
    @last_seen[cake_number] = text
    _ = @refused.swap_remove(cake_number)
  } else {
    @refused[cake_number] = text
  }

  true
}

// Emptying the storage to make room isn't a save.
fn is_new(cake_number: Int, saved: Text?) -> Bool {
  saved is not none and @last_seen.get(cake_number) != some(saved)
}
