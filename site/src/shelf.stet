// Where the browser keeps the diaries. Each cake has its own key, so neither a damaged diary nor a
// tab on another cake can spoil the rest.

pub const key_prefix = "evening/"

// The diaries that the browser wouldn't take, by cake. They last as long as the page does.
pub var refused = Map<Int, Text>()

// This is none for a cake that hasn't been played.
pub fn fetch(cake_number: Int) -> Text? {
  if @refused.get(cake_number) is some(text) { return text }
  Storage.get(:local, "{key_prefix}{cake_number}")
}

pub fn keep(cake_number: Int, text: Str) {
  if Storage.set(:local, "{key_prefix}{cake_number}", text) {
    _ = @refused.swap_remove(cake_number)
  } else {
    @refused[cake_number] = text
  }
}
