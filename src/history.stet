// Decides whether a collapsed key or a name has a history, and so is judged by itself as well as
// with the others in its place.
//
// One rule serves both. They're meant to differ in just two ways:
// - A name counts once for each request, however many lists had it, since namesakes are marked.
//   Keys aren't, so a key counts once for each named item or collapsed key that holds it.
// - A key that's a real word has a history even if it was seen once, or was never compared.

import ./evidence { Seen }

// How much of a key or a name is judged by itself.
pub type Extent =
  | nothing
  | presence  // The old copies never both had it, so they were never compared on what it holds.
  | everything

// What's known of one key or name, from all of the objects or lists at one collapsed path.
pub data History {
  seen: Size = 0,
  is_compared: Bool = false,  // Both old copies have had it in the same object or list.
  first_mark: u64? = none,
}

// Adds one of the paths that end in this key or name.
pub fn History.add(edit self, more: Seen, mark: u64?) {
  if @seen == 0 { @first_mark = mark }
  is_same_request = mark is not none and mark == @first_mark
  @seen = if is_same_request { max(@seen, more.requests) } else { @seen + more.requests }
  if more.is_compared() { @is_compared = true }
}

pub fn History.extent(self, is_interchangeable: Bool, is_real_word: Bool) -> Extent {
  if is_interchangeable { return :nothing }
  if is_real_word { return :everything }
  if @seen == 1 { return :nothing }
  if @is_compared { :everything } else { :presence }
}

// Whether the history has all that was seen of one of its paths.
pub spec fn History.includes(self, one: Seen) -> Bool {
  @seen >= one.requests and (@is_compared or one.uncompared >= one.requests)
}
