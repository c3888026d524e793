// Decides where a piece ends. It looks only at a *window*, which is the stream from the piece's
// first byte on, up to a fixed size. Nothing is carried from one piece to the next, and that's why
// cuts can't depend on how the bytes were pushed.

import ./marks { Search }
import ./settings { ValidSettings }

// How many bytes a window has, unless the stream ends sooner. The extra one shows whether the
// stream ends just at the maximum.
pub fn window_size(settings: ValidSettings) -> Size { Int(settings.max_size) + 1 }

// Returns the size of the window's first piece.
pub fn first_cut(settings: ValidSettings, window: [u8]) -> Size {
  require not window.is_empty()

  limit = min(window.size, settings.max_size)
  var search = Search.new(settings)
  if search.find_mark(window[..limit]) is some(mark) { return mark }
  if limit == window.size { limit } else { search.fallback else limit }
}
