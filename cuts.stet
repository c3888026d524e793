// Decides where a piece ends. It looks only at a *window*, which is the stream from the piece's
// first byte on, up to a fixed size. Nothing is carried from one piece to the next, and that's why
// cuts can't depend on how the bytes were pushed.

import ./marks { Search }
import ./settings { ValidSettings }

pub data Window {
  // Where `bytes` begins in the stream.
  offset: Int,
  bytes: [u8],
  // The offsets of the files that begin in `bytes` after its first byte, in order.
  file_starts: [Int],
}

// How many bytes a window has, unless the stream ends sooner. The extra one shows whether a file
// ends just at the maximum.
pub fn window_size(settings: ValidSettings) -> Size { Int(settings.max_size) + 1 }

// Returns where in `bytes` one of the window's files ends, counting them from 0. The last one may
// really go on, but the window is large enough that this makes no difference.
fn Window.file_end(self, index: Size) -> Size {
  if @file_starts.get(index) is some(start) { start - @offset } else { @bytes.size }
}

// Returns the size of the window's first piece.
pub fn first_cut(settings: ValidSettings, window: Window) -> Size {
  require not window.bytes.is_empty()

  cut_file(settings, window.bytes[..window.file_end(0)])
}

// Returns the size of the first piece of what's left of a file.
fn cut_file(settings: ValidSettings, file: [u8]) -> Size {
  limit = min(file.size, settings.max_size)
  var search = Search.new(settings)
  if search.find_mark(file[..limit]) is some(mark) { return mark }
  if limit == file.size { limit } else { search.fallback else limit }
}
