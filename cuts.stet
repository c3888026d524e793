// Decides where a piece ends. It looks only at a *window*, which is the stream from the piece's
// first byte on, up to a fixed size. Nothing is carried from one piece to the next, and that's why
// cuts can't depend on how the bytes were pushed.

import ./marks { Search, first_mark, is_mark, last_fallback }
import ./settings { ValidSettings }
import ./zeros

pub data Window {
  // Where `bytes` begins in the stream.
  offset: Int,
  bytes: [u8],
  // Whether the first byte is the first of a file.
  is_file_start: Bool,
  // The offsets of the files that begin in `bytes` after its first byte, in order.
  file_starts: [Int],
}

pub spec fn Window.is_valid(self) -> Bool {
  @bytes.size > 0
    and (every i in 0..@file_starts.size { @offset < @file_starts[i] < @offset + @bytes.size })
    and every i in 1..@file_starts.size { @file_starts[i - 1] < @file_starts[i] }
}

pub type Cut =
  // A data piece of this size.
  | data(Size)
  // A long run of zeros, which may go on past the window.
  | zero_run

// How many bytes a window has, unless the stream ends sooner. That's enough to see whether a long
// run of zeros or a tiny file begins at any place where the piece could end.
pub fn window_size(settings: ValidSettings) -> Size {
  Int(settings.max_size) + settings.min_zero_run
}

// Returns where in `bytes` one of the window's files ends, counting them from 0. The last one may
// really go on, but the window is large enough that this makes no difference.
fn Window.file_end(self, index: Size) -> Size {
  proved require @is_valid()

  if @file_starts.get(index) is some(start) { start - @offset } else { @bytes.size }
}

// Chooses the window's first piece.
pub fn first_cut(settings: ValidSettings, window: Window) -> Cut {
  proved require window.is_valid()
  claim match result {
    :data(size) => 1 <= size <= min(window.bytes.size, settings.max_size)
    :zero_run => window.bytes[0] == 0
  }

  file = window.bytes[..window.file_end(0)]
  if window.is_file_start and file.size < settings.tiny_file_size {
    return :data(group_size(settings, window))
  }

  cut_file(settings, file)
}

// Returns the size of a piece that begins with a tiny file. Tiny files are never split, so a mark
// or a fallback counts as being at the end of the file that it's in.
fn group_size(settings: ValidSettings, window: Window) -> Size {
  proved require window.is_valid() and window.file_end(0) < settings.tiny_file_size
  claim 1 <= result <= min(window.bytes.size, settings.max_size)

  var search = Search.new(settings, window.bytes), size: Size = 0, fallback: Size? = none
  for index in 0..=window.file_starts.size {
    end = window.file_end(index)
    if end - size >= settings.tiny_file_size { break }
    if end > settings.max_size { return fallback else size }
    if search.find_mark(end) is not none { return end }
    if search.fallback is some(place) and place > size { fallback = end }
    size = end
  }

  size
}

// Whether a piece of a file can't go past `place`, because the file ends or a long run begins.
spec fn must_end(settings: ValidSettings, file: [u8], place: Int) -> Bool {
  place == file.size or zeros.is_run(file, place, settings.min_zero_run)
}

// The first place from `from` on where a piece has to end, or else the maximum.
spec fn file_limit(settings: ValidSettings, file: [u8], from: Int) -> Int {
  claim from <= result <= max(from, settings.max_size)
  claim result >= settings.max_size or must_end(settings, file, result)
  claim every place in from..result { not must_end(settings, file, place) }
  decreases settings.max_size - from

  if from >= settings.max_size or must_end(settings, file, from) { return from }
  file_limit(settings, file, from + 1)
}

// README.md's rule for a piece of a file that isn't tiny.
spec fn file_piece_size(settings: ValidSettings, file: [u8]) -> Int {
  limit = file_limit(settings, file, 0)
  if first_mark(settings, file, limit) is some(mark) { return mark }
  if must_end(settings, file, limit) {
    limit
  } else {
    last_fallback(settings, file, limit) else limit
  }
}

// Chooses the first piece of what's left of a file.
fn cut_file(settings: ValidSettings, file: [u8]) -> Cut {
  proved require file.size > 0
  claim match result {
    :data(size) => 1 <= size <= min(file.size, settings.max_size)
    :zero_run => file[0] == 0
  }

  claim (result is :zero_run) == zeros.is_run(file, 0, settings.min_zero_run)
  claim if result is :data(size) { size == file_piece_size(settings, file) }

  limit = min(file.size, settings.max_size)
  var search = Search.new(settings, file), searched: Size = 0

  // Marks and zeros are looked for in turns, so that neither search goes far past the piece's end.
  while searched < limit {
    invariant search.settings == settings and search.bytes == file
    invariant searched <= limit
      and searched <= search.position <= max(searched, settings.min_size - 1)
    invariant every place in 1..search.position + 1 { not is_mark(settings, file, place) }
    invariant searched == 0
      or every place in 0..searched + 1 { not zeros.is_run(file, place, settings.min_zero_run) }

    stage_end = min(searched + settings.average_size + settings.min_zero_run, limit)
    stage = file.first_items(stage_end + settings.min_zero_run)[searched..]
    prove every place in searched..stage_end + 1 {
      zeros.is_run(file, place, settings.min_zero_run)
        == zeros.is_run(stage, place - searched, settings.min_zero_run)
    } by {
      zeros.slice_has_the_same_runs(
        file,
        searched,
        searched + stage.size,
        place,
        settings.min_zero_run,
      )
    }

    if zeros.find_run(stage, settings.min_zero_run) is some(start) {
      run_start = searched + start
      if run_start == 0 { return :zero_run }
      prove file_limit(settings, file, 0) == run_start
      return :data(search.find_mark(run_start) else run_start)
    }

    if search.find_mark(stage_end) is some(mark) { return :data(mark) }
    searched = stage_end
  }

  prove file_limit(settings, file, 0) == limit
  :data(if limit == file.size { limit } else { search.fallback else limit })
}
