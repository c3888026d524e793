// Decides where a piece ends. It looks only at a *window*, which is the stream from the piece's
// first byte on, up to a fixed size. Nothing is carried from one piece to the next, and that's why
// cuts can't depend on how the bytes were pushed.

part proofs/short_windows

import ./marks { Bookmark, Search, first_mark, is_mark, last_fallback }
import ./settings { ValidSettings }
import ./zeros

pub data Window {
  // Where `bytes` begins in the stream.
  offset: Int,
  bytes: [u8],
  // Whether the first byte is the first of a file.
  is_file_start: Bool,
  // The offsets of the files that begin in `bytes` after its first byte, in order.
  file_starts: [Int],
}

pub spec fn Window.is_valid(self) -> Bool {
  @bytes.size > 0
    and (every i in 0..@file_starts.size { @offset < @file_starts[i] < @offset + @bytes.size })
    and every j in 0..@file_starts.size {
      every i in 0..j { @file_starts[i] < @file_starts[j] }
    }
}

pub type Cut =
  // A data piece of this size.
  | data(Size)
  // A long run of zeros, which may go on past the window.
  | zero_run

// How many bytes a window has, unless the stream ends sooner. That's enough to see whether a long
// run of zeros or a tiny file begins at any place where the piece could end.
pub fn window_size(settings: ValidSettings) -> Size {
  Int(settings.max_size) + settings.min_zero_run
}

// Returns where in `bytes` one of the window's files ends, counting them from 0. The last one may
// really go on, but the window is large enough that this makes no difference.
fn Window.file_end(self, index: Size) -> Size {
  proved require @is_valid()

  if @file_starts.get(index) is some(start) { start - @offset } else { @bytes.size }
}

// The rules say this again in their own terms, so that they don't rest on `file_end`.
pub spec fn Window.end_of(self, index: Int) -> Int {
  if index < 0 { return 0 }
  if index < @file_starts.size { @file_starts[index] - @offset } else { @bytes.size }
}

pub spec fn Window.is_tiny(self, settings: ValidSettings, index: Int) -> Bool {
  index <= @file_starts.size and @end_of(index) - @end_of(index - 1) < settings.tiny_file_size
}

// The first file from `index` on that isn't tiny, or doesn't fit within the maximum.
spec fn Window.first_left_out(self, settings: ValidSettings, index: Int) -> Int {
  claim index <= result <= max(index, @file_starts.size + 1)
  claim not @is_tiny(settings, result) or @end_of(result) > settings.max_size
  claim every i in index..result { @is_tiny(settings, i) and @end_of(i) <= settings.max_size }
  decreases @file_starts.size + 1 - index

  if not @is_tiny(settings, index) or @end_of(index) > settings.max_size { return index }
  @first_left_out(settings, index + 1)
}

// Whether `end` is the first place from `place` on where a file ends.
pub spec fn Window.rounds_up(self, place: Int, end: Int) -> Bool {
  any i in 0..@file_starts.size + 1 { @end_of(i - 1) < place <= @end_of(i) and end == @end_of(i) }
}

// README.md's rule for a group of tiny files, which ends with the file that this place is in.
spec fn Window.group_place(self, settings: ValidSettings) -> Int {
  left_out = @first_left_out(settings, 0)
  limit = @end_of(left_out - 1)
  if first_mark(settings, @bytes, limit) is some(mark) { return mark }
  if @is_tiny(settings, left_out) {
    last_fallback(settings, @bytes, limit) else limit
  } else {
    limit
  }
}

// Whether the first `size` bytes are made of tiny files, each of them whole.
pub spec fn Window.begins_with_group(self, settings: ValidSettings, size: Int) -> Bool {
  every i in 0..@file_starts.size + 1 {
    if @end_of(i - 1) < size { @is_tiny(settings, i) and @end_of(i) <= size }
  }
}

// Whether the first `count` files are tiny, fit within the maximum and have no mark.
pub spec fn Window.group_goes_on(self, settings: ValidSettings, count: Int) -> Bool {
  count <= @first_left_out(settings, 0) and first_mark(settings, @bytes, @end_of(count - 1)) is none
}

// Whether the window begins with a group whose end depends on what comes next, if just `count` of
// its files are known to have ended.
pub spec fn Window.has_open_group(self, settings: ValidSettings, count: Int) -> Bool {
  size = @end_of(count - 1)
  @is_file_start
    and @group_goes_on(settings, count)
    and @bytes.size - size < settings.tiny_file_size
    and (max(@bytes.size, size + 1) <= settings.max_size
      or last_fallback(settings, @bytes, size) is some(place) and place <= @end_of(count - 2))
}

// Chooses the window's first piece.
pub fn first_cut(settings: ValidSettings, window: Window) -> Cut {
  proved require window.is_valid()
  claim match result {
    :data(size) => 1 <= size <= min(window.bytes.size, settings.max_size)
    :zero_run => window.bytes[0] == 0
  }

  spec rest = window.bytes[..window.end_of(0)]
  claim if window.is_file_start and window.is_tiny(settings, 0) {
    result is :data(size)
      and window.rounds_up(window.group_place(settings), size)
      and window.begins_with_group(settings, size)
  } else if zeros.is_run(rest, 0, settings.min_zero_run) {
    result is :zero_run
  } else {
    result is :data(size) and size == file_piece_size(settings, rest)
  }

  file = window.bytes[..window.file_end(0)]
  if window.is_file_start and file.size < settings.tiny_file_size {
    return :data(group_size(settings, window))
  }

  cut_file(settings, file)
}

// Chooses the first piece of a short window whose first file has ended, or returns none if what
// comes next could still move the cut. That's only so for a group of tiny files. `group` keeps what
// has been searched, for the next call with more of the same window.
pub fn early_cut(
  settings: ValidSettings,
  window: Window,
  has_last_file_ended: Bool,
  edit group: Group,
) -> Cut? {
  spec count = window.file_starts.size + if has_last_file_ended { 1 } else { 0 }

  proved require window.is_valid() and count >= 1
  proved require group.file_count <= count and group.is_front_of(settings, window)

  claim (result is none) == window.has_open_group(settings, count)
  claim if result is some(cut) { cut == first_cut(settings, window) }
  claim if result is some(:data(piece_size)) { piece_size <= window.end_of(count - 1) }
  claim group.file_count <= count and group.is_front_of(settings, window)

  if not window.is_file_start or window.file_end(0) >= settings.tiny_file_size {
    return first_cut(settings, window)
  }

  whole_files = window.file_starts.size + if has_last_file_ended { 1 } else { 0 }
  if group.grow(settings, window, whole_files) is some(size) { return :data(size) }

  // The next file hasn't ended, and may not have begun. If it can't fit, whether it's tiny only
  // matters to a group that would go back to an earlier fallback.
  is_next_large = window.bytes.size - group.size >= settings.tiny_file_size
  is_full = max(window.bytes.size, group.size + 1) > settings.max_size
  has_earlier_fallback = group.fallback is some(end) and end < group.size
  if is_next_large or is_full and not has_earlier_fallback { :data(group.size) } else { none }
}

// Returns the size of a piece that begins with a tiny file.
fn group_size(settings: ValidSettings, window: Window) -> Size {
  proved require window.is_valid() and window.file_end(0) < settings.tiny_file_size
  claim 1 <= result <= min(window.bytes.size, settings.max_size)
  claim window.rounds_up(window.group_place(settings), result)
  claim window.begins_with_group(settings, result)

  var group = Group.new()
  group.grow(settings, window, window.file_starts.size + 1) else window.bytes.size
}

// The tiny files at the front of a window that have been searched, and don't end their piece.
pub type Group {
  pub readonly file_count: Size = 0,
  pub readonly size: Size = 0,
  // The end of the last of them that has a fallback.
  fallback: Size? = none,
  bookmark: Bookmark,
}

// Whether this is the group that's made of these bytes, which begin at `offset`, and of the files
// that end at these offsets.
pub spec fn Group.is_of(
  self,
  settings: ValidSettings,
  offset: Int,
  bytes: [u8],
  ends: [Int],
) -> Bool {
  @size <= settings.max_size
    and offset + @size == (ends.last() else offset)
    and (every i in 0..ends.size {
      ends[i] - (if i == 0 { offset } else { ends[i - 1] }) < settings.tiny_file_size
    })
    and @bookmark.is_at(settings, bytes, @size)
    and if @bookmark.fallback is some(place) {
      @fallback is some(end) and any i in 0..ends.size {
        (if i == 0 { offset } else { ends[i - 1] }) < offset + place <= ends[i]
          and ends[i] == offset + end
      }
    } else {
      @fallback is none
    }
}

// The same, for a group at the front of a window.
pub spec fn Group.is_front_of(self, settings: ValidSettings, window: Window) -> Bool {
  @file_count <= window.first_left_out(settings, 0)
    and @size == window.end_of(@file_count - 1)
    and @bookmark.is_at(settings, window.bytes, @size)
    and if @bookmark.fallback is some(place) {
      @fallback is some(end) and window.rounds_up(place, end)
    } else {
      @fallback is none
    }
}

pub fn Group.new() -> Group { Group { bookmark: Bookmark.new() } }

// Takes in the window's files until it has `file_count` of them. If one of them decides where the
// piece ends, it returns the piece's size instead. Tiny files are never split, so a mark or a
// fallback counts as being at the end of the file that it's in.
//
// Without `inline`, the build reports less optimized code for `next`, and small pushes are slower.
inline fn Group.grow(
  edit self,
  settings: ValidSettings,
  window: Window,
  file_count: Size,
) -> Size? {
  proved require window.is_valid() and window.is_tiny(settings, 0)
  proved require @file_count <= file_count <= window.file_starts.size + 1
  proved require @is_front_of(settings, window)
  claim (result is none) == window.group_goes_on(settings, file_count)
  claim if result is some(piece_size) {
    1 <= piece_size <= min(window.bytes.size, settings.max_size)
      and window.rounds_up(window.group_place(settings), piece_size)
      and window.begins_with_group(settings, piece_size)
      and piece_size <= window.end_of(file_count - 1)
      and identical(self, old self)
  } else {
    @file_count == file_count and @is_front_of(settings, window)
  }

  var search = Search.resume(settings, window.bytes, @size, @bookmark)
  var size = @size, fallback = @fallback
  spec resumed_at = search.position
  for index in @file_count..file_count {
    invariant size == window.end_of(index - 1) and index <= window.first_left_out(settings, 0)
    invariant @size <= size and search.position == max(size, resumed_at)
    invariant every place in 1..search.position + 1 { not is_mark(settings, window.bytes, place) }
    invariant if search.fallback is some(place) {
      place <= size and fallback is some(end) and window.rounds_up(place, end)
    } else {
      fallback is none
    }

    end = window.file_end(index)
    prove search.fallback == last_fallback(settings, window.bytes, size)
    prove index == 0 or window.rounds_up(size, size)

    if end - size >= settings.tiny_file_size { return size }
    if end > settings.max_size { return fallback else size }
    if search.find_mark(end) is not none { return end }
    if search.fallback is some(place) and place > size { fallback = end }
    size = end
  }

  self = Group { file_count, size, fallback, bookmark: search.bookmark() }
  none
}

// Whether a piece of a file can't go past `place`, because the file ends or a long run begins.
spec fn must_end(settings: ValidSettings, file: [u8], place: Int) -> Bool {
  place == file.size or zeros.is_run(file, place, settings.min_zero_run)
}

// The first place from `from` on where a piece has to end, or else the maximum.
spec fn file_limit(settings: ValidSettings, file: [u8], from: Int) -> Int {
  claim from <= result <= max(from, settings.max_size)
  claim result >= settings.max_size or must_end(settings, file, result)
  claim every place in from..result { not must_end(settings, file, place) }
  decreases settings.max_size - from

  if from >= settings.max_size or must_end(settings, file, from) { return from }
  file_limit(settings, file, from + 1)
}

// README.md's rule for a piece of a file that isn't tiny.
pub spec fn file_piece_size(settings: ValidSettings, file: [u8]) -> Int {
  claim every place in 0..result { not zeros.is_run(file, place, settings.min_zero_run) }

  limit = file_limit(settings, file, 0)
  if first_mark(settings, file, limit) is some(mark) { return mark }
  if must_end(settings, file, limit) {
    limit
  } else {
    last_fallback(settings, file, limit) else limit
  }
}

// Chooses the first piece of what's left of a file.
fn cut_file(settings: ValidSettings, file: [u8]) -> Cut {
  proved require file.size > 0
  claim match result {
    :data(size) => 1 <= size <= min(file.size, settings.max_size)
    :zero_run => file[0] == 0
  }

  claim (result is :zero_run) == zeros.is_run(file, 0, settings.min_zero_run)
  claim if result is :data(size) { size == file_piece_size(settings, file) }

  limit = min(file.size, settings.max_size)
  var search = Search.new(settings, file), searched: Size = 0

  // Marks and zeros are looked for in turns, in stages that double in size, so that neither search
  // goes far past the piece's end however short the piece is.
  while searched < limit {
    invariant searched <= limit
      and searched <= search.position <= max(searched, settings.min_size - 1)
    invariant every place in 1..search.position + 1 { not is_mark(settings, file, place) }
    invariant searched == 0
      or every place in 0..searched + 1 { not zeros.is_run(file, place, settings.min_zero_run) }

    stage_end = min(2 * searched + settings.min_size, limit)

    // A run that begins in this stage can only go on into the zeros that come straight after it.
    overhang = zeros.count_leading(file[stage_end..].first_items(settings.min_zero_run))
    stage = file[searched..stage_end + overhang]
    prove every place in searched..stage_end + 1 {
      zeros.is_run(file, place, settings.min_zero_run)
        == zeros.is_run(stage, place - searched, settings.min_zero_run)
    }

    if zeros.find_run(stage, settings.min_zero_run) is some(start) {
      run_start = searched + start
      if run_start == 0 { return :zero_run }
      prove file_limit(settings, file, 0) == run_start
      return :data(search.find_mark(run_start) else run_start)
    }

    if search.find_mark(stage_end) is some(mark) { return :data(mark) }
    searched = stage_end
  }

  prove file_limit(settings, file, 0) == limit
  :data(if limit == file.size { limit } else { search.fallback else limit })
}
