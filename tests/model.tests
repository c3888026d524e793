// A slow, plain version of the rules in README.md. It sees the whole stream at once, and calls
// none of the library's code.

import splitmix
import ../chunker { Piece }
import ../settings { Settings }

// Some bytes, and the offsets where their files begin. An empty file repeats an offset.
pub data Stream {
  bytes: List<u8> = [],
  file_starts: List<Int> = [],
  // Where the files that the client passes over begin.
  unchanged: List<Int> = [],
}

// Returns the start of the file that has the byte at `offset`.
pub fn Stream.file_start(self, offset: Int) -> Int {
  @file_starts.last_where(start => start <= offset) else 0
}

// Returns the end of the file that has the byte at `offset`.
pub fn Stream.file_end(self, offset: Int) -> Int {
  @file_starts.first_where(start => start > offset) else @bytes.size
}

fn Stream.is_in_tiny_file(self, settings: Settings, offset: Int) -> Bool {
  offset < @bytes.size and @file_end(offset) - @file_start(offset) < settings.tiny_file_size
}

// Counts the zeros from `offset` on, as far as the end of their file.
fn Stream.zeros_at(self, offset: Int) -> Int {
  rest = @bytes[offset..@file_end(offset)]
  rest.find_where(byte => byte != 0) else rest.size
}

pub fn pieces(settings: Settings, stream: Stream) -> List<Piece> {
  var found = List<Piece>(), start = 0
  while start < stream.bytes.size {
    if stream.unchanged.has(start) {
      found.push(Piece { kind: :unchanged, offset: start, size: stream.file_end(start) - start })
      start = stream.file_end(start)
      continue
    }

    is_run = stream.zeros_at(start) >= settings.min_zero_run
    end = if is_run {
      start + stream.zeros_at(start)
    } else if stream.is_in_tiny_file(settings, start) {
      group_end(settings, stream, start)
    } else {
      data_end(settings, stream, start)
    }

    found.push(Piece {
      kind: if is_run { :zeros } else { :data },
      offset: start,
      size: end - start,
    })

    start = end
  }

  found
}

// Returns the pieces that are due once a file has been said to end at `ended`, if `given` is the
// stream so far. They're those that begin before that, and that are the same whatever comes next.
pub fn due_pieces(settings: Settings, given: Stream, ended: Int) -> List<Piece> {
  size = given.bytes.size
  var due = pieces(settings, given).filter(piece => {
    piece.offset < ended and (piece.offset + piece.size < size or ended == size)
  })

  // Next may come a tiny file, a large one, or more of a file that hasn't ended.
  for count in [1, Int(settings.tiny_file_size)] {
    for is_new_file in [true, ended == size] {
      var longer = copy given
      if is_new_file { longer.file_starts.push(size) }
      longer.bytes.grow_by(count, 1)
      others = pieces(settings, longer)
      due.retain(piece => others.has(piece))
    }
  }

  due
}

fn group_end(settings: Settings, stream: Stream, start: Int) -> Int {
  var limit = start
  while stream.is_in_tiny_file(settings, limit)
      and stream.file_end(limit) <= start + settings.max_size {
    limit = stream.file_end(limit)
  }

  (marks, fallbacks) = candidates(settings, stream.bytes, start, limit)
  if marks.first() is some(mark) { return stream.file_end(mark - 1) }
  if not stream.is_in_tiny_file(settings, limit) { return limit }
  stream.file_end((fallbacks.last() else limit) - 1)
}

fn data_end(settings: Settings, stream: Stream, start: Int) -> Int {
  var limit = start
  while limit < start + settings.max_size and not must_end(settings, stream, start, limit) {
    // If a run of zeros is too short, so is each later part of it.
    limit = min(limit + max(stream.zeros_at(limit), 1), start + settings.max_size)
  }

  (marks, fallbacks) = candidates(settings, stream.bytes, start, limit)
  if marks.first() is some(mark) { return mark }
  if must_end(settings, stream, start, limit) { return limit }
  fallbacks.last() else limit
}

fn must_end(settings: Settings, stream: Stream, start: Int, place: Int) -> Bool {
  place == stream.file_end(start) or stream.zeros_at(place) >= settings.min_zero_run
}

// Lists the marks and the fallbacks for a piece that begins at `start`, up to `limit`.
fn candidates(settings: Settings, bytes: [u8], start: Int, limit: Int) -> (List<Int>, List<Int>) {
  spacing = u64(settings.average_size - settings.min_size) + 1
  var marks = List<Int>(), fallbacks = List<Int>(), checksum: u64 = 0
  for at in start..limit {
    checksum = checksum *% 2 +% splitmix.mix((u64(bytes[at]) + 1) *% splitmix.increment)
    if at + 1 - start < settings.min_size { continue }
    if checksum <= u64.max_value() / spacing { marks.push(at + 1) }
    if checksum <= u64.max_value() / ((spacing + 3) / 4) { fallbacks.push(at + 1) }
  }

  (marks, fallbacks)
}
