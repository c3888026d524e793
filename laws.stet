// Proves that cuts depend only on the settings and the stream, and so not on how it was pushed,
// when the pieces were collected or whether it was interrupted. Nothing here is part of the C
// library.
//
// `has_piece` says what the piece at an offset is, from the whole stream and with no chunker. A
// chunker *follows* a stream if all that it has been told is true of that stream. The laws show
// that a new chunker follows any stream, that each call keeps it so, and that while it does, `next`
// only returns that stream's pieces, or a whole file that was passed over. A stream doesn't say
// which of its zeros were given as holes, or which of its files were passed over, so no cut depends
// on that.

part of chunker

// A whole stream, as only the client knows it.
pub data Stream { bytes: [u8], file_starts: [Int] }
  where every j in 0..file_starts.size {
    every i in 0..j { file_starts[i] < file_starts[j] }
  }

fn Stream.is_boundary(self, offset: Int) -> Bool {
  offset == 0 or offset == @bytes.size or @file_starts.has(offset)
}

fn Stream.starts_between(self, low: Int, high: Int) -> List<Int> {
  @file_starts.filter(start => low < start < high)
}

fn Stream.cut_at(self, settings: ValidSettings, offset: Int) -> cuts.Cut {
  require 0 <= offset < @bytes.size

  bytes = @bytes[offset..].first_items(cuts.window_size(settings))
  file_starts = @starts_between(offset, offset + bytes.size)
  cuts.first_cut(settings, Window {
    offset,
    bytes,
    is_file_start: @is_boundary(offset),
    file_starts,
  })
}

// Whether a long run of zeros begins at `start`, and goes on at least to `end`.
spec fn Stream.has_run(self, settings: ValidSettings, start: Int, end: Int) -> Bool {
  0 <= start < end <= @bytes.size
    and @cut_at(settings, start) is :zero_run
    and (every at in start..end { @bytes[at] == 0 })
    and every at in start + 1..end { not @is_boundary(at) }
}

spec fn Stream.has_piece(self, settings: ValidSettings, piece: Piece) -> Bool {
  end = piece.offset + piece.size
  match piece.kind {
    :data => 0 <= piece.offset < @bytes.size
      and @cut_at(settings, piece.offset) is :data(size)
      and size == piece.size
    :zeros => @has_run(settings, piece.offset, end) and (@is_boundary(end) or @bytes[end] != 0)
    :unchanged => false  // These are the pieces of a backup that reads everything.
  }
}

pub proof fn an_offset_has_only_one_piece(
  stream: Stream,
  settings: ValidSettings,
  a: Piece,
  b: Piece,
) {
  require stream.has_piece(settings, a), stream.has_piece(settings, b), a.offset == b.offset
  claim a == b
}

// Whether this is an `unchanged` piece that stands for a whole file of the stream that isn't tiny.
spec fn Stream.has_unchanged(self, settings: ValidSettings, piece: Piece) -> Bool {
  piece.kind is :unchanged
    and @has_file(piece.offset, piece.end())
    and piece.size >= settings.tiny_file_size
}

spec fn is_in_any(files: [Gap], at: Int) -> Bool {
  files.any(file => file.offset <= at < file.end())
}

// Whether the byte at this offset is in an unchanged file that hasn't been returned yet.
spec fn Chunker.passes_over(self, at: Int) -> Bool { is_in_any(@owed_files(), at) }

spec fn Chunker.knows_boundary(self, at: Int) -> Bool {
  @pending_files().has(at) or @passes_over(at - 1)
}

// A hole's gap has a long run of zeros before it, which no data piece has cut into, and a zero
// after it.
spec fn Chunker.has_true_gap(self, stream: Stream, gap: Gap) -> Bool {
  if gap.kind is :unchanged { return stream.has_unchanged(@progress.settings, gap) }
  run_start = gap.offset - @progress.settings.min_zero_run
  stream.has_zeros(run_start, gap.end() + 1)
    and gap.end() < @push_offset()
    and (@progress.zero_count > 0 or @progress.offset <= run_start)
}

spec fn Chunker.follows(self, stream: Stream) -> Bool {
  offset = @progress.offset
  end = @push_offset()
  end <= stream.bytes.size
    and (every at in offset..end {
      @passes_over(at) or @ahead()[at - offset] == stream.bytes[at]
    })
    and (every gap in @gap_list() { @has_true_gap(stream, gap) })
    and (every start in @pending_files() { stream.is_boundary(start) })
    and (every at in offset + 1..end { not stream.is_boundary(at) or @knows_boundary(at) })
    and (offset == stream.bytes.size or @progress.is_file_start == stream.is_boundary(offset))
    and (@progress.zero_count == 0
      or stream.has_run(@progress.settings, @owed_offset(), offset + 1))
    and (not @is_finished or end == stream.bytes.size)
    and stream.is_boundary(@ended_offset)
}

// Whether the client has called `begin_file`, if it has to before its next push.
spec fn Chunker.is_ready_for_push(self, stream: Stream) -> Bool {
  @push_offset() == @progress.offset
    or not stream.is_boundary(@push_offset())
    or @knows_boundary(@push_offset())
}

pub fn new_follows(settings: Settings, stream: Stream) -> Chunker {
  claim if succeeds { result.follows(stream) }

  Chunker.new(settings)
}

pub fn begin_file_follows(edit chunker: Chunker, stream: Stream) {
  proved require chunker.follows(stream)
  proved require chunker.pending().is_empty() or stream.is_boundary(chunker.push_offset())
  claim chunker.follows(stream) and chunker.is_ready_for_push(stream)

  proof a_gap_at_the_end_is_a_file(chunker, stream)
  chunker.begin_file()
}

// The next push needs no `begin_file`.
pub fn end_file_follows(edit chunker: Chunker, stream: Stream) {
  proved require chunker.follows(stream)
  proved require chunker.push_offset() == chunker.progress.offset
    or stream.is_boundary(chunker.push_offset())
  claim chunker.follows(stream) and (chunker.is_finished or chunker.is_ready_for_push(stream))

  chunker.end_file()
}

// The push may be of any size, as long as it stays within one file.
pub fn push_follows(edit chunker: Chunker, stream: Stream, size: Size) {
  proved require chunker.follows(stream) and (size == 0 or chunker.is_ready_for_push(stream))
  proved require chunker.push_offset() + size <= stream.bytes.size
  proved require every at in chunker.push_offset() + 1..chunker.push_offset() + size {
    not stream.is_boundary(at)
  }

  claim chunker.follows(stream)

  start = chunker.push_offset()
  chunker.push(stream.bytes[start..start + size])
}

// Any of a file's zeros may be given as a hole, in place of a push.
pub fn push_hole_follows(edit chunker: Chunker, stream: Stream, count: Size) {
  proved require chunker.follows(stream) and (count == 0 or chunker.is_ready_for_push(stream))
  proved require count == 0
    or stream.has_zeros(chunker.push_offset(), chunker.push_offset() + count)
  claim chunker.follows(stream) and succeeds == not chunker.is_finished

  chunker.push_hole(count)
  prove chunker.pending_files() == (old chunker).pending_files()
}

// Any file that isn't tiny may be passed over, with no `begin_file` before or after it.
pub fn pass_over_file_follows(edit chunker: Chunker, stream: Stream, size: Size) {
  proved require chunker.follows(stream)
  proved require stream.has_file(chunker.push_offset(), chunker.push_offset() + size)
  claim chunker.follows(stream) and succeeds == (size >= chunker.progress.settings.tiny_file_size)
  claim if succeeds { chunker.is_ready_for_push(stream) }

  spec start = chunker.push_offset()
  proof a_gap_at_the_end_is_a_file(chunker, stream)
  chunker.pass_over_file(size)
  prove every at: Int {
    chunker.passes_over(at) == ((old chunker).passes_over(at) or start <= at < start + size)
  }

  prove every at in chunker.pending_files() { at == start or (old chunker).pending_files().has(at) }
  prove start == chunker.progress.offset or chunker.knows_boundary(start)
}

pub fn finish_follows(edit chunker: Chunker, stream: Stream) {
  proved require chunker.follows(stream) and chunker.push_offset() == stream.bytes.size
  claim chunker.follows(stream)

  chunker.finish()
}

pub fn resume_follows(chunker: Chunker, stream: Stream) -> Chunker {
  proved require chunker.follows(stream)
  claim succeeds and result.follows(stream)
  claim succeeds and result.owed_offset() == chunker.owed_offset()
  claim succeeds and result.progress.settings == chunker.progress.settings

  proof checkpoints.reads_back(chunker.progress)
  Chunker.resume(chunker.checkpoint())
}

// A client works out its place in its files from the piece, so a checkpoint that's taken straight
// after one has to ask for the very next byte, with no zeros left over from before it.
pub fn resumes_at_the_end_of_a_piece(edit chunker: Chunker) -> (Piece, Chunker)? {
  claim succeeds
  claim if succeeds and result is some((piece, resumed)) {
    resumed.push_offset() == piece.end() and resumed.owed() == []
  }

  piece = try chunker.next()
  prove chunker.progress.zero_count == 0          // A run is only returned once it has ended.
  proof checkpoints.reads_back(chunker.progress)  // So the resumed chunker has the same progress.
  (piece, Chunker.resume(chunker.checkpoint()))
}

// A checkpoint that's taken at any other time may be later than the latest piece's end, but only
// inside a long run of zeros that begins there. The zeros before its place are still owed.
pub fn resumes_later_only_in_a_run(chunker: Chunker, stream: Stream) -> Chunker {
  spec end = chunker.owed_offset()

  proved require chunker.follows(stream)
  claim succeeds and result.owed() == repeated_byte(0, result.push_offset() - end)
  claim succeeds
    and (result.push_offset() == end
      or result.push_offset() > end
        and stream.has_run(chunker.progress.settings, end, result.push_offset() + 1))

  proof checkpoints.reads_back(chunker.progress)
  Chunker.resume(chunker.checkpoint())
}

// The checkpoint knows whether the piece ended a file, even if none of the next has been given.
pub fn resumes_at_the_next_file(edit chunker: Chunker, stream: Stream) -> (Piece, Chunker)? {
  proved require chunker.follows(stream)
  claim succeeds
  claim if succeeds and result is some((piece, resumed)) and piece.end() < stream.bytes.size {
    resumed.push_offset() == piece.end()
      and resumed.progress.is_file_start == stream.is_boundary(piece.end())
  }

  piece = try next_follows(edit chunker, stream)
  (piece, resume_follows(chunker, stream))
}

pub proof fn resume_refuses_a_changed_byte(
  chunker: Chunker,
  bytes: [u8; checkpoint_size],
  at: Size,
) {
  spec saved = chunker.checkpoint()

  require at < checkpoint_size and bytes[at] != saved[at]
  require every i in 0..checkpoint_size { i == at or bytes[i] == saved[i] }

  claim not (Chunker.resume(bytes) returns _)

  checkpoints.a_changed_byte_is_noticed(chunker.progress, bytes, at)
}

pub fn next_follows(edit chunker: Chunker, stream: Stream) -> Piece? {
  proved require chunker.follows(stream)
  claim chunker.follows(stream)
  claim if result is some(piece) {
    stream.has_piece(chunker.progress.settings, piece)
      or stream.has_unchanged(chunker.progress.settings, piece)
  }

  claim if (old chunker).is_ready_for_push(stream) { chunker.is_ready_for_push(stream) }

  // The zeros that stand in for an unchanged file never get into another piece.
  claim if result is some(piece) and piece.kind is :data {
    chunker.piece_bytes() == stream.bytes[piece.offset..piece.end()]
  }

  spec before = chunker
  next = chunker.next()
  prove chunker.has_moved_on_from(before)
  prove chunker.has_taken(before, next)
  proof a_step_follows(before, chunker, next, stream)
  prove if next is some(piece) and piece.kind is :data {
    chunker.piece_bytes() == stream.bytes[piece.offset..piece.end()]
  } by {
    knows_if_a_file_starts(before, chunker, stream)
  }

  next
}

// Once a file or a later one is said to have ended, `next` returns all of its pieces before it
// returns none. Only tiny files may wait, and no more of them than would fit in one piece.
pub fn an_ended_file_doesnt_wait(
  edit chunker: Chunker,
  stream: Stream,
  start: Int,
  end: Int,
) -> Piece? {
  spec settings = old chunker.progress.settings

  proved require chunker.follows(stream)
  proved require stream.has_file(start, end) and end <= chunker.ended_offset
  claim if result is none and chunker.owed_offset() < end {
    end - start < settings.tiny_file_size
      and chunker.ended_offset - chunker.owed_offset() <= settings.max_size
  }

  next = next_follows(edit chunker, stream)
  prove if next is none and chunker.owed_offset() < end {
    end - start < settings.tiny_file_size
      and chunker.ended_offset - chunker.owed_offset() <= settings.max_size
  } by {
    an_open_group_is_tiny_files(chunker, stream, start, end)
  }

  next
}

// Two backups of a stream may differ in their pushes, holes and unchanged files. From the same
// place, they still return the same piece with the same bytes, unless one of them passes over a
// file there.
pub fn two_backups_agree(
  edit one: Chunker,
  edit other: Chunker,
  stream: Stream,
) -> (Piece, Piece)? {
  proved require one.follows(stream) and other.follows(stream)
  proved require one.progress.settings == other.progress.settings
  proved require one.owed_offset() == other.owed_offset()
  claim if result is some((a, b)) and a.kind is not :unchanged and b.kind is not :unchanged {
    a == b and one.piece_bytes() == other.piece_bytes()
  }

  a = try next_follows(edit one, stream)
  b = try next_follows(edit other, stream)
  (a, b)
}

// So the checkpoint after an unchanged file is the one after its last piece, had it been pushed.
pub proof fn a_place_has_only_one_checkpoint(one: Chunker, other: Chunker, stream: Stream) {
  require one.follows(stream),
    other.follows(stream),
    one.progress.settings == other.progress.settings
  require one.owed_offset() == other.owed_offset()
  require one.progress.zero_count == 0,
    other.progress.zero_count == 0,
    one.owed_offset() < stream.bytes.size
  claim one.checkpoint() == other.checkpoint()
}

// Once a chunker knows enough to choose a cut, more of the stream wouldn't change its choice.
proof fn sees_the_streams_window(chunker: Chunker, stream: Stream) {
  require chunker.follows(stream)

  spec settings = chunker.progress.settings
  claim if chunker.can_cut() and chunker.progress.zero_count == 0 {
    cuts.first_cut(settings, chunker.window()) == stream.cut_at(settings, chunker.progress.offset)
  }

  if chunker.can_cut() and chunker.progress.zero_count == 0 {
    window = chunker.window()
    whole = stream.window_at(settings, window.offset)
    end = window.offset + window.bytes.size
    prove every at in window.offset..end { not chunker.passes_over(at) }
    prove window.bytes == whole.bytes[..window.bytes.size]

    // The two lists of file starts are in order and have the same members, so they are equal.
    starts = whole.file_starts[..whole.file_starts.partition_point(start => start < end)]
    prove every start in starts { window.file_starts.has(start) }
    prove every start in window.file_starts { starts.has(start) }  // And the reverse.
    same_members_sorted(window.file_starts, starts, (a, b) => a < b)
    prove window.is_front_of(whole)

    if window.bytes.size < whole.bytes.size and chunker.gaps.size == 0 {
      sees_its_group(chunker, chunker.group)
      if chunker.has_file_ended() {
        prove whole.file_starts.has(end)
        prove whole.end_of(starts.size) == window.bytes.size
      }

      cuts.ended_files_are_enough(settings, window, whole, chunker.ended_count())
    } else if window.bytes.size < whole.bytes.size {
      gap = chunker.gap_list()[0]
      prove gap.offset == end and chunker.has_true_gap(stream, gap)
      if gap.kind is :unchanged {
        count = starts.size
        prove whole.file_starts.has(end)
        prove whole.end_of(count) == window.bytes.size
        a_file_ends_in_the_window(stream, settings, window.offset, count + 1, gap.end())
        prove window.ends_before_a_large_file(settings, whole)
      } else {
        prove window.ends_with_a_long_run(settings)
      }

      cuts.the_front_is_enough(settings, window, whole)
    } else {
      prove window == whole
    }
  }
}
