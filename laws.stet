// Proves that cuts depend only on the settings and the stream, and so not on how it was pushed,
// when the pieces were collected or whether it was interrupted. Nothing here is part of the C
// library.
//
// `has_piece` says what the piece at an offset is, from the whole stream and with no chunker. A
// chunker *follows* a stream if all that it has been told is true of that stream. The laws show
// that a new chunker follows any stream, that each call keeps it so, and that while it does, `next`
// only returns that stream's pieces, or a whole file that was passed over. A stream doesn't say
// which of its zeros were given as holes, or which of its files were passed over, so no cut depends
// on that. These words, and the others that the laws use, are defined in terms/.

part of chunker

pub proof fn an_offset_has_only_one_piece(
  stream: Stream,
  settings: ValidSettings,
  a: Piece,
  b: Piece,
) {
  require stream.has_piece(settings, a), stream.has_piece(settings, b), a.offset == b.offset
  claim a == b
}

pub fn new_follows(settings: Settings, stream: Stream) -> Chunker {
  claim if succeeds { result.follows(stream) }

  Chunker.new(settings)
}

pub fn begin_file_follows(edit chunker: Chunker, stream: Stream) {
  proved require chunker.follows(stream)
  proved require chunker.pending().is_empty() or stream.is_boundary(chunker.push_offset())
  claim chunker.follows(stream) and chunker.is_ready_for_push(stream)

  proof a_gap_at_the_end_is_a_file(chunker, stream)
  chunker.begin_file()
}

// The next push needs no `begin_file`.
pub fn end_file_follows(edit chunker: Chunker, stream: Stream) {
  proved require chunker.follows(stream)
  proved require chunker.push_offset() == chunker.progress.offset
    or stream.is_boundary(chunker.push_offset())
  claim chunker.follows(stream) and (chunker.is_finished or chunker.is_ready_for_push(stream))

  chunker.end_file()
}

// The push may be of any size, as long as it stays within one file.
pub fn push_follows(edit chunker: Chunker, stream: Stream, size: Size) {
  proved require chunker.follows(stream) and (size == 0 or chunker.is_ready_for_push(stream))
  proved require chunker.push_offset() + size <= stream.bytes.size
  proved require every at in chunker.push_offset() + 1..chunker.push_offset() + size {
    not stream.is_boundary(at)
  }

  claim chunker.follows(stream)

  start = chunker.push_offset()
  chunker.push(stream.bytes[start..start + size])
}

// Any of a file's zeros may be given as a hole, in place of a push.
pub fn push_hole_follows(edit chunker: Chunker, stream: Stream, count: Size) {
  proved require chunker.follows(stream) and (count == 0 or chunker.is_ready_for_push(stream))
  proved require count == 0
    or stream.has_zeros(chunker.push_offset(), chunker.push_offset() + count)
  claim chunker.follows(stream) and succeeds == not chunker.is_finished

  chunker.push_hole(count)
  prove chunker.pending_files() == (old chunker).pending_files()
}

// Any file that isn't tiny may be passed over, with no `begin_file` before or after it.
pub fn pass_over_file_follows(edit chunker: Chunker, stream: Stream, size: Size) {
  proved require chunker.follows(stream)
  proved require stream.has_file(chunker.push_offset(), chunker.push_offset() + size)
  claim chunker.follows(stream) and succeeds == (size >= chunker.progress.settings.tiny_file_size)
  claim if succeeds { chunker.is_ready_for_push(stream) }

  spec start = chunker.push_offset()
  proof a_gap_at_the_end_is_a_file(chunker, stream)
  chunker.pass_over_file(size)
  prove every at: Int {
    chunker.passes_over(at) == ((old chunker).passes_over(at) or start <= at < start + size)
  }

  prove every at in chunker.pending_files() { at == start or (old chunker).pending_files().has(at) }
  prove start == chunker.progress.offset or chunker.knows_boundary(start)
}

pub fn finish_follows(edit chunker: Chunker, stream: Stream) {
  proved require chunker.follows(stream) and chunker.push_offset() == stream.bytes.size
  claim chunker.follows(stream)

  chunker.finish()
}

pub fn resume_follows(chunker: Chunker, stream: Stream) -> Chunker {
  proved require chunker.follows(stream)
  claim succeeds and result.follows(stream)
  claim succeeds and result.owed_offset() == chunker.owed_offset()
  claim succeeds and result.progress.settings == chunker.progress.settings

  proof checkpoints.reads_back(chunker.progress)
  Chunker.resume(chunker.checkpoint())
}

// A client works out its place in its files from the piece, so a checkpoint that's taken straight
// after one has to ask for the very next byte, with no zeros left over from before it.
pub fn resumes_at_the_end_of_a_piece(edit chunker: Chunker) -> (Piece, Chunker)? {
  claim succeeds
  claim if succeeds and result is some((piece, resumed)) {
    resumed.push_offset() == piece.end() and resumed.owed() == []
  }

  piece = try chunker.next()
  prove chunker.progress.zero_count == 0          // A run is only returned once it has ended.
  proof checkpoints.reads_back(chunker.progress)  // So the resumed chunker has the same progress.
  (piece, Chunker.resume(chunker.checkpoint()))
}

// A checkpoint that's taken at any other time may be later than the latest piece's end, but only
// inside a long run of zeros that begins there. The zeros before its place are still owed.
pub fn resumes_later_only_in_a_run(chunker: Chunker, stream: Stream) -> Chunker {
  spec end = chunker.owed_offset()

  proved require chunker.follows(stream)
  claim succeeds and result.owed() == repeated_byte(0, result.push_offset() - end)
  claim succeeds
    and (result.push_offset() == end
      or result.push_offset() > end
        and stream.has_run(chunker.progress.settings, end, result.push_offset() + 1))

  proof checkpoints.reads_back(chunker.progress)
  Chunker.resume(chunker.checkpoint())
}

// The checkpoint knows whether the piece ended a file, even if none of the next has been given.
pub fn resumes_at_the_next_file(edit chunker: Chunker, stream: Stream) -> (Piece, Chunker)? {
  proved require chunker.follows(stream)
  claim succeeds
  claim if succeeds and result is some((piece, resumed)) and piece.end() < stream.bytes.size {
    resumed.push_offset() == piece.end()
      and resumed.progress.is_file_start == stream.is_boundary(piece.end())
  }

  piece = try next_follows(edit chunker, stream)

  // A run is only returned once it has ended. The proof takes a long search without this.
  prove chunker.progress.zero_count == 0 and chunker.progress.offset == piece.end()
  (piece, resume_follows(chunker, stream))
}

pub proof fn resume_refuses_a_changed_byte(
  chunker: Chunker,
  bytes: [u8; checkpoint_size],
  at: Size,
) {
  spec saved = chunker.checkpoint()

  require at < checkpoint_size and bytes[at] != saved[at]
  require every i in 0..checkpoint_size { i == at or bytes[i] == saved[i] }

  claim not (Chunker.resume(bytes) returns _)

  checkpoints.a_changed_byte_is_noticed(chunker.progress, bytes, at)
}

pub fn next_follows(edit chunker: Chunker, stream: Stream) -> Piece? {
  proved require chunker.follows(stream)
  claim chunker.follows(stream)
  claim if result is some(piece) {
    stream.has_piece(chunker.progress.settings, piece)
      or stream.has_unchanged(chunker.progress.settings, piece)
  }

  claim if (old chunker).is_ready_for_push(stream) { chunker.is_ready_for_push(stream) }

  // The zeros that stand in for an unchanged file never get into another piece.
  claim if result is some(piece) and piece.kind is :data {
    chunker.piece_bytes() == stream.bytes[piece.offset..piece.end()]
  }

  spec before = chunker
  next = chunker.next()
  prove chunker.has_moved_on_from(before)
  prove chunker.has_taken(before, next)  // The lemma knows `next` only by these two facts.
  proof a_step_follows(before, chunker, next, stream)
  prove if next is some(piece) and piece.kind is :data {
    chunker.piece_bytes() == stream.bytes[piece.offset..piece.end()]
  } by {
    knows_if_a_file_starts(before, chunker, stream)
  }

  next
}

// Once a file or a later one is said to have ended, `next` returns all of its pieces before it
// returns none. Only tiny files may wait, and no more of them than would fit in one piece.
pub fn an_ended_file_doesnt_wait(
  edit chunker: Chunker,
  stream: Stream,
  start: Int,
  end: Int,
) -> Piece? {
  spec settings = old chunker.progress.settings

  proved require chunker.follows(stream)
  proved require stream.has_file(start, end) and end <= chunker.ended_offset
  claim if result is none and chunker.owed_offset() < end {
    end - start < settings.tiny_file_size
      and chunker.ended_offset - chunker.owed_offset() <= settings.max_size
  }

  next = next_follows(edit chunker, stream)
  prove if next is none and chunker.owed_offset() < end {
    end - start < settings.tiny_file_size
      and chunker.ended_offset - chunker.owed_offset() <= settings.max_size
  } by {
    an_open_group_is_tiny_files(chunker, stream, start, end)
  }

  next
}

// Two backups of a stream may differ in their pushes, holes and unchanged files. From the same
// place, they still return the same piece with the same bytes, unless one of them passes over a
// file there.
pub fn two_backups_agree(
  edit one: Chunker,
  edit other: Chunker,
  stream: Stream,
) -> (Piece, Piece)? {
  proved require one.follows(stream) and other.follows(stream)
  proved require one.progress.settings == other.progress.settings
  proved require one.owed_offset() == other.owed_offset()
  claim if result is some((a, b)) and a.kind is not :unchanged and b.kind is not :unchanged {
    a == b and one.piece_bytes() == other.piece_bytes()
  }

  a = try next_follows(edit one, stream)
  b = try next_follows(edit other, stream)
  (a, b)
}

// So the checkpoint after an unchanged file is the one after its last piece, had it been pushed.
pub proof fn a_place_has_only_one_checkpoint(one: Chunker, other: Chunker, stream: Stream) {
  require one.follows(stream),
    other.follows(stream),
    one.progress.settings == other.progress.settings
  require one.owed_offset() == other.owed_offset()
  require one.progress.zero_count == 0,
    other.progress.zero_count == 0,
    one.owed_offset() < stream.bytes.size
  claim one.checkpoint() == other.checkpoint()
}
