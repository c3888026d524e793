// Proves the rules that save a client from uploading: what hasn't changed gives the same pieces,
// and a long run of zeros comes back as a length. Nothing here is part of the C library.
//
// laws.stet shows that `next` only returns pieces for which `has_piece` holds. These laws say what
// such a piece is like, in terms of the client's own files and with no mention of checksums or
// windows. The pieces cover the stream, so there's always one that holds a file's first byte. The
// words that the laws use are defined in terms/.

part of chunker

pub proof fn a_tiny_file_is_never_split(
  stream: Stream,
  settings: ValidSettings,
  piece: Piece,
  start: Int,
  end: Int,
) {
  require stream.has_file(start, end), end - start < settings.tiny_file_size
  require stream.has_piece(settings, piece), piece.offset <= start < piece.end()
  claim piece.kind is :data and end <= piece.end()

  a_piece_that_meets_a_file(stream, settings, piece, start, end)
}

pub proof fn a_large_file_shares_no_piece(
  stream: Stream,
  settings: ValidSettings,
  piece: Piece,
  start: Int,
  end: Int,
) {
  require stream.has_file(start, end), end - start >= settings.tiny_file_size
  require stream.has_piece(settings, piece), piece.offset < end, start < piece.end()
  claim start <= piece.offset and piece.end() <= end

  a_piece_that_meets_a_file(stream, settings, piece, start, end)
}

// Each piece of a large file is also a piece of any other stream that has that file, wherever it
// is. A large file shares no piece and an offset has only one, so the file has no other pieces.
pub proof fn a_large_file_is_cut_the_same_anywhere(
  stream: Stream,
  other: Stream,
  settings: ValidSettings,
  piece: Piece,
  moved: Piece,
  start: Int,
  end: Int,
) {
  spec shift = moved.offset - piece.offset

  require stream.has_file(start, end), end - start >= settings.tiny_file_size
  require other.has_file(start + shift, end + shift)
  require other.bytes[start + shift..end + shift] == stream.bytes[start..end]
  require stream.has_piece(settings, piece), start <= piece.offset < end
  require moved.kind == piece.kind, moved.size == piece.size

  claim other.has_piece(settings, moved)

  a_cut_in_a_file(stream, settings, piece.offset, end)
  a_cut_in_a_file(other, settings, moved.offset, end + shift)  // The same, for the other stream.
}

// A data piece of a large file depends only on the next `max_size + min_zero_run` bytes of that
// file. So an edit moves no cut that's further before it than that, and once a cut after the edit
// falls where one did before, so do the rest.
pub proof fn a_cut_depends_only_on_the_next_bytes(
  stream: Stream,
  other: Stream,
  settings: ValidSettings,
  piece: Piece,
  moved: Piece,
  end: Int,
  other_end: Int,
) {
  require stream.is_in_large_file(settings, piece.offset, end)
  require other.is_in_large_file(settings, moved.offset, other_end)
  require stream.seen_of_file(settings, piece.offset, end)
    == other.seen_of_file(settings, moved.offset, other_end)
  require stream.has_piece(settings, piece), piece.kind is :data
  require moved.kind is :data, moved.size == piece.size
  claim other.has_piece(settings, moved)

  // Each cut is a function of what's seen of its file, and that's the same in both streams.
  a_cut_in_a_file(stream, settings, piece.offset, end)
  a_cut_in_a_file(other, settings, moved.offset, other_end)  // The same, for the other stream.
}

pub proof fn a_long_run_comes_back_whole(
  stream: Stream,
  settings: ValidSettings,
  piece: Piece,
  start: Int,
  end: Int,
) {
  require stream.has_zeros(start, end), end - start >= settings.min_zero_run
  require stream.is_boundary(start) or stream.bytes[start - 1] != 0
  require stream.is_boundary(end) or stream.bytes[end] != 0
  require stream.has_piece(settings, piece), piece.offset <= start < piece.end()
  claim piece.kind is :zeros and piece.offset == start and piece.end() == end

  data_stops_before_a_run(stream, settings, piece, start)
}

pub proof fn only_a_long_run_comes_back_as_zeros(
  stream: Stream,
  settings: ValidSettings,
  piece: Piece,
) {
  require stream.has_piece(settings, piece), piece.kind is :zeros
  claim stream.has_zeros(piece.offset, piece.end()) and piece.size >= settings.min_zero_run
}
