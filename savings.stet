// Proves the rules that save a client from uploading, which are 5 and 6 in NOTES.md. Nothing here
// is part of the C library.
//
// laws.stet shows that `next` only returns pieces for which `has_piece` holds. These laws say what
// such a piece is like, in terms of the client's own files and with no mention of checksums or
// windows. The pieces cover the stream, so there's always one that holds a file's first byte.

part of chunker

spec fn Stream.is_in_one_file(self, start: Int, end: Int) -> Bool {
  0 <= start < end <= @bytes.size and every at in start + 1..end { not @is_boundary(at) }
}

spec fn Stream.has_file(self, start: Int, end: Int) -> Bool {
  @is_in_one_file(start, end) and @is_boundary(start) and @is_boundary(end)
}

spec fn Piece.end(self) -> Int { @offset + @size }

pub proof fn a_tiny_file_is_never_split(
  stream: Stream,
  settings: ValidSettings,
  piece: Piece,
  start: Int,
  end: Int,
) {
  require stream.has_file(start, end), end - start < settings.tiny_file_size
  require stream.has_piece(settings, piece), piece.offset <= start < piece.end()
  claim piece.kind is :data and end <= piece.end()

  a_piece_that_meets_a_file(stream, settings, piece, start, end)
}

pub proof fn a_large_file_shares_no_piece(
  stream: Stream,
  settings: ValidSettings,
  piece: Piece,
  start: Int,
  end: Int,
) {
  require stream.has_file(start, end), end - start >= settings.tiny_file_size
  require stream.has_piece(settings, piece), piece.offset < end, start < piece.end()
  claim start <= piece.offset and piece.end() <= end

  a_piece_that_meets_a_file(stream, settings, piece, start, end)
}

// Each piece of a large file is also a piece of any other stream that has that file, wherever it
// is. A large file shares no piece and an offset has only one, so the file has no other pieces.
pub proof fn a_large_file_is_cut_the_same_anywhere(
  stream: Stream,
  other: Stream,
  settings: ValidSettings,
  piece: Piece,
  moved: Piece,
  start: Int,
  end: Int,
) {
  spec shift = moved.offset - piece.offset

  require stream.has_file(start, end), end - start >= settings.tiny_file_size
  require other.has_file(start + shift, end + shift)
  require other.bytes[start + shift..end + shift] == stream.bytes[start..end]
  require stream.has_piece(settings, piece), start <= piece.offset < end
  require moved.kind == piece.kind, moved.size == piece.size

  claim other.has_piece(settings, moved)

  prove every at in start..end { stream.bytes[at] == other.bytes[at + shift] } by {
    prove stream.bytes[start..end][at - start]
      == other.bytes[start + shift..end + shift][at - start]
  }

  a_large_file_shares_no_piece(stream, settings, piece, start, end)
  a_cut_in_a_file(stream, settings, piece.offset, end)
  a_cut_in_a_file(other, settings, moved.offset, end + shift)
  prove stream.seen_of_file(settings, piece.offset, end)
    == other.seen_of_file(settings, moved.offset, end + shift)
  prove other.cut_at(settings, moved.offset) == stream.cut_at(settings, piece.offset)
  if piece.kind is :zeros {
    prove every at in moved.offset..moved.end() { other.bytes[at] == 0 } by {
      prove stream.bytes[at - shift] == 0
    }
  }
}

spec fn Stream.has_zeros(self, start: Int, end: Int) -> Bool {
  @is_in_one_file(start, end) and every at in start..end { @bytes[at] == 0 }
}

pub proof fn a_long_run_comes_back_whole(
  stream: Stream,
  settings: ValidSettings,
  piece: Piece,
  start: Int,
  end: Int,
) {
  require stream.has_zeros(start, end), end - start >= settings.min_zero_run
  require stream.is_boundary(start) or stream.bytes[start - 1] != 0
  require stream.is_boundary(end) or stream.bytes[end] != 0
  require stream.has_piece(settings, piece), piece.offset <= start < piece.end()
  claim piece.kind is :zeros and piece.offset == start and piece.end() == end

  data_stops_before_a_run(stream, settings, piece, start)
}

pub proof fn only_a_long_run_comes_back_as_zeros(
  stream: Stream,
  settings: ValidSettings,
  piece: Piece,
) {
  require stream.has_piece(settings, piece), piece.kind is :zeros
  claim stream.has_zeros(piece.offset, piece.end()) and piece.size >= settings.min_zero_run

  file_end = stream.boundary_from(piece.offset + 1)
  a_file_ends_in_the_window(stream, settings, piece.offset, 0, file_end)
  window = stream.window_at(settings, piece.offset)
  prove stream.cut_at(settings, piece.offset) == cuts.first_cut(settings, window)
  a_cut_in_a_file(stream, settings, piece.offset, file_end)
  rest = stream.seen_of_file(settings, piece.offset, file_end)
  prove if piece.size < settings.min_zero_run { rest[piece.size] == 0 }
}
