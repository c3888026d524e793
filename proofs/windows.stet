// Lemmas that carry what cuts.stet claims of a window over to the stream that it's part of.

part of chunker

spec fn Stream.window_at(self, settings: ValidSettings, offset: Int) -> Window {
  require 0 <= offset < @bytes.size

  bytes = @bytes[offset..].first_items(cuts.window_size(settings))
  file_starts = @starts_between(offset, offset + bytes.size)
  Window { offset, bytes, is_file_start: @is_boundary(offset), file_starts }
}

// The first place from `from` on where a file ends.
spec fn Stream.boundary_from(self, from: Int) -> Int {
  require 0 <= from <= @bytes.size
  claim from <= result <= @bytes.size and @is_boundary(result)
  claim every at in from..result { not @is_boundary(at) }
  decreases @bytes.size - from

  if @is_boundary(from) { from } else { @boundary_from(from + 1) }
}

// The last place up to `to` where a file begins.
spec fn Stream.boundary_up_to(self, to: Int) -> Int {
  require 0 <= to <= @bytes.size
  claim 0 <= result <= to and @is_boundary(result)
  claim every at in result + 1..to + 1 { not @is_boundary(at) }
  decreases to

  if @is_boundary(to) { to } else { @boundary_up_to(to - 1) }
}

// A window's file ends where the stream's does, unless the window ends first.
proof fn a_file_ends_in_the_window(
  stream: Stream,
  settings: ValidSettings,
  offset: Int,
  index: Int,
  end: Int,
) {
  require 0 <= offset < stream.bytes.size

  spec window = stream.window_at(settings, offset)

  require 0 <= index <= window.file_starts.size
  require stream.is_in_one_file(offset + window.end_of(index - 1), end), stream.is_boundary(end)

  claim window.is_valid() and window.end_of(index) == min(end - offset, window.bytes.size)

  if index < window.file_starts.size { prove stream.is_boundary(window.file_starts[index]) }
}

// Unless a tiny file begins at `offset`, the cut there is decided by the rest of its own file.
proof fn a_cut_in_a_file(stream: Stream, settings: ValidSettings, offset: Int, end: Int) {
  require stream.is_in_one_file(offset, end), stream.is_boundary(end)
  require not stream.is_boundary(offset) or end - offset >= settings.tiny_file_size

  spec rest = stream.seen_of_file(settings, offset, end)
  claim match stream.cut_at(settings, offset) {
    :zero_run => zeros.is_run(rest, 0, settings.min_zero_run)
    :data(size) => not zeros.is_run(rest, 0, settings.min_zero_run)
      and size == cuts.file_piece_size(settings, rest)
      and 1 <= size <= min(end - offset, settings.max_size)
  }

  a_file_ends_in_the_window(stream, settings, offset, 0, end)
}

// A piece either lies within one file, or is a group of whole tiny files.
proof fn a_piece_that_meets_a_file(
  stream: Stream,
  settings: ValidSettings,
  piece: Piece,
  start: Int,
  end: Int,
) {
  require stream.has_file(start, end), stream.has_piece(settings, piece)
  require piece.offset < end, start < piece.end()
  claim if end - start < settings.tiny_file_size and piece.offset <= start {
    piece.kind is :data and end <= piece.end()
  } else {
    start <= piece.offset and piece.end() <= end
  }

  offset = piece.offset
  first_end = stream.boundary_from(offset + 1)
  if not stream.is_boundary(offset) or first_end - offset >= settings.tiny_file_size {
    a_cut_in_a_file(stream, settings, offset, first_end)
  } else {
    window = stream.window_at(settings, offset)
    prove start == offset or window.file_starts.has(start)
    index = (window.file_starts.find(start) else -1) + 1
    a_file_ends_in_the_window(stream, settings, offset, index, end)
  }
}

// No data piece holds the first byte of a long run.
proof fn data_stops_before_a_run(
  stream: Stream,
  settings: ValidSettings,
  piece: Piece,
  start: Int,
) {
  require stream.has_zeros(start, start + settings.min_zero_run)
  require stream.has_piece(settings, piece), piece.offset <= start < piece.end()
  claim piece.kind is :zeros

  (file_start, file_end) = (stream.boundary_up_to(start), stream.boundary_from(start + 1))
  a_piece_that_meets_a_file(stream, settings, piece, file_start, file_end)
  a_cut_in_a_file(stream, settings, piece.offset, file_end)
  if piece.kind is :data {
    rest = stream.seen_of_file(settings, piece.offset, file_end)
    prove zeros.is_run(rest, start - piece.offset, settings.min_zero_run)
  }
}

// Once a chunker knows enough to choose a cut, more of the stream wouldn't change its choice.
proof fn sees_the_streams_window(chunker: Chunker, stream: Stream) {
  require chunker.follows(stream)

  spec settings = chunker.progress.settings
  claim if chunker.can_cut() and chunker.progress.zero_count == 0 {
    cuts.first_cut(settings, chunker.window()) == stream.cut_at(settings, chunker.progress.offset)
  }

  if chunker.can_cut() and chunker.progress.zero_count == 0 {
    window = chunker.window()
    whole = stream.window_at(settings, window.offset)
    end = window.offset + window.bytes.size
    prove every at in window.offset..end { not chunker.passes_over(at) }
    prove window.bytes == whole.bytes[..window.bytes.size]

    // The two lists of file starts are in order and have the same members, so they are equal.
    starts = whole.file_starts[..whole.file_starts.partition_point(start => start < end)]
    prove every start in starts { window.file_starts.has(start) }
    prove every start in window.file_starts { starts.has(start) }  // And the reverse.
    same_members_sorted(window.file_starts, starts, (a, b) => a < b)
    prove window.is_front_of(whole)

    if window.bytes.size < whole.bytes.size and chunker.gaps.size == 0 {
      sees_its_group(chunker, chunker.group)
      if chunker.has_file_ended() {
        prove whole.file_starts.has(end)
        prove whole.end_of(starts.size) == window.bytes.size
      }

      cuts.ended_files_are_enough(settings, window, whole, chunker.ended_count())
    } else if window.bytes.size < whole.bytes.size {
      gap = chunker.gap_list()[0]
      prove gap.offset == end and chunker.has_true_gap(stream, gap)
      if gap.kind is :unchanged {
        count = starts.size
        prove whole.file_starts.has(end)
        prove whole.end_of(count) == window.bytes.size
        a_file_ends_in_the_window(stream, settings, window.offset, count + 1, gap.end())
        prove window.ends_before_a_large_file(settings, whole)
      } else {
        prove window.ends_with_a_long_run(settings)
      }

      cuts.the_front_is_enough(settings, window, whole)
    } else {
      prove window == whole
    }
  }
}
