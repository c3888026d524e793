// The words that the claims in chunker.stet are stated in. They describe a chunker's own state,
// with no mention of the whole stream. Nothing here is part of the C library.

part of chunker

spec fn Piece.end(self) -> Int { @offset + @size }

spec fn total_size(gaps: [Gap]) -> Int { gaps.sum(gap => gap.size) }

// Whether the gaps are in order, and within these offsets.
spec fn lie_between(gaps: [Gap], start: Int, end: Int) -> Bool {
  (every gap in gaps { start <= gap.offset and gap.end() <= end }) and every j in 0..gaps.size {
    every i in 0..j { gaps[i].end() <= gaps[j].offset }
  }
}

// Puts zeros in the gaps of some bytes that begin at `offset`.
spec fn with_gaps(bytes: [u8], offset: Int, gaps: [Gap]) -> [u8] {
  claim result.size == bytes.size + total_size(gaps)

  gap = gaps.first() else return bytes
  before = max(min(gap.offset - offset, bytes.size), 0)
  bytes[..before] + repeated_byte(0, gap.size) + with_gaps(bytes[before..], gap.end(), gaps[1..])
}

// Where the stream ends, as far as it has been given. Chunker's own claims use this in place of
// `push_offset`, so that they don't rest on the code that they check.
spec fn Chunker.stream_end(self) -> Int {
  @progress.offset + @buffer.size - @pending_start + @gap_total
}

spec fn Chunker.gap_list(self) -> [Gap] { @gaps.into_list() }

// The stream from the progress's offset on, as far as it has been given. Zeros stand in for the
// bytes of an unchanged file.
spec fn Chunker.ahead(self) -> [u8] { with_gaps(@pending(), @progress.offset, @gap_list()) }

// The bytes that have been given, and aren't in any piece that has been returned.
spec fn Chunker.owed(self) -> [u8] { repeated_byte(0, @progress.zero_count) + @ahead() }

// Where those begin in the stream.
spec fn Chunker.owed_offset(self) -> Int { @progress.offset - @progress.zero_count }

// The unchanged files among them.
spec fn Chunker.owed_files(self) -> [Gap] { @gap_list().filter(gap => gap.kind is :unchanged) }

// The bytes that a client rebuilds from what `next` has just returned.
spec fn Chunker.contents(self, piece: Piece?) -> [u8] {
  returned = piece else return []
  if returned.kind is :data { @piece_bytes() } else { repeated_byte(0, returned.size) }
}

// The most that a chunker holds back before it chooses a cut.
spec fn Chunker.hold_limit(self) -> Int {
  @progress.settings.max_size + @progress.settings.min_zero_run
}

// Whether every piece that's ready has been collected.
spec fn Chunker.is_collected(self) -> Bool {
  @piece_bytes().is_empty() and @pending().size < @hold_limit() and @gaps.size <= 1
}

// How many of its window's files a chunker knows to have ended.
spec fn Chunker.ended_count(self) -> Int {
  @window().file_starts.size + if @has_file_ended() { 1 } else { 0 }
}

// Whether a chunker knows enough to choose a cut.
spec fn Chunker.can_cut(self) -> Bool {
  size = @before_gap().size
  size >= cuts.window_size(@progress.settings)
    or size > 0 and (@is_finished or @gaps.size > 0)
    or size > 0
      and @progress.offset < @ended_offset
      and not @window().has_open_group(@progress.settings, @ended_count())
}

// The cut that ends the next piece, or none if it's too soon to say.
spec fn Chunker.first_cut(self) -> cuts.Cut? {
  if @can_cut() { cuts.first_cut(@progress.settings, @window()) } else { none }
}

// Whether a chunker has passed no unchanged file since `before`, and knows whether a file begins
// where it is now.
spec fn Chunker.is_past_bytes_since(self, before: Chunker) -> Bool {
  (from, to) = (before.progress.offset, @progress.offset)
  @owed_files() == before.owed_files()
    and @progress.is_file_start
      == if to == from { before.progress.is_file_start } else { before.pending_files().has(to) }
}

// All that it has passed is zeros, in one file.
spec fn Chunker.is_past_zeros_since(self, before: Chunker) -> Bool {
  (from, to) = (before.progress.offset, @progress.offset)
  @is_past_bytes_since(before)
    and (every at in from..to { before.ahead()[at - from] == 0 })
    and every start in before.pending_files() { start >= to }
}

// After those zeros comes the end of the stream or of a file, or a byte that isn't zero.
spec fn Chunker.has_ended_a_run_since(self, before: Chunker) -> Bool {
  (from, to) = (before.progress.offset, @progress.offset)
  @is_past_zeros_since(before)
    and (to == @push_offset() and @has_file_ended()
      or before.pending_files().has(to)
      or to < @push_offset() and before.ahead()[to - from] != 0
      or any gap in before.gap_list() { gap.kind is :unchanged and gap.offset == to })
}

// After those zeros comes another. The last case is a hole that ends with its gap, which no real
// one does.
spec fn Chunker.is_in_a_run_since(self, before: Chunker) -> Bool {
  (from, to) = (before.progress.offset, @progress.offset)
  from < to
    and @is_past_zeros_since(before)
    and @owed_offset() == before.owed_offset()
    and @gap_list().is_empty()
    and not before.pending_files().has(to)
    and (to < @push_offset() and before.ahead()[to - from] == 0
      or to == @push_offset()
        and any gap in before.gap_list() { gap.kind is :zeros and gap.end() == to })
}

// Whether all that a chunker has done since `before` is to count zeros within one file.
spec fn Chunker.has_counted_zeros_since(self, before: Chunker) -> Bool {
  moved = @progress.offset - before.progress.offset
  moved >= 0
    and @progress.zero_count == before.progress.zero_count + moved
    and @progress.settings == before.progress.settings
    and @progress.is_file_start == (moved == 0 and before.progress.is_file_start)
    and @buffer == before.buffer
    and @file_starts == before.file_starts
    and @passed_files == before.passed_files
    and @is_finished == before.is_finished
    and @ended_offset == before.ended_offset
    and @push_offset() == before.push_offset()
    and before.ahead() == repeated_byte(0, moved) + @ahead()
    and @owed_files() == before.owed_files()
    and (every gap in @gap_list() { before.gap_list().has(gap) })
    and (moved == 0
      or any gap in before.gap_list() { gap.kind is :zeros and gap.end() == @progress.offset })
    and (moved > 0 or @pending_start == before.pending_start and @gap_list() == before.gap_list())
}
