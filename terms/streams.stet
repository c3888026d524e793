// The words that laws.stet and savings.stet are stated in, beside those of state.stet. They say
// what a whole stream's files and pieces are, and then what it means for a chunker to follow one.
// Nothing here is part of the C library.

part of chunker

// A whole stream, as only the client knows it.
pub data Stream { bytes: [u8], file_starts: [Int] }
  where every j in 0..file_starts.size {
    every i in 0..j { file_starts[i] < file_starts[j] }
  }

fn Stream.is_boundary(self, offset: Int) -> Bool {
  offset == 0 or offset == @bytes.size or @file_starts.has(offset)
}

fn Stream.starts_between(self, low: Int, high: Int) -> List<Int> {
  @file_starts.filter(start => low < start < high)
}

spec fn Stream.is_in_one_file(self, start: Int, end: Int) -> Bool {
  0 <= start < end <= @bytes.size and every at in start + 1..end { not @is_boundary(at) }
}

spec fn Stream.has_file(self, start: Int, end: Int) -> Bool {
  @is_in_one_file(start, end) and @is_boundary(start) and @is_boundary(end)
}

spec fn Stream.has_zeros(self, start: Int, end: Int) -> Bool {
  @is_in_one_file(start, end) and every at in start..end { @bytes[at] == 0 }
}

// Whether the byte at `offset` is in a file that isn't tiny, and that ends at `end`.
spec fn Stream.is_in_large_file(self, settings: ValidSettings, offset: Int, end: Int) -> Bool {
  offset < end and any start in 0..offset + 1 {
    @has_file(start, end) and end - start >= settings.tiny_file_size
  }
}

// What a chunker sees of a file from `offset` on.
spec fn Stream.seen_of_file(self, settings: ValidSettings, offset: Int, end: Int) -> [u8] {
  require 0 <= offset <= end <= @bytes.size

  @bytes[offset..min(end, offset + settings.max_size + settings.min_zero_run)]
}

fn Stream.cut_at(self, settings: ValidSettings, offset: Int) -> cuts.Cut {
  require 0 <= offset < @bytes.size

  bytes = @bytes[offset..].first_items(cuts.window_size(settings))
  file_starts = @starts_between(offset, offset + bytes.size)
  cuts.first_cut(settings, Window {
    offset,
    bytes,
    is_file_start: @is_boundary(offset),
    file_starts,
  })
}

// Whether a long run of zeros begins at `start`, and goes on at least to `end`.
spec fn Stream.has_run(self, settings: ValidSettings, start: Int, end: Int) -> Bool {
  0 <= start < end <= @bytes.size
    and @cut_at(settings, start) is :zero_run
    and (every at in start..end { @bytes[at] == 0 })
    and every at in start + 1..end { not @is_boundary(at) }
}

// Whether this is the piece at its offset, going by the whole stream and with no chunker.
spec fn Stream.has_piece(self, settings: ValidSettings, piece: Piece) -> Bool {
  end = piece.offset + piece.size
  match piece.kind {
    :data => 0 <= piece.offset < @bytes.size
      and @cut_at(settings, piece.offset) is :data(size)
      and size == piece.size
    :zeros => @has_run(settings, piece.offset, end) and (@is_boundary(end) or @bytes[end] != 0)
    :unchanged => false  // These are the pieces of a backup that reads everything.
  }
}

// Whether this is an `unchanged` piece that stands for a whole file of the stream that isn't tiny.
spec fn Stream.has_unchanged(self, settings: ValidSettings, piece: Piece) -> Bool {
  piece.kind is :unchanged
    and @has_file(piece.offset, piece.end())
    and piece.size >= settings.tiny_file_size
}

spec fn is_in_any(files: [Gap], at: Int) -> Bool {
  files.any(file => file.offset <= at < file.end())
}

// Whether the byte at this offset is in an unchanged file that hasn't been returned yet.
spec fn Chunker.passes_over(self, at: Int) -> Bool { is_in_any(@owed_files(), at) }

spec fn Chunker.knows_boundary(self, at: Int) -> Bool {
  @pending_files().has(at) or @passes_over(at - 1)
}

// A hole's gap has a long run of zeros before it, which no data piece has cut into, and a zero
// after it.
spec fn Chunker.has_true_gap(self, stream: Stream, gap: Gap) -> Bool {
  if gap.kind is :unchanged { return stream.has_unchanged(@progress.settings, gap) }
  run_start = gap.offset - @progress.settings.min_zero_run
  stream.has_zeros(run_start, gap.end() + 1)
    and gap.end() < @push_offset()
    and (@progress.zero_count > 0 or @progress.offset <= run_start)
}

// Whether all that a chunker has been told is true of this stream.
spec fn Chunker.follows(self, stream: Stream) -> Bool {
  offset = @progress.offset
  end = @push_offset()
  end <= stream.bytes.size
    and (every at in offset..end {
      @passes_over(at) or @ahead()[at - offset] == stream.bytes[at]
    })
    and (every gap in @gap_list() { @has_true_gap(stream, gap) })
    and (every start in @pending_files() { stream.is_boundary(start) })
    and (every at in offset + 1..end { not stream.is_boundary(at) or @knows_boundary(at) })
    and (offset == stream.bytes.size or @progress.is_file_start == stream.is_boundary(offset))
    and (@progress.zero_count == 0
      or stream.has_run(@progress.settings, @owed_offset(), offset + 1))
    and (not @is_finished or end == stream.bytes.size)
    and stream.is_boundary(@ended_offset)
}

// Whether the client has called `begin_file`, if it has to before its next push.
spec fn Chunker.is_ready_for_push(self, stream: Stream) -> Bool {
  @push_offset() == @progress.offset
    or not stream.is_boundary(@push_offset())
    or @knows_boundary(@push_offset())
}
