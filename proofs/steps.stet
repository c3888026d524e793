// Lemmas that show that a chunker still follows its stream after a call. What `next` does is first
// said with no stream, so that they needn't look at its code.

part of chunker

// So `begin_file` has nothing to add if the stream so far ends with a gap.
proof fn a_gap_at_the_end_is_a_file(chunker: Chunker, stream: Stream) {
  spec end = chunker.push_offset()
  spec gaps = chunker.gap_list()

  require chunker.follows(stream)

  claim if gaps.size > 0 and (chunker.pending().is_empty() or gaps[gaps.size - 1].end() == end) {
    chunker.passes_over(end - 1)
  }

  if gaps.last() is some(last) { gaps_fit(gaps, chunker.progress.offset, last.end()) }
}

// Whether a chunker has the same view of the stream as `before`, from its own offset on.
spec fn Chunker.has_moved_on_from(self, before: Chunker) -> Bool {
  (from, to) = (before.progress.offset, @progress.offset)
  from <= to
    and @progress.settings == before.progress.settings
    and @is_finished == before.is_finished
    and @ended_offset == before.ended_offset
    and @push_offset() == before.push_offset()
    and @ahead() == before.ahead()[to - from..]
    and (every gap in @gap_list() { before.gap_list().has(gap) })
    and (every at in to..@push_offset() { @passes_over(at) == before.passes_over(at) })
    and (every start in @pending_files() { before.pending_files().has(start) })
    and every start in before.pending_files() { start <= to or @pending_files().has(start) }
}

// What a chunker has moved past since `before`, if `next` has returned this.
spec fn Chunker.has_taken(self, before: Chunker, next: Piece?) -> Bool {
  to = @progress.offset
  piece = next
    else return @progress == before.progress
      or before.begins_with_a_run() and @is_in_a_run_since(before)
  if to == @push_offset() and not @has_file_ended() { return false }
  if piece.offset != before.owed_offset() or piece.end() != to or @progress.zero_count > 0 {
    return false
  }

  if before.is_at_a_gap() {
    gap = before.gap_list()[0]
    return piece.kind == gap.kind
      and piece.size == gap.size
      and @progress.is_file_start == (gap.kind is :unchanged)
  }

  match piece.kind {
    :data => before.progress.zero_count == 0
      and before.first_cut() is :data(size)
      and size == piece.size
      and @is_past_bytes_since(before)
    :zeros => piece.size >= 1 and before.begins_with_a_run() and @has_ended_a_run_since(before)
    :unchanged => false
  }
}

spec fn Chunker.is_at_a_gap(self) -> Bool {
  @progress.zero_count == 0 and @gap_list().first() is some(gap) and gap.offset == @progress.offset
}

// A group is at the front of a chunker's pending bytes just if it's at the front of its window.
proof fn sees_its_group(chunker: Chunker, group: Group) {
  spec (settings, offset) = (chunker.progress.settings, chunker.progress.offset)
  spec (bytes, ends) = (chunker.pending(), chunker.pending_files())

  require offset < chunker.ended_offset, not chunker.is_finished
  require chunker.gaps.size == 0, bytes.size < chunker.hold_limit()

  claim chunker.window().is_valid() and 1 <= chunker.ended_count() <= ends.size
  claim every i in 0..ends.size { ends[i] == offset + chunker.window().end_of(i) }
  claim ends.size <= chunker.window().file_starts.size + 1
  claim if group.size <= bytes.size and group.file_count <= ends.size {
    group.is_of(settings, offset, bytes[..group.size], ends[..group.file_count])
      == group.is_front_of(settings, chunker.window())
  }

  prove ends.size <= chunker.window().file_starts.size + 1
  if group.size <= bytes.size and group.file_count <= ends.size {
    cuts.a_group_ignores_later_bytes(group, settings, chunker.window(), ends[..group.file_count])
  }
}

spec fn Chunker.begins_with_a_run(self) -> Bool {
  @progress.zero_count > 0 or @first_cut() is :zero_run
}

proof fn a_step_follows(before: Chunker, after: Chunker, next: Piece?, stream: Stream) {
  spec settings = before.progress.settings

  require before.follows(stream), after.has_moved_on_from(before), after.has_taken(before, next)

  claim after.follows(stream)
  claim if next is some(piece) {
    stream.has_piece(settings, piece) or stream.has_unchanged(settings, piece)
  }

  claim if before.is_ready_for_push(stream) { after.is_ready_for_push(stream) }

  (from, to) = (before.progress.offset, after.progress.offset)
  sees_the_streams_window(before, stream)
  if next is some(piece) {
    if before.is_at_a_gap() {
      prove before.has_true_gap(stream, before.gap_list()[0])
      prove stream.has_unchanged(settings, piece)
    } else {
      knows_if_a_file_starts(before, after, stream)
      if piece.kind is :zeros { passed_zeros_are_a_run(before, after, stream) }
      prove stream.has_piece(settings, piece)
    }

    prove every gap in after.gap_list() { after.has_true_gap(stream, gap) } by {
      prove before.has_true_gap(stream, gap)
      if gap.kind is :zeros {
        a_piece_stops_before_a_run(
          stream,
          settings,
          piece,
          gap.offset - settings.min_zero_run,
          gap.end() + 1,
        )
      }
    }
  } else if to > from {
    knows_if_a_file_starts(before, after, stream)
    passed_zeros_are_a_run(before, after, stream)
    prove to < after.push_offset() and not after.passes_over(to)
    prove stream.bytes[to] == 0 and not stream.is_boundary(to)
    prove stream.has_run(settings, after.owed_offset(), to + 1)
  }

  prove every gap in after.gap_list() { after.has_true_gap(stream, gap) }
  prove to == stream.bytes.size or after.progress.is_file_start == stream.is_boundary(to)
}

proof fn knows_if_a_file_starts(before: Chunker, after: Chunker, stream: Stream) {
  spec (from, to) = (before.progress.offset, after.progress.offset)

  require before.follows(stream), after.has_moved_on_from(before), after.is_past_bytes_since(before)

  claim every at in from..to { not before.passes_over(at) }
  claim to == before.push_offset() and to != before.ended_offset
    or to == stream.bytes.size
    or after.progress.is_file_start == stream.is_boundary(to)
}

proof fn passed_zeros_are_a_run(before: Chunker, after: Chunker, stream: Stream) {
  spec (from, to) = (before.progress.offset, after.progress.offset)

  require before.follows(stream), after.has_moved_on_from(before), after.is_past_zeros_since(before)
  require before.begins_with_a_run(), before.owed_offset() < to

  claim stream.has_run(before.progress.settings, before.owed_offset(), to)

  sees_the_streams_window(before, stream)
  knows_if_a_file_starts(before, after, stream)
  prove every at in from..to { stream.bytes[at] == 0 }
  prove every at in from + 1..to { not stream.is_boundary(at) }
}

// A piece that ends before some zeros do, and that's a run or begins before them, has none of them.
proof fn a_piece_stops_before_a_run(
  stream: Stream,
  settings: ValidSettings,
  piece: Piece,
  start: Int,
  end: Int,
) {
  require stream.has_zeros(start, end), end - start >= settings.min_zero_run, piece.end() < end
  require stream.has_piece(settings, piece) or stream.has_unchanged(settings, piece)
  require piece.kind is not :data or piece.offset <= start
  claim piece.end() <= start

  if piece.kind is :data and piece.end() > start {
    data_stops_before_a_run(stream, settings, piece, start)
  }
}

proof fn an_open_group_is_tiny_files(chunker: Chunker, stream: Stream, start: Int, end: Int) {
  spec (settings, offset) = (chunker.progress.settings, chunker.progress.offset)

  require chunker.follows(stream), stream.has_file(start, end), offset < end <= chunker.ended_offset
  require not chunker.is_finished, chunker.gaps.size == 0, chunker.is_collected()
  require chunker.window().has_open_group(settings, chunker.ended_count())

  claim end - start < settings.tiny_file_size and chunker.ended_offset - offset <= settings.max_size

  sees_its_group(chunker, chunker.group)
  prove chunker.pending_files().has(end)
  index = chunker.pending_files().find(end) else 0
  prove index < chunker.ended_count()
  prove chunker.window().is_tiny(settings, index)
  prove stream.is_boundary(offset + chunker.window().end_of(index - 1))
}
