// Cuts a backup stream into pieces, at places that are chosen by its content.
//
// Call `begin_file` before each file, push its bytes, and after each push call `next` until it
// returns none. At the end of the stream, call `finish`, and collect the last pieces in the same
// way. What you already know needn't be read: see `push_hole` and `pass_over_file`. To get a
// file's last pieces without waiting for the next file, see `end_file`.

part laws, savings, accepted, terms/state, terms/streams, proofs/gaps, proofs/steps, proofs/windows

must not panic

import ./checkpoints { CheckpointProblem, Offset, Progress, checkpoint_size }
import ./cuts { Cut, Group, Window }
import ./settings { Settings, ValidSettings }
import ./zeros

pub type Kind =
  // `piece_bytes` has the piece's bytes.
  | data
  // The piece is `size` zero bytes, and may be of any length.
  | zeros
  // The piece is a whole file that was given to `pass_over_file`, and may be of any length.
  | unchanged

pub data Piece {
  kind: Kind,
  // Where the piece begins in the stream.
  offset: Int,
  size: Int,
}

// The sizes don't keep the order that Settings describes.
pub type SettingsProblem = invalid

pub type PushProblem =
  // `finish` has been called.
  | finished
  // The stream's offsets would no longer fit in 63 bits.
  | too_long

pub type HoleProblem =
  // `finish` has been called.
  | finished
  // The count is below 0.
  | negative
  // The stream's offsets would no longer fit in 63 bits.
  | too_long

pub type PassOverProblem =
  // `finish` has been called.
  | finished
  // The size is below 1.
  | no_bytes
  // The size is below `tiny_file_size`. Such a file shares its piece, so push it.
  | tiny
  // The stream's offsets would no longer fit in 63 bits.
  | too_long
  // The stream was resumed inside a file, and none of the rest of that file has been given yet.
  | inside_file

// A part of the stream whose bytes aren't in the buffer. It's an unchanged file, or the middle of a
// long hole.
type Gap = Piece where it.kind is not :data and it.size >= 1

pub type Chunker {
  // Its offset is that of the first pending byte, or of a gap before it.
  progress: Progress,
  // This has three parts: bytes that are done with, then the latest piece's, and then the *pending*
  // bytes, which aren't yet in any piece.
  buffer: List<u8> = [],
  piece_start: Size = 0,
  pending_start: Size = 0,
  // The offsets where files begin, in order. The first `passed_files` aren't after the progress's
  // offset. One that's straight after an unchanged file is left out, so each follows a byte of the
  // buffer, and is dropped with it.
  file_starts: List<Int> = [],
  passed_files: Size = 0,
  // The gaps among the pending bytes, in order, and their total size.
  gaps: Deque<Gap> = Deque(),
  gap_total: Offset = 0,
  is_finished: Bool = false,
  // Where the latest file that `end_file` was called for ends.
  ended_offset: Offset = 0,
  // The tiny files that are waiting at the front of the pending bytes, as far as they're searched.
  group: Group = Group.new(),
}
  // The positions are within their lists, so the slices that they give are in range.
  claim @piece_start <= @pending_start <= @buffer.size and @passed_files <= @file_starts.size
  // No offset in the stream overflows.
  claim @stream_end() <= Int.max_value()
  // The files are in order, so that they can be searched by halves.
  claim every i in 0..@file_starts.size {
    every j in i + 1..@file_starts.size { @file_starts[i] < @file_starts[j] }
  }
  // `passed_files` divides those that are done with from those that may still affect a cut.
  claim every i in 0..@passed_files { @file_starts[i] <= @progress.offset }
  claim every i in @passed_files..@file_starts.size {
    @progress.offset < @file_starts[i] <= @stream_end()
  }
  // `gap_total` is right, so that `push_offset` needn't add up the gaps.
  claim @gap_total == total_size(@gaps.into_list())
  // The gaps are all still to come, and in order, so `next` only has to look at the first.
  claim lie_between(@gaps.into_list(), @progress.offset, @stream_end())
  // Only a file that follows a byte of the buffer is kept, however many came before.
  claim @passed_files <= @pending_start
  claim every start in @file_starts {
    every gap in @gaps.into_list() {
      start < gap.offset or start > gap.end() or start == gap.offset and gap.kind is :unchanged
    }
  }
  // A file's end is remembered until it's passed.
  claim @ended_offset <= @progress.offset
    or @file_starts[@passed_files..].has(@ended_offset)
    or any gap in @gaps.into_list() { gap.end() == @ended_offset }
  // The group is true of the pending bytes, and has only files that have ended.
  claim @group.size <= @buffer.size - @pending_start
    and @group.file_count <= @file_starts.size - @passed_files
  claim @group.is_of(
    @progress.settings,
    @progress.offset,
    @buffer[@pending_start..][..@group.size],
    @file_starts[@passed_files..][..@group.file_count],
  )
  claim @group.size == 0
    or @group.size < @buffer.size - @pending_start
    or @progress.offset + @group.size <= @ended_offset
  // No later call takes back that a file has ended.
  claim every pub method { @ended_offset >= old @ended_offset }
  // Only `next` changes the checkpoint.
  claim every pub method except [next] { @progress == old @progress }

export fn default_settings() -> Settings { Settings {} }

// Begins a stream.
export fn Chunker.new(settings: Settings) -> Chunker fails SettingsProblem {
  claim succeeds == settings.is_valid()
  claim if succeeds {
    result.owed() == [] and result.owed_offset() == 0 and result.progress.settings == settings
  }

  claim if succeeds { result.is_collected() and result.buffer.is_empty() }

  if not settings.is_valid() { fail :invalid }
  Chunker { progress: Progress { settings } }
}

// Takes up an interrupted stream, with the settings that it had. Push the rest of the stream, and
// `next` returns the pieces that it hadn't returned before the checkpoint. The rest begins at the
// new chunker's `push_offset`, which isn't always the latest piece's end: see `checkpoint`. Don't
// look for that offset in files that may have changed in size. Keep the file and the place in it
// with the checkpoint, as README.md's "Resuming a backup" says.
export fn Chunker.resume(checkpoint: [u8]) -> Chunker fails CheckpointProblem {
  // It accepts only this version's layout, so not a checkpoint of another size or version.
  claim if succeeds { result.checkpoint()[..] == checkpoint }
  claim if succeeds { result.is_collected() and result.buffer.is_empty() }

  Chunker { progress: checkpoints.decode(checkpoint) }
}

// Returns a checkpoint, whose *place* is the offset in the stream that you push from after
// resuming. It can be made at any time, but save it only once all the pieces that `next` has
// returned are safely stored.
//
// If it's made straight after `next` returned a piece, or at any time before you call `next` again,
// its place is that piece's end. Once `next` has returned none, the place may be later, inside a
// long run of zeros. The checkpoint has counted the run's zeros up to there, so pushing from the
// piece's end would add them twice, with no error.
//
// To find the place of any checkpoint, even one from before the first piece, pass it to `resume`,
// and call `push_offset` on the new chunker before you give it anything. This chunker's own
// `push_offset` isn't the place, but how far you've pushed.
export fn Chunker.checkpoint(self) -> [u8; checkpoint_size] { checkpoints.encode(@progress) }

// Returns the offset in the stream of the next byte to push.
export fn Chunker.push_offset(self) -> Int { @progress.offset + @pending().size + @gap_total }

// Says that the next byte to be pushed is the first of a file. Saying so twice does nothing more,
// so an empty file has no effect on the cuts. It's ignored before the first push: a new stream
// always begins with a file, and a checkpoint knows whether its place does.
export fn Chunker.begin_file(edit self) {
  claim identical(self, Chunker { ..old self, file_starts: @file_starts })
  claim @file_starts == old @file_starts or @file_starts == old @file_starts + [@push_offset()]

  // With no pending bytes, the progress or a gap already says whether a file begins here.
  if @pending().is_empty() or @file_starts.last() == @push_offset() { return }

  // A hole keeps a zero after its gap, so a gap at the end is an unchanged file, and `pass_gap`
  // begins a file after that. Starts are only dropped with the bytes before them, so recording this
  // one too would let them pile up over a series of unchanged files.
  if @gaps.last() is some(gap) and gap.offset + gap.size == @push_offset() { return }
  @file_starts.push(@push_offset())
}

// Says that the current file has ended, so that `next` returns the pieces up to its end without
// waiting for more of the stream. It never moves a cut, so a tiny file's group still waits if later
// files could change where it ends. The next byte begins a new file. It does nothing if it's
// repeated, after `finish`, or before any byte has been given to a new or resumed stream.
export fn Chunker.end_file(edit self) {
  spec end = old @push_offset()

  claim identical(self, Chunker {
    ..old self,
    file_starts: @file_starts,
    ended_offset: @ended_offset,
  })

  claim @file_starts == old @file_starts or @file_starts == old @file_starts + [end]
  claim if old @is_finished or end == @progress.offset or end == old @ended_offset {
    identical(self, old self)
  } else {
    @ended_offset == end
  }

  if @is_finished or @push_offset() == @progress.offset { return }
  @begin_file()
  prove if @pending().is_empty() and @gap_list().last() is some(gap) { gap.end() == end } by {
    gaps_fit(@gap_list(), @progress.offset, @gap_list()[@gaps.size - 1].end())
  }

  @ended_offset = @push_offset()
}

// Adds bytes to the stream. They're copied, so the caller can reuse its buffer at once. A push that
// fails changes nothing.
export fn Chunker.push(edit self, bytes: [u8]) fails PushProblem {
  claim fails == (old @is_finished or old @push_offset() + bytes.size > Int.max_value())
  claim (fails :finished) == old @is_finished
  claim if fails { identical(self, old self) } else { @owed() == (old self).owed() + bytes }
  claim @is_finished == old @is_finished
  claim @gap_list() == (old self).gap_list()

  // A client may push before it asks for the latest piece's bytes.
  claim @piece_bytes() == (old self).piece_bytes()

  // Memory doesn't grow with the stream.
  claim if succeeds and (old self).is_collected() { @buffer.size <= 2 * @hold_limit() + bytes.size }
  claim @file_starts.size <= old @file_starts.size

  if @is_finished { fail :finished }
  if bytes.size > Int.max_value() - @push_offset() { fail :too_long }

  @make_room()
  proof bytes_come_last(@pending(), @progress.offset, @gap_list(), bytes)
  @buffer.extend(bytes)
}

// Adds `count` zeros to the current file. The pieces are those that pushing the zeros would give,
// but however many there are, it costs no more than a push of `min_zero_run + 1` bytes. A call that
// fails changes nothing.
export fn Chunker.push_hole(edit self, count: Int) fails HoleProblem {
  claim (fails :finished) == old @is_finished
  claim (fails :negative) == (not old @is_finished and count < 0)
  claim fails == (old @is_finished or count < 0 or old @push_offset() + count > Int.max_value())
  claim if fails {
    identical(self, old self)
  } else {
    @owed() == (old self).owed() + repeated_byte(0, count)
  }

  claim @is_finished == old @is_finished
  claim @owed_files() == (old self).owed_files() and @piece_bytes() == (old self).piece_bytes()

  // Memory doesn't depend on the count, and doesn't grow with the stream.
  spec most_kept = (old @progress).settings.min_zero_run + 1
  claim @buffer.size <= old @buffer.size + most_kept and @gaps.size <= old @gaps.size + 1
  claim if succeeds and (old self).is_collected() { @buffer.size <= 2 * @hold_limit() + most_kept }
  claim @file_starts.size <= old @file_starts.size

  if @is_finished { fail :finished }
  if count < 0 { fail :negative }
  if count > Int.max_value() - @push_offset() { fail :too_long }

  // The zeros before the gap show that a long run begins. One is kept after it, for `next_zeros` to
  // leave pending.
  front = min(count, Int(@progress.settings.min_zero_run))
  @make_room()
  @add_zeros(front)
  if count > front + 1 { @add_gap(:zeros, count - front - 1) }
  if count > front { @add_zeros(1) }
}

// Adds a whole file by its size alone, and `next` returns it as one `unchanged` piece. It ends any
// file that was being pushed, and the next byte begins a new one. A call that fails changes
// nothing.
//
// Reuse the file's pieces from an earlier backup. It's up to you to know that the file hasn't
// changed, and that the earlier backup had the same settings and checkpoint version.
export fn Chunker.pass_over_file(edit self, size: Int) fails PassOverProblem {
  spec is_size_allowed = size >= 1 and size >= (old @progress).settings.tiny_file_size
  spec fits = old @push_offset() + size <= Int.max_value()
  spec is_inside_file =
    old @push_offset() == (old @progress).offset and not (old @progress).is_file_start

  claim succeeds == (not old @is_finished and is_size_allowed and fits and not is_inside_file)
  claim (fails :finished) == old @is_finished
  claim (fails :no_bytes) == (not old @is_finished and size < 1)
  claim (fails :tiny) == (not old @is_finished and 1 <= size < @progress.settings.tiny_file_size)
  claim (fails :too_long) == (not old @is_finished and is_size_allowed and not fits)
  claim if fails {
    identical(self, old self)
  } else {
    @owed() == (old self).owed() + repeated_byte(0, size)
      and @owed_files()
        == (old self).owed_files() + [Piece { kind: :unchanged, offset: old @push_offset(), size }]
  }

  claim @is_finished == old @is_finished
  claim @piece_bytes() == (old self).piece_bytes()

  // Memory doesn't depend on the size.
  claim @buffer == old @buffer and @gaps.size <= old @gaps.size + 1

  offset = @push_offset()
  if @is_finished { fail :finished }
  if size < 1 { fail :no_bytes }
  if size < @progress.settings.tiny_file_size { fail :tiny }
  if size > Int.max_value() - offset { fail :too_long }
  if offset == @progress.offset and not @progress.is_file_start { fail :inside_file }

  @begin_file()
  @add_gap(:unchanged, size)
}

// Ends the stream, so that `next` can return the pieces that it was holding back.
export fn Chunker.finish(edit self) {
  claim identical(self, Chunker { ..old self, file_starts: @file_starts, is_finished: true })

  @begin_file()  // This makes the last checkpoint the same whether or not an empty file came last.
  @is_finished = true
}

// Returns the next piece. If it returns none, push more bytes, or after `finish`, the stream is
// over.
export fn Chunker.next(edit self) -> Piece? {
  claim terminates

  // Each piece is the front of what's owed, and the rest is still owed.
  claim (old self).owed() == @contents(result) + @owed()
  claim @owed_offset() == (old self).owed_offset() + @contents(result).size
  claim if result is some(piece) {
    piece.offset == (old self).owed_offset() and piece.size == @contents(result).size
  }

  // An unchanged file comes back in its place, as a piece by itself.
  claim if result is some(piece) and piece.kind is :unchanged {
    (old self).owed_files() == [piece] + @owed_files()
  } else {
    (old self).owed_files() == @owed_files()
  }

  claim @piece_bytes().is_empty() or result is some(piece) and piece.kind is :data

  // Every piece fits.
  claim if result is some(piece) {
    piece.size >= 1 and (piece.kind is not :data or piece.size <= @progress.settings.max_size)
  }

  // A client can tell whether a piece ended a file, since it has read past the piece or said so.
  claim if result is some(piece) and not @is_finished {
    piece.end() < @push_offset() or piece.end() == @ended_offset
  }

  // Nothing is held back after `finish`, and before it, less than a window is.
  claim if result is none and @is_finished { @owed() == [] }
  claim if result is none { @is_collected() }
  claim @buffer == old @buffer and @file_starts == old @file_starts
  claim @progress.settings == old @progress.settings and @is_finished == old @is_finished

  // Of the files that have ended, only a group whose end depends on what comes next is held back.
  claim if result is none and @progress.offset < @ended_offset {
    @progress.zero_count == 0
      and @gaps.size == 0
      and not @is_finished
      and @window().has_open_group(@progress.settings, @ended_count())
  }

  @piece_start = @pending_start
  if @progress.zero_count > 0 { return @next_zeros() }
  if @gaps.first() is some(gap) and gap.offset == @progress.offset { return @next_gap() }

  match try @choose_cut() {
    :data(size) => @next_data(size)
    :zero_run => @next_zeros()
  }
}

// Returns the bytes of the data piece that the latest call of `next` returned, or no bytes if it
// didn't return one. They're borrowed from the chunker, so use them before any call that changes
// it.
export fn Chunker.piece_bytes(self) -> [u8] { @buffer[@piece_start..@pending_start] }

fn Chunker.pending(self) -> [u8] { @buffer[@pending_start..] }

// The pending bytes, as far as the first gap.
fn Chunker.before_gap(self) -> [u8] {
  claim result.size <= @pending().size and result == @ahead()[..result.size]

  gap = @gaps.first() else return @pending()
  proof gaps_fit(@gap_list(), gap.offset, @push_offset())
  @pending()[..gap.offset - @progress.offset]
}

fn Chunker.pending_files(self) -> [Int] { @file_starts[@passed_files..] }

// Drops the bytes and the files that are done with.
fn Chunker.make_room(edit self) {
  // Waiting until half of the buffer is done with keeps this from moving bytes over and over.
  if @piece_start >= @buffer.size - @piece_start {
    @buffer.remove_range(0, @piece_start)
    (@piece_start, @pending_start) = (0, @pending_start - @piece_start)
    @file_starts.remove_range(0, @passed_files)
    @passed_files = 0
  }
}

fn Chunker.add_zeros(edit self, count: Size) {
  proved require @push_offset() + count <= Int.max_value()
  claim @ahead() == (old self).ahead() + repeated_byte(0, count)

  proof bytes_come_last(@pending(), @progress.offset, @gap_list(), repeated_byte(0, count))
  @buffer.grow_by(count, 0)
}

fn Chunker.add_gap(edit self, kind: Kind, size: Int) {
  proved require kind is not :data and 1 <= size <= Int.max_value() - @push_offset()
  proved require kind is :unchanged or not @file_starts.has(@push_offset())
  claim @ahead() == (old self).ahead() + repeated_byte(0, size)

  gap = Piece { kind, offset: @push_offset(), size }
  proof a_gap_comes_last(@pending(), @progress.offset, @gap_list(), gap)
  @gaps.push_back(gap)
  @gap_total += size
}

fn Chunker.window(self) -> Window {
  claim if @before_gap().size > 0 { result.is_valid() }

  bytes = @before_gap().first_items(cuts.window_size(@progress.settings))
  file_count = @pending_files().partition_point(start => start < @progress.offset + bytes.size)
  Window {
    offset: @progress.offset,
    bytes,
    is_file_start: @progress.is_file_start,
    file_starts: @pending_files()[..file_count],
  }
}

// Whether the client has said that the last byte given was the last of its file.
fn Chunker.has_file_ended(self) -> Bool { @is_finished or @ended_offset == @push_offset() }

// Chooses where the next piece ends, or returns none if more of the stream has to come first.
fn Chunker.choose_cut(edit self) -> Cut? {
  proved require @gaps.size == 0 or @gaps[0].offset > @progress.offset

  prove @gaps.is_empty() or @before_gap().size > 0
  if @has_whole_window() {
    cuts.first_cut(@progress.settings, @window())
  } else if @owes_an_ended_file() {
    @early_cut()
  } else {
    none
  }
}

// Whether the window has all the bytes that it ever will. It may stop short at the end of the
// stream, or at a gap, since nothing after a gap can move a cut that's before it.
fn Chunker.has_whole_window(self) -> Bool {
  if @is_finished or not @gaps.is_empty() { return not @pending().is_empty() }
  @pending().size >= cuts.window_size(@progress.settings)
}

// Whether `end_file` has been called for a file that isn't yet all in pieces.
fn Chunker.owes_an_ended_file(self) -> Bool { @progress.offset < @ended_offset }

// Chooses a cut with less than a window, since a file in it has ended.
fn Chunker.early_cut(edit self) -> Cut? {
  proved require @progress.offset < @ended_offset and not @is_finished
  proved require @gaps.size == 0 and @pending().size < @hold_limit()
  claim result == (old self).first_cut()
  claim if result is some(:data(size)) { size < @pending().size or @has_file_ended() }
  claim identical(self, Chunker { ..old self, group: @group })

  proof sees_its_group(self, @group)
  var group = @group
  cut = cuts.early_cut(@progress.settings, @window(), @has_file_ended(), edit group)
  proof sees_its_group(self, group)
  @group = group
  cut
}

fn Chunker.next_data(edit self, size: Size) -> Piece {
  proved require size <= @before_gap().size

  @advance(size)
  Piece { kind: :data, offset: @progress.offset - size, size }
}

// Counts the zeros of a long run in place of keeping them, and returns the run once it has ended.
fn Chunker.next_zeros(edit self) -> Piece? {
  claim result is none or @has_ended_a_run_since(old self)
  claim result is not none or @progress == old @progress or @is_in_a_run_since(old self)

  count = @pass_holes()
  has_ended = @progress.offset + count < @push_offset() or @has_file_ended()

  // Until then one zero stays pending, so that `begin_file` can still end the run after it.
  counted = if has_ended { count } else { max(count - 1, 0) }
  if counted > 0 { @advance(counted) }
  @piece_start = @pending_start
  @progress.zero_count += counted
  if not has_ended { return none }

  size = replace(edit @progress.zero_count, 0)
  Piece { kind: :zeros, offset: @progress.offset - size, size }
}

// Moves past the gaps that a run of zeros goes on through, and counts the pending zeros after them.
fn Chunker.pass_holes(edit self) -> Size {
  claim terminates
  claim @has_counted_zeros_since(old self)
  claim result == @leading_zeros()
  claim not (@gaps.size > 0
    and @gap_list()[0].kind is :zeros
    and @gap_list()[0].offset == @progress.offset + result)

  loop {
    invariant @has_counted_zeros_since(old self)
    decreases @gaps.size

    count = @leading_zeros()
    gap = @gaps.first() else return count
    if gap.kind is :unchanged or gap.offset > @progress.offset + count { return count }
    @advance(count)
    @pass_gap()
    @progress.zero_count += count + gap.size
  }
}

// Counts the zeros that come next, as far as a gap or the end of their file.
fn Chunker.leading_zeros(self) -> Size {
  file_end = @pending_files().first() else @push_offset()
  zeros.count_leading(@before_gap().first_items(file_end - @progress.offset))
}

// Returns the unchanged file that comes next. Like any piece with the stream's last byte, it waits
// for more of the stream, `end_file` or `finish`. A hole's gap never gets here, since its run
// begins first.
fn Chunker.next_gap(edit self) -> Piece? {
  proved require @gaps.size > 0 and @gaps[0].offset == @progress.offset

  gap = @gaps[0]
  if gap.offset + gap.size == @push_offset() and not @has_file_ended() { return none }
  @pass_gap()
  gap
}

// Moves past the gap that comes next.
fn Chunker.pass_gap(edit self) {
  proved require @gaps.size > 0 and @gaps[0].offset == @progress.offset
  claim (old self).ahead() == repeated_byte(0, old @gaps[0].size) + @ahead()
  claim @gaps.size == old @gaps.size - 1 and @gap_list() == (old self).gap_list()[1..]

  gap = @gaps[0]
  @gaps.pop_front()
  @gap_total -= gap.size
  @progress.offset += gap.size
  @progress.is_file_start = gap.kind is :unchanged
  @group = Group.new()
}

// Moves past some of the pending bytes.
fn Chunker.advance(edit self, size: Size) {
  proved require size <= @before_gap().size
  claim (old self).ahead() == (old self).pending()[..size] + @ahead()
  claim @gaps.size == old @gaps.size and @gap_list() == (old self).gap_list()

  offset = @progress.offset + size
  file_count = @pending_files().partition_point(start => start <= offset)
  proof each_file_follows_a_byte(@pending_files(), @progress.offset, file_count)
  proof bytes_come_first(@pending(), @progress.offset, @gap_list(), size)
  @progress.is_file_start = @pending_files()[..file_count].last() == offset
  @progress.offset = offset
  @pending_start += size
  @passed_files += file_count
  @group = Group.new()
}
