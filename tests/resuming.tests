// Resuming from checkpoints.

import random
import ../checkpoints { Progress }
import ../chunker { Chunker, Piece, default_settings }
import ./helpers/client { Habits, collect, cut, give_part, last_pieces, piece_of, push_file }
import ./helpers/inputs {
  any_second_stream, any_settings, any_stream, flat, noise, small, stream_of, zeros,
}

test "a backup that's interrupted again and again has the same cuts" (seed: Int) {
  var rng = random.new(seed)
  settings = any_settings(edit rng)
  is_second = each(false, true)  // A second backup has holes and unchanged files.
  stream = if is_second {
    any_second_stream(edit rng, settings)
  } else {
    any_stream(edit rng, settings)
  }

  says_files_end = each(false, true)
  var chunker = Chunker.new(settings), pieces = List<Piece>()
  var saved = chunker.checkpoint(), saved_count = 0, interruptions = 0
  var is_finished = false
  loop {
    if interruptions < 20 and rng.chance(0.05) {
      chunker = Chunker.resume(saved)
      pieces.truncate(saved_count)
      (interruptions, is_finished) = (interruptions + 1, false)
    } else if rng.chance(0.3) {
      (saved, saved_count) = (chunker.checkpoint(), pieces.size)
    } else if not collect(edit chunker, stream, edit pieces) {
      if is_finished { break }
      habits = if is_second and rng.chance(0.7) {
        Habits { largest_part: 2 * settings.max_size, hole_chance: 1.0 }
      } else {
        Habits { largest_part: settings.max_size }
      }

      give_part(edit chunker, stream, habits, edit rng)
      if says_files_end and stream.file_starts.has(chunker.push_offset()) { chunker.end_file() }
      is_finished = chunker.push_offset() == stream.bytes.size
      if is_finished { chunker.finish() }
    }
  }

  expect pieces == cut(settings, stream)
}

// The laws only cover streams that would fit in memory.
test "the cuts are the same far into a backup, right up to the last offset" (seed: Int) {
  var rng = random.new(seed)
  settings = any_settings(edit rng)
  stream = any_stream(edit rng, settings)
  base = each((1 << 48) - 10, Int.max_value() - stream.bytes.size)
  var chunker = Chunker.resume(checkpoints.encode(Progress { settings, offset: base }))
  var pieces = List<Piece>()
  for at in 0..=stream.bytes.size {
    if stream.file_starts.has(at) { chunker.begin_file() }
    if at < stream.bytes.size { chunker.push([stream.bytes[at]]) } else { chunker.finish() }
    while chunker.next() is some(piece) {
      pieces.push(Piece { ..piece, offset: piece.offset - base })
    }
  }

  expect pieces == cut(settings, stream)
}

test "a checkpoint knows whether it's at the start of a file, whatever the client says" {
  // The first checkpoint is before a file's short last piece, and the second is before a group.
  stream = stream_of([flat(260), noise(1, 10), noise(2, 10)])
  done_count = each(1, 2)
  var first = Chunker.new(small), pieces = List<Piece>()
  while first.push_offset() < stream.bytes.size { push_file(edit first, stream) }
  first.finish()
  for _ in 0..done_count { expect collect(edit first, stream, edit pieces) }

  var second = Chunker.resume(first.checkpoint())
  if each(true, false) { second.begin_file() }
  second.push([stream.bytes[second.push_offset()]])
  while second.push_offset() < stream.bytes.size { push_file(edit second, stream) }
  second.finish()
  while collect(edit second, stream, edit pieces) {}
  expect pieces.map(piece => piece.size) == [256, 4, 20]
}

test "a checkpoint in a long run of zeros doesn't go back to the run's start" {
  var first = Chunker.new(small)
  first.push(zeros(5000))
  expect first.next() is none

  var second = Chunker.resume(first.checkpoint())
  expect second.push_offset() == 4999
  second.push([0, 0, 1])
  expect second.next() == Piece { kind: :zeros, offset: 0, size: 5001 }
}

test "a checkpoint is at the latest piece's end until `next` is called again" {
  bytes = concat(["head", zeros(1_000_000), "tail"])
  var first = Chunker.new(default_settings())
  first.push(bytes[..500_000])
  expect first.next() == Piece { kind: :data, offset: 0, size: 4 }
  collects_again = each(false, true)
  if collects_again { expect first.next() is none }

  var second = Chunker.resume(first.checkpoint())
  place = second.push_offset()
  expect place == if collects_again { 499_999 } else { 4 }
  second.push(bytes[place..])
  expect last_pieces(edit second) == [piece_of(:zeros, 4, 1_000_000), piece_of(:data, 1_000_004, 4)]
}

test "what's pushed after resuming a finished stream begins a new file" {
  stream = stream_of([flat(100), noise(1, 10), noise(2, 10)])
  var first = Chunker.new(small), pieces = List<Piece>()
  push_file(edit first, stream)
  first.finish()
  while collect(edit first, stream, edit pieces) {}

  var second = Chunker.resume(first.checkpoint())
  for _ in 0..2 { push_file(edit second, stream) }
  second.finish()
  while collect(edit second, stream, edit pieces) {}
  expect pieces.map(piece => piece.size) == [100, 20]
}
