// Passing over files that haven't changed.

import codec
import random
import ../chunker { Chunker, Piece, default_settings }
import ../settings { Settings }
import ./helpers/client {
  Habits, any_uneven_habits, cut, cut_with, give_part, last_pieces, piece_of, ready_pieces,
}
import ./helpers/inputs {
  any_large_settings, any_second_stream, any_settings, small, stream_of, zeros,
}
import ./helpers/two_files { file_b, inside_b }
import ./model { Stream }

test "the cuts around unchanged files are the model's, however the bytes are pushed" (seed: Int) {
  var rng = random.new(seed)
  settings = any_settings(edit rng)
  stream = any_second_stream(edit rng, settings)
  expected = model.pieces(settings, stream)
  expect cut(settings, stream) == expected
  expect cut_with(Habits { needless_begin_chance: 0.0 }, settings, stream, edit rng) == expected
  expect cut_with(any_uneven_habits(edit rng), settings, stream, edit rng) == expected
}

test "reusing each unchanged file's earlier pieces is the same as reading it" (seed: Int) {
  set_time_limit(120s)
  var rng = random.new(seed), pieces = List<Piece>()
  settings = if rng.chance(0.9) { any_settings(edit rng) } else { any_large_settings(edit rng) }
  stream = any_second_stream(edit rng, settings)
  for piece in cut_with(Habits {}, settings, stream, edit rng) {
    if piece.kind is not :unchanged {
      pieces.push(piece)
      continue
    }

    // In the earlier backup, the file had other neighbors.
    file = copy stream.bytes[piece.offset..piece.offset + piece.size]
    for earlier in cut(settings, stream_of([[1], file, [0]])) {
      if 1 <= earlier.offset <= file.size {
        pieces.push(Piece { ..earlier, offset: piece.offset + earlier.offset - 1 })
      }
    }
  }

  expect pieces == cut(settings, Stream { ..stream, unchanged: [] })
}

// Returns where each piece ends, and the checkpoint after it.
fn checkpoints_of(settings: Settings, stream: Stream, edit rng: random.Rng) -> List<(Int, Text)> {
  var chunker = Chunker.new(settings), found = List<(Int, Text)>()
  while chunker.push_offset() < stream.bytes.size {
    give_part(edit chunker, stream, Habits {}, edit rng)
  }

  chunker.finish()
  while chunker.next() is some(piece) {
    found.push((piece.offset + piece.size, codec.hex(chunker.checkpoint())))
  }

  found
}

test "passing over files gives the checkpoints that reading them would" (seed: Int) {
  var rng = random.new(seed)
  settings = any_settings(edit rng)
  stream = any_second_stream(edit rng, settings)
  expected = checkpoints_of(settings, Stream { ..stream, unchanged: [] }, edit rng)
  expect checkpoints_of(settings, stream, edit rng).all(found => expected.has(found))
}

test "an unchanged file ends the file before it, and a refusal changes nothing" {
  var chunker = Chunker.new(default_settings())
  refused_at = each(0..=5)
  for step in 0..=4 {
    if step == refused_at {
      expect chunker.pass_over_file(16_383) fails :tiny
      for size in [0, -1, Int.min_value()] { expect chunker.pass_over_file(size) fails :no_bytes }
    }

    match step {
      0 | 3 => chunker.push("x".repeat(100))
      1 => chunker.pass_over_file(16_384)
      2 => chunker.pass_over_file(20_000)
      else => {}
    }
  }

  expect last_pieces(edit chunker) == [
    piece_of(:data, 0, 100),
    piece_of(:unchanged, 100, 16_384),
    piece_of(:unchanged, 16_484, 20_000),
    piece_of(:data, 36_484, 100),
  ]
}

test "with grouping off, a file of one byte can be passed over, but not an empty one" {
  var chunker = Chunker.new(Settings { tiny_file_size: 0 })
  expect chunker.pass_over_file(0) fails :no_bytes
  chunker.pass_over_file(1)
  expect last_pieces(edit chunker) == [piece_of(:unchanged, 0, 1)]
}

test "an unchanged file can reach the last offset, but not pass it or the end of the stream" {
  var chunker = Chunker.new(small)
  chunker.push("a")
  expect chunker.pass_over_file(Int.max_value()) fails :too_long
  chunker.pass_over_file(Int.max_value() - 1)
  expect chunker.push("b") fails :too_long
  expect last_pieces(edit chunker)
    == [piece_of(:data, 0, 1), piece_of(:unchanged, 1, Int.max_value() - 1)]
  expect chunker.pass_over_file(each(0, 1, 64)) fails :finished
}

test "an unchanged file's piece waits until something follows it" {
  var chunker = Chunker.new(small)
  chunker.push("a")
  chunker.pass_over_file(1000)
  expect chunker.next() == piece_of(:data, 0, 1) and chunker.next() is none
  chunker.pass_over_file(2000)
  expect chunker.next() == piece_of(:unchanged, 1, 1000) and chunker.next() is none
  chunker.push("b")
  expect chunker.next() == piece_of(:unchanged, 1001, 2000) and chunker.next() is none
}

test "`begin_file`, an empty push and an empty hole don't release an unchanged file's piece" {
  var chunker = Chunker.new(default_settings())
  chunker.pass_over_file(20_000)
  chunker.begin_file()
  expect chunker.next() is none
  chunker.push("")
  expect chunker.next() is none
  chunker.push_hole(0)
  expect chunker.next() is none

  chunker.push_hole(1)
  expect ready_pieces(edit chunker) == [piece_of(:unchanged, 0, 20_000)]
  chunker.finish()
  expect chunker.next() == piece_of(:data, 20_000, 1) and chunker.piece_bytes() == [0]
  expect chunker.next() is none
}

test "after resuming inside a file, some of it has to come before an unchanged file" {
  var chunker = Chunker.resume(try codec.from_hex(inside_b))
  expect chunker.pass_over_file(350_000) fails :inside_file
  chunker.begin_file()
  chunker.push("")
  chunker.push_hole(0)
  expect chunker.pass_over_file(350_000) fails :inside_file
  chunker.push(file_b().last_items(65_897))
  chunker.pass_over_file(350_000)
  expect last_pieces(edit chunker) == [
    piece_of(:data, 522_998, 43_978),
    piece_of(:data, 566_976, 21_919),
    piece_of(:unchanged, 588_895, 350_000),
  ]
}

test "`inside_file` is the last reason to refuse an unchanged file, and no refusal moves the place" {
  var chunker = Chunker.resume(try codec.from_hex(inside_b))
  expect chunker.pass_over_file(0) fails :no_bytes
  expect chunker.pass_over_file(16_383) fails :tiny
  expect chunker.pass_over_file(Int.max_value()) fails :too_long
  expect chunker.pass_over_file(16_384) fails :inside_file
  expect chunker.push_offset() == 522_998 and codec.hex(chunker.checkpoint()) == inside_b
}

test "after resuming in a long run of zeros, some of it has to come before an unchanged file" {
  var first = Chunker.new(small)
  first.push(zeros(5000))
  expect first.next() is none

  var second = Chunker.resume(first.checkpoint())
  expect second.pass_over_file(64) fails :inside_file
  if each(true, false) { second.push([0]) } else { second.push_hole(1) }
  second.pass_over_file(64)
  expect last_pieces(edit second) == [piece_of(:zeros, 0, 5000), piece_of(:unchanged, 5000, 64)]
}
