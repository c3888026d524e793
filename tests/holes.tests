// Giving zeros by their count.

import random
import ../chunker { Chunker, Piece, default_settings }
import ./helpers/client { any_sparse_habits, cut, cut_with, last_pieces, piece_of }
import ./helpers/inputs { any_large_settings, any_second_stream, any_settings, any_stream, small }
import ./model

test "zeros give the same pieces as holes and as bytes" (seed: Int) {
  set_time_limit(120s)
  var rng = random.new(seed)
  settings = if rng.chance(0.9) { any_settings(edit rng) } else { any_large_settings(edit rng) }
  stream = any_stream(edit rng, settings)
  habits = any_sparse_habits(edit rng, settings)
  expect cut_with(habits, settings, stream, edit rng) == cut(settings, stream)
}

test "holes, pushes and unchanged files in any mix give the model's cuts" (seed: Int) {
  var rng = random.new(seed)
  for _ in 0..10 {
    settings = any_settings(edit rng)
    stream = any_second_stream(edit rng, settings)
    habits = any_sparse_habits(edit rng, settings)
    expect cut_with(habits, settings, stream, edit rng) == model.pieces(settings, stream)
  }
}

test "a hole joins the zeros and the holes beside it" {
  var chunker = Chunker.new(default_settings())
  chunker.push("head" + "\0".repeat(10))
  chunker.push_hole(1 << 40)
  chunker.push_hole(5)
  chunker.push("tail")
  expect last_pieces(edit chunker) == [
    piece_of(:data, 0, 4),
    piece_of(:zeros, 4, 1_099_511_627_791),
    piece_of(:data, 1_099_511_627_795, 4),
  ]
}

fn head_hole_tail(count: Int) -> Chunker {
  var chunker = Chunker.new(default_settings())
  chunker.push("head")
  chunker.push_hole(count)
  chunker.push("tail")
  chunker.finish()
  chunker
}

test "a short hole comes back as data" {
  var chunker = head_hole_tail(16_383)
  expect chunker.next() == piece_of(:data, 0, 16_391)
  expect chunker.piece_bytes() == concat(["head", "\0".repeat(16_383), "tail"])
  expect chunker.next() is none
}

test "a hole that's just long comes back as a length" {
  count = each(16_384..=16_387)
  var chunker = head_hole_tail(count)
  expect last_pieces(edit chunker)
    == [piece_of(:data, 0, 4), piece_of(:zeros, 4, count), piece_of(:data, 4 + count, 4)]
}

test "a tiny file that's a hole is grouped" {
  var chunker = Chunker.new(default_settings())
  chunker.push("x".repeat(100))
  chunker.begin_file()
  chunker.push_hole(100)
  chunker.begin_file()
  chunker.push("x".repeat(100))
  expect last_pieces(edit chunker) == [piece_of(:data, 0, 300)]
}

test "holes in different files aren't joined" {
  count = each(16_384, 1 << 40)
  var chunker = Chunker.new(default_settings())
  for _ in 0..2 {
    chunker.begin_file()
    chunker.push_hole(count)
  }

  expect last_pieces(edit chunker) == [piece_of(:zeros, 0, count), piece_of(:zeros, count, count)]
}

test "a hole can fill the stream, and then nothing more fits" {
  var chunker = Chunker.new(default_settings())
  chunker.push_hole(Int.max_value())
  if each(true, false) { expect chunker.next() is none }
  expect chunker.push_hole(1) fails :too_long
  expect chunker.push("a") fails :too_long
  expect chunker.pass_over_file(16_384) fails :too_long
  chunker.push_hole(0)
  expect last_pieces(edit chunker) == [piece_of(:zeros, 0, Int.max_value())]
  for count in [-1, 0, 1] { expect chunker.push_hole(count) fails :finished }
  expect chunker.pass_over_file(16_384) fails :finished
}

test "a negative hole is refused, and changes nothing" {
  var chunker = Chunker.new(small)
  chunker.push("a")
  expect chunker.push_hole(each(-1, Int.min_value())) fails :negative
  expect last_pieces(edit chunker) == [piece_of(:data, 0, 1)]
}

test "a checkpoint in a hole doesn't go back to the hole's start" {
  var first = Chunker.new(small)
  first.push_hole(1 << 40)
  expect first.next() is none

  var second = Chunker.resume(first.checkpoint())
  expect second.push_offset() == (1 << 40) - 1
  second.push_hole(1 << 40)
  expect last_pieces(edit second) == [piece_of(:zeros, 0, (1 << 41) - 1)]
}

test "many holes and unchanged files may come before any piece is collected" {
  var chunker = Chunker.new(small), expected = List<Piece>()
  for _ in 0..10_000 {
    offset = chunker.push_offset()
    chunker.push("a")
    chunker.push_hole(1 << 40)
    chunker.push_hole(1 << 40)
    chunker.pass_over_file(1 << 40)
    expected.push(piece_of(:data, offset, 1))
    expected.push(piece_of(:zeros, offset + 1, 1 << 41))
    expected.push(piece_of(:unchanged, offset + 1 + (1 << 41), 1 << 40))
  }

  expect last_pieces(edit chunker) == expected
}
