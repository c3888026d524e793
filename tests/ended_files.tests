// Saying that a file has ended.

import codec
import random
import ../chunker { Chunker, Piece, default_settings }
import ../settings { Settings }
import ./helpers/client {
  Habits, collect, cut, cut_with, give_part, last_pieces, piece_of, ready_pieces,
}
import ./helpers/inputs {
  any_large_settings, any_second_stream, any_settings, flat, noise, small, stream_of, zeros,
}
import ./helpers/two_files { after_a, after_b, cuts_of_a, cuts_of_b, file_a, file_b, inside_b }
import ./model { Stream }

test "saying that files end moves no cut" (seed: Int) {
  set_time_limit(120s)
  var rng = random.new(seed)
  settings = if rng.chance(0.9) { any_settings(edit rng) } else { any_large_settings(edit rng) }
  stream = any_second_stream(edit rng, settings)
  habits = Habits {
    largest_part: settings.max_size,
    hole_chance: 1.0,
    end_file_chance: 0.8,
    collect_chance: 0.8,
  }

  expect cut_with(habits, settings, stream, edit rng) == cut(settings, stream)
}

// Gives a stream in parts of random sizes, and says that most of its files end. Whenever it has
// collected, it must have every piece that the model says is due.
fn expect_no_piece_is_late(settings: Settings, stream: Stream, edit rng: random.Rng) {
  var chunker = Chunker.new(settings), pieces = List<Piece>(), ended = 0
  while chunker.push_offset() < stream.bytes.size {
    file_end = stream.file_end(chunker.push_offset())
    habits = Habits { largest_part: 2 * (file_end - chunker.push_offset()), hole_chance: 0.5 }
    give_part(edit chunker, stream, habits, edit rng)

    offset = chunker.push_offset()
    if offset == file_end and rng.chance(0.8) {
      chunker.end_file()
      ended = offset
    }

    if rng.chance(0.3) { continue }
    while collect(edit chunker, stream, edit pieces) {}
    given = Stream {
      bytes: stream.bytes[..offset],
      file_starts: stream.file_starts.filter(start => start < offset),
      unchanged: stream.unchanged.filter(start => start < offset),
    }

    due = model.due_pieces(settings, given, ended)
    expect pieces.first_items(due.size) == due
  }

  expect pieces + last_pieces(edit chunker) == model.pieces(settings, stream)
}

test "an ended file's pieces only wait if what comes next could change them" (seed: Int) {
  set_time_limit(120s)
  var rng = random.new(seed)
  settings = any_settings(edit rng)
  stream = any_second_stream(edit rng, settings)
  expect_no_piece_is_late(settings, stream, edit rng)
}

test "an ended group at the maximum only waits if what comes next could change it" (seed: Int) {
  set_time_limit(120s)
  var rng = random.new(seed)
  settings = Settings {
    min_size: u32(rng.between(1, 12)),
    average_size: 12,
    max_size: 12,
    tiny_file_size: 6,
    min_zero_run: 6,
  }

  stream = stream_of(List.filled_by(40, _ => noise(rng.below(1 << 30), rng.between(1, 5))))
  expect_no_piece_is_late(settings, stream, edit rng)
}

test "a group of tiny files waits until a file that isn't tiny ends it" {
  var chunker = Chunker.new(default_settings())
  for _ in 0..2 {
    chunker.push("tiny")
    chunker.end_file()
    expect chunker.next() is none
  }

  chunker.push(noise(1, 16_383))
  expect chunker.next() is none
  chunker.push("x")
  expect ready_pieces(edit chunker) == [piece_of(:data, 0, 8)]
}

test "without `end_file`, a file's last piece waits for a whole window" {
  var chunker = Chunker.new(small)
  chunker.push(flat(100))
  chunker.begin_file()
  expect chunker.next() is none
  chunker.push(flat(255))
  expect chunker.next() is none
  chunker.push([7])
  expect ready_pieces(edit chunker) == [piece_of(:data, 0, 100)]
}

fn data_between(cuts: [Int]) -> List<Piece> {
  List.filled_by(cuts.size - 1, i => piece_of(:data, cuts[i], cuts[i + 1] - cuts[i]))
}

test "a file's last pieces come as soon as it ends" {
  var chunker = Chunker.new(default_settings())
  chunker.push(file_a())
  expect ready_pieces(edit chunker) == [piece_of(:data, 0, 39_582)]
  chunker.end_file()
  expect ready_pieces(edit chunker) == data_between(cuts_of_a[1..])
  expect codec.hex(chunker.checkpoint()) == after_a
  expect last_pieces(edit chunker).is_empty()
}

test "an ended file's pieces stay ready if more is given, which begins a new file" {
  var chunker = Chunker.new(default_settings())
  chunker.push(file_a())
  chunker.end_file()
  chunker.push(file_b()[..20_000])
  expect ready_pieces(edit chunker) == data_between(cuts_of_a)
  chunker.push(file_b()[20_000..])
  chunker.end_file()
  expect ready_pieces(edit chunker) == data_between(cuts_of_b)
}

test "a file may end in a hole or in zeros" {
  var chunker = Chunker.new(default_settings())
  chunker.push("head")
  chunker.push_hole(1 << 40)
  chunker.end_file()
  expect ready_pieces(edit chunker) == [piece_of(:data, 0, 4), piece_of(:zeros, 4, 1 << 40)]
  chunker.push(zeros(16_384))
  chunker.end_file()
  expect ready_pieces(edit chunker) == [piece_of(:zeros, 1_099_511_627_780, 16_384)]
}

test "an unchanged file comes once it's said to have ended, and saying so again does nothing" {
  var chunker = Chunker.new(default_settings())
  chunker.end_file()
  chunker.pass_over_file(20_000)
  expect chunker.next() is none
  chunker.end_file()
  expect ready_pieces(edit chunker) == [piece_of(:unchanged, 0, 20_000)]

  saved = chunker.checkpoint()
  for is_finishing in [false, true, false] {
    if is_finishing { chunker.finish() } else { chunker.end_file() }
    expect chunker.next() is none and chunker.checkpoint() == saved
  }
}

test "`end_file` does nothing straight after resuming" {
  var chunker = Chunker.resume(try codec.from_hex(inside_b))
  chunker.end_file()
  expect codec.hex(chunker.checkpoint()) == inside_b
  expect chunker.pass_over_file(350_000) fails :inside_file
  chunker.push(file_b().last_items(65_897))
  expect chunker.next() is none
  chunker.end_file()
  expect ready_pieces(edit chunker) == data_between(cuts_of_b[2..])
  expect codec.hex(chunker.checkpoint()) == after_b
}

test "`end_file` doesn't end a run of zeros that the stream was resumed in" {
  var first = Chunker.new(small)
  first.push_hole(5000)
  expect first.next() is none

  var second = Chunker.resume(first.checkpoint())
  second.end_file()
  expect second.next() is none
  second.push([0])
  second.end_file()
  expect ready_pieces(edit second) == [piece_of(:zeros, 0, 5000)]
}

test "a file may end at the last offset" {
  var chunker = Chunker.new(small)
  chunker.push_hole(Int.max_value() - 1)
  chunker.push("a")
  chunker.end_file()
  expect ready_pieces(edit chunker)
    == [piece_of(:zeros, 0, Int.max_value() - 1), piece_of(:data, Int.max_value() - 1, 1)]
}
