// Saying that a file has ended.

import codec
import random
import ../chunker { Chunker, Piece, default_settings }
import ../settings { Settings }
import ./client {
  any_large_settings, any_second_stream, any_settings, collect, cut, last_pieces, noise, piece_of,
  push, push_sparsely, ready_pieces, small, stream_of,
}
import ./model { Stream }

test "saying that files end moves no cut" (seed: Int) {
  set_time_limit(120s)
  var rng = random.new(seed)
  settings = if rng.chance(0.9) { any_settings(edit rng) } else { any_large_settings(edit rng) }
  stream = any_second_stream(edit rng, settings)
  var chunker = Chunker.new(settings), pieces = List<Piece>()
  while chunker.push_offset() < stream.bytes.size {
    file_end = stream.file_end(chunker.push_offset())
    push_sparsely(edit chunker, stream, rng.between(0, settings.max_size))
    if chunker.push_offset() == file_end and rng.chance(0.8) { chunker.end_file() }
    while rng.chance(0.8) and collect(edit chunker, stream, edit pieces) {}
  }

  expect pieces + last_pieces(edit chunker) == cut(settings, stream)
}

// Gives a stream in parts of random sizes, and says that most of its files end. Whenever it has
// collected, it must have every piece that the model says is due.
fn expect_no_piece_is_late(settings: Settings, stream: Stream, edit rng: random.Rng) {
  var chunker = Chunker.new(settings), pieces = List<Piece>(), ended = 0
  while chunker.push_offset() < stream.bytes.size {
    file_end = stream.file_end(chunker.push_offset())
    size = rng.between(0, 2 * (file_end - chunker.push_offset()))
    if rng.chance(0.5) {
      push_sparsely(edit chunker, stream, size)
    } else {
      push(edit chunker, stream, size)
    }

    offset = chunker.push_offset()
    if offset == file_end and rng.chance(0.8) {
      chunker.end_file()
      ended = offset
    }

    if rng.chance(0.3) { continue }
    while collect(edit chunker, stream, edit pieces) {}
    given = Stream {
      bytes: stream.bytes[..offset],
      file_starts: stream.file_starts.filter(start => start < offset),
      unchanged: stream.unchanged.filter(start => start < offset),
    }

    due = model.due_pieces(settings, given, ended)
    expect pieces.first_items(due.size) == due
  }

  expect pieces + last_pieces(edit chunker) == model.pieces(settings, stream)
}

test "an ended file's pieces only wait if what comes next could change them" (seed: Int) {
  set_time_limit(120s)
  var rng = random.new(seed)
  settings = any_settings(edit rng)
  stream = any_second_stream(edit rng, settings)
  expect_no_piece_is_late(settings, stream, edit rng)
}

test "that's also so for groups that reach the maximum" (seed: Int) {
  set_time_limit(120s)
  var rng = random.new(seed)
  settings = Settings {
    min_size: u32(rng.between(1, 12)),
    average_size: 12,
    max_size: 12,
    tiny_file_size: 6,
    min_zero_run: 6,
  }

  stream = stream_of(List.filled_by(40, _ => noise(rng.below(1 << 30), rng.between(1, 5))))
  expect_no_piece_is_late(settings, stream, edit rng)
}

test "a group of tiny files waits until a file that isn't tiny ends it" {
  var chunker = Chunker.new(default_settings())
  for _ in 0..2 {
    chunker.push("tiny")
    chunker.end_file()
    expect chunker.next() is none
  }

  chunker.push(noise(1, 16_383))
  expect chunker.next() is none
  chunker.push("x")
  expect ready_pieces(edit chunker) == [piece_of(:data, 0, 8)]
}

test "without the call, a file's last piece still waits for a whole window" {
  var chunker = Chunker.new(small)
  chunker.push(List.filled(100, u8(7)))
  chunker.begin_file()
  expect chunker.next() is none
  chunker.push(List.filled(255, u8(7)))
  expect chunker.next() is none
  chunker.push([7])
  expect ready_pieces(edit chunker) == [piece_of(:data, 0, 100)]
}

// Returns what `seq first last` prints.
fn seq(first: Int, last: Int) -> List<u8> {
  var text = ""
  for number in first..=last { text.add("{number}\n") }
  text.into_bytes()
}

fn file_a() -> List<u8> { seq(1, 50_000) }
fn file_b() -> List<u8> { seq(50_001, 100_000) }

// Where those files are cut, and three of the checkpoints, as they were before there was
// `end_file`.
const cuts_of_a = [0, 39_582, 112_734, 139_362, 165_394, 216_238, 256_107, 288_587, 288_894]
const cuts_of_b = [288_894, 350_719, 522_998, 566_976, 588_895]

const after_a =
  "010100400000000001000000040000400000004000007e68040000000000000000000000000020a5d044"

const inside_b =
  "01000040000000000100000004000040000000400000f6fa07000000000000000000000000003a3bcc35"

const after_b =
  "010100400000000001000000040000400000004000005ffc080000000000000000000000000076d4eb57"

fn data_between(cuts: [Int]) -> List<Piece> {
  List.filled_by(cuts.size - 1, i => piece_of(:data, cuts[i], cuts[i + 1] - cuts[i]))
}

test "a file's last pieces come as soon as it ends" {
  var chunker = Chunker.new(default_settings())
  chunker.push(file_a())
  expect ready_pieces(edit chunker) == [piece_of(:data, 0, 39_582)]
  chunker.end_file()
  expect ready_pieces(edit chunker) == data_between(cuts_of_a[1..])
  expect codec.hex(chunker.checkpoint()) == after_a
  expect last_pieces(edit chunker).is_empty()
}

test "they stay ready if more is given, which begins a new file" {
  var chunker = Chunker.new(default_settings())
  chunker.push(file_a())
  chunker.end_file()
  chunker.push(file_b()[..20_000])
  expect ready_pieces(edit chunker) == data_between(cuts_of_a)
  chunker.push(file_b()[20_000..])
  chunker.end_file()
  expect ready_pieces(edit chunker) == data_between(cuts_of_b)
}

test "a file may end in a hole or in zeros" {
  var chunker = Chunker.new(default_settings())
  chunker.push("head")
  chunker.push_hole(1 << 40)
  chunker.end_file()
  expect ready_pieces(edit chunker) == [piece_of(:data, 0, 4), piece_of(:zeros, 4, 1 << 40)]
  chunker.push(List.filled(16_384, u8(0)))
  chunker.end_file()
  expect ready_pieces(edit chunker) == [piece_of(:zeros, 1_099_511_627_780, 16_384)]
}

test "an unchanged file comes once it's said to have ended, and saying so again does nothing" {
  var chunker = Chunker.new(default_settings())
  chunker.end_file()
  chunker.pass_over_file(20_000)
  expect chunker.next() is none
  chunker.end_file()
  expect ready_pieces(edit chunker) == [piece_of(:unchanged, 0, 20_000)]

  saved = chunker.checkpoint()
  for is_finishing in [false, true, false] {
    if is_finishing { chunker.finish() } else { chunker.end_file() }
    expect chunker.next() is none and chunker.checkpoint() == saved
  }
}

test "the call does nothing straight after resuming" {
  var chunker = Chunker.resume(try codec.from_hex(inside_b))
  chunker.end_file()
  expect codec.hex(chunker.checkpoint()) == inside_b
  expect chunker.pass_over_file(350_000) fails :inside_file
  chunker.push(file_b().last_items(65_897))
  expect chunker.next() is none
  chunker.end_file()
  expect ready_pieces(edit chunker) == data_between(cuts_of_b[2..])
  expect codec.hex(chunker.checkpoint()) == after_b
}

test "nor does it end a run of zeros that the stream was resumed in" {
  var first = Chunker.new(small)
  first.push_hole(5000)
  expect first.next() is none

  var second = Chunker.resume(first.checkpoint())
  second.end_file()
  expect second.next() is none
  second.push([0])
  second.end_file()
  expect ready_pieces(edit second) == [piece_of(:zeros, 0, 5000)]
}

test "a file may end at the last offset" {
  var chunker = Chunker.new(small)
  chunker.push_hole(Int.max_value() - 1)
  chunker.push("a")
  chunker.end_file()
  expect ready_pieces(edit chunker)
    == [piece_of(:zeros, 0, Int.max_value() - 1), piece_of(:data, Int.max_value() - 1, 1)]
}
