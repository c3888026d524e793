import crc
import ./tests/helpers/inputs { flat }

const fixed_size = Settings {
  min_size: 4,
  average_size: 4,
  max_size: 4,
  tiny_file_size: 0,
  min_zero_run: 1,
}

test "sizes that are out of order are refused" {
  expect Chunker.new(default_settings()) succeeds
  expect Chunker.new(Settings { ..fixed_size, min_size: each(0, 5) }) fails :invalid
  expect Chunker.new(Settings { ..fixed_size, max_size: 3 }) fails :invalid
  expect Chunker.new(Settings { ..fixed_size, tiny_file_size: 2 }) fails :invalid
  expect Chunker.new(Settings { ..fixed_size, min_zero_run: each(0, 5) }) fails :invalid
}

test "a push after the end is refused, and loses nothing" {
  var chunker = Chunker.new(fixed_size)
  chunker.push("abc")
  chunker.finish()
  expect chunker.push("d") fails :finished
  expect chunker.next() == Piece { kind: :data, offset: 0, size: 3 }
    and chunker.piece_bytes() == "abc"
  expect chunker.next() is none
}

test "the latest piece's bytes can still be asked for after a push" {
  var chunker = Chunker.new(fixed_size)
  chunker.push("abcdefghijklm")
  for piece in ["abcd", "efgh", "ijkl"] {
    expect chunker.next() is not none
    chunker.push("n")
    expect chunker.piece_bytes() == piece
  }
}

test "a stream can reach the last offset, but not pass it" {
  var chunker = Chunker { progress: Progress { settings: fixed_size, offset: Int.max_value() - 3 } }
  expect chunker.push("abcd") fails :too_long
  chunker.push("abc")
  chunker.finish()
  expect chunker.next() == Piece { kind: :data, offset: Int.max_value() - 3, size: 3 }
}

test "the buffer stays small if the pieces are collected" {
  has_files = each(true, false)
  bytes = each("abc", "\0\0\0")
  var chunker = Chunker.new(fixed_size)
  for _ in 0..1000 {
    if has_files { chunker.begin_file() }
    chunker.push(bytes)
    while chunker.next() is not none {}
    expect chunker.buffer.size <= 2 * cuts.window_size(fixed_size) + 3
    expect chunker.file_starts.size <= 5
  }
}

test "sizes are accepted right up to their limits" {
  size = each(u32(1), u32.max_value())
  settings = Settings {
    min_size: each(1, size),
    average_size: size,
    max_size: size,
    tiny_file_size: each(0, size),
    min_zero_run: size,
  }

  var chunker = Chunker.resume(Chunker.new(settings).checkpoint())
  chunker.push("a")
  chunker.finish()
  expect chunker.next() == Piece { kind: :data, offset: 0, size: 1 }
}

test "an odd maximum is accepted, and its checkpoints resume" {
  var first = Chunker.new(Settings { ..default_settings(), max_size: 100_003 })
  first.push(flat(250_000))
  expect first.next() == Piece { kind: :data, offset: 0, size: 100_003 }

  var second = Chunker.resume(first.checkpoint())
  second.push(flat(250_000 - 100_003))
  expect second.next() == Piece { kind: :data, offset: 100_003, size: 100_003 }
}

test "resume says why it refuses a checkpoint" {
  var bytes = Chunker.new(fixed_size).checkpoint()
  bytes[0] = each(u8(0), 2)
  expect Chunker.resume(bytes) fails :damaged
  bytes.store_le32(38, crc.crc32(0, bytes[..38]))
  expect Chunker.resume(bytes) fails :other_version
}

test "nothing piles up if the pieces are collected after each unchanged file" {
  var chunker = Chunker.new(fixed_size)
  bytes = each("", "a")
  for _ in 0..1000 {
    chunker.begin_file()
    chunker.pass_over_file(1 << 40)
    while chunker.next() is not none {}
    expect chunker.buffer.size <= 2 and chunker.file_starts.size <= 2 and chunker.gaps.size <= 1
    if not bytes.is_empty() { chunker.push(bytes) }
  }
}

test "nothing piles up if the pieces are collected after each hole" {
  has_files = each(true, false)
  bytes = each("", "a")
  var chunker = Chunker.new(fixed_size)
  for _ in 0..1000 {
    if has_files { chunker.begin_file() }
    chunker.push_hole(1 << 40)
    while chunker.next() is not none {}
    expect chunker.buffer.size <= 2 * cuts.window_size(fixed_size) + 2
    expect chunker.file_starts.size <= 5 and chunker.gaps.is_empty()
    if not bytes.is_empty() { chunker.push(bytes) }
  }
}
