// The cuts that version 1 makes in known streams, at the sizes that clients use. They were worked
// out from README.md by a separate program, so they depend on neither the code nor the model.
//
// If one of these fails, cuts have moved, and every client would upload its data again. If that's
// really meant, raise `version` in checkpoints.stet before you change the numbers here.

import codec
import crc
import splitmix
import ../chunker { Chunker, Kind, Piece, default_settings }
import ../settings { Settings }
import ./helpers/client { collect, cut, push_file, sizes }
import ./helpers/inputs { flat, small, stream_of, zeros }

// Unlike `random`'s bytes, these are promised to be the same in every release of Stet.
fn fixed_noise(seed: Size, size: Size) -> List<u8> {
  var bytes = List<u8>(), state = u64(seed)
  while bytes.size < size { bytes.put_le64(splitmix.next(edit state)) }
  bytes.truncate(size)
  bytes
}

fn default_sizes(files: [List<u8>]) -> List<Int> { sizes(default_settings(), files) }

// Stands for a list of pieces that's too long to write out.
fn count_and_crc(settings: Settings, file: List<u8>) -> (Int, u32) {
  found = sizes(settings, [file])
  (found.size, crc.crc32(0, found.flat_map(size => copy u64(size).le_bytes()[..])))
}

const noise_sizes = [
  67_499, 152_710, 44_777, 98_952, 16_690, 48_247, 35_028, 58_777, 70_952, 93_021,
  18_104, 48_352, 20_104, 18_945, 27_797, 25_972, 16_716, 21_282, 18_081, 97_994,
]

test "known cuts: the default settings and the version are the ones that these are for" {
  expect default_settings() == Settings {
    min_size: 16_384,
    average_size: 65_536,
    max_size: 262_144,
    tiny_file_size: 16_384,
    min_zero_run: 16_384,
  }

  expect Chunker.new(default_settings()).checkpoint()[0] == 1
}

test "known cuts: marks in a large file" {
  expect default_sizes([fixed_noise(1, 1_000_000)]) == noise_sizes
}

test "known cuts: a fallback, and then the maximum" {
  expect default_sizes([fixed_noise(3, 50_000) + flat(600_000)])
    == [43_298, 262_144, 262_144, 82_414]
}

test "known cuts: runs of zeros that are just too short, just long and very long" {
  file = concat([
    fixed_noise(6, 100_000),
    zeros(16_383),
    "x",
    zeros(16_384),
    fixed_noise(7, 100_000),
    zeros(300_000),
  ])

  pieces = cut(default_settings(), stream_of([file]))
  expect pieces.map(piece => piece.size) == [46_873, 69_511, 16_384, 26_981, 73_019, 300_000]
  expect pieces.map(piece => piece.kind) == [Kind.data, :data, :zeros, :data, :data, :zeros]
}

test "known cuts: groups that end with a mark" {
  files = List.filled_by(150, i => fixed_noise(100 + i, 1 + i * 997 % 9000))
  expect default_sizes(files)
    == [110_125, 26_600, 41_314, 165_365, 17_895, 25_062, 232_833, 61_062, 21_369]
}

test "known cuts: groups that end with a fallback, and with the last file that fits" {
  files = List.filled_by(65, i => if i < 5 { fixed_noise(40 + i, 10_000) } else { flat(10_000) })
  expect default_sizes(files) == [40_000, 260_000, 260_000, 90_000]
}

test "known cuts: the largest tiny file, and the smallest other one" {
  expect default_sizes([flat(16_383), flat(1), flat(16_384), flat(1)]) == [16_384, 16_384, 1]
}

test "known cuts: 20 MB, with the default sizes and with larger ones" {
  set_time_limit(120s)
  large = Settings {
    min_size: 512 * 1024,
    average_size: 1024 * 1024,
    max_size: 8 * 1024 * 1024,
    tiny_file_size: 64 * 1024,
    min_zero_run: 64 * 1024,
  }

  file = fixed_noise(8, 20_000_000)
  expect count_and_crc(default_settings(), file) == (293, 0x950e_6890)
  expect count_and_crc(large, file) == (14, 0x955b_c455)
}

test "known cuts: smaller sizes" {
  medium = Settings {
    min_size: 2048,
    average_size: 8192,
    max_size: 16_384,
    tiny_file_size: 2048,
    min_zero_run: 2048,
  }

  file = fixed_noise(8, 1_000_000)
  expect count_and_crc(medium, file) == (120, 0x8922_131c)
  expect count_and_crc(small, file) == (8163, 0x5801_dd58)
}

// Once the version is raised, this checkpoint has to fail with `other_version` instead.
test "known cuts: a checkpoint that version 1 saved gives version 1's remaining cuts" {
  after_three =
    "010000400000000001000000040000400000004000001a0b0400000000000000000000000000a55c137a"
  stream = stream_of([fixed_noise(1, 1_000_000)])
  var chunker = Chunker.resume(try codec.from_hex(after_three)), pieces = List<Piece>()
  push_file(edit chunker, stream)
  chunker.finish()
  while collect(edit chunker, stream, edit pieces) {}
  expect pieces.map(piece => piece.size) == noise_sizes[3..]
}
