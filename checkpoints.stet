// Writes and reads checkpoints. A checkpoint has none of the stream's data. Its numbers are
// little-endian, at these places:
//
//    0  version          2  min_size       14  tiny_file_size    30  zero_count
//    1  is_file_start    6  average_size   18  min_zero_run      38  CRC-32 of all the rest
//                       10  max_size       22  offset

import crc
import ./settings { Settings, ValidSettings }

export const checkpoint_size = 42

// This has to change if the layout does, or if any rule for cutting does, which
// tests/known_cuts.tests notices.
const version = 1

const crc_at = checkpoint_size - 4

pub type Offset = Int where it >= 0

// How far a stream has been cut. With the rest of the stream, it decides all the remaining cuts.
pub data Progress {
  settings: ValidSettings,
  // The bytes before this have been dealt with.
  offset: Offset = 0,
  // Whether a file begins at `offset`.
  is_file_start: Bool = true,
  // How many zeros just before `offset` belong to a long run that hasn't ended yet.
  zero_count: Offset = 0,
} where zero_count <= offset

pub type CheckpointProblem =
  // It has been cut short or changed, or isn't a checkpoint.
  | damaged
  // It's intact, but is from a version of the library that may cut differently.
  | other_version

pub fn encode(progress: Progress) -> [u8; checkpoint_size] {
  var bytes = [u8(0); checkpoint_size]
  bytes[0] = version
  bytes[1] = if progress.is_file_start { 1 } else { 0 }
  bytes.store_le32(2, progress.settings.min_size)
  bytes.store_le32(6, progress.settings.average_size)
  bytes.store_le32(10, progress.settings.max_size)
  bytes.store_le32(14, progress.settings.tiny_file_size)
  bytes.store_le32(18, progress.settings.min_zero_run)
  bytes.store_le64(22, u64(progress.offset))
  bytes.store_le64(30, u64(progress.zero_count))
  bytes.store_le32(crc_at, crc.crc32(0, bytes[..crc_at]))
  bytes
}

pub fn decode(bytes: [u8]) -> Progress fails CheckpointProblem {
  claim if succeeds { encode(result)[..] == bytes }

  if bytes.size != checkpoint_size { fail :damaged }
  if bytes.load_le32(crc_at) != crc.crc32(0, bytes[..crc_at]) { fail :damaged }
  if bytes[0] != version { fail :other_version }

  settings = Settings {
    min_size: bytes.load_le32(2),
    average_size: bytes.load_le32(6),
    max_size: bytes.load_le32(10),
    tiny_file_size: bytes.load_le32(14),
    min_zero_run: bytes.load_le32(18),
  }

  offset = Offset.of(bytes.load_le64(22)) else fail :damaged
  zero_count = Offset.of(bytes.load_le64(30)) else fail :damaged
  if bytes[1] > 1 or not settings.is_valid() or zero_count > offset { fail :damaged }
  Progress { settings, offset, is_file_start: bytes[1] == 1, zero_count }
}

pub proof fn reads_back(progress: Progress) { claim decode(encode(progress)) == progress }

pub proof fn a_changed_byte_is_noticed(progress: Progress, bytes: [u8; checkpoint_size], at: Size) {
  require at < checkpoint_size and bytes[at] != encode(progress)[at]
  require every i in 0..checkpoint_size { i == at or bytes[i] == encode(progress)[i] }
  claim not (decode(bytes) returns _)

  saved = encode(progress)
  if at < crc_at {
    crc.crc32_shows_change(0, saved[..crc_at], at, bytes[at])
    prove bytes[..crc_at] == saved[..crc_at].with_item_at(at, bytes[at])
  } else {
    prove bytes[..crc_at] == saved[..crc_at]
    prove bytes.load_le32(crc_at) != saved.load_le32(crc_at)  // The CRC itself was changed.
  }

  // A fresh search doesn't find this by itself.
  prove saved.load_le32(crc_at) == crc.crc32(0, saved[..crc_at])
}
