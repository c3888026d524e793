// A client for the tests, which checks every piece that it gets, and the streams that it pushes.

import random
import ../chunker { Chunker, Piece }
import ../settings { Settings }

pub const small = Settings { min_size: 64, average_size: 128, max_size: 256 }

pub fn noise(seed: Int, size: Size) -> List<u8> {
  var rng = random.new(seed)
  rng.bytes(size)
}

// Chooses valid settings, mostly so small that a short stream meets every rule many times.
pub fn any_settings(edit rng: random.Rng) -> Settings {
  scale = if rng.chance(0.25) { 100 } else { 12 }
  min_size = 1 + rng.below(scale)
  average_size = min_size + rng.below(2 * scale)
  max_size = average_size + rng.below(2 * scale)
  Settings { min_size: u32(min_size), average_size: u32(average_size), max_size: u32(max_size) }
}

// Makes a stream out of noise and runs of one byte.
pub fn any_stream(edit rng: random.Rng, settings: Settings) -> List<u8> {
  var bytes = List<u8>()
  for _ in 0..rng.below(30) {
    size = rng.below(2 * Int(settings.max_size))
    if rng.chance(0.7) {
      bytes.extend(rng.bytes(size))
    } else {
      bytes.grow_by(size, u8(rng.below(3)))
    }
  }

  bytes
}

// Cuts a stream with a single push.
pub fn cut(settings: Settings, bytes: [u8]) -> List<Piece> {
  var chunker = Chunker.new(settings), pieces = List<Piece>()
  chunker.push(bytes)
  chunker.finish()
  while collect(edit chunker, bytes, edit pieces) {}
  pieces
}

// Cuts a stream with pushes of random sizes, and often leaves pieces waiting between them.
pub fn cut_unevenly(settings: Settings, bytes: [u8], edit rng: random.Rng) -> List<Piece> {
  var chunker = Chunker.new(settings), pieces = List<Piece>()
  largest_push = 1 << rng.below(10)
  while chunker.push_offset() < bytes.size {
    chunker.push(bytes[chunker.push_offset()..].first_items(rng.between(0, largest_push)))
    while rng.chance(0.8) and collect(edit chunker, bytes, edit pieces) {}
  }

  chunker.finish()
  while collect(edit chunker, bytes, edit pieces) {}
  pieces
}

// Takes a piece if one is ready, and checks it against the stream.
fn collect(edit chunker: Chunker, bytes: [u8], edit pieces: List<Piece>) -> Bool {
  piece = chunker.next() else return false
  expect chunker.piece_bytes() == bytes[piece.offset..piece.end()]
  pieces.push(piece)
  true
}
