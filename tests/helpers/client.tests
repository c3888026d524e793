// A client for the tests, which checks every piece that it gets.

import random
import ../../chunker { Chunker, Kind, Piece }
import ../../settings { Settings }
import ../model { Stream }
import ./inputs { stream_of }

// Cuts a stream with one push for each file, and collects all of the pieces at the end.
pub fn cut(settings: Settings, stream: Stream) -> List<Piece> {
  var chunker = Chunker.new(settings), pieces = List<Piece>()
  while chunker.push_offset() < stream.bytes.size { push(edit chunker, stream, stream.bytes.size) }
  chunker.finish()
  while collect(edit chunker, stream, edit pieces) {}
  pieces
}

// Cuts a stream with pushes of random sizes, and often leaves pieces waiting between them.
pub fn cut_unevenly(settings: Settings, stream: Stream, edit rng: random.Rng) -> List<Piece> {
  var chunker = Chunker.new(settings), pieces = List<Piece>()
  largest_push = 1 << rng.below(10)
  while chunker.push_offset() < stream.bytes.size {
    push(edit chunker, stream, rng.between(0, largest_push))
    while rng.chance(0.8) and collect(edit chunker, stream, edit pieces) {}
  }

  if stream.file_starts.has(stream.bytes.size) { chunker.begin_file() }
  chunker.finish()
  while collect(edit chunker, stream, edit pieces) {}
  pieces
}

// Pushes at most `size` more bytes, all from one file, or passes over a file that's unchanged.
pub fn push(edit chunker: Chunker, stream: Stream, size: Size) {
  offset = chunker.push_offset()
  end = stream.file_starts.first_where(start => start > offset) else stream.bytes.size
  is_unchanged = stream.unchanged.has(offset)

  // Next to an unchanged file, a client needn't say that a file begins.
  is_implied = is_unchanged or stream.unchanged.has(stream.file_start(offset - 1))
  if stream.file_starts.has(offset) and (not is_implied or size % 2 == 0) { chunker.begin_file() }
  if is_unchanged { return chunker.pass_over_file(end - offset) }
  chunker.push(stream.bytes[offset..end].first_items(size))
}

// Gives at most `size` of the file's next zeros as a hole, or does as `push` does if there are
// none.
pub fn push_sparsely(edit chunker: Chunker, stream: Stream, size: Size) {
  offset = chunker.push_offset()
  bytes = stream.bytes[offset..stream.file_end(offset)].first_items(size)
  if stream.unchanged.has(offset) or bytes.first() != 0 {
    return push(edit chunker, stream, bytes.find(0) else size)
  }

  if stream.file_starts.has(offset) { chunker.begin_file() }
  chunker.push_hole(bytes.find_where(byte => byte != 0) else bytes.size)
}

// Cuts a stream with holes and pushes of random sizes, and sometimes collects nothing until the
// end.
pub fn cut_sparsely(settings: Settings, stream: Stream, edit rng: random.Rng) -> List<Piece> {
  var chunker = Chunker.new(settings), pieces = List<Piece>()
  hole_chance = if rng.chance(0.3) { 1.0 } else { 0.7 }
  collect_chance = if rng.chance(0.3) { 0.0 } else { rng.float() }
  while chunker.push_offset() < stream.bytes.size {
    size = rng.between(0, 3 * Int(settings.min_zero_run) + 3)
    if rng.chance(hole_chance) {
      push_sparsely(edit chunker, stream, size)
    } else {
      push(edit chunker, stream, size)
    }

    while rng.chance(collect_chance) and collect(edit chunker, stream, edit pieces) {}
  }

  chunker.finish()
  while collect(edit chunker, stream, edit pieces) {}
  pieces
}

pub fn ready_pieces(edit chunker: Chunker) -> List<Piece> {
  var pieces = List<Piece>()
  while chunker.next() is some(piece) { pieces.push(piece) }
  pieces
}

// Finishes the stream, and returns the pieces that are left.
pub fn last_pieces(edit chunker: Chunker) -> List<Piece> {
  chunker.finish()
  ready_pieces(edit chunker)
}

pub fn piece_of(kind: Kind, offset: Int, size: Int) -> Piece { Piece { kind, offset, size } }

// Takes a piece if one is ready, and checks it against the stream.
pub fn collect(edit chunker: Chunker, stream: Stream, edit pieces: List<Piece>) -> Bool {
  piece = chunker.next() else return false
  original = stream.bytes[piece.offset..piece.offset + piece.size]
  match piece.kind {
    :data => expect chunker.piece_bytes() == original
    :zeros => expect chunker.piece_bytes().is_empty() and original.all(byte => byte == 0)
    :unchanged => expect chunker.piece_bytes().is_empty()
  }

  pieces.push(piece)
  true
}

// Returns the sizes of the pieces that some files are cut into.
pub fn sizes(settings: Settings, files: [List<u8>]) -> List<Int> {
  cut(settings, stream_of(files)).map(piece => piece.size)
}
