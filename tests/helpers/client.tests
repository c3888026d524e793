// A client for the tests, which checks every piece that it gets.

import random
import ../../chunker { Chunker, Kind, Piece }
import ../../settings { Settings }
import ../model { Stream }
import ./inputs { stream_of }

// How a client gives its stream and collects the pieces. No habit should ever move a cut.
pub data Habits {
  // It gives from 0 to this many bytes at a time. With none, it gives whole files.
  largest_part: Size? = none,
  // The chance that it looks for zeros in a part, to give them as a hole.
  hole_chance: F64 = 0.0,
  // The chance that it calls `begin_file` where it needn't.
  needless_begin_chance: F64 = 0.5,
  // The chance that it calls `end_file` after a file's last byte.
  end_file_chance: F64 = 0.0,
  // The chance that it collects one more piece before it gives the next part.
  collect_chance: F64 = 0.0,
}

// Draws a client that pushes parts of random sizes, and often leaves pieces waiting between them.
pub fn any_uneven_habits(edit rng: random.Rng) -> Habits {
  Habits { largest_part: 1 << rng.below(10), collect_chance: 0.8 }
}

// Draws a client that gives most zeros as holes, and may collect nothing until the end.
pub fn any_sparse_habits(edit rng: random.Rng, settings: Settings) -> Habits {
  Habits {
    largest_part: 3 * Int(settings.min_zero_run) + 3,
    hole_chance: if rng.chance(0.3) { 1.0 } else { 0.7 },
    collect_chance: if rng.chance(0.3) { 0.0 } else { rng.float() },
  }
}

// Cuts a stream as a client with these habits would.
pub fn cut_with(
  habits: Habits,
  settings: Settings,
  stream: Stream,
  edit rng: random.Rng,
) -> List<Piece> {
  var chunker = Chunker.new(settings), pieces = List<Piece>()
  while chunker.push_offset() < stream.bytes.size {
    file_end = stream.file_end(chunker.push_offset())
    give_part(edit chunker, stream, habits, edit rng)
    if chunker.push_offset() == file_end and rng.chance(habits.end_file_chance) {
      chunker.end_file()
    }

    while rng.chance(habits.collect_chance) and collect(edit chunker, stream, edit pieces) {}
  }

  announce_file(edit chunker, stream, habits, edit rng)  // The last file may be empty.
  chunker.finish()
  while collect(edit chunker, stream, edit pieces) {}
  pieces
}

// Cuts a stream with nothing left to chance. It begins every file, gives each in one call, and
// collects all of the pieces at the end.
pub fn cut(settings: Settings, stream: Stream) -> List<Piece> {
  var rng = random.new(0)
  cut_with(Habits { needless_begin_chance: 1.0 }, settings, stream, edit rng)
}

// Gives the next part of a stream by one push, hole or unchanged file. Ending files and collecting
// are left to the caller.
pub fn give_part(edit chunker: Chunker, stream: Stream, habits: Habits, edit rng: random.Rng) {
  announce_file(edit chunker, stream, habits, edit rng)
  rest = rest_of_file(stream, chunker.push_offset())
  if stream.unchanged.has(chunker.push_offset()) { return chunker.pass_over_file(rest.size) }

  size = if habits.largest_part is some(largest) { rng.between(0, largest) } else { rest.size }
  bytes = rest.first_items(size)
  if not rng.chance(habits.hole_chance) {
    chunker.push(bytes)
  } else if bytes.first() == 0 {
    chunker.push_hole(bytes.find_where(byte => byte != 0) else bytes.size)
  } else {
    chunker.push(bytes[..bytes.find_or_end(0)])
  }
}

// If a file begins next, this says so, or may not where a client needn't. That's before and after
// an unchanged file, and for an empty file at the end of the stream.
fn announce_file(edit chunker: Chunker, stream: Stream, habits: Habits, edit rng: random.Rng) {
  offset = chunker.push_offset()
  if not stream.file_starts.has(offset) { return }

  is_needless = stream.unchanged.has(offset)
    or stream.unchanged.has(stream.file_start(offset - 1))
    or offset == stream.bytes.size
  if not is_needless or rng.chance(habits.needless_begin_chance) { chunker.begin_file() }
}

// Pushes the next file, or the rest of the current one.
pub fn push_file(edit chunker: Chunker, stream: Stream) {
  if stream.file_starts.has(chunker.push_offset()) { chunker.begin_file() }
  chunker.push(rest_of_file(stream, chunker.push_offset()))
}

fn rest_of_file(stream: Stream, offset: Int) -> [u8] {
  stream.bytes[offset..stream.file_end(offset)]
}

pub fn ready_pieces(edit chunker: Chunker) -> List<Piece> {
  var pieces = List<Piece>()
  while chunker.next() is some(piece) { pieces.push(piece) }
  pieces
}

// Finishes the stream, and returns the pieces that are left.
pub fn last_pieces(edit chunker: Chunker) -> List<Piece> {
  chunker.finish()
  ready_pieces(edit chunker)
}

pub fn piece_of(kind: Kind, offset: Int, size: Int) -> Piece { Piece { kind, offset, size } }

// Takes a piece if one is ready, and checks it against the stream.
pub fn collect(edit chunker: Chunker, stream: Stream, edit pieces: List<Piece>) -> Bool {
  piece = chunker.next() else return false
  original = stream.bytes[piece.offset..piece.offset + piece.size]
  match piece.kind {
    :data => expect chunker.piece_bytes() == original
    :zeros => expect chunker.piece_bytes().is_empty() and original.all(byte => byte == 0)
    :unchanged => expect chunker.piece_bytes().is_empty()
  }

  pieces.push(piece)
  true
}

// Returns the sizes of the pieces that some files are cut into.
pub fn sizes(settings: Settings, files: [List<u8>]) -> List<Int> {
  cut(settings, stream_of(files)).map(piece => piece.size)
}
