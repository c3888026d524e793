// Measures what a second backup has to upload.

import ../../settings { Settings }
import ../model { Stream }
import ./client { cut }
import ./inputs { stream_of }

// Counts the bytes of `after` that a backup has to upload, if it has already stored `before`.
pub fn new_bytes(settings: Settings, before: [List<u8>], after: [List<u8>]) -> Int {
  stored = Set.of(contents(settings, stream_of(before)))
  contents(settings, stream_of(after))
    .filter(bytes => not stored.has(bytes))
    .sum(bytes => bytes.size)
}

fn contents(settings: Settings, stream: Stream) -> List<List<u8>> {
  cut(settings, stream)
    .filter(piece => piece.kind is :data)
    .map(piece => copy stream.bytes[piece.offset..piece.offset + piece.size])
}
