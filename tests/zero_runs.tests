// How runs of zeros are described.

import ../chunker { Chunker, Kind, Piece }
import ./helpers/client { cut }
import ./helpers/inputs { flat, noise, small, stream_of, zeros }
import ./helpers/uploads { new_bytes }

fn shape(files: [List<u8>]) -> List<(Kind, Int)> {
  cut(small, stream_of(files)).map(piece => (piece.kind, piece.size))
}

test "a run of zeros is described by its length only if it's long" {
  expect shape([concat(["a", zeros(99), "b"])]) == [(:data, 101)]
  expect shape([concat(["a", zeros(100), "b"])]) == [(:data, 1), (:zeros, 100), (:data, 1)]
}

test "a run of zeros may be longer than the maximum, and may end the stream" {
  expect shape([zeros(5000)]) == [(:zeros, 5000)]
}

test "a run of zeros that begins near the maximum is kept whole" {
  size = each(250..260)
  expect shape([flat(size) + zeros(100)]).last() == (:zeros, 100)
}

test "a run of zeros ends with its file" {
  expect shape([zeros(400), zeros(100), zeros(70), zeros(70)])
    == [(:zeros, 400), (:zeros, 100), (:data, 70), (:data, 70)]
}

test "a run of zeros that grows leaves the data around it as it was" {
  before = concat([noise(1, 1000), zeros(150), noise(2, 1000)])
  after = concat([noise(1, 1000), zeros(7777), noise(2, 1000)])
  expect new_bytes(small, [before], [after]) == 0
}

test "a run of zeros that's pushed a byte at a time comes back as one piece" {
  var chunker = Chunker.new(small)
  for _ in 0..2000 {
    chunker.push([0])
    expect chunker.next() is none
  }

  chunker.finish()
  expect chunker.next() == Piece { kind: :zeros, offset: 0, size: 2000 }
  expect chunker.next() is none
}
