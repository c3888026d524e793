// The rules that hold for any stream.

import random
import ../settings { Settings }
import ./helpers/client { any_uneven_habits, cut, cut_with, sizes }
import ./helpers/inputs { any_large_settings, any_settings, any_stream, flat, noise, small }
import ./helpers/uploads { new_bytes }
import ./model

test "the pieces cover the stream, and each one fits" (seed: Int) {
  var rng = random.new(seed), end = 0
  settings = any_settings(edit rng)
  stream = any_stream(edit rng, settings)
  for piece in cut_with(any_uneven_habits(edit rng), settings, stream, edit rng) {
    expect piece.offset == end and piece.size >= 1
    expect piece.kind is :zeros or piece.size <= settings.max_size
    end += piece.size
  }

  expect end == stream.bytes.size
}

test "the cuts are the model's, however the bytes are pushed" (seed: Int) {
  var rng = random.new(seed)
  settings = any_settings(edit rng)
  stream = any_stream(edit rng, settings)
  expected = model.pieces(settings, stream)
  expect cut(settings, stream) == expected
  expect cut_with(any_uneven_habits(edit rng), settings, stream, edit rng) == expected
}

test "an empty stream has no pieces" { expect sizes(small, []).is_empty() }

test "content with no marks or fallbacks is cut at the maximum" {
  expect sizes(small, [flat(600)]) == [256, 256, 88]
}

test "inserting a byte changes only the pieces near it" {
  before = noise(each(1..6), 20_000)
  after = concat([before[..5000], "!", before[5000..]])
  expect new_bytes(small, [before], [after]) <= 3 * small.max_size
}

test "fallbacks find the old cuts again when marks are rare" {
  // Over a third of these pieces reach the maximum with no mark.
  tight = Settings { ..small, average_size: 256 }
  before = noise(1, 50_000)
  expect sizes(tight, [before]).count(size => size == 256) < 15
  expect new_bytes(tight, [before], [copy before[each(1, 50, 100)..]]) <= 4 * tight.max_size
}

test "the cuts are the model's at the sizes that clients use" (seed: Int) {
  set_time_limit(120s)
  var rng = random.new(seed)
  settings = if rng.chance(0.5) { Settings {} } else { any_large_settings(edit rng) }
  stream = any_stream(edit rng, settings)
  expect cut(settings, stream) == model.pieces(settings, stream)
}

test "with the default sizes, small edits cost no more than two average pieces each" {
  before = noise(1, 8_000_000)
  edit_size = each(-100, 1, 100)

  // Each of eight edits inserts that many bytes, or removes them.
  var after = copy before
  for at in reverse 500_000..before.size by 1_000_000 {
    after.replace_range(at, at + max(-edit_size, 0), noise(at, max(edit_size, 0)))
  }

  settings = Settings {}
  expect 1 <= new_bytes(settings, [before], [after]) <= 8 * 2 * settings.average_size
}
