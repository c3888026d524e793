// How file boundaries affect the cuts.

import ./helpers/client { sizes }
import ./helpers/inputs { flat, noise, small }
import ./helpers/uploads { new_bytes }

test "a file is cut the same way whatever is around it" (before: u8, size: u16, after: u8) {
  file = noise(1, 64 + size % 1000)
  expect new_bytes(small, [noise(2, before), file, noise(3, after)], [file]) == 0
}

test "a file that ends just at the maximum is cut as it would be at the end of the stream" (
  seed: u8,
) {
  file = noise(seed, 256)
  expect sizes(small, [file, file]) == sizes(small, [file]) + sizes(small, [file])
}

test "empty files change nothing" {
  file = noise(1, 500)
  expect sizes(small, [[], file, [], [], file, []]) == sizes(small, [file, file])
}

fn tiny_files(count: Size) -> List<List<u8>> { List.filled_by(count, seed => noise(seed, 10)) }

test "tiny files are grouped, and never split" {
  groups = sizes(small, tiny_files(1000))
  expect groups.all(size => size % 10 == 0)
  expect 110 <= 10_000 / groups.size <= 150
}

test "a tiny file doesn't join a large file, or the last piece of one" {
  large = flat(260)
  expect sizes(small, [noise(1, 10), large, noise(2, 10), noise(3, 10)]) == [10, 256, 4, 20]
}

test "a file is tiny only below the setting" {
  expect sizes(small, [flat(63), [1]]) == [64]
  expect sizes(small, [flat(64), [1]]) == [64, 1]
}

test "removing a tiny file changes only the groups near it" {
  before = tiny_files(1000)
  var after = copy before
  after.remove(each(0, 17, 500))
  expect new_bytes(small, before, after) <= 3 * small.max_size
}
