// How file boundaries affect the cuts.

import ./client { new_bytes, noise, sizes, small }

test "a file is cut the same way whatever is around it" (before: u8, size: u16, after: u8) {
  file = noise(1, 64 + size % 1000)
  expect new_bytes(small, [noise(2, before), file, noise(3, after)], [file]) == 0
}

test "a file that ends just at the maximum is cut as it would be at the end of the stream" (
  seed: u8,
) {
  file = noise(seed, 256)
  expect sizes(small, [file, file]) == sizes(small, [file]) + sizes(small, [file])
}

test "empty files change nothing" {
  file = noise(1, 500)
  expect sizes(small, [[], file, [], [], file, []]) == sizes(small, [file, file])
}
