// Finds runs of zero bytes.

const block_size = 64

inline fn is_zero_block(bytes: [u8], at: Size) -> Bool {
  require at + block_size <= bytes.size
  claim result == every i in at..at + block_size { bytes[i] == 0 }

  var bits: u64 = 0
  for k in 0..block_size by 8 { bits |= bytes.load_le64(at + k) }
  bits == 0
}

// Counts the zeros that the bytes begin with.
pub fn count_leading(bytes: [u8]) -> Size {
  claim result <= bytes.size and every i in 0..result { bytes[i] == 0 }
  claim result == bytes.size or bytes[result] != 0

  var count: Size = 0
  while count + block_size <= bytes.size and is_zero_block(bytes, count) { count += block_size }
  while count < bytes.size and bytes[count] == 0 { count += 1 }
  count
}

// Returns where the zeros that the bytes end with begin.
fn trailing_start(bytes: [u8]) -> Size {
  claim result <= bytes.size and every i in result..bytes.size { bytes[i] == 0 }
  claim result == 0 or bytes[result - 1] != 0

  var start = bytes.size
  while start >= block_size and is_zero_block(bytes, start - block_size) { start -= block_size }
  while start > 0 and bytes[start - 1] == 0 { start -= 1 }
  start
}

// Whether there are `length` zeros in a row from `start` on.
pub spec fn is_run(bytes: [u8], start: Int, length: Int) -> Bool {
  0 <= start and start + length <= bytes.size and every i in start..start + length { bytes[i] == 0 }
}

// Returns the first place where there are `length` zeros in a row.
pub fn find_run(bytes: [u8], length: Size) -> Size? {
  claim if result is some(start) { is_run(bytes, start, length) }
  claim every place in 0..(result else bytes.size) { not is_run(bytes, place, length) }

  // Each place is tried from its far end, since a byte there that isn't zero rules out all the
  // places before it. So most of ordinary data is never read.
  var start: Size = 0
  while start + length <= bytes.size {
    ruled_out = trailing_start(bytes[start..start + length])
    if ruled_out == 0 { return start }
    start += ruled_out
  }

  none
}
