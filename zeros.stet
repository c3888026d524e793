// Finds runs of zero bytes.

// Counts the zeros that the bytes begin with.
pub fn count_leading(bytes: [u8]) -> Size {
  var count: Size = 0
  while count + 8 <= bytes.size and bytes.load_le64(count) == 0 { count += 8 }
  while count < bytes.size and bytes[count] == 0 { count += 1 }
  count
}

// Returns where the zeros that the bytes end with begin.
fn trailing_start(bytes: [u8]) -> Size {
  var start = bytes.size
  while start >= 8 and bytes.load_le64(start - 8) == 0 { start -= 8 }
  while start > 0 and bytes[start - 1] == 0 { start -= 1 }
  start
}

// Returns the first place where there are `length` zeros in a row.
pub fn find_run(bytes: [u8], length: Size) -> Size? {
  // Each place is tried from its far end, since a byte there that isn't zero rules out all the
  // places before it. So most of ordinary data is never read.
  var start: Size = 0
  while start + length <= bytes.size {
    ruled_out = trailing_start(bytes[start..start + length])
    if ruled_out == 0 { return start }
    start += ruled_out
  }

  none
}
