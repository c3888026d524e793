// Lemmas about the gaps among a chunker's pending bytes.

part of chunker

proof fn gaps_fit(gaps: [Gap], start: Int, end: Int) {
  require lie_between(gaps, start, end), start <= end
  claim total_size(gaps) <= end - start

  if gaps.size > 0 { gaps_fit(gaps[1..], gaps[0].end(), end) }
}

proof fn bytes_come_first(bytes: [u8], offset: Int, gaps: [Gap], size: Int) {
  require 0 <= size <= bytes.size, gaps.size == 0 or offset + size <= gaps[0].offset
  claim with_gaps(bytes, offset, gaps)
    == bytes[..size] + with_gaps(bytes[size..], offset + size, gaps)
}

proof fn bytes_come_last(bytes: [u8], offset: Int, gaps: [Gap], more: [u8]) {
  spec end = offset + bytes.size + total_size(gaps)

  require lie_between(gaps, offset, end)
  decreases gaps.size

  claim with_gaps(bytes + more, offset, gaps) == with_gaps(bytes, offset, gaps) + more

  if gaps.first() is some(gap) {
    gaps_fit(gaps, gap.offset, end)
    before = gap.offset - offset
    bytes_come_last(bytes[before..], gap.end(), gaps[1..], more)
  }
}

proof fn a_gap_comes_last(bytes: [u8], offset: Int, gaps: [Gap], last: Gap) {
  require last.offset == offset + bytes.size + total_size(gaps)
  require lie_between(gaps, offset, last.offset)
  decreases gaps.size
  claim with_gaps(bytes, offset, gaps + [last])
    == with_gaps(bytes, offset, gaps) + repeated_byte(0, last.size)

  if gaps.first() is some(gap) {
    gaps_fit(gaps, gap.offset, last.offset)
    a_gap_comes_last(bytes[gap.offset - offset..], gap.end(), gaps[1..], last)
  }
}

proof fn each_file_follows_a_byte(starts: [Int], offset: Int, count: Int) {
  require 0 <= count <= starts.size, every start in starts { offset < start }
  require every j in 0..starts.size {
    every i in 0..j { starts[i] < starts[j] }
  }

  decreases count
  claim count == 0 or starts[count - 1] >= offset + count

  if count > 0 { each_file_follows_a_byte(starts, offset, count - 1) }
}
