// Lemmas about the rolling checksum.

part of marks

// Rolling can stop at `from`, and go on later in a slice.
proof fn rolls_on(bytes: [u8], start: Int, from: Int, end: Int, count: Int) {
  require 0 <= start <= from <= from + count <= end <= bytes.size
  decreases count
  claim rolled(rolled(0, bytes, start, from), bytes[from..end], 0, count)
    == rolled(0, bytes, start, from + count)

  if count > 0 { rolls_on(bytes, start, from, end, count - 1) }
}

// This is why a search can skip the front of a piece, and why a mark stays with its content.
proof fn only_the_last_bytes_count(bytes: [u8], start: Int, place: Int) {
  require 0 <= start <= max(place - 64, 0), 0 <= place <= bytes.size
  claim rolled(0, bytes, start, place) == checksum_at(bytes, place)

  if place >= 64 { low_bits_agree(bytes, start, place - 64, 64) }
}

// After `count` bytes, that many low bits have forgotten what came before.
proof fn low_bits_agree(bytes: [u8], start: Int, from: Int, count: Int) {
  require 0 <= start <= from, 1 <= count <= 64, from + count <= bytes.size
  decreases count
  claim rolled(0, bytes, start, from + count) <<% (64 - count)
    == rolled(0, bytes, from, from + count) <<% (64 - count)

  if count > 1 { low_bits_agree(bytes, start, from, count - 1) }
  at = from + count - 1
  one_more_bit_agrees(
    rolled(0, bytes, start, at),
    rolled(0, bytes, from, at),
    gear[bytes[at]],
    64 - count,
  )
}

proof fn one_more_bit_agrees(a: u64, b: u64, number: u64, shift: Int) {
  require 0 <= shift <= 63, shift == 63 or a <<% (shift + 1) == b <<% (shift + 1)
  claim (a *% 2 +% number) <<% shift == (b *% 2 +% number) <<% shift by bits
}

pub proof fn later_bytes_dont_count(settings: ValidSettings, front: [u8], bytes: [u8], limit: Int) {
  require limit <= front.size <= bytes.size, front == bytes[..front.size]
  claim first_mark(settings, front, limit) == first_mark(settings, bytes, limit)
  claim last_fallback(settings, front, limit) == last_fallback(settings, bytes, limit)
  decreases limit

  if limit >= 1 {
    rolls_the_same(front, bytes, max(limit - 64, 0), limit)
    later_bytes_dont_count(settings, front, bytes, limit - 1)
  }
}

pub proof fn a_bookmark_ignores_later_bytes(
  bookmark: Bookmark,
  settings: ValidSettings,
  bytes: [u8],
  place: Int,
) {
  require 0 <= place <= bytes.size
  claim bookmark.is_at(settings, bytes[..place], place) == bookmark.is_at(settings, bytes, place)

  later_bytes_dont_count(settings, bytes[..place], bytes, place)
}

proof fn rolls_the_same(front: [u8], bytes: [u8], start: Int, end: Int) {
  require end <= front.size <= bytes.size, front == bytes[..front.size]
  claim rolled(0, front, start, end) == rolled(0, bytes, start, end)
  decreases end

  if end > 0 { rolls_the_same(front, bytes, start, end - 1) }
}
