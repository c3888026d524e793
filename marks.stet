// Finds the places where the content itself suggests a cut, by a rolling "gear" checksum.
//
// A *mark* is a place where the checksum of the bytes before it is very low. A *fallback* is one
// where it's fairly low, and is only used if a piece would grow too long without a mark.

part proofs/checksum

import splitmix
import ./settings { Settings, ValidSettings }

// Each byte shifts the checksum left by one bit, so only the last 64 bytes count.
const checksum_span = 64

// How many times as common as marks fallbacks are.
const fallbacks_per_mark = 4

// A random number for each byte. Stored backups depend on these, so they must never change.
const gear: [u64; 256] = gear_table()

fn gear_table() -> [u64; 256] {
  var numbers = [u64(0); 256], state: u64 = 0
  for edit number in numbers { number = splitmix.next(edit state) }
  numbers
}

fn roll(checksum: u64, byte: u8) -> u64 { (checksum <<% 1) +% gear[byte] }

// What a checksum becomes when the bytes from `start` to `end` are added to it one at a time.
spec fn rolled(checksum: u64, bytes: [u8], start: Int, end: Int) -> u64 {
  decreases end

  if not (0 <= start < end <= bytes.size) { return checksum }
  rolled(checksum, bytes, start, end - 1) *% 2 +% gear[bytes[end - 1]]
}

// The next three say where marks and fallbacks are, in a piece that begins with `bytes`. They have
// their own numbers, so that a change to one of the constants above is refused.
spec fn checksum_at(bytes: [u8], place: Int) -> u64 { rolled(0, bytes, max(place - 64, 0), place) }

pub spec fn is_mark(settings: ValidSettings, bytes: [u8], place: Int) -> Bool {
  spacing = settings.average_size - settings.min_size + 1
  place >= settings.min_size and checksum_at(bytes, place) <= u64.max_value() / spacing
}

pub spec fn is_fallback(settings: ValidSettings, bytes: [u8], place: Int) -> Bool {
  spacing = (settings.average_size - settings.min_size + 4) / 4
  place >= settings.min_size and checksum_at(bytes, place) <= u64.max_value() / spacing
}

pub spec fn first_mark(settings: ValidSettings, bytes: [u8], limit: Int) -> Int? {
  claim if result is some(mark) { 1 <= mark <= limit and is_mark(settings, bytes, mark) }
  claim every place in 1..(result else limit + 1) { not is_mark(settings, bytes, place) }
  decreases limit

  if limit < 1 { return none }
  if first_mark(settings, bytes, limit - 1) is some(mark) { return mark }
  if is_mark(settings, bytes, limit) { limit } else { none }
}

pub spec fn last_fallback(settings: ValidSettings, bytes: [u8], limit: Int) -> Int? {
  claim if result is some(place) { 1 <= place <= limit and is_fallback(settings, bytes, place) }
  claim every place in (result else 0) + 1..limit + 1 { not is_fallback(settings, bytes, place) }
  decreases limit

  if limit < 1 { return none }
  if is_fallback(settings, bytes, limit) {
    limit
  } else {
    last_fallback(settings, bytes, limit - 1)
  }
}

// A search for the end of one piece. Its positions count from the piece's first byte.
pub type Search {
  pub readonly settings: ValidSettings,
  // The piece is the front of these.
  pub readonly bytes: [u8],
  mark_limit: u64,
  fallback_limit: u64,
  // The checksum covers the bytes before this.
  pub readonly position: Size,
  checksum: u64 = 0,
  // The last fallback that the search has passed.
  pub readonly fallback: Size? = none,
}
  claim @mark_limit == u64.max_value() / (@settings.average_size - @settings.min_size + 1)
  claim @fallback_limit == u64.max_value() / ((@settings.average_size - @settings.min_size + 4) / 4)
  claim @mark_limit <= @fallback_limit
  claim first_position(@settings) <= @position <= max(first_position(@settings), @bytes.size)
  claim @checksum == rolled(0, @bytes, first_position(@settings), @position)
  claim if @fallback is some(place) {
    1 <= place <= min(@position, @bytes.size) and is_fallback(@settings, @bytes, place)
  }
  claim every place in (@fallback else 0) + 1..@position + 1 {
    is_mark(@settings, @bytes, place) or not is_fallback(@settings, @bytes, place)
  }

// Earlier bytes can't affect the checksum at any place where a cut is allowed.
fn first_position(settings: Settings) -> Size { max(Int(settings.min_size) - checksum_span, 0) }

pub fn Search.new(settings: ValidSettings, bytes: [u8]) -> Search {
  claim result.settings == settings and result.bytes == bytes
  claim result.fallback is none and result.position < settings.min_size

  mark_spacing = u64(settings.average_size - settings.min_size) + 1

  Search {
    settings,
    bytes,
    mark_limit: u64.max_value() / mark_spacing,
    fallback_limit: u64.max_value() / mark_spacing.ceil_div(fallbacks_per_mark),
    position: first_position(settings),
  }
}

// What a search knows of the bytes that it has passed. It borrows none of them, so it can be kept
// while more are pushed.
pub type Bookmark { checksum: u64 = 0, pub readonly fallback: Size? = none }

// Whether this is the bookmark of a search that has got as far as `place`, and found no mark.
pub spec fn Bookmark.is_at(self, settings: ValidSettings, bytes: [u8], place: Int) -> Bool {
  @checksum == rolled(0, bytes, first_position(settings), place)
    and @fallback == last_fallback(settings, bytes, place)
    and first_mark(settings, bytes, place) is none
}

pub fn Bookmark.new() -> Bookmark { Bookmark {} }

pub fn Search.bookmark(self) -> Bookmark { Bookmark { checksum: @checksum, fallback: @fallback } }

// Takes up a search that had got as far as `place`.
pub fn Search.resume(
  settings: ValidSettings,
  bytes: [u8],
  place: Size,
  bookmark: Bookmark,
) -> Search {
  proved require place <= bytes.size and bookmark.is_at(settings, bytes, place)

  Search {
    ..Search.new(settings, bytes),
    position: max(first_position(settings), place),
    checksum: bookmark.checksum,
    fallback: bookmark.fallback,
  }
}

// Goes on to `end`, or to the next mark, which it returns. So a caller can search in stages.
pub fn Search.find_mark(edit self, end: Size) -> Size? {
  proved require end <= @bytes.size
  claim @settings == old @settings and @bytes == old @bytes
  claim @position == (result else max(old @position, end))
  claim if result is some(mark) {
    old @position < mark <= end and is_mark(@settings, @bytes, mark)
  }

  claim every place in old @position + 1..(result else end + 1) {
    not is_mark(@settings, @bytes, place)
  }

  claim @fallback == old @fallback or @fallback is some(place) and old @position < place <= end

  spec first = first_position(@settings)
  while @position < end {
    invariant @checksum == rolled(0, @bytes, first, @position)
    invariant every place in old @position + 1..@position + 1 {
      not is_mark(@settings, @bytes, place)
    }

    invariant if @fallback is some(place) {
      1 <= place <= min(@position, @bytes.size) and is_fallback(@settings, @bytes, place)
    }

    invariant every place in (@fallback else 0) + 1..@position + 1 {
      is_mark(@settings, @bytes, place) or not is_fallback(@settings, @bytes, place)
    }

    spec (from, sum) = (@position, @checksum)
    @position += roll_until_low(edit @checksum, @bytes[@position..end], @fallback_limit)
    proof rolls_on(@bytes, first, from, end, @position - from)
    prove every place in from + 1..@position + 1 {
      if place >= @settings.min_size {
        checksum_at(@bytes, place) == rolled(sum, @bytes[from..end], 0, place - from)
      }
    } by {
      rolls_on(@bytes, first, from, end, place - from)
      only_the_last_bytes_count(@bytes, first, place)
    }

    if @position >= @settings.min_size and @checksum <= @fallback_limit {
      if @checksum <= @mark_limit { return @position }
      @fallback = @position
    }
  }

  none
}

// Adds bytes to the checksum until it's at most `limit`, or they run out, and returns how many it
// added. Nearly all of the library's time is spent here.
fn roll_until_low(edit checksum: u64, bytes: [u8], limit: u64) -> Size {
  claim min(1, bytes.size) <= result <= bytes.size
  claim checksum == rolled(old checksum, bytes, 0, result)
  claim checksum <= limit or result == bytes.size
  claim every count in 1..result { rolled(old checksum, bytes, 0, count) > limit }

  var sum = checksum, at: Size = 0
  while at + 16 <= bytes.size {
    invariant sum == rolled(old checksum, bytes, 0, at)
    invariant every count in 1..at + 1 { rolled(old checksum, bytes, 0, count) > limit }

    block = bytes[at..at + 16]
    for k in 0..16 by 2 {
      invariant sum == rolled(old checksum, bytes, 0, at + k)
      invariant every count in 1..at + k + 1 { rolled(old checksum, bytes, 0, count) > limit }

      // Both sums come straight from the old one, so the processor can work on them together.
      halfway = roll(sum, block[k])
      sum = (sum <<% 2) +% roll(gear[block[k]], block[k + 1])
      prove halfway == rolled(old checksum, bytes, 0, at + k + 1)
      prove sum == halfway *% 2 +% gear[block[k + 1]]
      if halfway <= limit {
        checksum = halfway
        return at + k + 1
      }

      if sum <= limit {
        checksum = sum
        return at + k + 2
      }
    }

    at += 16
  }

  while at < bytes.size {
    invariant sum == rolled(old checksum, bytes, 0, at)
    invariant every count in 1..at + 1 { rolled(old checksum, bytes, 0, count) > limit }

    sum = roll(sum, bytes[at])
    at += 1
    if sum <= limit { break }
  }

  checksum = sum
  at
}
