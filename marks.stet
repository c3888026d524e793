// Finds the places where the content itself suggests a cut, by a rolling "gear" checksum.
//
// A *mark* is a place where the checksum of the bytes before it is very low. A *fallback* is one
// where it's fairly low, and is only used if a piece would grow too long without a mark.

import splitmix
import ./settings { ValidSettings }

// Each byte shifts the checksum left by one bit, so only the last 64 bytes count.
const checksum_span = 64

// How many times as common as marks fallbacks are.
const fallbacks_per_mark = 4

// A random number for each byte. Stored backups depend on these, so they must never change.
const gear: [u64; 256] = gear_table()

fn gear_table() -> [u64; 256] {
  var numbers = [u64(0); 256], state: u64 = 0
  for edit number in numbers { number = splitmix.next(edit state) }
  numbers
}

fn roll(checksum: u64, byte: u8) -> u64 { (checksum <<% 1) +% gear[byte] }

// A search for the end of one piece. Its positions count from the piece's first byte.
pub type Search {
  min_size: Size,
  mark_limit: u64,
  fallback_limit: u64,
  // The checksum covers the bytes before this.
  position: Size,
  checksum: u64 = 0,
  // The last fallback that the search has passed.
  pub readonly fallback: Size? = none,
}
  claim if @fallback is some(place) { 1 <= place <= @position }

pub fn Search.new(settings: ValidSettings) -> Search {
  claim result.fallback is none

  mark_spacing = u64(settings.average_size - settings.min_size) + 1

  Search {
    min_size: settings.min_size,
    mark_limit: u64.max_value() / mark_spacing,
    fallback_limit: u64.max_value() / mark_spacing.ceil_div(fallbacks_per_mark),
    // Earlier bytes can't affect the checksum at any place where a cut is allowed.
    position: max(Int(settings.min_size) - checksum_span, 0),
  }
}

// Goes on to the end of `piece`, or to the first mark, which it returns. Each call is given the
// piece from its first byte, so a caller can search in stages by passing more of it.
pub fn Search.find_mark(edit self, piece: [u8]) -> Size? {
  claim if result is some(mark) { 1 <= mark <= piece.size }
  claim @fallback == old @fallback or @fallback is some(place) and place <= piece.size

  while @position < piece.size {
    @position += roll_until_low(edit @checksum, piece[@position..], @fallback_limit)
    if @position >= @min_size and @checksum <= @fallback_limit {
      if @checksum <= @mark_limit { return @position }
      @fallback = @position
    }
  }

  none
}

// Adds bytes to the checksum until it's at most `limit`, or they run out, and returns how many it
// added. Nearly all of the library's time is spent here.
fn roll_until_low(edit checksum: u64, bytes: [u8], limit: u64) -> Size {
  claim min(1, bytes.size) <= result <= bytes.size

  var sum = checksum, at: Size = 0
  while at + 16 <= bytes.size {
    block = bytes[at..at + 16]
    for k in 0..16 by 2 {
      // Both sums come straight from the old one, so the processor can work on them together.
      halfway = roll(sum, block[k])
      sum = (sum <<% 2) +% roll(gear[block[k]], block[k + 1])
      if halfway <= limit {
        checksum = halfway
        return at + k + 1
      }

      if sum <= limit {
        checksum = sum
        return at + k + 2
      }
    }

    at += 16
  }

  while at < bytes.size {
    sum = roll(sum, bytes[at])
    at += 1
    if sum <= limit { break }
  }

  checksum = sum
  at
}
