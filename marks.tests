import random
import ./settings { Settings }

const sizes = Settings { min_size: 100, average_size: 300, max_size: 100_000 }

fn noise(seed: Int, size: Size) -> List<u8> {
  var rng = random.new(seed)
  rng.bytes(size)
}

fn first_mark(bytes: [u8]) -> Size? {
  var search = Search.new(sizes, bytes)
  search.find_mark(bytes.size)
}

test "the gear table is SplitMix64's published sequence from a seed of 0" {
  expect gear[0] == 0xe220_a839_7b1d_cdaf and gear[1] == 0x6e78_9e6a_a1b9_65f4
}

test "marks keep the minimum size, and give the average size" {
  marks = List.filled_by(400, seed => first_mark(noise(seed, 4000)) else panic("no mark"))
  expect marks.all(mark => mark >= 100)
  expect 270 <= marks.sum() / marks.size <= 330
}

test "a mark stays with its content when the bytes before it are removed" (seed: u16) {
  bytes = noise(seed, 8000)
  mark = try first_mark(bytes)
  expect first_mark(bytes[mark - 100..]) == 100
}

test "a search in stages finds what a single one does" (seed: u16, stage_size: u8) {
  bytes = noise(seed, 500)
  var whole = Search.new(sizes, bytes), staged = Search.new(sizes, bytes)
  var mark: Size? = none, end = 0
  while mark is none and end < bytes.size {
    end = min(end + stage_size + 1, bytes.size)
    mark = staged.find_mark(end)
  }

  expect mark == whole.find_mark(bytes.size)
  expect staged.fallback == whole.fallback
}

test "a search that's taken up with more bytes finds what a single one does" (
  seed: u16,
  place: u8,
) {
  bytes = noise(seed, 500)
  var whole = Search.new(sizes, bytes), front = Search.new(sizes, bytes[..place])
  if front.find_mark(place) is not none { return }

  var rest = Search.resume(sizes, bytes, place, front.bookmark())
  expect rest.find_mark(bytes.size) == whole.find_mark(bytes.size)
  expect rest.fallback == whole.fallback
}

test "a run of zeros has neither a mark nor a fallback" {
  zeros = List.filled(1000, u8(0))
  var search = Search.new(sizes, zeros)
  expect search.find_mark(zeros.size) is none and search.fallback is none
}
