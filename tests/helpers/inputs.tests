// Makes the settings, bytes and streams that the tests cut.

import random
import ../../settings { Settings }
import ../model { Stream }

pub const small = Settings {
  min_size: 64,
  average_size: 128,
  max_size: 256,
  tiny_file_size: 64,
  min_zero_run: 100,
}

pub fn noise(seed: Int, size: Size) -> List<u8> {
  var rng = random.new(seed)
  rng.bytes(size)
}

// Bytes that only the maximum or a file's end cuts. They're 7s because, with `small` and with the
// default settings, a stretch of those has no marks or fallbacks.
pub fn flat(size: Size) -> List<u8> { List.filled(size, u8(7)) }

pub fn zeros(size: Size) -> List<u8> { List.filled(size, u8(0)) }

// Chooses valid settings, mostly so small that a short stream meets every rule many times.
pub fn any_settings(edit rng: random.Rng) -> Settings {
  scale = if rng.chance(0.25) { 100 } else { 12 }
  any_settings_near(edit rng, scale)
}

// Chooses valid settings with a maximum of up to 640 KiB.
pub fn any_large_settings(edit rng: random.Rng) -> Settings {
  scale = 1 << rng.between(8, 17)
  any_settings_near(edit rng, scale)
}

fn any_settings_near(edit rng: random.Rng, scale: Size) -> Settings {
  min_size = 1 + rng.below(scale)
  average_size = min_size + rng.below(2 * scale)
  max_size = average_size + rng.below(2 * scale)
  min_zero_run = rng.between(1, max_size)
  Settings {
    min_size: u32(min_size),
    average_size: u32(average_size),
    max_size: u32(max_size),
    tiny_file_size: u32(rng.between(0, min_zero_run)),
    min_zero_run: u32(min_zero_run),
  }
}

pub fn stream_of(files: [List<u8>]) -> Stream {
  var stream = Stream {}
  for file in files {
    stream.file_starts.push(stream.bytes.size)
    stream.bytes.extend(file)
  }

  stream
}

// Makes files out of noise and runs of one byte, often with sizes that are close to a setting.
pub fn any_stream(edit rng: random.Rng, settings: Settings) -> Stream {
  limits = [
    1,
    settings.tiny_file_size / 2,
    settings.tiny_file_size,
    settings.min_zero_run,
    settings.min_size,
    settings.max_size,
  ]
  boundary_chance = rng.float()
  var stream = Stream {}
  for _ in 0..rng.below(40) {
    if rng.chance(boundary_chance) { stream.file_starts.push(stream.bytes.size) }
    limit = Int(limits[rng.below(limits.size)])
    size = if rng.chance(0.5) {
      max(limit + rng.between(-1, 1), 0)
    } else {
      rng.between(0, 2 * limit)
    }

    if rng.chance(0.5) {
      stream.bytes.extend(rng.bytes(size))
    } else {
      stream.bytes.grow_by(size, if rng.chance(0.7) { 0 } else { u8(rng.below(256)) })
    }
  }

  stream
}

// Draws a stream in which some of the files that aren't tiny are unchanged.
pub fn any_second_stream(edit rng: random.Rng, settings: Settings) -> Stream {
  var stream = any_stream(edit rng, settings), start = 0
  chance = rng.float()
  while start < stream.bytes.size {
    end = stream.file_end(start)
    if end - start >= settings.tiny_file_size and rng.chance(chance) {
      stream.unchanged.push(start)
    }

    start = end
  }

  stream
}
