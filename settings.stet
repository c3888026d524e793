// The sizes that decide where a stream is cut. Changing any of them moves the cuts.

// All sizes are in bytes, and they have to be in order:
//   1 <= min_size <= average_size <= max_size
//   1 <= min_zero_run <= max_size
//   tiny_file_size <= min_zero_run, so that a tiny file never has a long run of zeros
pub data Settings {
  // The checksum never cuts a piece shorter than this. Below 64, some data is cut very slowly.
  min_size: u32 = 16 * 1024,
  // The size that pieces of a large file have on average, if the maximum is well above it. Keep it
  // at least twice the minimum, so that the cuts soon recover after an edit.
  average_size: u32 = 64 * 1024,
  // No data piece is longer than this.
  max_size: u32 = 256 * 1024,
  // Files that are shorter than this are *tiny*, and are grouped. With 0, none are.
  tiny_file_size: u32 = 16 * 1024,
  // A run of at least this many zeros in one file is *long*, and is described by its length.
  min_zero_run: u32 = 16 * 1024,
}

pub fn Settings.is_valid(self) -> Bool {
  1 <= @min_size <= @average_size <= @max_size
    and 1 <= @min_zero_run <= @max_size
    and @tiny_file_size <= @min_zero_run
}

pub type ValidSettings = Settings where it.is_valid()
