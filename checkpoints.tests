import codec

const sample = Progress {
  settings: Settings {},
  offset: 5_000_000_000,
  is_file_start: false,
  zero_count: 300_000,
}

// Changes one byte of the sample, and mends its CRC.
fn forged(at: Size, byte: u8) -> [u8; checkpoint_size] {
  var bytes = encode(sample)
  bytes[at] = byte
  bytes.store_le32(crc_at, crc.crc32(0, bytes[..crc_at]))
  bytes
}

test "a checkpoint's layout is the one that clients have saved" {
  saved = "0100004000000000010000000400004000000040000000f2052a01000000e093040000000000736ec41f"
  expect codec.hex(encode(sample)) == saved
  expect decode(try codec.from_hex(saved)) == sample
}

test "a checkpoint with any bit flipped is refused" {
  for at in 0..checkpoint_size {
    for bit in 0..8 {
      var bytes = encode(sample)
      bytes[at] ^= u8(1) << bit
      expect decode(bytes) fails :damaged
    }
  }
}

test "a checkpoint of the wrong size is refused" {
  expect decode(encode(sample)[..each(0..checkpoint_size)]) fails :damaged
  expect decode(concat([encode(sample)[..], "x"])) fails :damaged
}

test "a checkpoint with an impossible value is refused, even with the right CRC" {
  expect decode(forged(0, 2)) fails :other_version
  expect decode(forged(1, 2)) fails :damaged
  expect decode(forged(5, 1)) fails :damaged      // The minimum is above the maximum.
  expect decode(forged(29, 0x80)) fails :damaged  // The offset is negative.
  expect decode(forged(37, 0x80)) fails :damaged  // So is the count of zeros.
  expect decode(forged(36, 1)) fails :damaged     // There are more zeros than bytes.
}
