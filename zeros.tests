// Returns runs of zeros with the given lengths, with a 1 between each and the next.
fn runs(lengths: [u8]) -> List<u8> { lengths.map(length => List.filled(length, u8(0))).join([1]) }

test "leading zeros are counted exactly" (lengths: List<u8>) {
  bytes = runs(lengths)
  expect count_leading(bytes) == (bytes.find(1) else bytes.size)
}

test "the first long run is found, as a plain search finds it" (lengths: List<u8>, wanted: u8) {
  bytes = runs(lengths)
  length = 1 + Int(wanted)
  expect find_run(bytes, length) == bytes.find_bytes(List.filled(length, u8(0)))
}
