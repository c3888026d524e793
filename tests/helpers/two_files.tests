// A known backup of two files, a and then b, with the default settings. The demo's scripts use the
// same files.

// Returns what `seq first last` prints.
fn seq(first: Int, last: Int) -> List<u8> {
  var text = ""
  for number in first..=last { text.add("{number}\n") }
  text.into_bytes()
}

pub fn file_a() -> List<u8> { seq(1, 50_000) }
pub fn file_b() -> List<u8> { seq(50_001, 100_000) }

// The offsets where their pieces begin and end.
pub const cuts_of_a = [0, 39_582, 112_734, 139_362, 165_394, 216_238, 256_107, 288_587, 288_894]
pub const cuts_of_b = [288_894, 350_719, 522_998, 566_976, 588_895]

// The checkpoint after a's last piece.
pub const after_a =
  "010100400000000001000000040000400000004000007e68040000000000000000000000000020a5d044"

// The checkpoint after b's second piece, at offset 522,998. That's 65,897 bytes before b's end.
pub const inside_b =
  "01000040000000000100000004000040000000400000f6fa07000000000000000000000000003a3bcc35"

// The checkpoint after b's last piece.
pub const after_b =
  "010100400000000001000000040000400000004000005ffc080000000000000000000000000076d4eb57"
