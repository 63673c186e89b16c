// The bytes of a saved log, as README.md gives them: a header, the records and a checksum.

pub const magic = "RCFR"
pub const version: u8 = 1
pub const header_size = 54
pub const checksum_size = 4

// Each record comes after its size, which takes this many bytes.
pub const prefix_size = 4

pub type Count = Int where it >= 0

pub data Header {
  was_triggered: Bool,
  capacity: Count,
  share: Count,
  held: Count,
  after_trigger: Count,  // How many of the held records came after the trigger.
  overwritten: Count,
  refused: Count,
}

pub fn Header.encode(self) -> [u8; header_size] {
  var bytes = [u8(0); header_size]
  bytes[..4].copy_from(magic)
  bytes[4] = version
  bytes[5] = u8(@was_triggered)
  bytes.store_le64(6, u64(@capacity))
  bytes.store_le64(14, u64(@share))
  bytes.store_le64(22, u64(@held))
  bytes.store_le64(30, u64(@after_trigger))
  bytes.store_le64(38, u64(@overwritten))
  bytes.store_le64(46, u64(@refused))
  bytes
}
