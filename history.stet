// The words in which the claims say what a recorder has to keep. They're about a plain list of
// records, oldest first, and know nothing of the ring. None of this is compiled.

// How much of a ring these records take up.
pub spec fn space_for(records: [[u8]]) -> Int {
  claim result >= 4 * records.size

  records.sum(record => record.size + 4)
}
