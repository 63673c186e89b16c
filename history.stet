// The words in which the claims say what a recorder has to keep. They're about a plain list of
// records, oldest first, and know nothing of the ring. None of this is compiled.

// How much of a ring these records take up.
pub spec fn space_for(records: [[u8]]) -> Int {
  claim result >= 4 * records.size

  records.sum(record => record.size + 4)
}

// How many of the oldest records have to go, for the rest to fit in a ring.
pub spec fn lost_count(records: [[u8]], capacity: Int) -> Int {
  opaque

  require capacity >= 0
  claim 0 <= result <= records.size

  // Losing that many is enough, and losing any fewer isn't.
  claim every lost in 0..=records.size {
    (space_for(records[lost..]) <= capacity) == (lost >= result)
  }

  if space_for(records) <= capacity { 0 } else { 1 + lost_count(records[1..], capacity) }
}

// A record as an engineer should see it.
pub spec data Entry { bytes: List<u8>, is_after_trigger: Bool }

// The records from before a trigger and from after it, each marked as such.
pub spec fn entries(lead_up: [[u8]], run_on: [[u8]]) -> [Entry] {
  lead_up.map(bytes => Entry { bytes, is_after_trigger: false })
    + run_on.map(bytes => Entry { bytes, is_after_trigger: true })
}

// However the part of a ring that's set aside for the run-on gets used, it costs the lead-up
// nothing more than that part.
pub proof fn run_on_costs_only_its_share(
  lead_up: [[u8]],
  run_on: [[u8]],
  share: Int,
  capacity: Int,
) {
  require space_for(run_on) <= share <= capacity
  claim lost_count(lead_up + run_on, capacity) <= lost_count(lead_up, capacity - share)
}
