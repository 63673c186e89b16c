// The bytes of a saved log, as README.md gives them: a header, the records and a checksum.

part proofs/encoding, proofs/decoding

import crc
import ./framing { record_overhead }
import ./history { Entry, entries, space_for }

pub const magic = "RCFR"
const version: u8 = 1
pub const header_size = 54
pub const checksum_size = 4

// Where each field lies in the header. The spec functions spell these numbers out for themselves,
// so that a slip here fails a proof.
const version_at = 4
const trigger_at = 5
const capacity_at = 6
const share_at = 14
const held_at = 22
const after_trigger_at = 30
const overwritten_at = 38
const refused_at = 46

pub type Count = Int where it >= 0

pub data Header {
  was_triggered: Bool,
  capacity: Count,
  share: Count,
  held: Count,
  after_trigger: Count,  // How many of the held records came after the trigger.
  overwritten: Count,
  refused: Count,
}

// All that a log says.
pub spec data Contents {
  was_triggered: Bool,
  capacity: Int,
  share: Int,
  records: List<List<u8>>,
  after_trigger: Int,
  overwritten: Int,
  refused: Int,
}

pub spec fn Contents.run_on(self) -> [[u8]] { @records.last_items(max(@after_trigger, 0)) }

// The records with their marks.
pub spec fn Contents.held(self) -> [Entry] {
  entries(@records[..@records.size - @run_on().size], @run_on())
}

pub spec fn Contents.is_possible(self) -> Bool {
  (@was_triggered or @after_trigger == 0)
    and 4 <= @capacity <= 1 << 32
    and @share <= @capacity
    and 0 <= @after_trigger <= @records.size
    and space_for(@records) <= @capacity
    and space_for(@run_on()) <= @share
    and @overwritten >= 0
    and @refused >= 0
    and @records.size + @overwritten + @refused <= Int.max_value()
}

// The format, for the claims on saving and opening.
pub spec fn Contents.encoding(self) -> [u8] {
  opaque

  claim result.size == header_size + space_for(@records) + checksum_size

  checked = header_for(self) + body_for(@records)
  checked + crc.crc32_of(0, checked).le_bytes()
}

pub spec fn header_for(contents: Contents) -> [u8] {
  opaque

  claim result.size == header_size

  ['R', 'C', 'F', 'R', 1, u8(contents.was_triggered)]
    + u64.wrap(contents.capacity).le_bytes()
    + u64.wrap(contents.share).le_bytes()
    + u64.wrap(contents.records.size).le_bytes()
    + u64.wrap(contents.after_trigger).le_bytes()
    + u64.wrap(contents.overwritten).le_bytes()
    + u64.wrap(contents.refused).le_bytes()
}

pub spec fn body_for(records: [[u8]]) -> [u8] {
  opaque

  claim result.size == space_for(records)

  first = records.first() else return []
  u32.wrap(first.size).le_bytes() + first + body_for(records[1..])
}

// The bytes are the encoding of a possible log. `reads_back` shows that this misses none.
pub spec fn is_log(bytes: [u8]) -> Bool {
  bytes.size >= header_size + checksum_size
    and contents_of(bytes).is_possible()
    and contents_of(bytes).encoding() == bytes
}

// What some bytes say, if they're a log.
pub spec fn contents_of(log: [u8]) -> Contents {
  require log.size >= header_size + checksum_size

  Contents {
    was_triggered: log[5] == 1,
    capacity: Int(log.load_le64(6)),
    share: Int(log.load_le64(14)),
    records: records_in(log[header_size..log.size - checksum_size]),
    after_trigger: Int(log.load_le64(30)),
    overwritten: Int(log.load_le64(38)),
    refused: Int(log.load_le64(46)),
  }
}

// As many whole records as there are at the start of `body`.
pub spec fn records_in(body: [u8]) -> [[u8]] {
  opaque

  claim result.size * record_overhead <= body.size

  if body.size < record_overhead { return [] }
  end = record_overhead + Int(body.load_le32(0))
  if end > body.size { [] } else { [body[record_overhead..end]] + records_in(body[end..]) }
}

pub spec fn Header.describes(self, contents: Contents) -> Bool {
  @was_triggered == contents.was_triggered
    and @capacity == contents.capacity
    and @share == contents.share
    and @held == contents.records.size
    and @after_trigger == contents.after_trigger
    and @overwritten == contents.overwritten
    and @refused == contents.refused
}

pub fn Header.encode(self) -> [u8; header_size] {
  claim every contents: Contents {
    if @describes(contents) { result == header_for(contents) }
  }

  var bytes = [u8(0); header_size]
  bytes[..magic.size].copy_from(magic)
  bytes[version_at] = version
  bytes[trigger_at] = u8(@was_triggered)
  bytes.store_le64(capacity_at, u64(@capacity))
  bytes.store_le64(share_at, u64(@share))
  bytes.store_le64(held_at, u64(@held))
  bytes.store_le64(after_trigger_at, u64(@after_trigger))
  bytes.store_le64(overwritten_at, u64(@overwritten))
  bytes.store_le64(refused_at, u64(@refused))
  bytes
}

// Reads what follows the version. It's none if a field has a value that a Header can't hold.
pub fn Header.decode(bytes: [u8]) -> Header? {
  require bytes.size >= header_size

  if bytes[trigger_at] > 1 { return none }

  Header {
    was_triggered: bytes[trigger_at] == 1,
    capacity: try Count.of(bytes.load_le64(capacity_at)),
    share: try Count.of(bytes.load_le64(share_at)),
    held: try Count.of(bytes.load_le64(held_at)),
    after_trigger: try Count.of(bytes.load_le64(after_trigger_at)),
    overwritten: try Count.of(bytes.load_le64(overwritten_at)),
    refused: try Count.of(bytes.load_le64(refused_at)),
  }
}

// It's false if the bytes stop short of the version.
pub fn has_other_version(log: [u8]) -> Bool {
  log.get(version_at) is some(byte) and byte != version
}

// It's false if there isn't room for both a header and a checksum.
pub fn has_right_checksum(log: [u8]) -> Bool {
  checksum_at = log.size - checksum_size
  checksum_at >= header_size and log.load_le32(checksum_at) == crc.crc32(0, log[..checksum_at])
}

// The part of a log that has the records.
pub fn body_of(log: [u8]) -> [u8] {
  require log.size >= header_size + checksum_size

  log[header_size..log.size - checksum_size]
}

// Returns the first record and all that follows it, or none if there isn't a whole one.
pub fn cut_record(body: [u8]) -> ([u8], [u8])? {
  claim records_in(body) == match result {
    some((record, rest)) => [record] + records_in(rest)
    none => []
  }

  end = record_overhead + Int(try body.le32(0))
  if end > body.size { return none }

  (body[record_overhead..end], body[end..])
}

// Returns what follows the first `count` records, or none as soon as the bytes run out.
pub fn skip_records(body: [u8], count: Count) -> [u8]? {
  spec records = records_in(body)
  claim (result is none) == (count > records.size)
  claim if result is some(rest) {
    records_in(rest) == records[count..] and rest.size == body.size - space_for(records[..count])
  }

  claim cut_record.calls.size <= body.size / record_overhead + 1

  var rest = body
  for skipped in 0..count {
    invariant skipped <= records.size and records_in(rest) == records[skipped..]

    rest = (try cut_record(rest)).1
  }

  rest
}
