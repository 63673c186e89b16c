// Why reading a log undoes writing it, and why a damaged one is no log at all.
part of log_format

proof fn header_reads_back(log: [u8], contents: Contents) {
  require log.size >= header_size
  claim (log[..header_size] == header_for(contents))
    == (log[..6] == ['R', 'C', 'F', 'R', 1, u8(contents.was_triggered)]
      and log.load_le64(6) == u64.wrap(contents.capacity)
      and log.load_le64(14) == u64.wrap(contents.share)
      and log.load_le64(22) == u64.wrap(contents.records.size)
      and log.load_le64(30) == u64.wrap(contents.after_trigger)
      and log.load_le64(38) == u64.wrap(contents.overwritten)
      and log.load_le64(46) == u64.wrap(contents.refused))

  number_reads_back(log, 6, u64.wrap(contents.capacity))
  number_reads_back(log, 14, u64.wrap(contents.share))
  number_reads_back(log, 22, u64.wrap(contents.records.size))
  number_reads_back(log, 30, u64.wrap(contents.after_trigger))
  number_reads_back(log, 38, u64.wrap(contents.overwritten))
  number_reads_back(log, 46, u64.wrap(contents.refused))
}

proof fn number_reads_back(log: [u8], at: Int, number: u64) {
  require 0 <= at <= log.size - 8
  claim (log[at..at + 8] == number.le_bytes()) == (log.load_le64(at) == number)
}

proof fn body_reads_back(records: [[u8]]) {
  require space_for(records) <= 1 << 32
  claim records_in(body_for(records)) == records

  if records.first() is some(first) { body_reads_back(records[1..]) }
}

proof fn body_writes_back(body: [u8]) {
  spec size = space_for(records_in(body))
  claim size <= body.size and body_for(records_in(body)) == body[..size]

  if records_in(body).first() is some(first) {
    spec rest = body[record_overhead + first.size..]
    body_writes_back(rest)
  }
}

// The encoding of any possible log says what it was made from.
pub proof fn reads_back(contents: Contents) {
  require contents.is_possible()
  claim is_log(contents.encoding()) and contents_of(contents.encoding()) == contents

  header_reads_back(contents.encoding(), contents)
  body_reads_back(contents.records)
}

// What has to be tested, to know that some bytes are the encoding of what they say.
pub proof fn writes_back(log: [u8]) {
  require header_size + checksum_size <= log.size <= Int.max_value()

  spec contents = contents_of(log)
  spec checksum_at = log.size - checksum_size
  claim (contents.encoding() == log)
    == (log[..5] == ['R', 'C', 'F', 'R', 1]
      and log[5] <= 1
      and log.load_le64(22) == contents.records.size
      and header_size + space_for(contents.records) == checksum_at
      and log.load_le32(checksum_at) == crc.crc32_of(0, log[..checksum_at]))

  parts_of_encoding(contents)
  header_reads_back(log, contents)
  body_writes_back(log[header_size..checksum_at])
  prove if log[..header_size] == header_for(contents)
      and header_size + space_for(contents.records) == checksum_at {
    log[..checksum_at] == contents.encoding()[..checksum_at]
  }
}

// This doesn't rest on the checksum, which a cut might leave right by chance.
pub proof fn cut_is_no_log(log: [u8], size: Int) {
  require is_log(log), 0 <= size < log.size
  claim not is_log(log[..size])

  if size >= header_size + checksum_size {
    spec body = log[header_size..log.size - checksum_size]
    writes_back(log)
    writes_back(log[..size])
    cut_loses_a_record(body, size - checksum_size - header_size)
  }
}

proof fn cut_loses_a_record(body: [u8], size: Int) {
  require 0 <= size < body.size, space_for(records_in(body)) == body.size
  claim records_in(body[..size]).size < records_in(body).size

  if records_in(body[..size]).first() is some(first) {
    spec end = record_overhead + first.size
    cut_loses_a_record(body[end..], size - end)
  }
}

pub proof fn change_is_no_log(log: [u8], at: Int, byte: u8) {
  require is_log(log), 0 <= at < log.size, byte != log[at]

  spec changed = log.with_item_at(at, byte)
  claim not is_log(changed)

  spec checksum_at = log.size - checksum_size
  parts_of_encoding(contents_of(log))
  parts_of_encoding(contents_of(changed))
  if at < checksum_at {
    crc.crc32_shows_change(0, log[..checksum_at], at, byte)
    prove changed[checksum_at..] == log[checksum_at..]
  }
}
