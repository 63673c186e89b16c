// Where each part of a log lies in its bytes.
part of log_format

pub proof fn parts_of_encoding(contents: Contents) {
  spec log = contents.encoding()
  spec checksum_at = log.size - checksum_size
  claim log[..header_size] == header_for(contents)
  claim log[header_size..checksum_at] == body_for(contents.records)
  claim log[checksum_at..] == crc.crc32_of(0, log[..checksum_at]).le_bytes()
}

proof fn body_splits(records: [[u8]], count: Int) {
  require 0 <= count <= records.size
  claim body_for(records) == body_for(records[..count]) + body_for(records[count..])

  if count > 0 { body_splits(records[1..], count - 1) }
}

pub proof fn record_in_encoding(contents: Contents, number: Int) {
  require 0 <= number < contents.records.size

  spec record = contents.records[number]
  spec at = header_size + space_for(contents.records[..number])
  claim appears_at(contents.encoding(), u32.wrap(record.size).le_bytes(), at)
  claim appears_at(contents.encoding(), record, at + record_overhead)
  claim at + record_overhead + record.size
    == header_size + space_for(contents.records[..number + 1])

  body_splits(contents.records, number)
}
