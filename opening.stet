// Opens a saved log. Its bytes may come from anywhere, so no number in them is trusted.
part of flightrec

import ./log_format { Count, Header, contents_of, is_log, records_in, skip_records }

// Why some bytes didn't open. If several apply, it's the first.
pub type BadLog =
  | not_a_log  // They don't begin with RCFR.
  | unknown_version  // They have a version byte, and it isn't 1.
  | damaged  // They're cut short, have bytes left over, fail the checksum or are impossible.

pub BadLog is Shown {
  fn text(self) -> LogLine {
    match self {
      :not_a_log => "it isn't a flight recorder's log"
      :unknown_version => "the log is of an unknown version"
      :damaged => "the log is damaged"
    }
  }
}

// A log that was saved and has been opened. It can only be read.
pub type SavedLog {
  bytes: List<u8>,
  pub readonly capacity: Capacity,
  pub readonly share: Size,
  pub readonly share_left: Size,
  pub readonly was_triggered: Bool,
  held: Count,
  after_trigger: Count,
  overwritten: Count,
  refused: Count,
} where bytes.size >= log_format.header_size + log_format.checksum_size
  claim @contents().is_possible()
  claim @capacity == @contents().capacity and @was_triggered == @contents().was_triggered
  claim @share == @contents().share and @share_left == @share - space_for(@contents().run_on())
  claim @held == @contents().records.size and @after_trigger == @contents().after_trigger
  claim @overwritten == @contents().overwritten and @refused == @contents().refused

pub spec fn SavedLog.contents(self) -> Contents { contents_of(@bytes) }

// Checks all of a log, and keeps its bytes to read the records from.
pub fn SavedLog.open(take bytes: List<u8>) -> SavedLog fails BadLog {
  claim never allocates
  claim never panics
  claim terminates
  claim log_format.cut_record.calls.size <= bytes.size / 2

  claim succeeds == is_log(bytes)
  claim if succeeds { result.contents() == contents_of(bytes) }
  claim if not bytes.starts_with("RCFR") {
    fails :not_a_log
  } else if bytes.size > 4 and bytes[4] != 1 {
    fails :unknown_version
  } else {
    succeeds or fails :damaged
  }

  proof if bytes.size >= log_format.header_size + log_format.checksum_size {
    log_format.writes_back(bytes)
  }

  if not bytes.starts_with(log_format.magic) { fail :not_a_log }
  if log_format.has_other_version(bytes) { fail :unknown_version }

  (header, run_on_size) = check_log(bytes) else fail :damaged
  SavedLog {
    bytes,
    capacity: header.capacity,
    share: header.share,
    share_left: header.share - run_on_size,
    was_triggered: header.was_triggered,
    held: header.held,
    after_trigger: header.after_trigger,
    overwritten: header.overwritten,
    refused: header.refused,
  }
}

// Returns a log's header and the size of its run-on, or none if the log is damaged.
fn check_log(bytes: [u8]) -> (Header, Size)? {
  if not log_format.has_right_checksum(bytes) { return none }

  header = try Header.decode(bytes)
  if has_impossible_header(header) { return none }

  body = log_format.body_of(bytes)
  run_on = try find_run_on(body, header)
  if has_impossible_records(header, body, run_on) { return none }

  (header, run_on.size)
}

// This and the next function follow README.md's list of what's impossible, a line for each item.
// `Header.decode` has already refused a trigger's byte over 1, and any number of 2^63 or more.
fn has_impossible_header(header: Header) -> Bool {
  (header.after_trigger > 0 and not header.was_triggered)
    or Capacity.of(header.capacity) is none
    or header.share > header.capacity
    or header.after_trigger > header.held
    or i128(header.held) + header.overwritten + header.refused > Int.max_value()
}

// A record has the same overhead in a log as in the ring, so these sizes are its space in either.
fn has_impossible_records(header: Header, body: [u8], run_on: [u8]) -> Bool {
  body.size > header.capacity or run_on.size > header.share
}

// Returns the end of `body` that has the records from after the trigger. It's none if `body` is cut
// short of the header's number of records, or has bytes left over.
fn find_run_on(body: [u8], header: Header) -> [u8]? {
  require header.after_trigger <= header.held

  run_on = try skip_records(body, header.held - header.after_trigger)
  left_over = try skip_records(run_on, header.after_trigger)
  if left_over.is_empty() { run_on } else { none }
}

// The recorder's counts when the save began.
pub fn SavedLog.counts(self) -> Counts {
  claim never allocates
  claim never panics
  claim terminates
  claim result.offered == result.held + result.overwritten + result.refused
  claim result.held == @contents().records.size
  claim result.overwritten == @contents().overwritten and result.refused == @contents().refused

  offered = @held + @overwritten + @refused
  Counts { offered, held: @held, overwritten: @overwritten, refused: @refused }
}

// Returns the records, oldest first, without copying them.
pub fn SavedLog.records(self) -> SavedRecords {
  claim never allocates
  claim never panics
  claim terminates
  claim result.remaining() == @contents().held()

  SavedRecords { body: log_format.body_of(@bytes), before_trigger: @held - @after_trigger }
}

// The first `before_trigger` of the records that are left in `body` came before the trigger.
// `Records` counts from the other end, but `body` doesn't say how many records are left in it.
pub type SavedRecords { body: [u8], before_trigger: Int } where before_trigger >= 0

// What `next` has yet to return.
pub spec fn SavedRecords.remaining(self) -> [Entry] {
  unread = records_in(@body)
  trigger_at = min(@before_trigger, unread.size)
  entries(unread[..trigger_at], unread[trigger_at..])
}

pub SavedRecords is Iterator {
  fn next(edit self) -> Record? {
    claim never allocates
    claim never panics
    claim terminates
    claim if result is some(record) {
      (old self).remaining() == [record.entry()] + @remaining()
    } else {
      (old self).remaining() == [] and @remaining() == []
    }

    (record, rest) = try log_format.cut_record(@body)
    @body = rest
    is_after_trigger = @before_trigger == 0
    if not is_after_trigger { @before_trigger -= 1 }
    Record { front: record, back: [], is_after_trigger }
  }
}
