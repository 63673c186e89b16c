// Opens a saved log. Its bytes may come from anywhere, so no number in them is trusted.
part of flightrec

// Why some bytes didn't open. If several apply, it's the first.
pub type BadLog =
  | not_a_log  // They don't begin with RCFR.
  | unknown_version  // They have a version byte, and it isn't 1.
  | damaged  // They're cut short, have bytes left over, fail the checksum or are impossible.

pub BadLog is Shown {
  fn text(self) -> LogLine {
    match self {
      :not_a_log => "it isn't a flight recorder's log"
      :unknown_version => "the log is of an unknown version"
      :damaged => "the log is damaged"
    }
  }
}

// A log that was saved and has been opened. It can only be read.
pub type SavedLog {
  bytes: List<u8>,
  header: Header,
  pub readonly capacity: Capacity,
  pub readonly share: Size,
  pub readonly share_left: Size,
  pub readonly was_triggered: Bool,
}

// Checks all of a log, and keeps its bytes to read the records from.
pub fn SavedLog.open(take bytes: List<u8>) -> SavedLog fails BadLog {
  if not bytes.starts_with(log_format.magic) { fail :not_a_log }
  if bytes.get(4) is some(version) and version != log_format.version { fail :unknown_version }
  if not log_format.has_right_checksum(bytes) { fail :damaged }

  header = Header.decode(bytes) else fail :damaged
  body = log_format.body_of(bytes)
  if header.after_trigger > header.held { fail :damaged }
  run_on = skip_records(body, header.held - header.after_trigger) else fail :damaged
  left_over = skip_records(run_on, header.after_trigger) else fail :damaged
  if not left_over.is_empty() { fail :damaged }

  capacity = Capacity.of(header.capacity) else fail :damaged
  if header.share > capacity or body.size > capacity or run_on.size > header.share { fail :damaged }
  if header.after_trigger > 0 and not header.was_triggered { fail :damaged }
  if i128(header.held) + header.overwritten + header.refused > Int.max_value() { fail :damaged }

  share_left = header.share - run_on.size
  Header { share, was_triggered, .. } = header
  SavedLog { bytes, header, capacity, share, share_left, was_triggered }
}

// The recorder's counts when the save began.
pub fn SavedLog.counts(self) -> Counts {
  Header { held, overwritten, refused, .. } = @header
  Counts { offered: held + overwritten + refused, held, overwritten, refused }
}

// Returns the records, oldest first, without copying them.
pub fn SavedLog.records(self) -> SavedRecords {
  SavedRecords {
    body: log_format.body_of(@bytes),
    before_trigger: @header.held - @header.after_trigger,
  }
}

// The first `before_trigger` of the records that are left in `body` came before the trigger.
pub type SavedRecords { body: [u8], before_trigger: Int }

pub SavedRecords is Iterator {
  fn next(edit self) -> Record? {
    (record, rest) = try log_format.cut_record(@body)
    @body = rest
    is_after_trigger = @before_trigger == 0
    if not is_after_trigger { @before_trigger -= 1 }
    Record { front: record, back: [], is_after_trigger }
  }
}
