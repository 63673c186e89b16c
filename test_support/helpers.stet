// The steps that tests and scripts share. A script can't use `expect`, so these panic instead.
import flightrec { Counts, Record, Recorder }

// Offers `count` records of `size` bytes. Each is its own number in the recording.
pub fn offer_numbered(edit recorder: Recorder, count: Int, size: Size) {
  for _ in 0..count { _ = recorder.append(recorder.offered.zero_pad(size)) }
}

// Each record of a recorder or a log, and whether it came after the trigger.
pub fn lines_of<Records: Iterator of Record>(take records: Records) -> List<(Text, Bool)> {
  (take records).map(record => {
    text = record.bytes().into_text() else panic("a record isn't text")
    (text, record.is_after_trigger)
  })
}

pub fn check_counts(counts: Counts, expected: Counts) {
  if counts != expected { panic("{counts} should be {expected}") }
}

pub fn take_piece(edit recorder: Recorder, buffer_size: Size) -> List<u8> {
  var buffer = List.filled(buffer_size, u8(0xee))
  size = recorder.save_piece(edit buffer)
  if buffer[size..].any(byte => byte != 0xee) { panic("the rest of the buffer has changed") }

  buffer.truncate(size)
  buffer
}

// Saves a frozen recorder's whole log, and calls `after_piece` with each piece's size.
pub fn save_in_turns(
  edit recorder: Recorder,
  buffer_size: Size,
  after_piece: fn(edit Recorder, Size),
) -> List<u8> {
  if not recorder.begin_save() { panic("the save didn't begin") }

  size = recorder.save_remaining()
  var log = List<u8>()
  log.reserve(size)  // The largest log leaves no room for a list that doubles.
  while recorder.save_remaining() > 0 {
    piece = take_piece(edit recorder, buffer_size)
    if piece.size != min(buffer_size, size - log.size) { panic("a piece has the wrong size") }

    log.extend(piece)
    after_piece(edit recorder, piece.size)
  }

  if log.size != size or take_piece(edit recorder, 1) != [] { panic("the log has another size") }
  log
}

pub fn save_whole(edit recorder: Recorder, buffer_size: Size = 4096) -> List<u8> {
  save_in_turns(edit recorder, buffer_size, (_, _) => {})
}
