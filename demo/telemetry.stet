// The ride's own record format, which the recorder knows nothing about. A record is a kind of one
// byte and a time of four, followed by four wheel speeds or by some text.
import codec
import flightrec { Recorder }
import ./ride { Speeds }

const wheels_kind = 'W'
const message_kind = 'M'
const header_size = 5
const wheels_size = header_size + 8
const max_message_size = 250

// Records are built on the stack, so logging allocates nothing. Their outcomes are ignored, since
// the recorder counts what it refuses.
pub fn log_wheels(edit recorder: Recorder, time: u32, speeds: Speeds) {
  claim never allocates

  var record = [u8(0); wheels_size]
  record[0] = wheels_kind
  record.store_le32(1, time)
  for wheel, speed in speeds { record.store_le16(header_size + 2 * wheel, speed) }
  _ = recorder.append(record)
}

pub fn log_message(edit recorder: Recorder, time: u32, text: Str) {
  require text.size <= max_message_size
  claim never allocates

  var record = [u8(0); header_size + max_message_size]
  record[0] = message_kind
  record.store_le32(1, time)
  record[header_size..header_size + text.size].copy_from(text)
  _ = recorder.append(record[..header_size + text.size])
}

// Returns one line for any bytes, since a saved log may be another program's.
pub fn describe(record: [u8]) -> Text {
  // This comes first, since plain text can have the shape of one of the ride's records.
  if printable(record) is some(text) { return "unknown record: \"{text}\"" }

  describe_wheels(record) else describe_message(record) else describe_in_hex(record)
}

fn describe_wheels(record: [u8]) -> Text? {
  if record.size != wheels_size or record[0] != wheels_kind { return none }

  var line = "{tenths(record.load_le32(1))} s  wheels"
  for at in header_size..wheels_size by 2 { line.add(tenths(record.load_le16(at)).pad_start(7)) }
  "{line} km/h"
}

fn describe_message(record: [u8]) -> Text? {
  text = try record.slice(header_size, record.size)
  if record[0] != message_kind or text.size > max_message_size { return none }

  "{tenths(record.load_le32(1))} s  {try printable(text)}"
}

fn describe_in_hex(record: [u8]) -> Text {
  // A record may have gigabytes, so don't hold two copies of its hex.
  var line = "unknown record, in hex: "
  for chunk in record.chunks(4096) { line.add(codec.hex(chunk)) }
  line
}

// It's none if the bytes aren't text, or could break the line or control the terminal.
fn printable(bytes: [u8]) -> Str? {
  text = try bytes.utf8()
  if text.chars.any(char => char.is_unsafe_to_print()) { none } else { text }
}

fn tenths(n: Int) -> Text { "{n / 10}.{n % 10}" }
