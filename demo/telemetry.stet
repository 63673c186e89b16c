// The ride's own record format, which the recorder knows nothing about. A record is a kind of one
// byte and a time of four, followed by four wheel speeds or by some text.
import cursor
import flightrec { Recorder }
import ./ride { Speeds }

const wheels_kind = 'W'
const message_kind = 'M'
const header_size = 5
const max_message_size = 250

// Records are built on the stack, so logging allocates nothing. Their outcomes are ignored, since
// the recorder counts what it refuses.
pub fn log_wheels(edit recorder: Recorder, time: u32, speeds: Speeds) {
  claim never allocates

  var record = [u8(0); header_size + 8]
  record[0] = wheels_kind
  record.store_le32(1, time)
  for wheel, speed in speeds { record.store_le16(header_size + 2 * wheel, speed) }
  _ = recorder.append(record)
}

pub fn log_message(edit recorder: Recorder, time: u32, text: Str) {
  require text.size <= max_message_size
  claim never allocates

  var record = [u8(0); header_size + max_message_size]
  record[0] = message_kind
  record.store_le32(1, time)
  record[header_size..header_size + text.size].copy_from(text)
  _ = recorder.append(record[..header_size + text.size])
}

pub fn describe(record: [u8]) -> Text {
  var fields = cursor.new(record)
  kind = fields.u8()
  var line = "{tenths(fields.le32())} s "
  if kind == message_kind { return "{line} {fields.rest.utf8_lossy()}" }

  line.add(" wheels")
  while not fields.is_at_end() { line.add(tenths(fields.le16()).pad_start(7)) }
  "{line} km/h"
}

fn tenths(n: Int) -> Text { "{n / 10}.{n % 10}" }
