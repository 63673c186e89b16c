// One small stop and the bytes of its log, which many tests start from.
import codec
import flightrec { Recorder }

// Reads bytes that are written as two digits each, with space between them.
pub fn from_hex(text: Str) -> List<u8> {
  require text.words().all(word => word.size == 2 and word.parse_digits(16) is not none)

  codec.from_hex(text.words().list().join("")) else panic("that isn't hex")
}

// A recorder that has overwritten one record and refused another.
pub fn stopped() -> Recorder {
  var recorder = Recorder.new(24, percent_after: 50)
  for record in ["aaaa", "bbbb", "cc"] { _ = recorder.append(record) }
  _ = recorder.trigger()
  for record in ["STOP", "x"] { _ = recorder.append(record) }
  recorder
}

// The log of `stopped()`.
pub fn stop_log() -> List<u8> {
  from_hex("""
    52 43 46 52 01 01
    18 00 00 00 00 00 00 00   0c 00 00 00 00 00 00 00   03 00 00 00 00 00 00 00
    01 00 00 00 00 00 00 00   01 00 00 00 00 00 00 00   01 00 00 00 00 00 00 00
    04 00 00 00 62 62 62 62   02 00 00 00 63 63   04 00 00 00 53 54 4f 50
    f5 4a a7 43
    """)
}
