import random

// Printable characters of 1 to 4 bytes.
const ascii = List.filled_by(95, i => Char(u8(32 + i)))
const printable_chars = ascii + ['ö', 'ß', '€', '車', '🎢']

// A kind of record is known by its first byte and its size, so this goes through both.
test "printable text is shown whole, whatever its first character and its size" {
  var rng = random.new(u64(each(0..5)))
  for first in printable_chars {
    var text = "{first}"
    while text.size <= 300 {
      expect describe(text) == "unknown record: \"{text}\""
      text.push_char(try rng.choice(if rng.chance(0.9) { ascii } else { printable_chars }))
    }
  }
}

// Until then, the top byte of the time is a control character.
type RideTime = u32 where it < 1 << 29

test "the ride's own records aren't taken for text in its first 621 days" (
  time: RideTime,
  speeds: Speeds,
) {
  var recorder = Recorder.new(100, percent_after: 0)
  log_wheels(edit recorder, time, speeds)
  log_message(edit recorder, time, "loop")

  lines = recorder.records().map(record => describe(record.bytes()))
  expect lines[0].starts_with("{time / 10}.{time % 10} s  wheels")
  expect lines[1] == "{time / 10}.{time % 10} s  loop"
}
