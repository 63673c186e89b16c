import crc
import flightrec { BadLog, Counts, Recorder, SavedLog }
import ../../test_support/helpers { lines_of, save_whole }
import ../../test_support/samples { from_hex, stop_log }

fn refusal(bytes: [u8]) -> BadLog? {
  _ = SavedLog.open(bytes) catch reason { return reason }
  none
}

test "a log opens with its records, their marks, the counts and the ring's sizes" {
  log = SavedLog.open(stop_log())
  expect lines_of(log.records()) == [("bbbb", false), ("cc", false), ("STOP", true)]
  expect log.counts() == Counts { offered: 5, held: 3, overwritten: 1, refused: 1 }
  expect log.capacity == 24 and log.share == 12 and log.share_left == 4 and log.was_triggered

  record = try log.records().first()
  expect record.size() == 4 and record.parts().0 == "bbbb".bytes and record.parts().1 == []
}

test "a log with no records opens" {
  var recorder = Recorder.new(100, percent_after: 40)
  recorder.freeze()
  log = SavedLog.open(save_whole(edit recorder))
  expect lines_of(log.records()) == [] and log.share_left == 40 and not log.was_triggered
}

test "a log remembers a trigger that no record follows" {
  var recorder = Recorder.new(4, percent_after: 0)
  expect recorder.append("") == :stored and recorder.trigger()
  log = SavedLog.open(save_whole(edit recorder))
  expect lines_of(log.records()) == [("", false)] and log.was_triggered
}

test "a log that was frozen by hand after a skipped report has the rest of its share left" {
  var recorder = Recorder.new(100, percent_after: 40)
  expect recorder.append("loop") == :stored and recorder.trigger()
  expect recorder.append("skid") == :stored and recorder.append("!".repeat(29)) == :too_large
  recorder.freeze()
  bytes = save_whole(edit recorder)
  expect bytes.size == 74 and bytes.ends_with(from_hex("4e 03 ad 9d"))

  log = SavedLog.open(bytes)
  expect log.was_triggered and log.share == 40 and log.share_left == 32
  expect log.counts() == Counts { offered: 3, held: 2, overwritten: 0, refused: 1 }
}

test "a log that's cut short or added to is refused" {
  for size in 0..80 {
    expect refusal(stop_log()[..size]) == if size < 4 { :not_a_log } else { :damaged }
  }

  expect refusal(stop_log() + [0]) == :damaged
}

test "a log with any one byte changed is refused" {
  log = stop_log()
  for at in 0..80 {
    expected: BadLog = if at < 4 {
      :not_a_log
    } else if at == 4 {
      :unknown_version
    } else {
      :damaged
    }

    for flipped in 1..=255 {
      var changed = copy log
      changed[at] ^= u8(flipped)
      expect refusal(changed) == expected
    }
  }
}

test "the first reason that applies is the one given" {
  expect refusal(concat(["RCFX", [2]])) == :not_a_log
  expect refusal(concat(["RCFR", [2]])) == :unknown_version
}

table Field     | at: Size | size: Size {
  trigger       | 5        | 1
  capacity      | 6        | 8
  share         | 14       | 8
  held          | 22       | 8
  after_trigger | 30       | 8
  overwritten   | 38       | 8
  refused       | 46       | 8
  first_size    | 54       | 4
  last_size     | 68       | 4
}

fn with_checksum(bytes: [u8]) -> List<u8> { concat([bytes, crc.crc32(0, bytes).le_bytes()]) }

// Changes some fields of a log, and puts its checksum right.
fn forged(log: [u8], changes: [(Field, u64)]) -> List<u8> {
  var bytes = copy log[..log.size - 4]
  for (field, value) in changes {
    bytes[field.at..field.at + field.size].copy_from(value.le_bytes()[..field.size])
  }

  with_checksum(bytes)
}

fn refusal_with(field: Field, value: u64) -> BadLog? {
  refusal(forged(stop_log(), [(field, value)]))
}

const top_bit: u64 = 1 << 63

test refusal_with {
  :trigger, 0                   => :damaged
  :trigger, 2                   => :damaged
  :capacity, 21                 => :damaged
  :capacity, 22                 => none
  :capacity, 1 << 32            => none
  :capacity, (1 << 32) + 1      => :damaged
  :capacity, top_bit + 24       => :damaged
  :share, 7                     => :damaged
  :share, 8                     => none
  :share, 24                    => none
  :share, 25                    => :damaged
  :held, 0                      => :damaged
  :held, 2                      => :damaged
  :held, 4                      => :damaged
  :held, 1 << 40                => :damaged
  :held, top_bit - 1            => :damaged
  :after_trigger, 0             => none
  :after_trigger, 2             => :damaged
  :overwritten, top_bit - 5     => none
  :overwritten, top_bit - 4     => :damaged
  :overwritten, u64.max_value() => :damaged
  :refused, top_bit - 5         => none
  :refused, top_bit - 4         => :damaged
  :first_size, 0xffff_ffff      => :damaged
  :last_size, 3                 => :damaged
  :last_size, 5                 => :damaged
  :last_size, 8                 => :damaged
}

test "a log that's only just possible opens, and one just past that doesn't" {
  expect SavedLog.open(forged(stop_log(), [(:share, 8)])).share_left == 0

  expect refusal(forged(stop_log(), [(:share, 24), (:after_trigger, 3)])) == none
  expect refusal(forged(stop_log(), [(:share, 24), (:after_trigger, 4)])) == :damaged
  expect refusal(forged(stop_log(), [(:trigger, 0), (:after_trigger, 0)])) == none
  expect refusal(with_checksum(stop_log()[..76] + [0])) == :damaged

  empty = forged(with_checksum(stop_log()[..54]), [(:held, 0), (:after_trigger, 0), (:share, 0)])
  expect refusal(forged(empty, [(:capacity, 4)])) == none
  expect refusal(forged(empty, [(:capacity, 3)])) == :damaged
}

test "counts whose sum wraps round to a small one are refused" {
  changes = [(Field.overwritten, top_bit - 1), (Field.refused, top_bit - 1)]
  expect refusal(forged(stop_log(), changes)) == :damaged
}

test "whatever numbers a log states, it's refused or agrees with itself" (
  changes: List<(Field, u64)>,
) {
  log = SavedLog.open(forged(stop_log(), changes)) catch reason {
    expect reason == :damaged
    return
  }

  run_on = log.records().filter(record => record.is_after_trigger)
  expect log.records().count() == log.counts().held
  expect run_on.sum(record => record.size() + 4) + log.share_left == log.share
}
