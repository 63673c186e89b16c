import flightrec { Counts, Recorder }
import ../../test_support/helpers { lines_of, save_whole, take_piece }
import ../../test_support/samples { from_hex, stop_log, stopped }

test "only a frozen recorder is rearmed, and it's then like a new one" {
  var recorder = Recorder.new(24, percent_after: 50)
  for record in ["aaaa", "bbbb", "cc"] { _ = recorder.append(record) }
  expect not recorder.rearm() and recorder.phase == :armed

  expect recorder.trigger() and recorder.append("STOP") == :stored
  expect not recorder.rearm() and recorder.phase == :triggered

  expect recorder.append("x") == :too_late
  expect lines_of(recorder.records()) == [("bbbb", false), ("cc", false), ("STOP", true)]
  expect recorder.counts() == Counts { offered: 5, held: 3, overwritten: 1, refused: 1 }

  expect recorder.rearm()
  expect recorder.phase == :armed
    and not recorder.was_triggered
    and lines_of(recorder.records()) == []
  expect recorder.counts() == Counts { offered: 0, held: 0, overwritten: 0, refused: 0 }
  expect recorder.share == 12 and recorder.share_left == 12
  expect not recorder.rearm()
}

test "rearming discards a stop that was never read or saved" {
  var recorder = Recorder.new(24, percent_after: 50)
  expect recorder.append("aaaa") == :stored and recorder.trigger()
  expect recorder.append("STOP") == :stored and recorder.append("x") == :too_late
  expect recorder.rearm() and recorder.phase == :armed and lines_of(recorder.records()) == []
}

test "a rearmed recorder records a second stop, with nothing of the first" {
  var recorder = stopped()
  expect recorder.rearm()
  expect recorder.append("dd") == :stored and recorder.trigger()
  expect recorder.append("HALT") == :stored and recorder.append("") == :stored
  expect recorder.phase == :frozen and recorder.share_left == 0
  expect lines_of(recorder.records()) == [("dd", false), ("HALT", true), ("", true)]
  expect recorder.counts() == Counts { offered: 3, held: 3, overwritten: 0, refused: 0 }

  log = save_whole(edit recorder)
  expect log.size == 76 and log.ends_with(from_hex("42 23 ff 9d"))
}

test "a recorder that was frozen by hand is rearmed, and forgets what it refused" {
  var recorder = Recorder.new(100, percent_after: 40)
  for _ in 0..3 { _ = recorder.append("abc") }
  recorder.freeze()
  expect recorder.append("abc") == :too_late and recorder.append("!".repeat(97)) == :too_large

  expect recorder.rearm()
  recorder.freeze()
  log = save_whole(edit recorder)
  expect log.size == 58 and log.ends_with(from_hex("64 5a 47 2c"))
}

test "the smallest ring gives the same log however often it's rearmed" {
  var recorder = Recorder.new(4, percent_after: 0)
  expect recorder.append("") == :stored and recorder.trigger()

  var logs = List<List<u8>>()
  for _ in 0..=1000 {
    expect recorder.rearm() and recorder.phase == :armed
    expect recorder.append("") == :stored and recorder.trigger() and recorder.phase == :frozen
    logs.push(save_whole(edit recorder))
  }

  expect logs[0].size == 62 and logs[0].ends_with(from_hex("73 de 1d a0"))
  expect logs.all(log => log == logs[0])
}

test "rearming is refused until a save's last byte has been taken" {
  var recorder = stopped()
  expect recorder.begin_save()
  start = take_piece(edit recorder, each(0..80))
  expect not recorder.rearm() and recorder.phase == :frozen
  expect start + take_piece(edit recorder, 100) == stop_log()

  expect recorder.rearm() and not recorder.begin_save()
  expect recorder.append("dd") == :stored
  recorder.freeze()
  expect recorder.save_remaining() == 0 and take_piece(edit recorder, 100) == []
}
