import flightrec { Counts, SavedLog }
import ../../test_support/helpers { lines_of, save_whole, take_piece }
import ../../test_support/samples { from_hex, stop_log, stopped }

test "giving up ends a save, and leaves the stop to be saved again" {
  var recorder = stopped()
  expect not recorder.give_up_save()

  expect recorder.begin_save()
  start = take_piece(edit recorder, 16)
  expect recorder.save_remaining() == 64 and not recorder.rearm()
  expect recorder.give_up_save()
  expect recorder.save_remaining() == 0 and take_piece(edit recorder, 100) == []
  expect not recorder.give_up_save()

  expect recorder.phase == :frozen
  expect lines_of(recorder.records()) == [("bbbb", false), ("cc", false), ("STOP", true)]
  expect recorder.counts() == Counts { offered: 5, held: 3, overwritten: 1, refused: 1 }
  expect SavedLog.open(start) fails :damaged

  expect save_whole(edit recorder) == stop_log()
  expect not recorder.give_up_save()
}

test "the next stop is recorded after a save was given up" {
  var recorder = stopped()
  expect save_whole(edit recorder) == stop_log()
  expect recorder.begin_save() and recorder.give_up_save()
  expect recorder.rearm() and not recorder.give_up_save()

  expect recorder.append("dd") == :stored and recorder.trigger()
  expect not recorder.give_up_save()
  expect recorder.append("HALT") == :stored and recorder.append("") == :stored
  expect recorder.phase == :frozen

  log = save_whole(edit recorder)
  expect log.size == 76 and log.ends_with(from_hex("42 23 ff 9d"))
}

test "a save can be given up anywhere before its last byte, and what was taken doesn't open" {
  var recorder = stopped()
  expect recorder.begin_save()
  start = take_piece(edit recorder, each(0..80))
  expect recorder.give_up_save() and take_piece(edit recorder, 100) == []
  expect SavedLog.open(start) fails _
  expect save_whole(edit recorder) == stop_log()
}

test "records that are refused during a save that's given up are counted in the next" {
  var recorder = stopped()
  expect recorder.begin_save() and take_piece(edit recorder, 16).size == 16
  expect recorder.append("y") == :too_late and recorder.append("!".repeat(21)) == :too_large
  expect recorder.save_remaining() == 64 and recorder.give_up_save()

  log = save_whole(edit recorder)
  expect log.size == 80 and log.ends_with(from_hex("e5 8c 66 3b"))
  expect SavedLog.open(log).counts() == Counts { offered: 7, held: 3, overwritten: 1, refused: 3 }
}

test "a copy of a recorder finishes its save, whatever becomes of the original" {
  var original = stopped()
  expect original.begin_save()
  start = take_piece(edit original, 16)
  var duplicate = copy original
  expect original.give_up_save() and original.rearm()
  expect original.append("!".repeat(20)) == :stored

  expect not duplicate.rearm() and duplicate.save_remaining() == 64
  log = start + take_piece(edit duplicate, 100)
  expect log == stop_log() and log.size == 80 and log.ends_with(from_hex("f5 4a a7 43"))
}
