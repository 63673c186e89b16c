import flightrec { Counts, Recorder }
import ../../test_support/helpers { save_whole, take_piece }
import ../../test_support/samples { from_hex, stop_log, stopped }

test "only a frozen recorder begins a save" {
  var recorder = Recorder.new(24, percent_after: 50)
  for record in ["aaaa", "bbbb", "cc"] { _ = recorder.append(record) }
  expect not recorder.begin_save() and recorder.phase == :armed

  expect recorder.trigger() and recorder.append("STOP") == :stored
  expect not recorder.begin_save() and recorder.phase == :triggered
  expect take_piece(edit recorder, 100) == [] and recorder.save_remaining() == 0

  expect recorder.append("x") == :too_late
  expect take_piece(edit recorder, 100) == [] and recorder.save_remaining() == 0
  expect recorder.begin_save() and recorder.save_remaining() == 80
  expect take_piece(edit recorder, 100) == stop_log() and recorder.save_remaining() == 0
}

test "the log is the same through a buffer of any size" {
  var recorder = stopped()
  expect save_whole(edit recorder, each(1..=81)) == stop_log()
}

test "calls between the pieces don't change the log, and beginning again starts over" {
  var recorder = stopped(), pieces = List<List<u8>>()
  expect recorder.begin_save()
  for number in 0..13 {
    pieces.push(take_piece(edit recorder, 7))
    if number == 0 {
      expect take_piece(edit recorder, 0) == [] and recorder.save_remaining() == 73
    }

    if number < 3 {
      expect recorder.append("y") == :too_late and not recorder.trigger()
    }
  }

  expect pieces.map(piece => piece.size) == [7, 7, 7, 7, 7, 7, 7, 7, 7, 7, 7, 3, 0]
  expect pieces.join([]) == stop_log()
  expect recorder.counts() == Counts { offered: 8, held: 3, overwritten: 1, refused: 4 }

  expect recorder.begin_save() and take_piece(edit recorder, 30).size == 30
  log = save_whole(edit recorder, 7)
  expect log.size == 80 and log.le64(46) == 4 and log.ends_with(from_hex("dd 25 44 8e"))
}

test "a recorder that was frozen by hand with nothing offered has a log" {
  var recorder = Recorder.new(100, percent_after: 40)
  recorder.freeze()
  log = save_whole(edit recorder)
  expect log.size == 58 and log.ends_with(from_hex("64 5a 47 2c"))
}

test "the smallest ring saves the one empty record that fills it" {
  var recorder = Recorder.new(4, percent_after: 0)
  expect recorder.append("") == :stored and recorder.trigger()
  log = save_whole(edit recorder)
  expect log.size == 62 and log.ends_with(from_hex("73 de 1d a0"))
}
