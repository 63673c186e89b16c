fn triggered(capacity: Capacity, percent_after: Percent) -> Recorder {
  var recorder = Recorder.new(capacity, percent_after)
  _ = recorder.trigger()
  recorder
}

fn Recorder.offer(edit self, records: [Str]) -> List<Outcome> {
  records.map(record => @append(record))
}

fn Recorder.offer_sizes(edit self, sizes: [Size]) -> List<Outcome> {
  sizes.map(size => @append(List.filled(size, u8(0))))
}

fn Recorder.texts(self) -> List<Text> { @records().map(record => record.bytes().utf8_lossy()) }

fn Recorder.texts_after_trigger(self) -> List<Text> {
  @records().filter(record => record.is_after_trigger).map(record => record.bytes().utf8_lossy())
}

fn reading(number: Int) -> Text { "wheels {number.zero_pad(6)}" }

test "a new recorder holds nothing" {
  recorder = Recorder.new(64, percent_after: 50)
  expect recorder.texts() == []
  expect recorder.counts() == Counts { offered: 0, held: 0, overwritten: 0, refused: 0 }
}

test "a capacity is from 4 bytes to 4 GiB, and a percentage from 0 to 100" {
  expect Capacity.of(3) is none and Capacity.of((1 << 32) + 1) is none
  expect Capacity.of(4) == 4 and Capacity.of(1 << 32) == 1 << 32
  expect Percent.of(-1) is none and Percent.of(101) is none
  expect Percent.of(0) == 0 and Percent.of(100) == 100
}

test "the oldest records are overwritten, and counted" {
  var recorder = Recorder.new(20, percent_after: 50)
  expect recorder.offer(["one", "two", "three", "four"]).all(outcome => outcome is :stored)
  expect recorder.texts() == ["three", "four"]
  expect recorder.counts() == Counts { offered: 4, held: 2, overwritten: 2, refused: 0 }
}

test "a record may fill the ring, and a longer one is refused at no cost to the others" {
  var recorder = Recorder.new(10, percent_after: 50)
  expect recorder.max_record_size() == 6
  expect recorder.offer(["a", "123456", "1234567"]) == [:stored, :stored, :too_large]
  expect recorder.texts() == ["123456"]
  expect recorder.counts() == Counts { offered: 3, held: 1, overwritten: 1, refused: 1 }
}

test "a record that's cut by the end of the ring reads back whole" {
  var recorder = Recorder.new(16, percent_after: 50)
  _ = recorder.offer(["lift", "brakes"])
  record = try recorder.records().first()
  expect record.size() == 6 and record.bytes() == "brakes".bytes
  expect record.parts().0 == "brak".bytes and record.parts().1 == "es".bytes
}

test "a trigger keeps the moments on both sides of it" {
  var recorder = Recorder.new(40, percent_after: 40)
  _ = recorder.offer(["lift", "peak", "drop", "loop", "turn"])
  expect recorder.trigger() and recorder.phase == :triggered and recorder.share_left == 16
  expect recorder.offer(["skid", "halt", "idle"]) == [:stored, :stored, :too_late]
  expect recorder.texts() == ["drop", "loop", "turn", "skid", "halt"]
  expect recorder.texts_after_trigger() == ["skid", "halt"]
  expect recorder.counts() == Counts { offered: 8, held: 5, overwritten: 2, refused: 1 }
}

test "the ring freezes as soon as not even an empty record would fit in the share" {
  var recorder = Recorder.new(100, percent_after: 11)
  _ = recorder.trigger()
  expect recorder.append("abc") == :stored and recorder.phase == :triggered
  expect recorder.append("") == :stored and recorder.phase == :frozen
}

test "with no share, a trigger freezes the ring at once" {
  var recorder = Recorder.new(100, percent_after: 0)
  _ = recorder.append("loop")
  expect recorder.trigger() and recorder.phase == :frozen
  expect recorder.texts() == ["loop"]
}

test "a share of 3 bytes is spent as soon as the trigger comes" {
  var recorder = Recorder.new(10, percent_after: 39)
  expect recorder.share == 3 and recorder.append("abcdef") == :stored
  expect recorder.trigger() and recorder.phase == :frozen
  expect recorder.append("") == :too_late and recorder.texts() == ["abcdef"]
}

test "a share of 4 bytes takes one empty record, even at the cost of the lead-up" {
  var recorder = Recorder.new(10, percent_after: 40)
  expect recorder.share == 4 and recorder.append("abcdef") == :stored
  expect recorder.trigger() and recorder.phase == :triggered
  expect recorder.append("") == :stored and recorder.phase == :frozen and recorder.texts() == [""]
  expect recorder.counts() == Counts { offered: 2, held: 1, overwritten: 1, refused: 0 }
}

test "a record that overruns a half-used share freezes the ring, and no shorter one follows it" {
  var recorder = Recorder.new(100, percent_after: 16)
  _ = recorder.trigger()
  expect recorder.offer(["skid", "a long report", "halt"]) == [:stored, :too_late, :too_late]
  expect recorder.phase == :frozen and recorder.texts() == ["skid"]
}

test "a record that could never fit in the ring doesn't end the recording" {
  var recorder = Recorder.new(20, percent_after: 50)
  _ = recorder.trigger()
  expect recorder.offer(["a report that is far too long", "halt"]) == [:too_large, :stored]
}

test "the run-on can push out all of the lead-up, if its last record is longer than the rest" {
  var recorder = Recorder.new(40, percent_after: 25)
  _ = recorder.offer(["loop", "a report that is 27 bytes.."])
  _ = recorder.trigger()
  expect recorder.append("halted") == :stored
  expect recorder.texts() == ["halted"]
}

test "a share of 100% can push out all of the lead-up" {
  var recorder = Recorder.new(16, percent_after: 100)
  _ = recorder.offer(["loop", "turn"])
  _ = recorder.trigger()
  expect recorder.offer(["skid", "halt"]) == [:stored, :stored]
  expect recorder.phase == :frozen and recorder.texts() == ["skid", "halt"]
}

test "a report that overruns the whole share uses none of it, and pushes nothing out" {
  var recorder = Recorder.new(20, percent_after: 50)
  _ = recorder.offer(["loop", "turn"])
  _ = recorder.trigger()
  expect recorder.append("a long report") == :too_large
  expect recorder.texts() == ["loop", "turn"] and recorder.texts_after_trigger() == []
  expect recorder.phase == :triggered and recorder.share_left == 10
  expect recorder.append("halt") == :stored and recorder.texts_after_trigger() == ["halt"]
}

test "a long fault report doesn't end the recording of a stop" {
  var recorder = Recorder.new(65_536, percent_after: 5)
  for number in 0..10_000 { _ = recorder.append(reading(number)) }
  _ = recorder.trigger()
  expect recorder.append("!".repeat(4000)) == :too_large

  for number in 0..500 {
    expect recorder.append(reading(10_000 + number))
      == if number < 192 { :stored } else { :too_late }
  }

  expect recorder.texts_after_trigger() == List.filled_by(192, number => reading(10_000 + number))
  expect recorder.phase == :frozen and recorder.share_left == 12
  expect recorder.counts()
    == Counts { offered: 10_501, held: 3855, overwritten: 6337, refused: 309 }
}

test "reports too large for the share and for the ring are skipped alike" {
  var recorder = triggered(4 << 20, percent_after: 25)
  expect recorder.offer_sizes([2 << 20, 5 << 20, 4]) == [:too_large, :too_large, :stored]
  expect recorder.phase == :triggered and recorder.refused == 2
  expect recorder.share_left == 1_048_568
}

test "with just over half of the share unused, a record that overruns it is skipped" {
  var recorder = triggered(100, percent_after: 40)
  expect recorder.offer_sizes([15, 18]) == [:stored, :too_large] and recorder.share_left == 21
  expect recorder.offer_sizes([17]) == [:stored]
  expect recorder.phase == :frozen and recorder.share_left == 0
}

test "with exactly half of the share unused, a record that overruns it freezes the ring" {
  var recorder = triggered(100, percent_after: 40)
  expect recorder.offer_sizes([16, 17]) == [:stored, :too_late]
  expect recorder.phase == :frozen and recorder.share_left == 20
  expect recorder.offer_sizes([0]) == [:too_late]
}

test "half of an odd share isn't rounded" {
  var over_half = triggered(100, percent_after: 41)
  expect over_half.offer_sizes([16, 18]) == [:stored, :too_large]
  expect over_half.phase == :triggered and over_half.share_left == 21

  var under_half = triggered(100, percent_after: 41)
  expect under_half.offer_sizes([17, 17]) == [:stored, :too_late]
  expect under_half.phase == :frozen and under_half.share_left == 20
}

test "a record that's too large for the ring doesn't freeze it, even late in the share" {
  var recorder = triggered(100, percent_after: 40)
  expect recorder.offer_sizes([26, 97]) == [:stored, :too_large]
  expect recorder.phase == :triggered and recorder.share_left == 10
  expect recorder.offer_sizes([6]) == [:stored] and recorder.phase == :frozen
}

test "a ring that's offered only records that it skips waits to be frozen by hand" {
  var recorder = triggered(100, percent_after: 40)
  for _ in 0..1000 {
    expect recorder.offer_sizes([37, 97]) == [:too_large, :too_large]
  }

  expect recorder.phase == :triggered and recorder.share_left == 40

  recorder.freeze()
  expect recorder.phase == :frozen and recorder.was_triggered
  expect recorder.counts() == Counts { offered: 2000, held: 0, overwritten: 0, refused: 2000 }
}

test "once the ring is frozen by hand, a record that overruns the unused share is too late" {
  var recorder = triggered(100, percent_after: 40)
  recorder.freeze()
  expect recorder.offer_sizes([37, 97]) == [:too_late, :too_large]
}

test "a second trigger neither renews the share nor moves the mark" {
  var recorder = Recorder.new(100, percent_after: 16)
  _ = recorder.trigger()
  _ = recorder.append("skid")
  expect not recorder.trigger()
  expect recorder.offer(["halt", "idle"]) == [:stored, :too_late]
  expect recorder.texts_after_trigger() == ["skid", "halt"]
}

test "a ring that's frozen by hand is proof against writes and triggers" {
  var recorder = Recorder.new(100, percent_after: 50)
  _ = recorder.append("loop")
  was_triggered = each(false, true) and recorder.trigger()
  _ = recorder.append("skid")
  recorder.freeze()

  expect not recorder.trigger()
  expect recorder.offer(["", "idle"]) == [:too_late, :too_late]
  expect recorder.phase == :frozen and recorder.texts() == ["loop", "skid"]
  expect recorder.texts_after_trigger().size == if was_triggered { 1 } else { 0 }
}

test "a trigger is remembered even if it leaves no room for a record" {
  var recorder = Recorder.new(100, percent_after: 0)
  _ = recorder.append("loop")
  expect not recorder.was_triggered
  expect recorder.trigger() and recorder.phase == :frozen and recorder.was_triggered
  expect recorder.texts() == ["loop"] and recorder.texts_after_trigger() == []
}

test "a trigger that comes after a freeze doesn't count" {
  var recorder = Recorder.new(100, percent_after: 40)
  _ = recorder.append("loop")
  recorder.freeze()
  expect not recorder.trigger() and not recorder.was_triggered
}

test "a trigger is remembered through a freeze and a second trigger" {
  var recorder = Recorder.new(100, percent_after: 40)
  _ = recorder.append("loop")
  _ = recorder.trigger()
  recorder.freeze()
  expect recorder.was_triggered
  expect not recorder.trigger() and recorder.was_triggered
}

test "whatever follows a trigger, the rest of the ring keeps what led up to it" (
  percent_after: Percent,
  aftermath: List<List<u8>>,
) {
  // Each of these records takes up one percent of the ring.
  lead_up = List.filled_by(250, i => "{i.zero_pad(3)}")
  var recorder = Recorder.new(700, percent_after)
  for record in lead_up { _ = recorder.append(record) }
  for record in aftermath {
    _ = recorder.trigger()
    _ = recorder.append(record)
  }

  kept = recorder.texts().first_items(recorder.counts().held - recorder.texts_after_trigger().size)
  expect kept.size >= 100 - percent_after and kept == lead_up.last_items(kept.size)
}
