fn Recorder.offer(edit self, records: [Str]) -> List<Outcome> {
  records.map(record => @append(record))
}

fn Recorder.texts(self) -> List<Text> { @records().map(record => record.bytes().utf8_lossy()) }

test "a new recorder holds nothing" {
  recorder = Recorder.new(64)
  expect recorder.texts() == []
  expect recorder.counts() == Counts { offered: 0, held: 0, overwritten: 0, refused: 0 }
}

test "the oldest records are overwritten, and counted" {
  var recorder = Recorder.new(20)
  expect recorder.offer(["one", "two", "three", "four"]).all(outcome => outcome is :stored)
  expect recorder.texts() == ["three", "four"]
  expect recorder.counts() == Counts { offered: 4, held: 2, overwritten: 2, refused: 0 }
}

test "a record may fill the ring, and a longer one is refused at no cost to the others" {
  var recorder = Recorder.new(10)
  expect recorder.max_record_size() == 6
  expect recorder.offer(["a", "123456", "1234567"]) == [:stored, :stored, :too_large]
  expect recorder.texts() == ["123456"]
  expect recorder.counts() == Counts { offered: 3, held: 1, overwritten: 1, refused: 1 }
}

test "a record that's cut by the end of the ring reads back whole" {
  var recorder = Recorder.new(16)
  _ = recorder.offer(["lift", "brakes"])
  record = try recorder.records().first()
  expect record.size() == 6 and record.bytes() == "brakes".bytes
  expect record.parts().0 == "brak".bytes and record.parts().1 == "es".bytes
}
