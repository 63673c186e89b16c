// Compares the recorder with a plain list of records, which is written from the spec and the README
// and calls nothing of the package's.
import flightrec { Counts, Outcome, Recorder }

type Model {
  capacity: Int,
  held: List<List<u8>> = [],
  offered: Int = 0,
  overwritten: Int = 0,
  refused: Int = 0,
}

fn space_for(record: [u8]) -> Int { record.size + 4 }

fn Model.append(edit self, record: [u8]) -> Outcome {
  @offered += 1
  if space_for(record) > @capacity {
    @refused += 1
    return :too_large
  }

  @held.push(record)
  while @held.sum(each_record => space_for(each_record)) > @capacity {
    _ = @held.remove(0)
    @overwritten += 1
  }

  :stored
}

fn expect_same(recorder: Recorder, model: Model) {
  expect recorder.records().map(record => record.bytes()) == model.held
  expect recorder.counts() == Counts {
    offered: model.offered,
    held: model.held.size,
    overwritten: model.overwritten,
    refused: model.refused,
  }
}

type SmallCapacity = Int where 4 <= it <= 100

test "the recorder agrees with a plain list" (capacity: SmallCapacity, records: List<List<u8>>) {
  var recorder = Recorder.new(capacity), model = Model { capacity }
  for record in records {
    expect recorder.append(record) == model.append(record)
    expect_same(recorder, model)
  }
}
