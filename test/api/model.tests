// Compares the recorder with a plain list of records, which is written from the spec and the README
// and calls nothing of the package's.
import crc
import flightrec { Counts, Outcome, Percent, Phase, Recorder, SavedLog }
import random
import ../../test_support/helpers { save_whole, take_piece }

// `before_end` is how much of the record comes before the end of the ring cuts it.
type Entry { bytes: List<u8>, before_end: Int, is_after_trigger: Bool }

type Model {
  capacity: Int,
  percent_after: Int,
  phase: Phase = :armed,
  was_triggered: Bool = false,
  held: List<Entry> = [],
  bytes_written: Int = 0,
  offered: Int = 0,
  overwritten: Int = 0,
  refused: Int = 0,
  unsaved: List<u8> = [],
}

fn space_for(record: [u8]) -> Int { record.size + 4 }

fn Model.share(self) -> Int { @capacity * @percent_after / 100 }

fn Model.share_used(self) -> Int {
  @held.filter(entry => entry.is_after_trigger).sum(entry => space_for(entry.bytes))
}

fn Model.fits_in_share(self, record: [u8]) -> Bool {
  (@share_used() + space_for(record)) * 100 <= @capacity * @percent_after
}

fn Model.is_share_mostly_unused(self) -> Bool {
  unused = @share() - @share_used()
  unused > @share_used()
}

fn Model.append(edit self, record: [u8]) -> Outcome {
  @offered += 1
  overruns_share = @phase is :triggered and not @fits_in_share(record)
  if space_for(record) > @capacity or (overruns_share and @is_share_mostly_unused()) {
    @refused += 1
    return :too_large
  }

  if overruns_share { @phase = :frozen }
  if @phase is :frozen {
    @refused += 1
    return :too_late
  }

  before_end = min(record.size, @capacity - (@bytes_written + 4) % @capacity)
  @bytes_written += space_for(record)
  @held.push(Entry { bytes: record, before_end, is_after_trigger: @phase is :triggered })
  while @held.sum(entry => space_for(entry.bytes)) > @capacity {
    _ = @held.remove(0)
    @overwritten += 1
  }

  if @phase is :triggered and not @fits_in_share([]) { @phase = :frozen }
  :stored
}

fn Model.trigger(edit self) -> Bool {
  if @phase is not :armed { return false }
  @phase = if @fits_in_share([]) { :triggered } else { :frozen }
  @was_triggered = true
  true
}

fn Model.rearm(edit self) -> Bool {
  if @phase is not :frozen or not @unsaved.is_empty() { return false }
  self = Model { capacity: @capacity, percent_after: @percent_after }
  true
}

fn Model.counts(self) -> Counts {
  Counts { offered: @offered, held: @held.size, overwritten: @overwritten, refused: @refused }
}

// The model writes out the whole log as a save begins, and then hands it over from the front.
fn Model.begin_save(edit self) -> Bool {
  if @phase is not :frozen { return false }

  var log = concat(["RCFR", [1, u8(@was_triggered)]])
  after_trigger = @held.count(entry => entry.is_after_trigger)
  for number in [@capacity, @share(), @held.size, after_trigger, @overwritten, @refused] {
    log.put_le64(u64(number))
  }

  for entry in @held {
    log.put_le32(u32(entry.bytes.size))
    log.extend(entry.bytes)
  }

  log.put_le32(crc.crc32(0, log))
  @unsaved = log
  true
}

fn Model.take_piece(edit self, buffer_size: Size) -> List<u8> {
  piece = copy @unsaved.first_items(buffer_size)
  @unsaved.remove_range(0, piece.size)
  piece
}

fn Model.give_up_save(edit self) -> Bool {
  was_saving = not @unsaved.is_empty()
  @unsaved = []
  was_saving
}

type Step = append(List<u8>) | trigger | freeze | rearm | begin_save | save_piece(u8) | give_up_save

fn check_steps(capacity: Int, percent_after: Percent, steps: [Step]) {
  var recorder = Recorder.new(capacity, percent_after), model = Model { capacity, percent_after }
  for step in steps {
    match step {
      :append(record) => expect recorder.append(record) == model.append(record)
      :trigger => expect recorder.trigger() == model.trigger()
      :freeze => {
        recorder.freeze()
        model.phase = :frozen
      }
      :rearm => expect recorder.rearm() == model.rearm()
      :begin_save => expect recorder.begin_save() == model.begin_save()
      :save_piece(size) => expect take_piece(edit recorder, size) == model.take_piece(size)
      :give_up_save => expect recorder.give_up_save() == model.give_up_save()
    }

    expect_same(recorder, model)
  }

  recorder.freeze()
  expect_same_log(SavedLog.open(save_whole(edit recorder)), model)
}

fn expect_same(recorder: Recorder, model: Model) {
  held = recorder.records().map(record => {
    before_end = record.parts().0.size
    Entry { bytes: record.bytes(), before_end, is_after_trigger: record.is_after_trigger }
  })

  expect held == model.held
  expect recorder.phase == model.phase and recorder.was_triggered == model.was_triggered
  expect recorder.counts() == model.counts()
  expect recorder.share == model.share()
    and recorder.share_left == model.share() - model.share_used()
  expect recorder.save_remaining() == model.unsaved.size
}

fn expect_same_log(log: SavedLog, model: Model) {
  expect log.records().map(record => (record.bytes(), record.is_after_trigger))
    == model.held.map(entry => (entry.bytes, entry.is_after_trigger))
  expect log.counts() == model.counts() and log.was_triggered == model.was_triggered
  expect log.capacity == model.capacity and log.share == model.share()
  expect log.share_left == model.share() - model.share_used()
}

type SmallCapacity = Int where 4 <= it <= 100

test "the recorder agrees with a plain list" (capacity: SmallCapacity, records: List<List<u8>>) {
  check_steps(capacity, 50, records.map(record => Step.append(record)))
}

test "they agree for any order of calls" (
  capacity: SmallCapacity,
  share: Percent,
  steps: List<Step>,
) {
  check_steps(capacity, share, steps)
}

// Generated steps tend to freeze the ring before it has gone round, so these runs put that off.
test "they agree when the trigger comes after many laps" {
  var rng = random.new(u64(each(0..200)))
  capacity = rng.between(4, 1000)
  trigger_at = rng.between(50, 150)
  var steps = List<Step>()
  for at in 0..200 {
    if at >= trigger_at and (at - trigger_at) % 7 == 0 { steps.push(:trigger) }
    longest = if rng.chance(0.05) { capacity } else { capacity / 10 }
    steps.push(:append(rng.bytes(rng.between(0, longest))))
  }

  check_steps(capacity, rng.between(0, 100), steps)
}

// Large rings are divided into sectors of 32 KiB, which these records fall short of, fill and span.
test "they agree in rings of several sectors" {
  capacity = each(32_768, 32_769, 65_536, 100_000)
  var rng = random.new(u64(capacity))
  var steps = List<Step>()
  for at in 0..120 {
    if at == 100 { steps.push(:trigger) }
    longest = if rng.chance(0.05) { capacity } else if rng.chance(0.5) { 12_000 } else { 300 }
    steps.push(:append(rng.bytes(rng.between(0, longest))))
  }

  check_steps(capacity, 50, steps)
}

test "they agree on a save after many laps, whatever calls come between its pieces" {
  var rng = random.new(u64(each(0..200)))
  capacity = rng.between(4, 300)
  trigger_at = rng.between(40, 65)
  var steps = List<Step>()
  for at in 0..60 {
    if at == trigger_at { steps.push(:trigger) }
    steps.push(:append(rng.bytes(rng.between(0, capacity / 5))))
  }

  steps.extend([:freeze, :begin_save])
  for _ in 0..100 {
    steps.push(match rng.below(53) {
      0 => Step.begin_save
      1..=3 => Step.trigger
      4..=6 => Step.freeze
      7..=19 => Step.append(rng.bytes(rng.between(0, capacity)))
      20..=22 => Step.rearm
      else => Step.save_piece(u8(rng.below(20)))
    })
  }

  check_steps(capacity, rng.between(0, 100), steps)
}

// The first record only moves the other two round the ring, which they may fill exactly.
test "they agree on a save wherever the end of the ring and the end of a piece fall" {
  for first in 0..=16 {
    for last in 0..=9 {
      for piece in [u8(1), 3, 7, 100] {
        appends =
          [first, 3, last].map(size => Step.append("abcdefghijklmnop".bytes.last_items(size)))
        pieces = List.filled(80 / Int(piece) + 1, Step.save_piece(piece))
        check_steps(20, 50, appends + [:freeze, :begin_save] + pieces)
      }
    }
  }
}

// A recording may stop short of the one before it or lap it, and may or may not be saved.
test "they agree over several recordings in one ring" {
  capacity = each(4, 50, 1000, 32_769, 100_000)
  var rng = random.new(u64(capacity + each(0..3)))
  var steps = List<Step>()
  for _ in 0..6 {
    length = rng.between(0, 30)
    trigger_at = rng.between(0, 30)
    for at in 0..length {
      if at == trigger_at { steps.push(:trigger) }
      if rng.chance(0.1) { steps.push(:rearm) }
      steps.push(:append(rng.bytes(rng.between(0, capacity / 4))))
    }

    steps.push(:freeze)
    if capacity <= 1000 and rng.chance(0.5) {
      steps.push(:begin_save)
      for _ in 0..5 { steps.extend([:rearm, :save_piece(255)]) }
    }

    steps.push(:rearm)
  }

  check_steps(capacity, rng.between(0, 100), steps)
}

// A save may be given up at its start, part of the way through or after its end.
test "they agree when saves are given up, and the ring is saved again or rearmed" {
  var rng = random.new(u64(each(0..200)))
  capacity = rng.between(4, 300)
  var steps = List<Step>()
  for _ in 0..6 {
    for _ in 0..rng.between(0, 20) {
      if rng.chance(0.1) { steps.extend([:trigger, :give_up_save]) }
      steps.push(:append(rng.bytes(rng.between(0, capacity / 4))))
    }

    steps.extend([:freeze, :begin_save])
    for _ in 0..rng.below(4) { steps.push(:save_piece(u8(rng.below(100)))) }
    steps.extend([:give_up_save, :save_piece(10), :give_up_save])
    if rng.chance(0.5) { steps.push(:rearm) }
  }

  check_steps(capacity, rng.between(0, 100), steps)
}
