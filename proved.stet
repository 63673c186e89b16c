// What must never happen to an engineer's log, over many calls. These functions make the calls as a
// control program would, and are here only to be proved.
//
// Each public function is one promise, which its name sums up and its claims state. They're grouped
// by recording, saving, opening, giving up and rearming, and their helpers come last.
import ./flightrec { Capacity, Outcome, Percent, Recorder, SavedLog }
import ./history { lost_count, run_on_costs_only_its_share, space_for }
import ./log_format { change_is_no_log, cut_is_no_log, is_log, reads_back }

// Any call that can change a recorder.
pub type Call =
  | append(List<u8>)
  | trigger
  | freeze
  | rearm
  | begin_save
  | save_piece(List<u8>)
  | give_up_save

// A record as an engineer reads it.
pub data Line { bytes: List<u8>, is_after_trigger: Bool }

// ---- Recording ----

// Nothing is lost or changed while there's still room for it all.
pub fn nothing_is_lost_while_there_is_room(
  capacity: Capacity,
  percent_after: Percent,
  records: [List<u8>],
) -> List<Line> {
  claim if records.sum(record => record.size + 4) <= capacity {
    result == records.map(bytes => Line { bytes, is_after_trigger: false })
  }

  var recorder = Recorder.new(capacity, percent_after)
  for done, record in records {
    invariant recorder.phase is :armed and recorder.run_on() == []
    invariant recorder.max_record_size() == capacity - 4
    invariant if records.sum(each => each.size + 4) <= capacity {
      recorder.lead_up() == records[..done]
    }

    _ = recorder.append(record)
  }

  read_log(recorder)
}

// Whatever came earlier and whatever follows short of a rearm, the log has the last reading before
// a stop and then the report on it, if each fits in its own part of the ring.
pub fn a_stop_keeps_its_reading_and_report(
  recorder: Recorder,
  reading: [u8],
  report: [u8],
  later: [Call],
) -> List<Line> {
  spec is_roomy = recorder.phase is :armed
    and reading.size + recorder.share_left <= recorder.max_record_size()
    and report.size + 4 <= recorder.share_left
  spec is_kept = is_roomy and not later.has(:rearm)
  claim if is_kept {
    any i in 1..result.size {
      result[i - 1] == Line { bytes: reading, is_after_trigger: false }
        and result[i] == Line { bytes: report, is_after_trigger: true }
    }
  }

  var running = copy recorder
  _ = running.append(reading)
  _ = running.trigger()
  _ = running.append(report)
  spec stopped = running
  for call in later {
    // Later calls leave the lead-up alone, and can only add to the run-on.
    invariant if not later.has(:rearm) {
      running.phase is not :armed
        and running.lead_up() == stopped.lead_up()
        and stopped.run_on().is_prefix_of(running.run_on())
    }

    _ = make_call(edit running, call)
  }

  log = read_log(running)
  spec lead_up = running.lead_up()
  spec run_on = running.run_on()
  spec capacity = running.max_record_size() + 4
  spec report_at = lead_up.size - lost_count(lead_up + run_on, capacity)
  proof if is_kept {
    prove lead_up[lead_up.size - 1..] == [reading] and run_on[0] == report
    prove space_for(lead_up[lead_up.size - 1..]) <= capacity - running.share
    run_on_costs_only_its_share(lead_up, run_on, running.share, capacity)
    prove 1 <= report_at < log.size
    prove log[report_at - 1] == Line { bytes: reading, is_after_trigger: false }
    prove log[report_at] == Line { bytes: report, is_after_trigger: true }
  }

  log
}

// Whatever a ride offers, a ring that froze by itself has recorded a stop: what follows the
// trigger fills at least half of the share, or leaves no room in it for even an empty record.
pub fn freezing_by_itself_means_a_stop(
  capacity: Capacity,
  percent_after: Percent,
  calls: [Call],
) -> Recorder {
  spec share = capacity * percent_after / 100
  claim if result.phase is :frozen and not calls.has(:freeze) {
    result.was_triggered
      and (2 * space_for(result.run_on()) >= share or space_for(result.run_on()) + 4 > share)
  }

  var recorder = Recorder.new(capacity, percent_after)
  for call in calls { _ = make_call(edit recorder, call) }

  recorder
}

// Skipping can't keep a ring from freezing while the ride goes on offering readings that take up no
// more than half of the share.
pub fn steady_readings_freeze_the_ring(edit recorder: Recorder, readings: [List<u8>]) {
  require recorder.phase is :triggered
  claim if readings.all(reading => 2 * (reading.size + 4) <= recorder.share)
      and space_for(readings) > recorder.share {
    recorder.phase is :frozen
  }

  for done, reading in readings {
    invariant if readings.all(each => 2 * (each.size + 4) <= recorder.share) {
      recorder.phase is :frozen
        or space_for(readings[..done]) + recorder.share_left <= recorder.share
    }

    _ = recorder.append(reading)
  }
}

// A frozen log reads the same, whatever calls follow short of a rearm.
pub fn a_frozen_log_never_changes(recorder: Recorder, later: [Call]) -> List<Line> {
  claim if not later.has(:rearm) { result == read_log(recorder) }

  var frozen = copy recorder
  frozen.freeze()
  spec held = frozen.held()
  for call in later {
    invariant if not later.has(:rearm) { frozen.phase is :frozen and frozen.held() == held }

    _ = make_call(edit frozen, call)
  }

  read_log(frozen)
}

// However long the ride has run, `append` doesn't panic until its count is full. Its own claim lets
// off every panic in `count_one`, and this narrows that to the overflow.
pub fn append_only_panics_on_overflow(edit recorder: Recorder, record: [u8]) {
  require recorder.offered < Int.max_value()
  claim never panics

  _ = recorder.append(record)
}

// ---- Saving ----

// A save gives just the log from when it began, whatever the pieces' sizes and whatever calls come
// between them. Beginning again and giving up would end the save, so those calls are left out.
pub fn a_save_gives_the_whole_log(recorder: Recorder, between: [Call]) -> List<u8> {
  require recorder.phase is :frozen

  spec log = recorder.contents().encoding()
  claim result == log

  var saving = copy recorder, saved = List<u8>()
  _ = saving.begin_save()
  for call in between {
    invariant saved + saving.unsaved() == log

    match call {
      :begin_save | :give_up_save => {}
      :save_piece(buffer) => saved += next_piece(edit saving, buffer)
      else => _ = make_call(edit saving, call)
    }
  }

  saved + next_piece(edit saving, List.filled(saving.save_remaining(), u8(0)))
}

// ---- Opening ----

// The engineers see in a saved log just what they'd have seen in the recorder when the save began.
pub fn a_saved_log_opens_as_it_was(recorder: Recorder, between: [Call]) -> Bool {
  require recorder.phase is :frozen
  claim succeeds and result

  proof reads_back(recorder.contents())
  log = SavedLog.open(a_save_gives_the_whole_log(recorder, between))
  read_saved_log(log) == read_log(recorder)
    and log.counts() == recorder.counts()
    and log.capacity == recorder.max_record_size() + 4
    and log.share == recorder.share
    and log.share_left == recorder.share_left
    and log.was_triggered == recorder.was_triggered
}

// If some bytes open, they don't once they've been cut short.
pub fn a_cut_log_never_opens(log: [u8], size: Size) -> SavedLog {
  require size < log.size
  claim if is_log(log) { fails }

  proof if is_log(log) { cut_is_no_log(log, size) }
  SavedLog.open(log[..size])
}

// Nor do they with any one byte changed.
pub fn a_changed_log_never_opens(log: [u8], at: Size, byte: u8) -> SavedLog {
  require at < log.size, byte != log[at]
  claim if is_log(log) { fails }

  var changed = copy log
  changed[at] = byte
  proof if is_log(log) { change_is_no_log(log, at, byte) }
  SavedLog.open(changed)
}

// ---- Giving up a save ----

// The pieces of a save that's given up never pass for a log, even with one that's asked for later.
pub fn given_up_pieces_never_open(
  recorder: Recorder,
  buffers: [List<u8>],
  later: List<u8>,
) -> Bool {
  require recorder.phase is :frozen
  claim result

  spec log = recorder.contents().encoding()
  var saving = copy recorder, saved = List<u8>()
  _ = saving.begin_save()
  for buffer in buffers {
    invariant saved + saving.unsaved() == log

    saved += next_piece(edit saving, buffer)
  }

  if not saving.give_up_save() { return true }  // The pieces were the whole log.

  saved += next_piece(edit saving, later)
  proof reads_back(recorder.contents())
  proof cut_is_no_log(log, saved.size)
  _ = SavedLog.open(saved) catch _ { return true }
  false
}

// However far a save has got, giving it up costs nothing of the stop, which can be saved again.
pub fn giving_up_lets_the_stop_be_saved_again(recorder: Recorder, between: [Call]) -> List<u8> {
  require recorder.phase is :frozen
  claim result == recorder.contents().encoding()

  var saving = copy recorder
  _ = saving.give_up_save()
  a_save_gives_the_whole_log(saving, between)
}

// Nor does it cost the next stop: the ring is rearmed at once, and takes the trigger and a report.
pub fn giving_up_lets_the_next_stop_be_recorded(
  edit recorder: Recorder,
  report: [u8],
) -> List<Line> {
  require recorder.phase is :frozen, report.size + 4 <= recorder.share
  claim recorder.was_triggered and result == [Line { bytes: report, is_after_trigger: true }]

  _ = recorder.give_up_save()
  _ = recorder.rearm()
  _ = recorder.trigger()
  _ = recorder.append(report)
  read_log(recorder)
}

// ---- Rearming ----

// Whatever a recorder held, once it's rearmed it answers every call as a new one does, and reads
// the same after any number of them.
pub fn rearming_is_as_good_as_new(
  recorder: Recorder,
  capacity: Capacity,
  percent_after: Percent,
  later: [Call],
) -> Bool {
  require capacity == recorder.max_record_size() + 4
  require recorder.share == capacity * percent_after / 100
  claim result == (recorder.phase is :frozen and recorder.save_remaining() == 0)

  var rearmed = copy recorder, fresh = Recorder.new(capacity, percent_after)
  if not rearmed.rearm() { return false }

  for call in later {
    invariant are_alike(rearmed, fresh)

    if make_call(edit rearmed, call) != make_call(edit fresh, call) { return false }
  }

  read_log(rearmed) == read_log(fresh)
    and rearmed.counts() == fresh.counts()
    and rearmed.phase == fresh.phase
    and rearmed.was_triggered == fresh.was_triggered
    and rearmed.share == fresh.share
    and rearmed.share_left == fresh.share_left
    and rearmed.max_record_size() == fresh.max_record_size()
    and rearmed.save_remaining() == fresh.save_remaining()
}

// The log of one stop never shows or counts a record from an earlier one.
pub fn rearming_leaves_no_old_record(edit recorder: Recorder, later: [Call]) -> List<Line> {
  require recorder.phase is :frozen, recorder.save_remaining() == 0
  claim every line in result { was_offered(line.bytes, later) }
  claim recorder.counts().offered <= later.count(call => call is :append(_))

  _ = recorder.rearm()
  for done, call in later {
    invariant every record in recorder.lead_up() + recorder.run_on() { was_offered(record, later) }
    invariant recorder.offered <= later[..done].count(each => each is :append(_))

    _ = make_call(edit recorder, call)
  }

  read_log(recorder)
}

// ---- Helpers ----

type Answer = nothing | outcome(Outcome) | accepted(Bool) | piece(List<u8>)

// Makes one call of the recorder, and returns its answer.
fn make_call(edit recorder: Recorder, call: Call) -> Answer {
  match call {
    :append(record) => :outcome(recorder.append(record))
    :trigger => :accepted(recorder.trigger())
    :freeze => {
      recorder.freeze()
      :nothing
    }
    :rearm => :accepted(recorder.rearm())
    :begin_save => :accepted(recorder.begin_save())
    :save_piece(buffer) => :piece(next_piece(edit recorder, buffer))
    :give_up_save => :accepted(recorder.give_up_save())
  }
}

fn next_piece(edit recorder: Recorder, take buffer: List<u8>) -> List<u8> {
  size = recorder.save_piece(edit buffer)
  buffer.truncate(size)
  buffer
}

fn read_log(recorder: Recorder) -> List<Line> {
  spec held = recorder.held()
  claim result.size == recorder.counts().held and result.size == held.size
  claim every i, line in result {
    line.bytes == held[i].bytes and line.is_after_trigger == held[i].is_after_trigger
  }

  recorder.records().map(record => {
    Line { bytes: record.bytes(), is_after_trigger: record.is_after_trigger }
  })
}

fn read_saved_log(log: SavedLog) -> List<Line> {
  spec held = log.contents().held()
  claim result.size == log.counts().held and result.size == held.size
  claim every i, line in result {
    line.bytes == held[i].bytes and line.is_after_trigger == held[i].is_after_trigger
  }

  log.records().map(record => {
    Line { bytes: record.bytes(), is_after_trigger: record.is_after_trigger }
  })
}

// All that a recorder's answers depend on.
spec fn are_alike(a: Recorder, b: Recorder) -> Bool {
  a.phase == b.phase
    and a.was_triggered == b.was_triggered
    and a.max_record_size() == b.max_record_size()
    and a.share == b.share
    and a.refused == b.refused
    and a.lead_up() == b.lead_up()
    and a.run_on() == b.run_on()
    and a.unsaved() == b.unsaved()
}

spec fn was_offered(record: [u8], calls: [Call]) -> Bool {
  any call in calls { call is :append(bytes) and bytes == record }
}
