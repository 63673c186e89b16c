// Records a second stop in a ring of 4 MiB, and times giving up a save and rearming in one of
// 256 MiB.
import flightrec { Counts, Recorder }
import /test_support/helpers { check_counts, lines_of, offer_numbered, save_whole, take_piece }

// Checks that the recorder holds just the records of 20 bytes numbered first..end.
fn check_held(recorder: Recorder, first: Int, end: Int, after_trigger: Int) {
  var number = first
  for record in recorder.records() {
    if record.bytes() != number.zero_pad(20).bytes { panic("record {number} has changed") }
    if record.is_after_trigger != (number >= end - after_trigger) { panic("the trigger has moved") }
    number += 1
  }

  if number != end { panic("the records stop at {number}, and not at {end}") }
}

fn check_second_stop() {
  var recorder = Recorder.new(4 << 20, percent_after: 25)
  offer_numbered(edit recorder, 1_000_000, size: 12)
  _ = recorder.trigger()
  offer_numbered(edit recorder, 100_000, size: 12)
  _ = save_whole(edit recorder)

  if not recorder.rearm() { panic("the saved recorder wasn't rearmed") }
  if recorder.begin_save() { panic("a rearmed recorder began a save") }
  offer_numbered(edit recorder, 10, size: 20)
  check_held(recorder, 0, 10, after_trigger: 0)

  offer_numbered(edit recorder, 299_990, size: 20)
  _ = recorder.trigger()
  offer_numbered(edit recorder, 50_000, size: 20)
  if recorder.phase != :frozen or recorder.share_left != 16 { panic("the share wasn't renewed") }

  counts = Counts { offered: 350_000, held: 174_762, overwritten: 168_928, refused: 6310 }
  check_counts(recorder.counts(), counts)
  check_held(recorder, 168_928, 168_928 + 174_762, after_trigger: 43_690)
}

fn fill_and_freeze(edit recorder: Recorder) {
  for _ in 0..17_000_000 { _ = recorder.append("twelve bytes") }
  recorder.freeze()
  if recorder.counts().overwritten == 0 { panic("the ring isn't full") }
}

fn time_rearming(edit recorder: Recorder) -> Duration {
  start = Clock.monotonic()
  if not recorder.rearm() { panic("the full recorder wasn't rearmed") }
  Clock.monotonic() - start
}

fn time_giving_up_and_rearming(edit recorder: Recorder) -> Duration {
  _ = recorder.begin_save()
  if take_piece(edit recorder, 4096).size != 4096 { panic("the save gave no piece") }

  start = Clock.monotonic()
  if not recorder.give_up_save() { panic("the save wasn't given up") }
  if not recorder.rearm() { panic("the full recorder wasn't rearmed") }
  Clock.monotonic() - start
}

// Times a job that rearms a full ring. A busy machine can hold up any one try, so the quickest of
// five is judged.
fn check_time(edit recorder: Recorder, job: Str, time_job: fn(edit Recorder) -> Duration) {
  var times = List<Duration>()
  for _ in 0..5 {
    fill_and_freeze(edit recorder)
    times.push(time_job(edit recorder))

    _ = recorder.append("a")
    if lines_of(recorder.records()) != [("a", false)] {
      panic("it doesn't hold just the new record")
    }
  }

  quickest = times.sorted()[0]
  if quickest >= 1ms { panic("{job} 256 MiB took {quickest}") }
  Console.print("{job} 256 MiB took {quickest}.")
}

fn main() {
  check_second_stop()

  var recorder = Recorder.new(256 << 20, percent_after: 25)
  check_time(edit recorder, "Rearming", time_rearming)
  check_time(edit recorder, "Giving up and rearming", time_giving_up_and_rearming)
  Console.print("Every recording was intact.")
}
