// Passes 50 million records through a ring of 4 MiB, triggers it, and checks every byte that
// survives. It prints how long the work took, so it's also the benchmark.
import flightrec { Counts, Recorder }
import random

const capacity = 4 << 20
const percent_after = 25
const share = 1 << 20
const before_trigger = 50_000_000
const after_trigger = 1_000_000

// There are too many sizes for the processor to learn their order.
const pattern_size = 1 << 16
const longest = 2000

// Stands for an endless list of records, any of which can be looked up again by its number.
type Traffic { sizes: List<u16>, noise: List<u8> }

// Most records are brief, and one in 200 is a long report.
fn Traffic.new() -> Traffic {
  var rng = random.new(1)
  sizes = List.filled_by(pattern_size, _ => u16(match rng.below(200) {
    0 => rng.between(200, longest)
    1..=19 => 40
    20..=59 => 20
    else => 12
  }))

  Traffic { sizes, noise: rng.bytes(4099 + longest) }
}

fn Traffic.record(self, number: Size) -> [u8] {
  start = number % 4099
  @noise[start..start + Int(@sizes[number % pattern_size])]
}

fn Traffic.space(self, number: Size) -> Int { @record(number).size + 4 }

// Works out from their sizes alone which records should survive: first..end.
fn Traffic.survivors(self) -> (Int, Int) {
  var end = before_trigger, used = 0
  while used + @space(end) <= share {
    used += @space(end)
    end += 1
  }

  var first = before_trigger
  while used + @space(first - 1) <= capacity {
    first -= 1
    used += @space(first)
  }

  (first, end)
}

fn check(recorder: Recorder, traffic: Traffic) {
  (first, end) = traffic.survivors()
  var number = first
  for record in recorder.records() {
    if record.bytes() != traffic.record(number) { panic("record {number} has changed") }
    if record.is_after_trigger != (number >= before_trigger) { panic("the trigger has moved") }
    number += 1
  }

  if number != end { panic("the records stop at {number}, and not at {end}") }

  offered = before_trigger + after_trigger
  expected = Counts { offered, held: end - first, overwritten: first, refused: offered - end }
  if recorder.counts() != expected { panic("{recorder.counts()} should be {expected}") }
}

fn main() {
  traffic = Traffic.new()
  var recorder = Recorder.new(capacity, percent_after)

  start = Clock.monotonic()
  for number in 0..before_trigger { _ = recorder.append(traffic.record(number)) }
  appending = Clock.monotonic() - start

  for number in before_trigger..before_trigger + after_trigger {
    _ = recorder.trigger()
    _ = recorder.append(traffic.record(number))
  }

  frozen_at = Clock.monotonic()
  held = recorder.counts().held
  counting = Clock.monotonic() - frozen_at

  check(recorder, traffic)
  nanoseconds = F64(appending.micros()) * 1000.0 / F64(before_trigger)
  Console.print("Appended {before_trigger.with_commas()} records in {appending}.")
  Console.print("That's {nanoseconds.to_fixed(1)} ns each.")
  Console.print("Counted the {held.with_commas()} survivors in {counting}, and all were intact.")
}
