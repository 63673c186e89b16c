// Passes 50 million records through a ring of 4 MiB, triggers it, and checks the counts along the
// way and every byte that survives.
import flightrec { Counts, Recorder }
import random
import /test_support/helpers { check_counts }

const capacity = 4 << 20
const percent_after = 25
const share = 1 << 20
const before_trigger = 50_000_000
const after_trigger = 1_000_000
const between_counts = 100_000

// There are too many sizes for the processor to learn their order.
const pattern_size = 1 << 16
const longest = 4000

// Stands for an endless list of records, any of which can be looked up again by its number.
type Traffic { sizes: List<u16>, noise: List<u8> }

// Most records are brief, and one in 200 is a long report.
fn Traffic.new() -> Traffic {
  var rng = random.new(1)
  sizes = List.filled_by(pattern_size, _ => u16(match rng.below(200) {
    0 => rng.between(200, longest)
    1..=20 => rng.between(33, 260)
    else => rng.between(0, 40)
  }))

  Traffic { sizes, noise: rng.bytes(4099 + longest) }
}

fn Traffic.record(self, number: Size) -> [u8] {
  start = number % 4099
  @noise[start..start + Int(@sizes[number % pattern_size])]
}

fn Traffic.space(self, number: Size) -> Int { @record(number).size + 4 }

// Works out from their sizes alone which records should survive: first..end.
fn Traffic.survivors(self) -> (Int, Int) {
  var end = before_trigger, used = 0
  while used + @space(end) <= share {
    used += @space(end)
    end += 1
  }

  (@oldest_held(end), end)
}

// The number of the oldest record that's held, once those before `end` have been stored.
fn Traffic.oldest_held(self, end: Size) -> Int {
  var first = end, used = 0
  while first > 0 and used + @space(first - 1) <= capacity {
    first -= 1
    used += @space(first)
  }

  first
}

// The counts once `offered` records have been offered, of which first..end are held.
fn counts_for(offered: Int, first: Int, end: Int) -> Counts {
  Counts { offered, held: end - first, overwritten: first, refused: offered - end }
}

fn check(recorder: Recorder, traffic: Traffic) {
  (first, end) = traffic.survivors()
  var number = first
  for record in recorder.records() {
    if record.bytes() != traffic.record(number) { panic("record {number} has changed") }
    if record.is_after_trigger != (number >= before_trigger) { panic("the trigger has moved") }
    number += 1
  }

  if number != end { panic("the records stop at {number}, and not at {end}") }

  check_counts(recorder.counts(), counts_for(before_trigger + after_trigger, first, end))
}

fn main() {
  traffic = Traffic.new()
  var recorder = Recorder.new(capacity, percent_after)

  for number in 0..before_trigger {
    if number % between_counts == 0 {
      check_counts(recorder.counts(), counts_for(number, traffic.oldest_held(number), number))
    }

    _ = recorder.append(traffic.record(number))
  }

  for number in before_trigger..before_trigger + after_trigger {
    _ = recorder.trigger()
    _ = recorder.append(traffic.record(number))
  }

  check(recorder, traffic)
  Console.print("All {recorder.counts().held.with_commas()} survivors were intact.")
}
