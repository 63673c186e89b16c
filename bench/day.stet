// A ride's day of telemetry, ten times over. It prints only what doesn't depend on time, so that
// `stet profile` can compare two builds.
import flightrec { Recorder }
import random

const days = 10
const before_trigger = 50_000_000
const after_trigger = 1_000_000
const between_displays = 100_000

// There are too many sizes for the processor to learn their order.
const pattern_size = 1 << 17
const starts = 1 << 12
const longest = 4000

// Stands for an endless list of records.
type Traffic { sizes: List<u16>, noise: List<u8> }
  where sizes.size == pattern_size, noise.size == starts + longest

fn Traffic.new() -> Traffic {
  var rng = random.new(1)
  sizes = List.filled_by(pattern_size, _ => u16(match rng.below(500) {
    0 => rng.between(250, longest)
    1..=50 => rng.between(33, 250)
    else => rng.between(8, 32)
  }))

  Traffic { sizes, noise: rng.bytes(starts + longest) }
}

fn Traffic.record(self, number: Size) -> [u8] {
  start = number % starts
  @noise[start..start + Int(@sizes[number % pattern_size])]
}

fn run_day(traffic: Traffic, first: Size) {
  var recorder = Recorder.new(4 << 20, percent_after: 25), displayed = 0
  for batch in first..first + before_trigger by between_displays {
    for number in batch..batch + between_displays { _ = recorder.append(traffic.record(number)) }
    displayed += recorder.counts().held
  }

  for number in 0..after_trigger {
    if number % 1000 == 0 { _ = recorder.trigger() }
    _ = recorder.append(traffic.record(number))
  }

  var checksum = 0
  for record in recorder.records() {
    (front, back) = record.parts()
    checksum += front.sum(byte => Int(byte)) + back.sum(byte => Int(byte))
  }

  Console.print("{recorder.counts()}, displayed {displayed}, checksum {checksum}")
}

fn main() {
  traffic = Traffic.new()
  for day in 0..days { run_day(traffic, first: day) }
}
