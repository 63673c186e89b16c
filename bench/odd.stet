// Times loads that are nothing like a ride's day, to show what tuning for that has cost them.
import flightrec { Capacity, Recorder }
import random

const pattern_size = 1 << 16

fn report(name: Str, start: MonotonicTime, rounds: Int, held: Int) {
  nanoseconds = F64((Clock.monotonic() - start).micros()) * 1000.0 / F64(rounds)
  Console.print("{nanoseconds.to_fixed(1).pad_start(7)} ns  {name} ({held} held)")
}

fn time_appends(capacity: Capacity, shortest: Size, longest: Size) {
  var rng = random.new(1)
  sizes = List.filled_by(pattern_size, _ => u32(rng.between(shortest, longest)))
  noise = rng.bytes(longest)
  rounds = 4_000_000_000 / (100 + longest)

  var recorder = Recorder.new(capacity, percent_after: 25)
  start = Clock.monotonic()
  for number in 0..rounds {
    _ = recorder.append(noise[..Int(sizes[number % pattern_size])])
  }

  name = "append {shortest} to {longest} bytes to a ring of {capacity}"
  report(name, start, rounds, recorder.counts().held)
}

fn time_tiny_recorders() {
  rounds = 5_000_000
  var held = 0
  start = Clock.monotonic()
  for round in 0..rounds {
    var recorder = Recorder.new(32 + round % 32, percent_after: 25)
    for record in ["lift", "first drop", "loop and helix"] { _ = recorder.append(record) }
    for record in recorder.records() { held += Int(record.size() > 0) }
  }

  report("make a tiny recorder, append three records and read them", start, rounds, held)
}

fn main() {
  time_appends(4 << 20, shortest: 0, longest: 7)
  time_appends(4 << 20, shortest: 12, longest: 12)
  time_appends(4 << 20, shortest: 0, longest: 64)
  time_appends(4 << 20, shortest: 33, longest: 250)
  time_appends(4 << 20, shortest: 250, longest: 4000)
  time_appends(4 << 20, shortest: 50_000, longest: 500_000)
  time_appends(256 << 20, shortest: 8, longest: 32)
  time_appends(64, shortest: 8, longest: 32)
  time_tiny_recorders()
}
