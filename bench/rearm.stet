// Times a recorder's first rearm, to show what it costs a control loop.
import flightrec { Capacity, Recorder }

fn time_rearm(capacity: Capacity, records: Int) {
  var recorder = Recorder.new(capacity, percent_after: 25)
  for _ in 0..records { _ = recorder.append("twelve bytes") }
  recorder.freeze()

  start = Clock.monotonic()
  _ = recorder.rearm()
  time = Clock.monotonic() - start
  Console.print(
    "{capacity >> 20} MiB after {records} records: {time} ({recorder.counts().held} held)"
  )
}

fn main() {
  for capacity in [4 << 20, 256 << 20, 1 << 32] {
    for records in [1, capacity / 15] { time_rearm(capacity, records) }
  }
}
