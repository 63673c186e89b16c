// Times saving and opening a full ring, to show what they cost a control loop.
import flightrec { Capacity, Recorder, SavedLog }

const piece_size = 4096

fn micros_each(start: MonotonicTime, rounds: Int) -> Text {
  "{(F64((Clock.monotonic() - start).micros()) / F64(rounds)).to_fixed(2)} µs"
}

fn time_save(capacity: Capacity, record_size: Size) {
  var recorder = Recorder.new(capacity, percent_after: 25)
  record = List.filled(record_size, u8(1))
  for _ in 0..=capacity / (record_size + 4) { _ = recorder.append(record) }
  recorder.freeze()

  var start = Clock.monotonic()
  for _ in 0..1000 { _ = recorder.begin_save() }
  beginning = micros_each(start, 1000)

  var bytes = List.filled(recorder.save_remaining(), u8(0xff))
  start = Clock.monotonic()
  for at in 0..bytes.size by piece_size {
    _ = recorder.save_piece(edit bytes[at..min(at + piece_size, bytes.size)])
  }

  piece = micros_each(start, bytes.size.ceil_div(piece_size))

  start = Clock.monotonic()
  held = SavedLog.open(bytes).counts().held
  opening = micros_each(start, 1)
  Console.print("{held} of {record_size} bytes: begin {beginning}, piece {piece}, open {opening}")
}

fn main() {
  for capacity in [4 << 20, 256 << 20] {
    for record_size in [0, 12, capacity - 4] { time_save(capacity, record_size) }
  }
}
