// Prints the log of a full ring of 4 MiB, for test/demo_output.sh.
import flightrec { Recorder }
import io

fn main() {
  var recorder = Recorder.new(4 << 20, percent_after: 25)
  for _ in 0..300_000 { _ = recorder.append("twelve bytes") }
  recorder.freeze()
  _ = recorder.begin_save()

  var log = List.filled(recorder.save_remaining(), u8(0))
  _ = recorder.save_piece(edit log)
  io.write_stdout(log)
}
