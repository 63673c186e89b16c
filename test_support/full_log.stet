// Prints the log of a full ring of 4 MiB, for test/demo_output.sh.
import flightrec { Recorder }
import io
import ./helpers { save_whole }

fn main() {
  var recorder = Recorder.new(4 << 20, percent_after: 25)
  for _ in 0..300_000 { _ = recorder.append("twelve bytes") }
  recorder.freeze()
  io.write_stdout(save_whole(edit recorder))
}
