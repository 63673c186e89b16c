// A ride's control program. It records a simulated ride until an emergency stop freezes the
// recorder, and then prints what the engineers would see. With `save FILE` it writes the log to a
// new file instead, which `show FILE` prints.
import flightrec { Counts, Record, Recorder, SavedLog }
import io
import ./ride { Ride, Speeds }
import ./telemetry

// A real ring would be a few megabytes. This one holds about a screenful.
const capacity = 768
const percent_after = 55

const fault_report = "FAULT: a wheel is over 20% slower than the others, so its bearing may have "
  + "seized. Brakes on, lift stopped, station gates locked."

const stop_line = "------------------- EMERGENCY STOP -------------------\n"

fn is_wheel_dragging(speeds: Speeds) -> Bool {
  speeds.any(slow => speeds.any(fast => Int(slow) * 100 < Int(fast) * 80))
}

// The wheel readings never stop, and each takes up under half of the share, so the ring is sure to
// freeze after the trigger. A ride without such readings would have to call `freeze`.
fn run_ride() -> Recorder {
  var recorder = Recorder.new(capacity, percent_after), train = Ride.new()
  while recorder.phase is not :frozen {
    if train.step() is some(section) {
      telemetry.log_message(edit recorder, train.time, section.name)
    }

    speeds = train.wheel_speeds()
    telemetry.log_wheels(edit recorder, train.time, speeds)

    if not train.is_braking and is_wheel_dragging(speeds) {
      train.apply_brakes()
      _ = recorder.trigger()
      telemetry.log_message(edit recorder, train.time, fault_report)
    }
  }

  recorder
}

// `add` comes from `io.with_stdout`, which unlike `Console.print` fails if output is lost.
fn write_log<Records: Iterator of Record>(
  take records: Records,
  counts: Counts,
  was_triggered: Bool,
  add: fn([u8]) fails io.Error,
) {
  var is_stop_unmarked = was_triggered
  for record in take records {
    if is_stop_unmarked and record.is_after_trigger {
      add(stop_line)
      is_stop_unmarked = false
    }

    add(telemetry.describe(record.bytes()))
    add("\n")
  }

  if is_stop_unmarked { add(stop_line) }
  add(
    "\n{counts.offered} records offered: {counts.held} held, {counts.overwritten} overwritten, "
      + "{counts.refused} refused\n"
  )
}

fn print_ride() {
  recorder = run_ride()
  io.with_stdout(
    add => write_log(recorder.records(), recorder.counts(), recorder.was_triggered, add)
  )
}

// A real control program would take one piece on each turn of its loop. The file is written in one
// call, so that a failure can't leave a part of the log under its name.
fn save_ride(file: Path) {
  var recorder = run_ride()
  if not recorder.begin_save() { panic("the ride ended before the ring froze") }

  var buffer = [u8(0); 256], log = List<u8>()
  while recorder.save_remaining() > 0 {
    size = recorder.save_piece(edit buffer)
    log.extend(buffer[..size])
  }

  io.save_new(file, log)
}

fn show(file: Path) {
  log = SavedLog.open(io.read(file))
  io.with_stdout(add => write_log(log.records(), log.counts(), log.was_triggered, add))
}

fn main() -> u8 {
  {
    match Env.args() {
      [] => print_ride()
      ["save", file] => save_ride("{file}")
      ["show", file] => show("{file}")
      else => return io.report(2, "usage: demo [save FILE | show FILE]")
    }
  } catch reason {
    return io.report(1, "demo: {reason}")
  }

  0
}
