// A ride's control program. It records a simulated ride until an emergency stop freezes the
// recorder, and then prints what the engineers would see.
import flightrec { Recorder }
import ./ride { Ride, Speeds }
import ./telemetry

// A real ring would be a few megabytes. This one holds about a screenful.
const capacity = 768
const percent_after = 55

const fault_report = "FAULT: a wheel is over 20% slower than the others, so its bearing may have "
  + "seized. Brakes on, lift stopped, station gates locked."

fn is_wheel_dragging(speeds: Speeds) -> Bool {
  speeds.any(slow => speeds.any(fast => Int(slow) * 100 < Int(fast) * 80))
}

// The wheel readings never stop, and each takes up under half of the share, so the ring is sure to
// freeze after the trigger. A ride without such readings would have to call `freeze`.
fn run_ride(edit recorder: Recorder) {
  var train = Ride.new()
  while recorder.phase is not :frozen {
    if train.step() is some(section) {
      telemetry.log_message(edit recorder, train.time, section.name)
    }

    speeds = train.wheel_speeds()
    telemetry.log_wheels(edit recorder, train.time, speeds)

    if not train.is_braking and is_wheel_dragging(speeds) {
      train.apply_brakes()
      _ = recorder.trigger()
      telemetry.log_message(edit recorder, train.time, fault_report)
    }
  }
}

fn print_log(recorder: Recorder) {
  var has_marked_trigger = false
  for record in recorder.records() {
    if record.is_after_trigger and not has_marked_trigger {
      Console.print("------------------- EMERGENCY STOP -------------------")
      has_marked_trigger = true
    }

    Console.print(telemetry.describe(record.bytes()))
  }

  counts = recorder.counts()
  Console.print(
    "\n{counts.offered} records offered: {counts.held} held, {counts.overwritten} overwritten, "
      + "{counts.refused} refused"
  )
}

fn main() {
  var recorder = Recorder.new(capacity, percent_after)
  run_ride(edit recorder)
  print_log(recorder)
}
