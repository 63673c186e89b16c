import flightrec { Percent }
import server/scenarios {
  CommandResult, check_all_or_nothing, check_concurrent, read_file_bytes, run_command, write_file,
}
import /test_support/helpers { save_whole }
import /test_support/samples { from_hex, stop_log }

fn with_demo(scene: fn()) { scenarios.run(main, autostart: false, scene) }

fn output_of(arguments: Str) -> Text {
  result = run_command(arguments)
  expect result.exit_code == 0 and result.stderr == ""
  result.stdout
}

fn failure(reason: Str) -> CommandResult {
  CommandResult { exit_code: 1, stderr: "demo: {reason}\n" }
}

const emergency_stop = "------------------- EMERGENCY STOP -------------------"

// Freezes and saves the recorder, and checks what `show` prints of its log.
fn expect_shown(edit recorder: Recorder, lines: [Str]) {
  recorder.freeze()
  log = save_whole(edit recorder)
  with_demo(() => {
    write_file("shown.rcfr", log)
    expect output_of("show shown.rcfr").lines() == lines
  })
}

test "the log shows the bearing fail, the fault report and the train come to rest" with scenarios {
  with_demo(() => {
    lines = output_of("").lines()
    stop = lines.find_where(line => line.contains("EMERGENCY STOP")) else panic("there's no stop")
    expect lines[0] == "899.3 s  wheels   63.2   63.2   63.2   63.2 km/h"
    expect lines[stop - 1] == "901.2 s  wheels  103.2  103.2   82.5  103.2 km/h"
    expect lines[stop + 1] == "901.2 s  {fault_report}"
    expect lines.last_items(3) == [
      "902.8 s  wheels    0.0    0.0    0.0    0.0 km/h",
      "",
      "9099 records offered: 38 held, 9060 overwritten, 1 refused",
    ]
  })
}

test "a saved log is shown as the ride's own is, and is never replaced" with scenarios {
  with_demo(() => {
    expect output_of("save stop.rcfr") == ""
    expect output_of("show stop.rcfr") == output_of("")

    saved = read_file_bytes("stop.rcfr") else panic("there's no file")
    expect run_command("save stop.rcfr") == failure(`"stop.rcfr": it already exists`)
    expect read_file_bytes("stop.rcfr") == saved

    cut = copy saved[..saved.size - 1]
    write_file("stop.rcfr", cut)
    expect run_command("show stop.rcfr") == failure("the log is damaged")
    expect run_command("save stop.rcfr").exit_code == 1 and read_file_bytes("stop.rcfr") == cut
  })
}

test "the ride's log has known bytes" with scenarios {
  with_demo(() => {
    expect output_of("save ride.log") == ""
    saved = read_file_bytes("ride.log") else panic("there's no file")
    expect saved.size == 821 and saved.ends_with(from_hex("83 cb 8e d9"))
  })
}

test "whatever fails during a save, the file is whole or isn't there" with scenarios {
  with_demo(() => check_all_or_nothing("save stop.rcfr"))
}

test "two saves at once act as if one came after the other" with scenarios {
  with_demo(() => check_concurrent("save stop.rcfr", "save stop.rcfr"))
}

test "a log whose records aren't the ride's is shown" with scenarios {
  with_demo(() => {
    write_file("other.rcfr", stop_log())
    expect output_of("show other.rcfr").lines() == [
      `unknown record: "bbbb"`,
      `unknown record: "cc"`,
      emergency_stop,
      `unknown record: "STOP"`,
      "",
      "5 records offered: 3 held, 1 overwritten, 1 refused",
    ]
  })
}

test "a record that's nearly the ride's, or isn't printable, gets one line" with scenarios {
  var recorder = Recorder.new(200, percent_after: 0)
  for text in ["", "M", "Wheel", "Wheels are fine", "M0000a\nb"] { _ = recorder.append(text) }
  _ = recorder.append([0x1b, 'c'])
  _ = recorder.append([0xff])
  expect_shown(edit recorder, [
    `unknown record: ""`,
    `unknown record: "M"`,
    `unknown record: "Wheel"`,
    `unknown record: "Wheels are fine"`,
    "unknown record, in hex: 4d30303030610a62",
    "unknown record, in hex: 1b63",
    "unknown record, in hex: ff",
    "",
    "7 records offered: 7 held, 0 overwritten, 0 refused",
  ])
}

test "plain text is shown whole, even where it has the shape of a ride's record" with scenarios {
  var recorder = Recorder.new(200, percent_after: 50)
  for text in ["Wheel 3 stuck", "Main brake failed"] { _ = recorder.append(text) }
  _ = recorder.trigger()
  for text in ["MAYDAY", "Motör heiß"] { _ = recorder.append(text) }
  for hex in ["4d 32 23 00 00 6c 6f 6f 70", "00 ff"] { _ = recorder.append(from_hex(hex)) }
  expect_shown(edit recorder, [
    `unknown record: "Wheel 3 stuck"`,
    `unknown record: "Main brake failed"`,
    emergency_stop,
    `unknown record: "MAYDAY"`,
    `unknown record: "Motör heiß"`,
    "901.0 s  loop",
    "unknown record, in hex: 00ff",
    "",
    "6 records offered: 6 held, 0 overwritten, 0 refused",
  ])
}

test "a tab, a line separator or a change of direction makes a text unprintable" with scenarios {
  var recorder = Recorder.new(200, percent_after: 0)
  for text in ["Main\tbrake failed", "Main brake\tfailed", "a\u{2028}b", "a\u{202e}b"] {
    _ = recorder.append(text)
  }

  expect_shown(edit recorder, [
    "15823088.1 s  brake failed",
    "unknown record, in hex: 4d61696e206272616b65096661696c6564",
    "unknown record, in hex: 61e280a862",
    "unknown record, in hex: 61e280ae62",
    "",
    "4 records offered: 4 held, 0 overwritten, 0 refused",
  ])
}

test "a ride's message has at most 250 bytes of text" with scenarios {
  var recorder = Recorder.new(1000, percent_after: 0)
  for size in [250, 251] {
    _ = recorder.append(concat([from_hex("4d 0a 00 00 00"), "a".repeat(size)]))
  }

  expect_shown(edit recorder, [
    "1.0 s  " + "a".repeat(250),
    "unknown record, in hex: 4d0a000000" + "61".repeat(251),
    "",
    "2 records offered: 2 held, 0 overwritten, 0 refused",
  ])
}

test "a stop that has no records after it is marked after the last one" with scenarios {
  var recorder = Recorder.new(100, percent_after: 40)
  expect recorder.append("gates open") == :stored and recorder.trigger()
  expect_shown(edit recorder, [
    `unknown record: "gates open"`,
    emergency_stop,
    "",
    "1 records offered: 1 held, 0 overwritten, 0 refused",
  ])
}

test "a ring that was only frozen by hand shows no stop" with scenarios {
  var recorder = Recorder.new(100, percent_after: 40)
  expect recorder.append("gates open") == :stored
  expect_shown(edit recorder, [
    `unknown record: "gates open"`,
    "",
    "1 records offered: 1 held, 0 overwritten, 0 refused",
  ])
}

test "a stop is marked in a log that has no records" with scenarios {
  var recorder = Recorder.new(100, percent_after: 40)
  expect recorder.trigger()
  expect_shown(edit recorder, [
    emergency_stop,
    "",
    "0 records offered: 0 held, 0 overwritten, 0 refused",
  ])
}

test "a stop is marked when its only report was too large" with scenarios {
  var recorder = Recorder.new(65_536, percent_after: 5)
  expect recorder.append("gates open") == :stored and recorder.trigger()
  expect recorder.append("!".repeat(4000)) == :too_large
  expect_shown(edit recorder, [
    `unknown record: "gates open"`,
    emergency_stop,
    "",
    "2 records offered: 1 held, 0 overwritten, 1 refused",
  ])
}

type SmallCapacity = Int where 4 <= it <= 100
type Step = append(List<u8>) | trigger | freeze | rearm

test "any log shows one stop between its two sides if it was triggered, and otherwise none" (
  capacity: SmallCapacity,
  percent_after: Percent,
  steps: List<Step>,
) with scenarios {
  var recorder = Recorder.new(capacity, percent_after), has_stopped = false
  for step in steps {
    match step {
      :append(record) => _ = recorder.append(record)
      :trigger => if recorder.trigger() { has_stopped = true }
      :freeze => recorder.freeze()
      :rearm => if recorder.rearm() { has_stopped = false }
    }
  }

  var lines = recorder.records().map(record => telemetry.describe(record.bytes()))
  lead_up = recorder.records().filter(record => not record.is_after_trigger).size
  if has_stopped { lines.insert(lead_up, emergency_stop) }

  Counts { offered, held, overwritten, refused } = recorder.counts()
  counts = "{offered} records offered: {held} held, {overwritten} overwritten, {refused} refused"
  expect_shown(edit recorder, lines.map(line => line[..]) + ["", counts])
}

test "each failure gives one line on standard error, and nothing else" with scenarios {
  with_demo(() => {
    for arguments in ["save", "show", "save a b", "show a b", "print a", "--help"] {
      expect run_command(arguments)
        == CommandResult { exit_code: 2, stderr: "usage: demo [save FILE | show FILE]\n" }
    }

    expect run_command("show none") == failure(`"none": no such file or folder`)
    expect run_command("save none/stop") == failure(`"none/stop": no such file or folder`)

    write_file("empty", "")
    write_file("later", "RCFR2")
    expect run_command("show empty") == failure("it isn't a flight recorder's log")
    expect run_command("show later") == failure("the log is of an unknown version")
  })
}
