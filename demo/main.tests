import system { FakeLog, FakeStdout }

test "the log shows the bearing fail, the fault report and the train come to rest" {
  var stdout = FakeStdout.new()
  code = with Console = edit stdout, Log = FakeLog.new() { main() }
  expect code == 0

  output = stdout.out.utf8_lossy()
  lines = output.lines()
  stop = try lines.find_where(line => line.contains("EMERGENCY STOP"))
  expect lines[0] == "899.3 s  wheels   63.2   63.2   63.2   63.2 km/h"
  expect lines[stop - 1] == "901.2 s  wheels  103.2  103.2   82.5  103.2 km/h"
  expect lines[stop + 1] == "901.2 s  {fault_report}"
  expect lines.last_items(3) == [
    "902.8 s  wheels    0.0    0.0    0.0    0.0 km/h",
    "",
    "9099 records offered: 38 held, 9060 overwritten, 1 refused",
  ]
}
