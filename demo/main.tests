import system { FakeLog, FakeStdout }

test "the essay is dropped, and not a second quiz" {
  var stdout = FakeStdout.new()
  code = with Console = edit stdout, Log = FakeLog.new() { main() }
  expect code == 0
  expect stdout.out.utf8_lossy().lines() == [
    "Dropped: Quiz 1, Essay",
    "Grade: 222 of 270, or 82.2%",
    "Dropping 0: 73.4% to 73.4%",
    "Dropping 1: 70.6% to 80.0%",
    "Dropping 2: 70.0% to 82.2%",
    "Dropping 3: 76.8% to 80.0%",
  ]
}
