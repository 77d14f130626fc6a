import system { FakeLog, FakeStdout }

test "the cart brakes for the bend from three stations away" {
  var stdout = FakeStdout.new()
  code = with Console = edit stdout, Log = FakeLog.new() { main() }
  expect code == 0

  output = stdout.out.utf8_lossy()
  expect output.contains("  dryer       1.50 m/s  held down by the bend start\n")
  expect output.contains("  falling from labeler to bend start, because of the bend start\n")
  expect output.ends_with("the dryer can't have 1.8 m/s, since the bend start holds it to 1.50\n")
}
