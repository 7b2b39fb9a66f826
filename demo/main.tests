import system { FakeLog, FakeStdout }

test "the demo's last look at the chip finds the other files, and no source" {
  var stdout = FakeStdout.new()
  code = with Console = edit stdout, Log = FakeLog.new() { main() }
  expect code == 0

  printed = stdout.out.utf8_lossy()
  expect printed.contains("blocks [2] refused to erase")
  expect printed.ends_with("erased blocks [2]\n  block 1: rain at six\n  block 3: taxi: 14.50\n")
}
