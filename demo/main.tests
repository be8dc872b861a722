import system { FakeLog, FakeStdout }

test "the demo mends the scratch, apart from the block that's bad on both disks" {
  var stdout = FakeStdout.new()
  with Console = edit stdout, Log = FakeLog.new() { main() }
  expect stdout.out.ends_with("29 mended, 1 unmended, 1 lost\n")
}
