import system { FakeLog, FakeStdout }

test "the demo mends the scratch, apart from the block that's bad on both disks" {
  var stdout = FakeStdout.new()
  with Console = edit stdout, Log = FakeLog.new() { main() }
  expect stdout.out.ends_with("29 mended, 1 unmended, 1 lost\n")
}

test "the map marks an unverified block, over a repair but not over worse news" {
  doubt = Finding.unverified(9)
  spot = scrubber.Spot { disk: 0, block: 10 }
  (other, expected) = each(
    (Finding.mended(spot), ".?."),
    (Finding.unmended(spot), ".!."),
    (Finding.lost(10), ".X."),
    (Finding.conflict(10), ".C."),
  )

  expect map(Scrubber(shape, options), each([doubt, other], [other, doubt])).starts_with(expected)
}
