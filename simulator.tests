fn written() -> SimulatedMirror {
  var disks = SimulatedMirror(Shape { disks: 2, blocks: 8, block_size: 4 })
  disks.write(3, "old!")
  disks
}

fn SimulatedMirror.text(self, disk: Size, block: Size) -> Text? {
  (try @peek(disk, block)).utf8_lossy()
}

expect checksum("123456789") == 0xe306_9283  // CRC-32C's published check value

test "a write reaches every disk, and only allocated blocks are found" {
  var disks = written()
  disks.write(5, "gone")
  disks.free(5)
  expect disks.text(0, 3) == "old!" and disks.text(1, 3) == "old!"
  with Mirror = edit disks {
    expect Mirror.first_allocated(0, 8)?.block == 3
    expect Mirror.first_allocated(3, 4)?.checksum == checksum("old!")
    expect Mirror.first_allocated(0, 3) is none and Mirror.first_allocated(4, 8) is none
  }
}

test "a flipped bit silently changes one copy" {
  var disks = written()
  disks.damage(1, 3, :flipped(13))
  expect disks.text(0, 3) == "old!" and disks.text(1, 3) == "oLd!"
}

test "a write heals an unreadable spot, but not a dead one" {
  var disks = written()
  disks.damage(0, 3, :unreadable)
  disks.damage(1, 3, :dead)
  disks.damage(1, 3, :unreadable)
  expect disks.text(0, 3) is none and disks.text(1, 3) is none
  disks.write(3, "new!")
  expect disks.text(0, 3) == "new!" and disks.text(1, 3) is none
}

test "a mend is refused once the block has been written or freed" {
  var disks = written()
  stamp = disks.stamp(3) else panic("block 3 was written")
  if each(false, true) { disks.free(3) }

  // Even the same bytes are a newer write.
  if disks.stamp(3) is not none or each(false, true) { disks.write(3, each("old!", "new!")) }
  before = disks.text(0, 3)
  with Mirror = edit disks { expect Mirror.mend(0, stamp, "oops") == :stale }
  expect disks.text(0, 3) == before
}
