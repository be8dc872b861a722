// A disk says that a write is done, but keeps its old bytes.
import codec
import scrubber { Finding, Options, Scrubber, Spot, Tally, Tick }
import scrubber/mirror { Mirror, Shape, checksum }
import scrubber/simulator { SimulatedMirror }
import ./helpers { leave_with, mirror_of_newer, newer, older, restart, spots_read }

expect codec.hex(older) == "6f6c64219273ce47" and codec.hex(newer) == "6e657721892cb90c"
expect checksum(older) == checksum(newer)

// Returns a mirror of one block, to which each of these has been written.
fn mirror_after(writes: [List<u8>], disks: Size = 2) -> SimulatedMirror {
  var mirror = SimulatedMirror(Shape { disks, blocks: 1, block_size: writes[0].size })
  for bytes in writes { mirror.write(0, bytes) }
  mirror
}

fn copies(disks: SimulatedMirror) -> List<List<u8>?> {
  List.filled_by(disks.shape.disks, disk => disks.peek(disk, 0).map(bytes => copy bytes))
}

test "each pass names a block whose copies pass but differ, until it's written again" {
  var disks = mirror_after([older, newer]), patrol = Scrubber(disks.shape)
  leave_with(edit disks, 0, 0, older)
  for _ in 0..3 {
    expect (with Mirror = edit disks { patrol.tick() })
      == Tick { reads: 2, findings: [:conflict(0)], completed_pass: true }
    expect "{patrol.report}"
      == "1 of 1 blocks covered in 2 reads: 0 mended, 0 unmended, 0 lost, 1 in conflict"
    expect copies(disks) == [older, newer]
  }

  expect patrol.report.all_passes.conflicts == 3
  restart(edit patrol)
  expect patrol.report.all_passes.conflicts == 3 and patrol.report.latest_pass.conflicts == 1

  disks.write(0, newer)
  expect (with Mirror = edit disks { patrol.tick() }) == Tick { reads: 2, completed_pass: true }
  expect "{patrol.report}" == "1 of 1 blocks covered in 2 reads: 0 mended, 0 unmended, 0 lost"
}

test "a third copy neither gets the old bytes nor settles which are right" {
  var disks = mirror_after([older, newer], disks: 3), patrol = Scrubber(disks.shape)
  dropped_by = each(0..3)
  leave_with(edit disks, dropped_by, 0, older)
  if each(true, false) { disks.damage((dropped_by + each(2, 1)) % 3, 0, :unreadable) }
  before = copies(disks)
  expect (with Mirror = edit disks { patrol.tick() })
    == Tick { reads: 3, findings: [:conflict(0)], completed_pass: true }
  expect copies(disks) == before
  expect "{patrol.report}"
    == "1 of 1 blocks covered in 3 reads: 0 mended, 0 unmended, 0 lost, 1 in conflict"
}

test "a copy that differs because it's damaged is mended, and isn't a conflict" {
  var disks = mirror_after([newer]), patrol = Scrubber(disks.shape)
  disks.damage(1, 0, :flipped(63))
  expect (with Mirror = edit disks { patrol.tick() }).findings
    == [:mended(Spot { disk: 1, block: 0 })]
  expect copies(disks) == [newer, newer]
}

test "a write that both disks take in the middle of a check isn't a conflict" {
  var disks = mirror_after([older]), patrol = Scrubber(disks.shape, Options { read_budget: 1 })
  for number in 1..=4 {
    if number == 2 { disks.write(0, newer) }
    expect (with Mirror = edit disks { patrol.tick() })
      == Tick { reads: 1, completed_pass: number == 4 }
  }

  expect patrol.report.latest_pass == Tally { reads: 4, checked: 2, overtaken: 1 }
}

test "a conflict takes its place among a tick's findings" {
  var disks = mirror_of_newer(3), patrol = Scrubber(disks.shape)
  leave_with(edit disks, 0, 0, older)
  disks.damage(1, 1, :unreadable)
  for disk in 0..2 { disks.damage(disk, 2, :dead) }
  expect (with Mirror = edit disks { patrol.tick() }).findings
    == [:conflict(0), :mended(Spot { disk: 1, block: 1 }), :lost(2)]
  expect "{patrol.report}"
    == "3 of 3 blocks covered in 6 reads: 1 mended, 0 unmended, 1 lost, 1 in conflict"
}

test "a write that one disk drops in the middle of a check is a conflict in the second check" {
  var disks = mirror_after([older]), patrol = Scrubber(disks.shape, Options { read_budget: 1 })
  with Mirror = edit disks { expect patrol.tick() == Tick { reads: 1 } }
  disks.write(0, newer)
  leave_with(edit disks, 0, 0, older)
  with Mirror = edit disks {
    for _ in 2..=3 { expect patrol.tick() == Tick { reads: 1 } }
    expect patrol.tick() == Tick { reads: 1, findings: [:conflict(0)], completed_pass: true }
  }

  expect patrol.report.latest_pass == Tally { reads: 4, checked: 2, overtaken: 1, conflicts: 1 }
}

test "a restart forgets the conflict that a check had seen, so a write in between settles it" {
  var disks = mirror_after([newer], disks: 3)
  leave_with(edit disks, 0, 0, older)
  var patrol = Scrubber(disks.shape, Options { read_budget: 2 })
  with Mirror = edit disks { expect patrol.tick() == Tick { reads: 2 } }
  saved = patrol.checkpoint(7)
  is_written = each(false, true)
  if is_written { disks.write(0, newer) }
  patrol = Scrubber.restore(saved, 7, disks.shape, patrol.options)
  findings: List<Finding> = if is_written { [] } else { [:conflict(0)] }
  with Mirror = edit disks {
    expect patrol.tick() == Tick { reads: 2 }
    expect patrol.tick() == Tick { reads: 1, findings, completed_pass: true }
  }

  expect spots_read().map(spot => Int(spot.disk)) == [0, 1, 0, 1, 2]
  expect patrol.report.latest_pass == Tally { reads: 5, checked: 1, conflicts: findings.size }
}

test "a conflict is searched around" {
  var disks = mirror_of_newer(8)
  leave_with(edit disks, each(0, 1), 4, older)
  var patrol = Scrubber(disks.shape, Options { segment_blocks: 1, region_segments: 1 })
  with Mirror = edit disks {
    expect patrol.tick().findings == [:conflict(4)]
    expect Mirror.read.calls.map(call => Int(call.args.block))
      == [0, 4, 5, 3, 2, 6, 1, 7].flat_map(block => [block, block])
  }
}

test "a write that's dropped in the middle of a check is found by that pass" {
  (first, finding) = each((1, Finding.mended(Spot { disk: 1, block: 0 })), (0, Finding.lost(0)))
  var disks = mirror_after([copy "data".bytes])
  var patrol = Scrubber(disks.shape, Options { read_budget: 1 })
  with Mirror = edit disks { expect patrol.tick() == Tick { reads: 1 } }
  disks.write(0, "eata")
  for disk in first..2 { leave_with(edit disks, disk, 0, "data") }
  with Mirror = edit disks {
    for _ in 2..=3 { expect patrol.tick() == Tick { reads: 1 } }
    expect patrol.tick() == Tick { reads: 1, findings: [finding], completed_pass: true }
  }

  Tally { reads, checked, overtaken, .. } = patrol.report.latest_pass
  expect (reads, checked, overtaken) == (4, 2, 1)
}

// README.md warns of what the next two tests show, and gives the remedy in the third.

test "if the only copy that passes is old, it's taken as good" {
  var disks = mirror_after([older, newer]), patrol = Scrubber(disks.shape)
  leave_with(edit disks, 0, 0, older)
  disks.damage(1, 0, :flipped(63))
  expect (with Mirror = edit disks { patrol.tick() }).findings
    == [:mended(Spot { disk: 1, block: 0 })]
  expect copies(disks) == [older, older]
}

// Returns two versions of a block that holds its own CRC-32C, and two of one that's a checkpoint.
fn versions() -> List<(List<u8>, List<u8>)> {
  patrol = Scrubber(Shape { disks: 2, blocks: 1, block_size: 8 })
  [(older, newer), (patrol.checkpoint(7), patrol.checkpoint(8))]
}

test "a fixed header or padding doesn't tell the versions of such a block apart" {
  header = each("", "head")
  padding = List.filled(each(0, 300), each(u8(0), 255))
  for (first, second) in versions() {
    expect first != second
    expect checksum(concat([header, first, padding])) == checksum(concat([header, second, padding]))
  }
}

test "a count of writes that its own CRC-32C doesn't cover does" (count: u32) {
  for (first, second) in versions() {
    writes = [concat([first, count.le_bytes()]), concat([second, (count +% 1).le_bytes()])]
    var disks = mirror_after(writes), patrol = Scrubber(disks.shape)
    leave_with(edit disks, 0, 0, writes[0])
    disks.damage(1, 0, :flipped(63))
    expect (with Mirror = edit disks { patrol.tick() }).findings == [:lost(0)]
  }
}
