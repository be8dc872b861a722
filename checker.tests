import ./simulator { Damage, SimulatedMirror }

const shape = Shape { disks: 3, blocks: 2, block_size: 4 }

// Returns a mirror in which block 1 is allocated, and a checker that has started on it.
fn started() -> (SimulatedMirror, Checker) {
  var disks = SimulatedMirror(shape), checker = Checker(shape)
  disks.write(1, "old!")
  checker.start(disks.stamp(1) else panic("block 1 was written"))
  (disks, checker)
}

fn Checker.finish(edit self) -> (Verdict, List<Finding>) {
  var findings = List<Finding>()
  loop {
    if @read_next(edit findings) is some(verdict) { return (verdict, findings) }
  }
}

fn copies(disks: SimulatedMirror) -> List<Text> {
  List.filled_by(3, disk => disks.peek(disk, 1).map(bytes => bytes.utf8_lossy()) else "????")
}

test "every mix of damage is mended if one copy is good, and is otherwise left alone" {
  var (disks, checker) = started()
  var expected = List<Finding>(), mended = List<Text>()
  for disk in 0..3 {
    damage: Damage? = each(none, :flipped(5), :unreadable, :dead)
    mended.push(if damage is some(:dead) { "????" } else { "old!" })
    if damage is some(kind) {
      disks.damage(disk, 1, kind)
      spot = Spot { disk, block: 1 }
      expected.push(if kind is :dead { :unmended(spot) } else { :mended(spot) })
    }
  }

  before = copies(disks)
  (verdict, findings) = with Mirror = edit disks { checker.finish() }
  expect verdict == if expected.is_empty() { :healthy } else { :damaged }
  if expected.size == 3 {
    expect findings == [:lost(1)] and copies(disks) == before
  } else {
    expect findings == expected and copies(disks) == mended
  }
}

test "a write in the middle of a check is neither undone nor taken for damage" {
  var (disks, checker) = started()
  disks.damage(each(0..3), 1, :flipped(0))
  var early = List<Finding>()
  for _ in 0..each(0..3) {
    with Mirror = edit disks { expect checker.read_next(edit early) is none }
  }

  disks.write(1, "new!")
  expect (with Mirror = edit disks { checker.finish() }) == (:overtaken, [])
  expect early.is_empty() and copies(disks) == ["new!", "new!", "new!"]
}

test "a write or a free overtakes a check, even if every copy passes" {
  var (disks, checker) = started()
  var early = List<Finding>()
  for _ in 0..each(0..3) {
    with Mirror = edit disks { expect checker.read_next(edit early) is none }
  }

  if each(true, false) { disks.write(1, "old!") } else { disks.free(1) }
  expect (with Mirror = edit disks { checker.finish() }) == (:overtaken, [])
}

test "a block that's freed in the middle of its check isn't called lost" {
  var (disks, checker) = started()
  for disk in 0..3 { disks.damage(disk, 1, :unreadable) }
  disks.free(1)
  expect (with Mirror = edit disks { checker.finish() }) == (:overtaken, [])
}

test "a block that's written again with the same bytes isn't called lost" {
  var (disks, checker) = started()
  for disk in 0..3 { disks.damage(disk, 1, :unreadable) }
  var early = List<Finding>()
  for _ in 0..2 {
    with Mirror = edit disks { expect checker.read_next(edit early) is none }
  }

  disks.write(1, "old!")
  disks.damage(2, 1, :unreadable)
  expect (with Mirror = edit disks { checker.finish() }) == (:overtaken, [])
}

test "a mend that the mirror refuses as stale isn't reported, and ends the mending" {
  var (disks, checker) = started()
  for disk in 0..2 { disks.damage(disk, 1, :unreadable) }
  with Mirror = edit disks {
    Mirror.mend.answer_next(:stale)
    expect checker.finish() == (:overtaken_in_mending, [])
    expect Mirror.mend.calls.size == 1
  }
}

test "a failed read doesn't pass on the strength of what the buffer held before" {
  var (disks, checker) = started()
  expect (with Mirror = edit disks { checker.finish() }) == (:healthy, [])
  for disk in 0..3 { disks.damage(disk, 1, :unreadable) }
  checker.start(disks.stamp(1) else panic("block 1 was written"))
  expect (with Mirror = edit disks { checker.finish() }) == (:damaged, [:lost(1)])
}
