// Turns on `whole_checks`, as a user would.
import scrubber { Finding, Options, Scrubber, Spot, Tally, Tick }
import scrubber/mirror { Mirror, Shape, Stamp }
import scrubber/simulator { SimulatedMirror }
import ./helpers { full_mirror, restart, spots_read }

const four_reads = Options { read_budget: 4, whole_checks: true }

// Writes bytes that the block hasn't held before.
fn write_anew(edit disks: SimulatedMirror, block: Size) {
  disks.write(block, u32(disks.stamp(block)?.generation else 0).le_bytes())
}

fn write_every_block(edit disks: SimulatedMirror) {
  for block in 0..disks.shape.blocks { write_anew(edit disks, block) }
}

// Returns the ticks that it takes to complete a pass. `between` comes before each.
fn run_pass(
  edit patrol: Scrubber,
  edit disks: SimulatedMirror,
  between: fn(edit SimulatedMirror),
  foreground: Size = 0,
) -> List<Tick> {
  var ticks = List<Tick>()
  while ticks.last()?.completed_pass != true {
    expect ticks.size < 1000
    between(edit disks)
    ticks.push(with Mirror = edit disks { patrol.tick(foreground) })
  }

  ticks
}

fn do_nothing(edit _disks: SimulatedMirror) {}

fn reads_of(ticks: [Tick]) -> List<Int> { ticks.map(tick => Int(tick.reads)) }

fn copies_of(blocks: [Size]) -> List<Spot> {
  blocks.flat_map(block => List.filled_by(3, disk => Spot { disk, block }))
}

// Makes so many ticks, none of which may touch the mirror or change the report.
fn expect_waits(edit patrol: Scrubber, ticks: Size, foreground: Size = 0) {
  before = (patrol.report, Mirror.first_allocated.calls.size, Mirror.read.calls.size)
  for _ in 0..ticks { expect patrol.tick(foreground) == Tick {} }
  expect (patrol.report, Mirror.first_allocated.calls.size, Mirror.read.calls.size) == before
}

test "the option is off by default" { expect not Options {}.whole_checks }

test "a tick leaves a read unused rather than split a check" {
  (whole_checks, reads) = each<(Bool, List<Int>)>((true, [3, 3, 3, 3]), (false, [4, 4, 4]))
  var disks = full_mirror(4, disks: 3)
  var patrol = Scrubber(disks.shape, Options { ..four_reads, whole_checks })
  expect reads_of(run_pass(edit patrol, edit disks, do_nothing)) == reads
  expect spots_read() == copies_of([0, 1, 2, 3])
  expect "{patrol.report}" == "4 of 4 blocks covered in 12 reads: 0 mended, 0 unmended, 0 lost"
}

test "writes between ticks hide a dead copy only if the option is off" {
  whole_checks = each(true, false)
  var disks = full_mirror(4, disks: 3)
  var patrol = Scrubber(disks.shape, Options { ..four_reads, whole_checks })
  disks.damage(2, 1, :dead)
  findings = run_pass(edit patrol, edit disks, write_every_block).map(tick => tick.findings)
  if whole_checks {
    expect findings == [[], [:unmended(Spot { disk: 2, block: 1 })], [], []]
    expect patrol.report.latest_pass == Tally { reads: 12, checked: 4, unmended: 1 }
  } else {
    expect findings == [[], [], [:unverified(1)], []]
    expect patrol.report.latest_pass == Tally { reads: 15, checked: 5, overtaken: 2, unverified: 1 }
  }
}

test "64 blocks that are written before every tick take 192 reads, where they took 255" {
  (whole_checks, tally) = each(
    (true, Tally { reads: 192, checked: 64 }),
    (false, Tally { reads: 255, checked: 85, overtaken: 42, unverified: 21 }),
  )

  var disks = full_mirror(64, disks: 3)
  var patrol = Scrubber(disks.shape, Options { ..four_reads, whole_checks })
  for _ in 0..2 {
    _ = run_pass(edit patrol, edit disks, write_every_block)
    expect patrol.report.latest_pass == tally
  }
}

test "foreground traffic comes out first, and unused reads are neither counted nor saved" {
  var disks = full_mirror(1000, disks: 3)
  var patrol = Scrubber(disks.shape, Options { whole_checks: true })
  with Mirror = edit disks {
    for (foreground, reads) in [(0, 255), (251, 3), (250, 6), (256, 0), (0, 255)] {
      expect patrol.tick(foreground) == Tick { reads }
    }
  }

  expect patrol.report.latest_pass == Tally { reads: 519, checked: 173 }
}

// A mirror on which a block is written just after its first copy is read, for so many checks.
type WritesDuringCheck { disks: SimulatedMirror, writes_left: Size }

WritesDuringCheck is Mirror {
  fn first_allocated(edit self, start: Size, end: Size) -> Stamp? {
    with Mirror = edit @disks { Mirror.first_allocated(start, end) }
  }

  fn read(edit self, disk: Size, block: Size, edit buffer: [u8]) -> Mirror.read {
    answer = with Mirror = edit @disks { Mirror.read(disk, block, edit buffer) }
    if disk == 0 and @writes_left > 0 {
      @writes_left -= 1
      write_anew(edit @disks, block)
    }

    answer
  }

  fn mend(self, _disk: Size, _stamp: Stamp, _bytes: [u8]) -> Mirror.mend {
    panic("no copy is damaged")
  }
}

test "a second check that doesn't fit comes in the next tick, and is still the second" {
  writes = each(1, 2)
  var racing = WritesDuringCheck { disks: full_mirror(1, disks: 3), writes_left: writes }
  var patrol = Scrubber(racing.disks.shape, Options { read_budget: 5, whole_checks: true })
  findings: List<Finding> = if writes == 2 { [:unverified(0)] } else { [] }
  with Mirror = edit racing {
    expect patrol.tick() == Tick { reads: 3 }
    if each(false, true) { restart(edit patrol) }

    expect patrol.tick() == Tick { reads: 3, findings, completed_pass: true }
  }

  expect patrol.report.latest_pass
    == Tally { reads: 6, checked: 2, overtaken: writes, unverified: findings.size }
}

test "a restored scrubber has the option that it's given now" {
  (whole_checks, reads, total) =
    each<(Bool, List<Int>, Int)>((true, [3, 3, 3], 13), (false, [4, 4, 1], 12))
  var disks = full_mirror(4, disks: 3)
  var patrol = Scrubber(disks.shape, Options { ..four_reads, whole_checks: not whole_checks })
  with Mirror = edit disks { _ = patrol.tick() }
  saved = patrol.checkpoint(7)
  patrol = Scrubber.restore(saved, 7, disks.shape, Options { ..four_reads, whole_checks })
  expect reads_of(run_pass(edit patrol, edit disks, do_nothing)) == reads
  expect spots_read().last_items(9) == copies_of([1, 2, 3])[..]
  expect patrol.report.latest_pass == Tally { reads: total, checked: 4 }
}

test "a tick with too few reads left doesn't go on over free blocks" {
  var disks = SimulatedMirror(Shape { disks: 3, blocks: 8, block_size: 4 })
  disks.write(5, "data")
  var patrol = Scrubber(disks.shape, four_reads)
  expect run_pass(edit patrol, edit disks, do_nothing)
    == [Tick { reads: 3 }, Tick { completed_pass: true }]
}

test "with one disk, the option changes nothing" {
  var disks = full_mirror(10, disks: 1)
  var patrol = Scrubber(disks.shape, Options { ..four_reads, whole_checks: each(true, false) })
  expect reads_of(run_pass(edit patrol, edit disks, do_nothing)) == [4, 4, 2]
}

// Rule 6 in NOTES.md.
test "a pass ends even if the budget or the traffic never leaves room for a whole check" {
  (room, reads) = each<(Int, List<Int>)>((1, [1, 1, 1, 1, 1, 1]), (2, [2, 1, 2, 1]))
  foreground = each(0, 254)
  var disks = full_mirror(2, disks: 3)
  var patrol = Scrubber(disks.shape, Options { read_budget: foreground + room, whole_checks: true })
  disks.damage(0, 1, :unreadable)
  expect reads_of(run_pass(edit patrol, edit disks, do_nothing, foreground))
    == List.filled(16, 0) + reads
  expect "{patrol.report}" == "2 of 2 blocks covered in 6 reads: 1 mended, 0 unmended, 0 lost"
}

test "the tick after a short one finishes its check, and splits no other" {
  (foreground, reads) = each((254, 1), (253, 1), (252, 4), (250, 4), (0, 256))
  var disks = full_mirror(100, disks: 3)
  var patrol = Scrubber(disks.shape, Options { whole_checks: true })
  with Mirror = edit disks {
    expect_waits(edit patrol, 16, foreground: 254)
    expect patrol.tick(foreground: 254) == Tick { reads: 2 }
    expect patrol.tick(foreground) == Tick { reads }
  }
}

test "short ticks between longer ones don't hide a dead copy" {
  var disks = full_mirror(64, disks: 3), patrol = Scrubber(disks.shape, four_reads)
  disks.damage(2, 1, :dead)
  for number in 1..=128 {
    write_every_block(edit disks)
    is_short = number % 2 == 1
    tick = with Mirror = edit disks {
      patrol.tick(foreground: if is_short { 3 } else { 0 })
    }

    findings: List<Finding> = if number == 4 { [:unmended(Spot { disk: 2, block: 1 })] } else { [] }
    expect tick.findings == findings
    expect tick.reads == (if is_short { 0 } else { 3 }) and tick.completed_pass == (number == 128)
  }

  expect patrol.report.latest_pass == Tally { reads: 192, checked: 64, unmended: 1 }
}

const two_reads = Options { read_budget: 2, whole_checks: true }

test "only the first 16 short ticks wait, even if a pass ends after them" {
  whole_checks = each(true, false)
  var disks = full_mirror(1, disks: 3)
  var patrol = Scrubber(disks.shape, Options { ..two_reads, whole_checks })
  with Mirror = edit disks {
    if whole_checks { expect_waits(edit patrol, 16) }
    expect patrol.tick() == Tick { reads: 2 }
    expect patrol.tick() == Tick { reads: 1, completed_pass: true }
    expect patrol.tick() == Tick { reads: 2 }
  }
}

test "short ticks wait even if every block is free" {
  var disks = SimulatedMirror(Shape { disks: 3, blocks: 4, block_size: 8 })
  var patrol = Scrubber(disks.shape, two_reads)
  with Mirror = edit disks {
    expect_waits(edit patrol, 16)
    for _ in 17..=18 { expect patrol.tick() == Tick { completed_pass: true } }
  }
}

test "a restore starts the count of short ticks again" {
  var disks = full_mirror(1, disks: 3), patrol = Scrubber(disks.shape, two_reads)
  with Mirror = edit disks {
    expect_waits(edit patrol, 10)
    restart(edit patrol)
    expect_waits(edit patrol, 16)
    expect patrol.tick() == Tick { reads: 2 }
  }
}

test "a tick with room starts the count again, and one that's paused or has no reads isn't counted" {
  var disks = full_mirror(4, disks: 3), patrol = Scrubber(disks.shape, four_reads)
  (is_paused, foreground) = each((false, 4), (true, 3), (true, 0))
  with Mirror = edit disks {
    expect_waits(edit patrol, 10, foreground: 3)
    if is_paused { patrol.pause() }
    expect_waits(edit patrol, 5, foreground)
    patrol.resume()
    expect_waits(edit patrol, 6, foreground: 3)
    expect patrol.tick(foreground: 3) == Tick { reads: 1 }
    expect patrol.tick() == Tick { reads: 2 }
    expect_waits(edit patrol, 16, foreground: 3)
    expect patrol.tick(foreground: 3) == Tick { reads: 1 }
  }
}

test "a tick that waits doesn't start the next pass" {
  var disks = full_mirror(1, disks: 3), patrol = Scrubber(disks.shape, four_reads)
  with Mirror = edit disks {
    expect patrol.tick() == Tick { reads: 3, completed_pass: true }
    expect_waits(edit patrol, 16, foreground: 3)
  }

  expect patrol.has_covered(0) and patrol.report.latest_pass.reads == 3
}
