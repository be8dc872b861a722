// A block is written in the middle of its check, so it gets a second one.
import scrubber { Finding, Options, Scrubber, Spot, Tally, Tick }
import scrubber/mirror { Mirror, Shape, Stamp }
import scrubber/simulator { SimulatedMirror }
import ./helpers { finish_pass, full_mirror }

test "a block that's written in every tick doesn't hold up the pass" {
  var disks = full_mirror(1), patrol = Scrubber(disks.shape, Options { read_budget: 1 })
  for text in ["1st!", "2nd!", "3rd!", "4th!"] {
    disks.write(0, text)
    with Mirror = edit disks { _ = patrol.tick() }
  }

  expect patrol.report.completed_passes == 1
  expect patrol.report.latest_pass == Tally { reads: 4, checked: 2, overtaken: 2, unverified: 1 }
}

test "a block that's freed in the middle of its check gets no second one" {
  var disks = full_mirror(1), patrol = Scrubber(disks.shape, Options { read_budget: 1 })
  with Mirror = edit disks { expect patrol.tick() == Tick { reads: 1 } }
  disks.free(0)
  with Mirror = edit disks {
    expect patrol.tick() == Tick { reads: 1 }
    expect patrol.tick() == Tick { completed_pass: true }
  }

  expect patrol.report.latest_pass == Tally { reads: 2, checked: 1, overtaken: 1 }
}

test "the report says so if writes kept a block from being verified" {
  var disks = full_mirror(1), patrol = Scrubber(disks.shape, Options { read_budget: 1 })
  for disk in 0..2 { disks.damage(disk, 0, :dead) }
  while patrol.report.completed_passes < 2 {
    disks.write(0, "busy")
    with Mirror = edit disks { _ = patrol.tick() }
  }

  expect "{patrol.report}"
    == "1 of 1 blocks covered in 4 reads: 0 mended, 0 unmended, 0 lost, 1 unverified"
}

// Writes bytes that no block has held before to each of these, and then makes the numbered tick.
fn tick_after_writes(
  edit patrol: Scrubber,
  edit disks: SimulatedMirror,
  blocks: [Size],
  number: Int,
) -> Tick {
  for block in blocks { disks.write(block, "w{number.zero_pad(3)}") }
  with Mirror = edit disks { patrol.tick() }
}

// Returns a pair of disks on which only block 5 of 8 is allocated, and is dead on both.
fn mirror_with_dead_block() -> SimulatedMirror {
  var disks = SimulatedMirror(Shape { disks: 2, blocks: 8, block_size: 4 })
  disks.write(5, "data")
  for disk in 0..2 { disks.damage(disk, 5, :dead) }
  disks
}

test "a dead block that's written before every tick is named as unverified by each pass" {
  var disks = mirror_with_dead_block(), patrol = Scrubber(disks.shape, Options { read_budget: 1 })
  for number in 1..=9 {
    tick = tick_after_writes(edit patrol, edit disks, [5], number)
    expected: List<Finding> = if number is 4 | 9 { [:unverified(5)] } else { [] }
    expect tick.findings == expected and tick.completed_pass == (number == 5)
  }

  expect patrol.report.latest_pass.unverified == 1 and patrol.report.all_passes.unverified == 2
}

test "an unverified block is found to be lost once its writes are held off" {
  var disks = mirror_with_dead_block(), patrol = Scrubber(disks.shape, Options { read_budget: 1 })
  for number in 1..=4 { _ = tick_after_writes(edit patrol, edit disks, [5], number) }
  with Mirror = edit disks {
    expect patrol.tick() == Tick { completed_pass: true }
    expect patrol.tick() == Tick { reads: 1 }
    expect patrol.tick() == Tick { reads: 1, findings: [:lost(5)] }
    expect patrol.tick() == Tick { completed_pass: true }
  }

  expect patrol.report.latest_pass.unverified == 0 and patrol.report.all_passes.unverified == 1
}

test "each busy block is named, and the report's text counts them all" {
  var disks = full_mirror(2), patrol = Scrubber(disks.shape, Options { read_budget: 1 })
  for number in 1..=8 {
    expect tick_after_writes(edit patrol, edit disks, [0, 1], number) == match number {
      4 => Tick { reads: 1, findings: [:unverified(0)] }
      8 => Tick { reads: 1, findings: [:unverified(1)], completed_pass: true }
      else => Tick { reads: 1 }
    }
  }

  expect "{patrol.report}"
    == "2 of 2 blocks covered in 8 reads: 0 mended, 0 unmended, 0 lost, 2 unverified"
}

test "an unverified block takes its place among a tick's findings" {
  var disks = full_mirror(2), patrol = Scrubber(disks.shape)
  disks.damage(1, 1, :unreadable)
  for (foreground, text) in [(255, "1st!"), (254, "2nd!")] {
    with Mirror = edit disks { expect patrol.tick(foreground).findings.is_empty() }
    disks.write(0, text)
  }

  expect (with Mirror = edit disks { patrol.tick() }) == Tick {
    reads: 3,
    findings: [:unverified(0), :mended(Spot { disk: 1, block: 1 })],
    completed_pass: true,
  }
}

test "a dead spot in a block that was overtaken is reported by that pass, and the next" {
  var disks = full_mirror(1), patrol = Scrubber(disks.shape, Options { read_budget: 1 })
  disks.damage(0, 0, :dead)
  with Mirror = edit disks { _ = patrol.tick() }
  disks.write(0, "new!")
  with Mirror = edit disks {
    for _ in 0..2 {
      expect finish_pass(edit patrol) == [:unmended(Spot { disk: 0, block: 0 })]
    }
  }

  expect patrol.report.latest_pass.overtaken == 0 and patrol.report.all_passes.overtaken == 1
}

test "a block that's written and then damaged during a pause is mended by that pass" {
  var disks = full_mirror(4), patrol = Scrubber(disks.shape)
  with Mirror = edit disks { expect patrol.tick(foreground: 255).reads == 1 }
  patrol.pause()
  disks.write(0, "new!")
  disks.damage(1, 0, :flipped(0))
  patrol.resume()
  expect (with Mirror = edit disks { finish_pass(edit patrol) })
    == [:mended(Spot { disk: 1, block: 0 })]
  expect disks.peek(1, 0) == disks.peek(0, 0)
}

test "one write doesn't hide a dead spot that's far into a segment" {
  var disks = full_mirror(256), patrol = Scrubber(disks.shape)
  disks.damage(1, 200, :dead)
  with Mirror = edit disks {
    expect patrol.tick() == Tick { reads: 256 }
    expect patrol.tick(foreground: 111) == Tick { reads: 145 }
  }

  disks.write(200, "new!")
  expect (with Mirror = edit disks { patrol.tick() }) == Tick {
    reads: 113,
    findings: [:unmended(Spot { disk: 1, block: 200 })],
    completed_pass: true,
  }

  expect patrol.report.latest_pass == Tally { reads: 514, checked: 257, overtaken: 1, unmended: 1 }
}

test "every block of every segment gets a second check, and no third" {
  var racing = WritesBeforeMend { disks: full_mirror(600) }
  for block in 0..600 { racing.disks.damage(1, block, :dead) }
  var patrol = Scrubber(racing.disks.shape)
  findings = with Mirror = edit racing { finish_pass(edit patrol) }
  expect findings == List.filled_by(600, block => Finding.unverified(block))
  expect patrol.report.latest_pass
    == Tally { reads: 2400, checked: 1200, overtaken: 1200, unverified: 600 }
}

test "each pass reports a lost block that's written between every two ticks" {
  var disks = SimulatedMirror(Shape { disks: 3, blocks: 200, block_size: 4 })
  for block in 0..200 { disks.write(block, "data") }

  // The default budget of 256 reads runs out in the middle of this block, in every pass.
  for disk in 0..3 { disks.damage(disk, 85, :dead) }
  var patrol = Scrubber(disks.shape)
  while patrol.report.completed_passes < 5 {
    disks.write(85, "busy")
    with Mirror = edit disks { _ = patrol.tick() }
  }

  expect patrol.report.all_passes.lost == 5
}

test "a dead spot is reported even if the mirror refuses its first mend as stale" {
  var disks = full_mirror(1), patrol = Scrubber(disks.shape)
  disks.damage(1, 0, :dead)
  with Mirror = edit disks {
    Mirror.mend.answer_next(:stale)
    expect finish_pass(edit patrol) == [:unmended(Spot { disk: 1, block: 0 })]
  }
}

test "a check whose mend is refused as stale is counted as overtaken" {
  var racing = WritesBeforeMend { disks: full_mirror(1) }, patrol = Scrubber(racing.disks.shape)
  racing.disks.damage(1, 0, :unreadable)
  expect (with Mirror = edit racing { patrol.tick() }) == Tick { reads: 4, completed_pass: true }
  expected = Tally { reads: 4, checked: 2, overtaken: 1 }
  expect patrol.report.latest_pass == expected and patrol.report.all_passes == expected
}

// A mirror on which a write to the block lands just before each mend.
type WritesBeforeMend { disks: SimulatedMirror }

WritesBeforeMend is Mirror {
  fn first_allocated(edit self, start: Size, end: Size) -> Stamp? {
    with Mirror = edit @disks { Mirror.first_allocated(start, end) }
  }

  fn read(edit self, disk: Size, block: Size, edit buffer: [u8]) -> Mirror.read {
    with Mirror = edit @disks { Mirror.read(disk, block, edit buffer) }
  }

  fn mend(edit self, disk: Size, stamp: Stamp, bytes: [u8]) -> Mirror.mend {
    @disks.write(stamp.block, Int(stamp.generation).zero_pad(4))
    with Mirror = edit @disks { Mirror.mend(disk, stamp, bytes) }
  }
}
