// Passes and their budgets. The tests of everything else that a scrubber does are in test/.
import ./mirror { Stamp }
import ./simulator { SimulatedMirror }
import ./test/helpers { finish_pass, full_mirror }

test "a pass reads each copy of each allocated block, in the same order whatever the budget" {
  var disks = full_mirror(7)
  disks.free(5)
  options = Options { read_budget: each(1, 2, 3, 100), skip_budget: each(1, 9), segment_blocks: 2 }
  var scrubber = Scrubber(disks.shape, options)
  with Mirror = edit disks {
    expect finish_pass(edit scrubber).is_empty()
    expect Mirror.read.calls.map(call => (Int(call.args.block), Int(call.args.disk)))
      == [0, 1, 4, 2, 3, 6].flat_map(block => [(block, 0), (block, 1)])
    expect Mirror.mend never called
  }
}

test "a tick reads just what foreground traffic leaves of its budget" {
  var disks = full_mirror(20), scrubber = Scrubber(disks.shape, Options { read_budget: 5 })
  (foreground, expected) = each((0, 5), (1, 4), (4, 1), (5, 0), (6, 0), (1 << 56, 0))
  with Mirror = edit disks {
    expect scrubber.tick(foreground).reads == expected
    expect Mirror.read.calls.size == expected
  }
}

test "a pause in the middle of a block leaves the mirror alone, and loses no repair" {
  var disks = full_mirror(4), scrubber = Scrubber(disks.shape, Options { read_budget: 1 })
  disks.damage(0, 0, :flipped(0))
  with Mirror = edit disks {
    expect scrubber.tick() == Tick { reads: 1 }
    scrubber.pause()
    expect scrubber.tick() == Tick {}
    expect Mirror.read.calls.size == 1 and Mirror.first_allocated.calls.size == 1
    scrubber.resume()
    expect scrubber.tick() == Tick { reads: 1, findings: [:mended(Spot { disk: 0, block: 0 })] }
  }
}

test "the next pass finds damage that came after the last" {
  var disks = full_mirror(4), scrubber = Scrubber(disks.shape)
  expect (with Mirror = edit disks { scrubber.tick() }) == Tick { reads: 8, completed_pass: true }
  for disk in 0..2 { disks.damage(disk, 2, :unreadable) }
  expect (with Mirror = edit disks { finish_pass(edit scrubber) }) == [:lost(2)]
}

test "a tick on an empty mirror stops at its skip budget" {
  var disks = SimulatedMirror(Shape { disks: 2, blocks: 64, block_size: 4 })
  var scrubber = Scrubber(disks.shape, Options { skip_budget: 10, segment_blocks: 4 })
  with Mirror = edit disks {
    expect scrubber.tick() == Tick {} and Mirror.first_allocated.calls.size == 10
    expect scrubber.tick() == Tick { completed_pass: true }
  }
}

test "a mirror with no blocks has a pass in each tick" {
  var disks = full_mirror(0), scrubber = Scrubber(disks.shape)
  with Mirror = edit disks {
    for _ in 0..2 { expect scrubber.tick() == Tick { completed_pass: true } }
  }
}

test "the largest mirror is covered, with the largest options" {
  most = 1 << 56
  options = Options {
    read_budget: most,
    skip_budget: most,
    segment_blocks: each(most, most - 1, most / 3),
    region_segments: each(1, most),
  }

  var scrubber = Scrubber(Shape { disks: 2, blocks: most, block_size: 4 }, options)
  with Mirror = (LastBlockIsLost { last: most - 1 }) {
    expect scrubber.tick() == Tick { reads: 2, findings: [:lost(most - 1)], completed_pass: true }
  }

  expect scrubber.report.covered_blocks == most
}

type LastBlockIsLost { last: Size }

LastBlockIsLost is Mirror {
  fn first_allocated(self, start: Size, end: Size) -> Stamp? {
    if start <= @last < end { Stamp { block: @last, checksum: 0, generation: 1 } } else { none }
  }

  fn read(self, _disk: Size, _block: Size, edit _buffer: [u8]) -> Mirror.read { :failed }

  fn mend(self, _disk: Size, _stamp: Stamp, _bytes: [u8]) -> Mirror.mend {
    panic("there's no good copy")
  }
}
