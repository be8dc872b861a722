import codec
import random
import ./mirror { Mirror }
import ./report { Tally }
import ./route { Search }
import ./scrubber { Options, Scrubber }
import ./simulator { SimulatedMirror }

// The last segment and the last region are both short.
const shape = Shape { disks: 2, blocks: 20, block_size: 4 }
const options = Options { read_budget: 3, segment_blocks: 3, region_segments: 2 }

// Returns a mirror with a copy to mend, one that can't be mended and a lost block.
fn damaged_mirror() -> SimulatedMirror {
  var disks = SimulatedMirror(shape)
  for block in 0..shape.blocks { disks.write(block, "data") }
  disks.damage(0, 13, :unreadable)
  disks.damage(1, 14, :dead)
  for disk in 0..2 { disks.damage(disk, 19, :dead) }
  disks
}

fn checkpoint_after(ticks: Int) -> List<u8> {
  var disks = damaged_mirror(), patrol = Scrubber(shape, options)
  with Mirror = edit disks {
    for _ in 0..ticks { _ = patrol.tick() }
  }

  patrol.checkpoint(7)
}

fn progress_after(ticks: Int) -> Checkpoint {
  Checkpoint.decode(checkpoint_after(ticks)) else panic("it was just taken")
}

// If these bytes are accepted, the pass has to end, and the one after it has to be a whole one.
fn expect_harmless(forged: [u8], whole_checks: Bool = false) {
  given = Options { ..options, whole_checks }
  var patrol = Scrubber.restore(forged, 7, shape, given) catch _ { return }
  var disks = damaged_mirror(), passes = 0, ticks = 0
  patrol.resume()
  while passes < 2 {
    passes += Int(with Mirror = edit disks { patrol.tick().completed_pass })
    ticks += 1
    expect ticks < 100 and patrol.checkpoint(7).size <= 512
  }

  expect patrol.report.covered_blocks == 20 and patrol.report.latest_pass.lost == 1
}

test "bytes that are changed, and then given the right checksum, do no harm" {
  saved = checkpoint_after(each(0, 1, 4, 9, 13))
  for at in 0..saved.size - 4 {
    for byte in [u8(0), 1, 2, 3, 7, 8, 23, 31, 32, 255] {
      var forged = copy saved[..saved.size - 4]
      forged[at] = byte
      forged.put_le32(checksum(forged))
      expect_harmless(forged)
    }
  }
}

test "a forged place does no harm" (seed: u64) {
  var rng = random.new(seed)
  for _ in 0..50 {
    var forged = progress_after(rng.below(20))
    if rng.chance(0.5) { forged.route.steps = rng.below(10) }
    if rng.chance(0.3) { forged.route.searched = [u64(rng.below(20))] }
    if rng.chance(0.3) { forged.route.damaged = [u64(rng.below(16))] }
    if rng.chance(0.5) { forged.offset = rng.below(5) }
    if rng.chance(0.5) { forged.rewound_from = rng.below(5) }
    if rng.chance(0.5) { forged.is_segment_damaged = true }
    if rng.chance(0.5) {
      ends = List.filled_by(4, _ => rng.below(8)).sorted()
      (start, end) = (ends[0], ends[3] + 1)
      next = if start > 0 and rng.chance(0.5) { start - 1 } else { end }
      forged.route.search = Search {
        start,
        end,
        next,
        first_damaged: ends[1],
        last_damaged: ends[2],
      }
    }

    for whole_checks in [false, true] { expect_harmless(forged.encode(), whole_checks) }
  }
}

test "a place outside its segment is refused, and so is going back by more than a block" {
  // The patrol's fourth step is to segment 6, which has two blocks. After eight, it's finished.
  (steps, offset, rewound_from) =
    each((0, 4, 0), (3, 3, 0), (3, 2, 3), (0, 0, 2), (8, 1, 0), (8, 0, 1))
  var forged = Checkpoint { ..progress_after(0), offset, rewound_from }
  forged.route.steps = steps
  expect Scrubber.restore(forged.encode(), 7, shape, options) fails :damaged
}

test "damage that's forged between passes starts a search in the next one" {
  var forged = Checkpoint { ..progress_after(0), is_segment_damaged: true }
  forged.route.steps = 8
  var disks = SimulatedMirror(shape), patrol = Scrubber.restore(forged.encode(), 7, shape, options)
  with Mirror = edit disks {
    expect patrol.tick().completed_pass
    expect Mirror.first_allocated.calls.map(call => call.args.start / 3) == [0, 1, 2, 3, 4, 6, 5]
  }
}

fn tally_of(counts: [Int]) -> Tally {
  [reads, checked, overtaken, mended, unmended, lost, unverified, conflicts] =
    counts else panic("8 counts")
  Tally { reads, checked, overtaken, mended, unmended, lost, unverified, conflicts }
}

test "a count is refused if it's negative, or could overflow in a later tick" {
  var counts = List.filled(18, 0)
  (count, is_refused) =
    each((-1, true), ((1 << 62) - 1, false), (1 << 62, true), (Int.max_value(), true))
  counts[each(0..18)] = count
  report = Report {
    completed_passes: counts[0],
    covered_blocks: counts[1],
    blocks: shape.blocks,
    latest_pass: tally_of(counts[2..10]),
    all_passes: tally_of(counts[10..]),
  }

  forged = Checkpoint { ..progress_after(0), report }.encode()
  if is_refused {
    expect Scrubber.restore(forged, 7, shape, options) fails :damaged
  } else {
    expect Scrubber.restore(forged, 7, shape, options).report == report
    expect_harmless(forged)
  }
}

test "a report of another number of blocks is refused" {
  forged = Checkpoint { ..progress_after(0), report: Report { blocks: 21 } }
  expect Scrubber.restore(forged.encode(), 7, shape, options) fails :damaged
}

test "with every number at its longest, a checkpoint takes 512 bytes and two bits a region at most" {
  most = 1 << 56
  tally = tally_of(List.filled(8, Int.max_value()))
  regions = each(1, 64, 65, 131_073, 5_000_001)
  words = List.filled(regions.ceil_div(64), u64.max_value())
  search = Search { start: most, end: most, next: most, first_damaged: most, last_damaged: most }
  saved = Checkpoint {
    mirror_number: Int.min_value(),
    shape: Shape { disks: most, blocks: most, block_size: most },
    segment_blocks: most,
    region_segments: most,
    is_paused: true,
    report: Report {
      completed_passes: Int.max_value(),
      covered_blocks: Int.max_value(),
      blocks: most,
      latest_pass: tally,
      all_passes: tally,
    },
    route: Progress { steps: most, search, searched: words, damaged: words },
    offset: most,
    rewound_from: most,
    is_segment_damaged: true,
  }

  expect saved.encode().size <= 512 + regions / 4
}

test "a checkpoint is the same whatever the block that's being checked holds" {
  saved = ["this", "that"].map(contents => {
    var disks = damaged_mirror(), patrol = Scrubber(shape, options)
    disks.write(1, contents)
    with Mirror = edit disks { _ = patrol.tick() }
    patrol.checkpoint(7)
  })

  expect saved[0] == saved[1]
}

test "the largest mirror's checkpoint is small until it has been searched" {
  largest = Shape { disks: 2, blocks: 1 << 56, block_size: 4 }
  saved = Scrubber(largest).checkpoint(-1)
  expect saved.size <= 512 and Scrubber.restore(saved, -1, largest).report.blocks == 1 << 56
}

test "a checkpoint that the first release took, in the middle of a search, still opens" {
  hex = "8a8b00fc05140b502de5449d6c048ddab602c788cf00000785424068580f7ed697ceb7871519ec19f82fd76f"
    + "0f918cd710e70001010d00181b00871519ec19f82fd76f0f918cd710e70001010d00181b00000c14837a05f3"
    + "1fceb70402140084ee72019d9aa8c5b3400285241ff4615ed1c8d7fefb060306040440030102bc1f0bfb"
  saved = codec.from_hex(hex) else panic("it's hex")
  given = Options { ..options, whole_checks: each(false, true) }
  expect Scrubber.restore(saved, 7, shape, given).checkpoint(7) == checkpoint_after(9)
}
