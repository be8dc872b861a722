// Compares the scrubber with the plainest one, which goes through the blocks in order, and knows
// what each should hold without any checksum.
import random
import scrubber { Finding, Options, Report, Scrubber, Spot, Tally }
import scrubber/mirror { Mirror, Shape }
import scrubber/simulator { Damage, SimulatedMirror }
import ./helpers { leave_with, spots_read, with_own_checksum }

data Copy { bytes: List<u8>?, is_dead: Bool }

// `versions` has what was written to the block, or nothing if it's free. No checksum can tell them
// apart.
data Block { versions: List<List<u8>>, copies: List<Copy> }

fn plain_scrub(edit blocks: [Block]) -> List<Finding> {
  var findings = List<Finding>()
  for block in 0..blocks.size {
    Block { versions, copies } = blocks[block]
    if versions.is_empty() { continue }
    held = versions.filter(version => copies.any(each => each.bytes == version))
    written = held.first() else {
      findings.push(:lost(block))
      continue
    }

    if held.any(version => version != written) {
      findings.push(:conflict(block))
      continue
    }

    for disk in 0..blocks[block].copies.size {
      if blocks[block].copies[disk].is_dead {
        findings.push(:unmended(Spot { disk, block }))
      } else if blocks[block].copies[disk].bytes != written {
        blocks[block].copies[disk].bytes = written
        findings.push(:mended(Spot { disk, block }))
      }
    }
  }

  findings
}

// Writes most blocks, frees a few again, and damages some of the copies. Some blocks end in their
// own checksum, and a disk may have dropped their later writes.
fn fill(edit disks: SimulatedMirror, edit rng: random.Rng) -> List<Block> {
  damage_rate = rng.float() * rng.float()
  List.filled_by(disks.shape.blocks, block => {
    size = disks.shape.block_size
    versions = if size > 4 and rng.chance(0.3) {
      List.filled_by(3, _ => with_own_checksum(rng.bytes(size - 4)))
    } else {
      List.filled(1, rng.bytes(size))
    }

    for bytes in versions { disks.write(block, bytes) }
    is_free = rng.chance(0.3)
    if is_free { disks.free(block) }
    copies = List.filled_by(disks.shape.disks, disk => {
      if rng.chance(0.4) {
        leave_with(edit disks, disk, block, versions[rng.below(versions.size)])
      }

      kinds: List<Damage> = [:flipped(rng.below(8 * size)), :unreadable, :dead]
      damage = if rng.chance(damage_rate) { rng.choice(kinds) } else { none }
      if damage is some(kind) { disks.damage(disk, block, kind) }
      Copy { bytes: disks.peek(disk, block).map(held => copy held), is_dead: damage is some(:dead) }
    })

    Block { versions: if is_free { [] } else { versions }, copies }
  })
}

test "each pass finds what a plain scrub does, and leaves the same bytes" (seed: u64) {
  var rng = random.new(seed)
  shape = Shape { disks: 1 + rng.below(4), blocks: rng.below(90), block_size: 1 + rng.below(40) }
  var disks = SimulatedMirror(shape), blocks = fill(edit disks, edit rng)
  var patrol = Scrubber(shape, Options {
    read_budget: 1 + rng.below(12),
    segment_blocks: 1 + rng.below(5),
    region_segments: 1 << rng.below(4),
  })

  for pass in 1..=2 {
    var findings = List<Finding>()
    while patrol.report.completed_passes < pass {
      with Mirror = edit disks { findings.extend(patrol.tick().findings) }
    }

    expected = plain_scrub(edit blocks)
    expect findings.size == expected.size and expected.all(finding => findings.has(finding))
    for block, model in blocks {
      for disk, held in model.copies {
        expect disks.peek(disk, block).map(bytes => copy bytes) == held.bytes
      }
    }
  }
}

fn small_options(edit rng: random.Rng, least_reads: Size = 1) -> Options {
  Options {
    read_budget: least_reads + rng.below(12),
    skip_budget: 1 + rng.below(4),
    segment_blocks: 1 + rng.below(5),
    region_segments: 1 << rng.below(3),
  }
}

// What a pass does if nothing gets in its way.
data QuietPass { findings: List<Finding>, reads: List<Spot>, report: Report }

// Makes passes over a copy of the disks. With no budgets to stop it, one tick makes a whole pass.
fn quiet_passes(disks: SimulatedMirror, options: Options, passes: Size) -> List<QuietPass> {
  var quiet_disks = copy disks
  var patrol =
    Scrubber(disks.shape, Options { ..options, read_budget: 1 << 56, skip_budget: 1 << 56 })
  List.filled_by(passes, _ => {
    start = spots_read().size
    tick = with Mirror = edit quiet_disks { patrol.tick() }
    expect tick.completed_pass
    QuietPass { findings: tick.findings, reads: copy spots_read()[start..], report: patrol.report }
  })
}

test "pauses, traffic and whole checks change nothing but when a pass does its work" (seed: u64) {
  var rng = random.new(seed)
  shape = Shape { disks: 1 + rng.below(6), blocks: rng.below(60), block_size: 8 }
  var disks = SimulatedMirror(shape)
  _ = fill(edit disks, edit rng)
  options = small_options(edit rng)
  quiet = quiet_passes(disks, options, 1)[0]
  start = spots_read().size
  var patrol = Scrubber(shape, Options { ..options, whole_checks: each(false, true) })
  var findings = List<Finding>()
  with Mirror = edit disks {
    while patrol.report.completed_passes == 0 {
      if rng.chance(0.3) { patrol.pause() } else if rng.chance(0.7) { patrol.resume() }
      findings.extend(patrol.tick(rng.below(options.read_budget + 2)).findings)
    }

    expect spots_read()[start..] == quiet.reads[..]
  }

  expect findings == quiet.findings and patrol.report == quiet.report
}

test "restarts and crashes change nothing but how much a pass has to read again" (seed: u64) {
  var rng = random.new(seed)
  shape = Shape { disks: 1 + rng.below(4), blocks: rng.below(60), block_size: 8 }
  var disks = SimulatedMirror(shape)
  _ = fill(edit disks, edit rng)
  options = small_options(edit rng)
  var patrol = Scrubber(shape, options)
  for passes_before, quiet in quiet_passes(disks, options, 2) {
    var findings = List<Finding>(), reads = List<Spot>()
    while patrol.report.completed_passes == passes_before {
      if rng.chance(0.3) {
        saved = patrol.checkpoint(7)

        // A crash loses a tick. It's made on a copy of the disks, so that the damage is still
        // there.
        var lost_disks = copy disks
        if rng.chance(0.5) {
          with Mirror = edit lost_disks { _ = patrol.tick() }
        }

        whole_checks = rng.chance(0.5)
        patrol = Scrubber.restore(saved, 7, shape, Options { ..options, whole_checks })
        reads.truncate(reads.size - reads.size % shape.disks)
      }

      tick = with Mirror = edit disks { patrol.tick() }
      findings.extend(tick.findings)
      reads.extend(spots_read().last_items(tick.reads))
    }

    expect findings == quiet.findings and reads == quiet.reads
    expect patrol.report.covered_blocks == shape.blocks
    expect Tally { ..patrol.report.latest_pass, reads: reads.size } == quiet.report.latest_pass
  }
}

test "with whole checks, writes between ticks hide no dead copy and cost no reads" (seed: u64) {
  var rng = random.new(seed)
  shape = Shape { disks: 1 + rng.below(6), blocks: rng.below(40), block_size: 4 }
  var disks = SimulatedMirror(shape), written = List<Size>()
  for block in 0..shape.blocks {
    if rng.chance(0.8) { written.push(block) }
    for disk in 0..shape.disks {
      if rng.chance(0.1) { disks.damage(disk, block, :dead) }
    }
  }

  for block in written { disks.write(block, "data") }
  options = small_options(edit rng, least_reads: shape.disks)
  quiet = quiet_passes(disks, options, 1)[0]
  var patrol = Scrubber(shape, Options { ..options, whole_checks: true })
  var findings = List<Finding>(), short_ticks = 0
  crowding = each(0.2, 0.9)
  while patrol.report.completed_passes == 0 {
    for block in written { disks.write(block, rng.bytes(4)) }

    // Traffic leaves any number of reads, but at most 16 short ticks come before one with room.
    is_crowded = short_ticks < 16 and rng.chance(crowding)
    room = if is_crowded { rng.below(shape.disks) } else { shape.disks + rng.below(12) }
    short_ticks = if is_crowded { short_ticks + Int(room > 0) } else { 0 }
    tick = with Mirror = edit disks { patrol.tick(max(options.read_budget - room, 0)) }
    findings.extend(tick.findings)
  }

  expect findings == quiet.findings and patrol.report == quiet.report
}
