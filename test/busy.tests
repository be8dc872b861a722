// Checks the rules in NOTES.md on a mirror that others write, free and damage at any moment, even
// between two calls that the scrubber makes for the same block. The program may be restarted too.
import random
import scrubber { Finding, Options, Scrubber, Spot, Tally, Tick }
import scrubber/mirror { Mirror, Shape, Stamp, checksum }
import scrubber/simulator { SimulatedMirror }
import ./helpers { leave_with, with_own_checksum }

// What the test knows about a block.
data Truth {
  written: List<u8>? = none,  // The last foreground write, unless the block is free.
  is_owed: Bool = false,      // Whether it has been allocated since the pass began.
  disks_read: Set<Int> = Set(),

  // Whether it has been written since the mirror last gave the scrubber its stamp.
  is_overtaken: Bool = false,

  // The disks whose copy was read while it was bad, and has had no write, mend or verdict since.
  seen_bad: Set<Int> = Set(),

  // The disks whose copy was bad when this pass last read it, under any stamp, and has been neither
  // reported nor healed since.
  hidden: Set<Int> = Set(),

  // The disks whose copy didn't pass its latest check, even if a write has healed it since.
  failed_last: Set<Int> = Set(),

  is_named: Bool = false,  // Whether one of this pass's findings names it.
  changes: Int = 0,        // How often it has been written or freed in this pass.
}

fn Truth.is_covered(self, shape: Shape) -> Bool { not @is_owed or @disks_read.size == shape.disks }

type BusyMirror {
  disks: SimulatedMirror,
  truths: List<Truth>,
  rng: random.Rng,
  busyness: F64,
  drop_chance: F64,
  has_own_checksums: Bool,  // If so, every write has the same checksum.
  reads: Int = 0,
  last_block: Size = 0,
  is_mid_block: Bool = false,  // Whether that block has copies left to read.
  due: List<Finding> = [],     // What this tick has to report.
  tally: Tally = Tally {},     // What the report has to count.

  // The stamp of the check that's under way, and whether it has read its last copy.
  stamp: Stamp? = none,
  is_check_ending: Bool = false,
  passed: List<List<u8>> = [],  // The different bytes that have passed in it.

  owed_second_check: Size? = none,  // The block whose first check was just overtaken.
  is_second_check: Bool = false,

  // How many there have been since a restart, or a tick with room for a check.
  short_ticks: Int = 0,

  restart_chance: F64,
  next_disk: Int = 0,        // The copy after the one that was last read.
  abandoned_reads: Int = 0,  // Those of this pass's reads whose check a restart cut short.
}

// A block gets two checks in a row, and is unverified if both are overtaken.
fn BusyMirror.note_overtaken(edit self) {
  @tally.overtaken += 1
  if @is_second_check {
    @due.push(:unverified(@last_block))
    @tally.unverified += 1
  } else {
    @owed_second_check = @last_block
  }
}

// That one finding answers for any bad copies too.
fn BusyMirror.note_conflict(edit self) {
  @truths[@last_block].seen_bad.clear()
  @truths[@last_block].hidden.clear()
  @due.push(:conflict(@last_block))
  @tally.conflicts += 1
}

// Any of the disks may drop the write.
fn BusyMirror.write(edit self, block: Size) {
  size = @disks.shape.block_size
  bytes = if @has_own_checksums {
    with_own_checksum(@rng.bytes(size - 4))
  } else {
    @rng.bytes(size)
  }

  before =
    List.filled_by(@disks.shape.disks, disk => @disks.peek(disk, block).map(held => copy held))
  @disks.write(block, bytes)
  for disk, held in before {
    if held is some(kept) and @rng.chance(@drop_chance) {
      leave_with(edit @disks, disk, block, kept)
    }
  }

  @truths[block].written = bytes
  @truths[block].is_overtaken = true
  @truths[block].seen_bad.clear()
  @truths[block].changes += 1
  for disk in 0..@disks.shape.disks {
    if @disks.peek(disk, block) == bytes[..] { @truths[block].hidden.swap_remove(disk) }
  }
}

// Lets the others act. Half the time, they pick the block that the scrubber is on.
fn BusyMirror.interfere(edit self) {
  shape = @disks.shape
  while @rng.chance(@busyness) {
    block = if @rng.chance(0.5) { @last_block } else { @rng.below(shape.blocks) }
    disk = @rng.below(shape.disks)
    match @rng.below(16) {
      0..=5 => @write(block)
      6..=10 => @disks.damage(disk, block, :flipped(@rng.below(8 * shape.block_size)))
      11..=13 => @disks.damage(disk, block, :unreadable)
      14 => @disks.damage(disk, block, :dead)
      else => {
        @disks.free(block)
        @truths[block] = Truth { changes: @truths[block].changes + 1 }
      }
    }
  }
}

BusyMirror is Mirror {
  fn first_allocated(edit self, start: Size, end: Size) -> Stamp? {
    @interfere()

    // A block is lost if every copy was bad, and no write has saved it by the scrubber's next look.
    if @truths[@last_block].seen_bad.size == @disks.shape.disks {
      @truths[@last_block].seen_bad.clear()
      @truths[@last_block].hidden.clear()
      @due.push(:lost(@last_block))
      @tally.lost += 1
    }

    found = with Mirror = edit @disks { Mirror.first_allocated(start, end) }
    if found is some(stamp) { @truths[stamp.block].is_overtaken = false }

    // After a last copy, the scrubber is asking about its stamp. Otherwise it's starting a check.
    if @is_check_ending {
      @is_check_ending = false
      if @disks.stamp(@last_block) != @stamp {
        @note_overtaken()
      } else if @passed.size > 1 {
        @note_conflict()
      }
    } else {
      @passed.clear()
      owed = @owed_second_check.take()
      @is_second_check = owed is some(block) and @truths[block].written is not none
      if @is_second_check { expect found?.block == owed }
      @stamp = found
    }

    found
  }

  fn read(edit self, disk: Size, block: Size, edit buffer: [u8]) -> Mirror.read {
    expect disk == if @is_mid_block { @next_disk } else { 0 }
    @next_disk = disk + 1
    @last_block = block
    @interfere()
    @reads += 1
    @tally.reads += 1
    @is_mid_block = disk + 1 < @disks.shape.disks
    @is_check_ending = not @is_mid_block
    if @is_check_ending { @tally.checked += 1 }
    answer = with Mirror = edit @disks { Mirror.read(disk, block, edit buffer) }
    passes = answer is :done and @stamp?.checksum == checksum(buffer)
    if passes { @passed.push_unique(copy buffer) }
    edit truth = @truths[block]
    if passes {
      truth.failed_last.swap_remove(disk)
    } else if truth.written is not none {
      truth.failed_last.add(disk)
    }

    truth.disks_read.add(disk)
    is_bad = truth.written is some(written)
      and (answer is :failed or checksum(buffer) != checksum(written))
    if is_bad and not truth.is_overtaken { truth.seen_bad.add(disk) }
    if is_bad { truth.hidden.add(disk) } else { truth.hidden.swap_remove(disk) }
    answer
  }

  fn mend(edit self, disk: Size, stamp: Stamp, bytes: [u8]) -> Mirror.mend {
    @interfere()
    answer = with Mirror = edit @disks { Mirror.mend(disk, stamp, bytes) }
    if answer is :stale {
      @note_overtaken()
      return answer
    }

    // Rules 1, 2 and 9. Nor is a good copy put at risk by a write that it doesn't need.
    can_old_bytes_pass = @has_own_checksums and @drop_chance > 0.0
    expect @truths[stamp.block].written == copy bytes or can_old_bytes_pass
    expect @passed == [copy bytes]
    expect @truths[stamp.block].seen_bad.has(disk)
    @truths[stamp.block].seen_bad.swap_remove(disk)
    @truths[stamp.block].hidden.swap_remove(disk)
    spot = Spot { disk, block: stamp.block }
    if answer is :done {
      @due.push(:mended(spot))
      @tally.mended += 1
    } else {
      @due.push(:unmended(spot))
      @tally.unmended += 1
    }

    answer
  }
}

// Goes on from a checkpoint, with new budgets and either choice of `whole_checks`. While the
// program is down, something else may repair the block that it was on.
fn restart(edit patrol: Scrubber, edit busy: BusyMirror) {
  options = Options {
    ..patrol.options,
    read_budget: 1 + busy.rng.below(8),
    skip_budget: 1 + busy.rng.below(4),
    whole_checks: busy.rng.chance(0.5),
  }

  restored = Scrubber.restore(patrol.checkpoint(7), 7, patrol.shape, options)
  expect restored.report == patrol.report and restored.is_paused == patrol.is_paused

  // Rule 3.
  for block in 0..patrol.shape.blocks {
    expect restored.has_covered(block) == patrol.has_covered(block)
  }

  patrol = restored
  busy.short_ticks = 0
  if busy.is_mid_block { busy.abandon_check() }
  if busy.rng.chance(0.3) {
    busy.repair(busy.rng.below(patrol.shape.disks), busy.last_block)
  }
}

// The block is due for the same check again, and what that had seen so far counts for nothing.
fn BusyMirror.abandon_check(edit self) {
  @abandoned_reads += @next_disk
  @is_mid_block = false
  @truths[@last_block].seen_bad.clear()
  if @is_second_check { @owed_second_check = @last_block }
}

fn BusyMirror.repair(edit self, disk: Size, block: Size) {
  stamp = @disks.stamp(block) else return
  bytes = @truths[block].written else panic("the block is allocated")
  answer = with Mirror = edit @disks { Mirror.mend(disk, stamp, bytes) }
  if answer is :done { @truths[block].hidden.swap_remove(disk) }
}

// Makes one tick, which may be paused or crowded out, and returns whether it completed a pass.
fn checked_tick(edit patrol: Scrubber, edit busy: BusyMirror) -> Bool {
  if busy.rng.chance(0.2) { patrol.pause() } else { patrol.resume() }
  while busy.rng.chance(busy.restart_chance) { restart(edit patrol, edit busy) }
  budget = patrol.options.read_budget
  foreground = busy.rng.below(budget + 2)
  busy.reads = 0
  busy.due.clear()
  tick = with Mirror = edit busy { patrol.tick(foreground) }

  // Rule 4.
  expect busy.reads == tick.reads
  expect busy.reads <= if patrol.is_paused { 0 } else { max(budget - foreground, 0) }

  // With whole checks, the first 16 short ticks wait, and only a later one leaves a check half
  // done.
  if patrol.options.whole_checks and not patrol.is_paused {
    is_short = budget - foreground < patrol.shape.disks
    if foreground < budget {
      busy.short_ticks = if is_short { busy.short_ticks + 1 } else { 0 }
    }

    if is_short and busy.short_ticks <= 16 { expect tick == Tick {} }
    if busy.is_mid_block { expect is_short and busy.short_ticks > 16 }
  }

  // Rules 5 and 7 to 10. The tick reports just what happened, and leaves no damage that it read
  // unanswered, except in a block that it's still reading.
  expect tick.findings == busy.due and not busy.is_check_ending
  expect patrol.report.all_passes == busy.tally
  for block, truth in busy.truths {
    expect truth.seen_bad.is_empty() or (block == busy.last_block and busy.is_mid_block)
  }

  for finding in tick.findings {
    block = match finding {
      :mended(spot) | :unmended(spot) => spot.block
      :lost(named) | :unverified(named) | :conflict(named) => named
    }

    busy.truths[block].is_named = true
  }

  // A block is only called covered once it has been read, and the report counts just those blocks.
  covered =
    List.filled_by(busy.truths.size, block => block).filter(block => patrol.has_covered(block))
  expect patrol.report.covered_blocks == covered.size
  if tick.reads > 0 or tick.completed_pass {
    expect covered.all(block => busy.truths[block].is_covered(busy.disks.shape))
  }

  tick.completed_pass
}

test "the rules hold whatever the mirror's other users do" (seed: u64) {
  var rng = random.new(seed)
  shape = Shape { disks: 1 + rng.below(6), blocks: 1 + rng.below(40), block_size: 8 }
  var patrol = Scrubber(shape, Options {
    read_budget: 1 + rng.below(8),
    skip_budget: 1 + rng.below(4),
    segment_blocks: 1 + rng.below(4),
    region_segments: 1 << rng.below(3),
    whole_checks: each(false, true),
  })

  busyness = 0.6 * rng.float()
  truths = List.filled(shape.blocks, Truth {})
  restart_chance = each(0.0, 0.2)
  drop_chance = each(0.0, 0.3)
  var busy = BusyMirror {
    disks: SimulatedMirror(shape),
    truths,
    rng,
    busyness,
    drop_chance,
    has_own_checksums: each(false, true),
    restart_chance,
  }

  for block in 0..shape.blocks {
    if busy.rng.chance(0.8) { busy.write(block) }
  }

  for _ in 0..3 {
    for edit truth in busy.truths {
      truth = Truth { written: truth.written, is_owed: truth.written is not none }
    }

    unverified_before = patrol.report.all_passes.unverified
    busy.abandoned_reads = 0
    var ticks = 0
    while not checked_tick(edit patrol, edit busy) {
      ticks += 1
      expect ticks < 10_000  // Rule 6.
    }

    // Rule 3.
    expect not busy.is_mid_block
    expect busy.truths.all(truth => truth.is_covered(shape))
    expect patrol.report.covered_blocks == shape.blocks
    pass = patrol.report.latest_pass
    expect pass.reads - busy.abandoned_reads <= (3 * shape.blocks + pass.overtaken) * shape.disks

    // Rule 5. One write can't hide damage from a pass, whenever it comes.
    expect busy.truths.all(truth => truth.hidden.is_empty() or truth.changes > 1)

    // If more writes do, a finding names the block.
    expect busy.truths.all(truth => truth.failed_last.is_empty() or truth.is_named)
    expect busy.truths.all(truth => truth.hidden.is_empty() or truth.is_named)

    // The report counts it too. And it takes two writes to leave a block unverified.
    expect busy.truths.count(truth => not truth.hidden.is_empty()) <= pass.unverified
    expect pass.unverified <= busy.truths.sum(truth => truth.changes / 2)
    expect patrol.report.all_passes.unverified == unverified_before + pass.unverified
  }
}
