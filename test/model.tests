// Works out what a scrubber has to do and report, from all that happens on its mirror. The rules
// are those in NOTES.md. This shares no code with the scrubber, and never changes the mirror.
import scrubber { Finding, Scrubber, Spot, Tally, Tick }
import scrubber/mirror { Mirror, Shape, Stamp, checksum }
import scrubber/simulator { SimulatedMirror }

// What's known about a block.
data Truth {
  written: List<u8>? = none,  // The last foreground write, unless the block is free.
  is_owed: Bool = false,      // Whether it has been allocated since the pass began.
  disks_read: Set<Int> = Set(),

  // Whether it has been written since the mirror last gave the scrubber its stamp.
  is_overtaken: Bool = false,

  // The disks whose copy was read while it was bad, and has had no write, mend or verdict since.
  seen_bad: Set<Int> = Set(),

  // The disks whose copy was bad when this pass last read it, under any stamp, and has been neither
  // reported nor healed since.
  hidden: Set<Int> = Set(),

  // The disks whose copy didn't pass its latest check, even if a write has healed it since.
  failed_last: Set<Int> = Set(),

  is_named: Bool = false,  // Whether one of this pass's findings names it.
  changes: Int = 0,        // How often it has been written or freed in this pass.
}

fn Truth.is_covered(self, shape: Shape) -> Bool { not @is_owed or @disks_read.size == shape.disks }

type Stage =
  | idle     // No check has read a copy and has yet to end.
  | reading  // The check has read some copies, and has others left.
  | ending   // It has read them all, and has yet to ask about its stamp.

// What's known about the scrubber's latest check.
data Check {
  stamp: Stamp? = none,
  is_second: Bool = false,
  stage: Stage = :idle,
  last_read: Spot = Spot { disk: 0, block: 0 },
  passed: List<List<u8>> = [],  // The different bytes that have passed.
}

pub type Model {
  shape: Shape,
  can_old_bytes_pass: Bool,
  truths: List<Truth>,

  check: Check = Check {},
  owed_second_check: Size? = none,  // The block whose first check was just overtaken.

  due: Tick = Tick {},      // The reads and findings that this tick has to report.
  tally: Tally = Tally {},  // What the report has to count, for all passes.

  // How many there have been since a restart, or a tick with room for a check.
  short_ticks: Int = 0,

  abandoned_reads: Int = 0,    // Those of this pass's reads whose check a restart cut short.
  unverified_before: Int = 0,  // How many blocks the earlier passes left unverified.
}

pub fn Model.new(shape: Shape, can_old_bytes_pass: Bool) -> Model {
  Model { shape, can_old_bytes_pass, truths: List.filled(shape.blocks, Truth {}) }
}

// Returns the last foreground write to a block, unless it's free.
pub fn Model.written(self, block: Size) -> List<u8>? { @truths[block].written }

// The mirror's other users are behind the next three calls.

pub fn Model.note_write(edit self, block: Size, bytes: [u8], disks: SimulatedMirror) {
  edit truth = @truths[block]
  truth.written = copy bytes
  truth.is_overtaken = true
  truth.seen_bad.clear()
  truth.changes += 1
  for disk in 0..@shape.disks {
    if disks.peek(disk, block) == bytes { truth.hidden.swap_remove(disk) }
  }
}

pub fn Model.note_free(edit self, block: Size) {
  @truths[block] = Truth { changes: @truths[block].changes + 1 }
}

pub fn Model.note_repair(edit self, spot: Spot) {
  @truths[spot.block].hidden.swap_remove(spot.disk)
}

// The scrubber is behind the next three, which are the mirror's operations.

pub fn Model.note_first_allocated(edit self, found: Stamp?, disks: SimulatedMirror) {
  block = @check.last_read.block

  // A block is lost if every copy was bad, and no write has saved it by the scrubber's next look.
  if @truths[block].seen_bad.size == @shape.disks {
    @answer_for_every_copy(:lost(block))
    @tally.lost += 1
  }

  if found is some(stamp) { @truths[stamp.block].is_overtaken = false }

  // After a last copy, the scrubber is asking about its stamp. Otherwise it's starting a check.
  if @check.stage is :ending {
    @check.stage = :idle
    if disks.stamp(block) != @check.stamp {
      @note_overtaken()
    } else if @check.passed.size > 1 {
      @answer_for_every_copy(:conflict(block))
      @tally.conflicts += 1
    }
  } else {
    owed = @owed_second_check.take()
    is_second = owed is some(again) and @truths[again].written is not none
    if is_second { expect found?.block == owed }
    @check = Check { ..@check, stamp: found, is_second, passed: [] }
  }
}

// `held` is none if the read failed.
pub fn Model.note_read(edit self, spot: Spot, held: [u8]?) {
  Spot { disk, block } = spot
  expect disk == if @check.stage is :reading { @check.last_read.disk + 1 } else { 0 }
  @check.last_read = spot
  @check.stage = if disk + 1 < @shape.disks { :reading } else { :ending }
  @due.reads += 1
  @tally.reads += 1
  if @check.stage is :ending { @tally.checked += 1 }

  edit truth = @truths[block]
  truth.disks_read.add(disk)
  if held is some(bytes) and @check.stamp?.checksum == checksum(bytes) {
    @check.passed.push_unique(copy bytes)
    truth.failed_last.swap_remove(disk)
  } else if truth.written is not none {
    truth.failed_last.add(disk)
  }

  is_bad = truth.written is some(written) and held.map(checksum) != checksum(written)
  if is_bad and not truth.is_overtaken { truth.seen_bad.add(disk) }
  if is_bad { truth.hidden.add(disk) } else { truth.hidden.swap_remove(disk) }
}

pub fn Model.note_mend(edit self, spot: Spot, bytes: [u8], answer: Mirror.mend) {
  if answer is :stale {
    @note_overtaken()
    return
  }

  // Rules 1, 2 and 9. Nor is a good copy put at risk by a write that it doesn't need.
  edit truth = @truths[spot.block]
  expect truth.written == copy bytes or @can_old_bytes_pass
  expect @check.passed == [copy bytes]
  expect truth.seen_bad.has(spot.disk)
  truth.seen_bad.swap_remove(spot.disk)
  truth.hidden.swap_remove(spot.disk)
  if answer is :done {
    @due.findings.push(:mended(spot))
    @tally.mended += 1
  } else {
    @due.findings.push(:unmended(spot))
    @tally.unmended += 1
  }
}

// A block gets two checks in a row, and is unverified if both are overtaken.
fn Model.note_overtaken(edit self) {
  @tally.overtaken += 1
  if @check.is_second {
    @due.findings.push(:unverified(@check.last_read.block))
    @tally.unverified += 1
  } else {
    @owed_second_check = @check.last_read.block
  }
}

fn Model.answer_for_every_copy(edit self, finding: Finding) {
  edit truth = @truths[@check.last_read.block]
  truth.seen_bad.clear()
  truth.hidden.clear()
  @due.findings.push(finding)
}

// The test is behind the rest.

// A check that's cut short is due again, and what it had seen so far counts for nothing.
pub fn Model.note_restart(edit self) {
  @short_ticks = 0
  if @check.stage is not :reading { return }
  Spot { disk, block } = @check.last_read
  @abandoned_reads += disk + 1
  @check.stage = :idle
  @truths[block].seen_bad.clear()
  if @check.is_second { @owed_second_check = block }
}

pub fn Model.start_pass(edit self) {
  for edit truth in @truths {
    truth = Truth { written: truth.written, is_owed: truth.written is not none }
  }

  @unverified_before = @tally.unverified
  @abandoned_reads = 0
}

pub fn Model.judge_tick(edit self, patrol: Scrubber, foreground: Size, tick: Tick) {
  due = replace(edit @due, Tick {})
  room = patrol.options.read_budget - foreground
  is_mid_block = @check.stage is :reading

  // Rule 4.
  expect due.reads == tick.reads
  expect due.reads <= if patrol.is_paused { 0 } else { max(room, 0) }

  // With whole checks, the first 16 short ticks wait, and only a later one leaves a check half
  // done.
  if patrol.options.whole_checks and not patrol.is_paused {
    is_short = room < @shape.disks
    if room > 0 {
      @short_ticks = if is_short { @short_ticks + 1 } else { 0 }
    }

    if is_short and @short_ticks <= 16 { expect tick == Tick {} }
    if is_mid_block { expect is_short and @short_ticks > 16 }
  }

  // Rules 5 and 7 to 10. The tick reports just what happened, and leaves no damage that it read
  // unanswered, except in a block that it's still reading.
  expect tick.findings == due.findings and @check.stage is not :ending
  expect patrol.report.all_passes == @tally
  for block, truth in @truths {
    expect truth.seen_bad.is_empty() or (block == @check.last_read.block and is_mid_block)
  }

  for finding in tick.findings {
    block = match finding {
      :mended(spot) | :unmended(spot) => spot.block
      :lost(named) | :unverified(named) | :conflict(named) => named
    }

    @truths[block].is_named = true
  }

  // A block is only called covered once it has been read, and the report counts just those blocks.
  covered = List.filled_by(@shape.blocks, block => block).filter(block => patrol.has_covered(block))
  expect patrol.report.covered_blocks == covered.size
  if tick.reads > 0 or tick.completed_pass {
    expect covered.all(block => @truths[block].is_covered(@shape))
  }
}

pub fn Model.judge_pass(self, patrol: Scrubber) {
  // Rule 3.
  expect @check.stage is :idle
  expect @truths.all(truth => truth.is_covered(@shape))
  expect patrol.report.covered_blocks == @shape.blocks
  pass = patrol.report.latest_pass
  expect pass.reads - @abandoned_reads <= (3 * @shape.blocks + pass.overtaken) * @shape.disks

  // Rule 5. One write can't hide damage from a pass, whenever it comes.
  expect @truths.all(truth => truth.hidden.is_empty() or truth.changes > 1)

  // If more writes do, a finding names the block.
  expect @truths.all(truth => truth.failed_last.is_empty() or truth.is_named)
  expect @truths.all(truth => truth.hidden.is_empty() or truth.is_named)

  // The report counts it too. And it takes two writes to leave a block unverified.
  expect @truths.count(truth => not truth.hidden.is_empty()) <= pass.unverified
  expect pass.unverified <= @truths.sum(truth => truth.changes / 2)
  expect patrol.report.all_passes.unverified == @unverified_before + pass.unverified
}
