// Checks one block, a copy at a time, so that a check can stop after any read and go on later.

import crc
import ./mirror { Mirror, Positive, Shape, Stamp, checksum }

pub type Finding =
  | mended(Spot)      // A bad copy was overwritten from a good one.
  | unmended(Spot)    // A good copy exists, but this bad one couldn't be written.
  | lost(Size)        // No copy of this block is good, so all were left as they are.
  | unverified(Size)  // Two checks in a row of this block were overtaken. It may or may not be bad.
  | conflict(Size)    // Two copies of this block pass but differ, so all were left as they are.

pub data Spot { disk: Size, block: Size }

// A check is overtaken if the block has been written or freed since it began, even if every copy
// passed. Nothing can be mended under its stamp then, and the block may or may not be damaged.
// If the write only came once mending had begun, the damage is known to have been real.
pub table Verdict      | found_damage: Bool | is_overtaken: Bool {
  healthy              | false              | false
  damaged              | true               | false
  overtaken            | false              | true
  overtaken_in_mending | true               | true
}

// How one copy read.
type Reading =
  | bad          // It couldn't be read, or failed the checksum.
  | good         // It passed, and is the same as any copy that had passed before.
  | conflicting  // It passed, but so had other bytes. Nothing can tell which are the newer.

// All that's known of a block from its check, which runs from its first read to its verdict.
pub type Check {
  pub readonly stamp: Stamp,
  pub readonly next_disk: Size = 0,
  bad_disks: List<Size> = [],
  has_good: Bool = false,
  has_conflict: Bool = false,
}

pub type Checker {
  pub readonly disks: Positive,
  pub readonly check: Check? = none,

  // Every check uses these two buffers. Copies are read into `good` until one passes, and into
  // `spare` after that, so none is copied.
  good: List<u8>,
  spare: List<u8>,

  // The last check's list of bad disks, whose memory the next takes over. Without this, each check
  // on a dead disk would allocate.
  used_list: List<Size> = [],

  // Each check that has ended, oldest first, as its block if it was overtaken and otherwise none.
  // Only proofs have this, so it takes no memory.
  endings: ProofOnly<List<Size?>> = proof_only([]),
}
  claim if @check is some(check) and check.has_good { crc.crc32c(0, @good) == check.stamp.checksum }
  claim if @check is some(check) { check.next_disk < @disks }
  claim if @check is some(check) and not check.has_good {
    every disk in 0..check.next_disk { check.bad_disks.has(disk) }
  }

pub fn Checker.new(shape: Shape) -> Checker {
  buffer = List.filled(shape.block_size, u8(0))
  Checker { disks: shape.disks, good: buffer, spare: buffer }
}

// Returns a new checker that proofs take to have just had its check of this block overtaken, if
// there's a block. That's all that a restart keeps of earlier checks.
pub fn Checker.restore(shape: Shape, overtaken: ProofOnly<Size?>) -> Checker {
  Checker { ..Checker(shape), endings: proof_only([overtaken]) }
}

pub fn Checker.start(edit self, stamp: Stamp) {
  @used_list.clear()
  @check = Check { stamp, bad_disks: replace(edit @used_list, []) }
}

// Makes exactly one read. After the block's last copy, it mends what it can and gives its verdict.
pub fn Checker.read_next(edit self, edit findings: List<Finding>) -> Verdict? {
  claim Mirror.read.calls.size == 1
  claim if old @check is some(check) {
    Mirror.read(check.next_disk, check.stamp.block) called
      and if @check is some(later) {
        later.stamp == check.stamp and later.next_disk == check.next_disk + 1
      } else {
        check.next_disk + 1 >= @disks
      }
  }

  // A check either reports every bad copy that it read, or says that it was overtaken. It only says
  // that on the mirror's word.
  claim if old @check is some(check) and result is some(verdict) {
    if verdict.is_overtaken {
      is_outdated(check.stamp)
    } else {
      every disk: Size {
        if (old self).has_met_damage(disk, check.stamp) { is_reported(disk, check.stamp, findings) }
      }
    }
  }

  claim if old @check is some(check) and result is some(verdict) {
    @endings == old @endings + [ending(check.stamp, verdict)]
  } else {
    @endings == old @endings
  }

  claim every finding in findings { (old findings).has(finding) or finding is not :unverified(_) }
  claim @has_dropped_nothing_since(old self, findings)
  claim @suspects_only_damage_since(old self)
  claim every finding in findings { (old findings).has(finding) or (old self).is_true(finding) }
  claim (old findings).is_prefix_of(findings)
  claim if @check is not none { Mirror.first_allocated never called }

  // The mirror is only asked about the stamp after the last read, so its answer covers them all.
  claim before Mirror.read(_, _, _) { Mirror.first_allocated never called }

  edit check = @check else panic("a check has been started")
  Check { stamp, next_disk: disk, .. } = check
  reading = if check.has_good {
    read_copy(disk, stamp, edit @spare, @good)
  } else {
    read_copy(disk, stamp, edit @good, none)
  }

  match reading {
    :bad => check.bad_disks.push(disk)
    :good => check.has_good = true
    :conflicting => check.has_conflict = true
  }

  check.next_disk += 1
  if check.next_disk < @disks { return none }

  // This spares the proof in sharing.stet, which reads through this function, a long search.
  prove if check.has_good { crc.crc32c(0, @good) == stamp.checksum }

  verdict = check.settle(@good, edit findings)
  swap(edit @used_list, edit check.bad_disks)
  @check = none
  @endings = proof_only(@endings + [ending(stamp, verdict)])
  verdict
}

// Reads one copy into the buffer. `good` is a copy that has passed, if one has.
fn read_copy(disk: Size, stamp: Stamp, edit buffer: [u8], good: [u8]?) -> Reading {
  proved require if good is some(bytes) { crc.crc32c(0, bytes) == stamp.checksum }
  claim Mirror.read.calls.size == 1 and Mirror.read(disk, stamp.block) called
  claim every Mirror.read(_, _, bytes) returned answer {
    bytes == buffer
      and (result is not :bad) == (answer is :done and crc.crc32c(0, bytes) == stamp.checksum)
  }

  if Mirror.read(disk, stamp.block, edit buffer) is :failed { return :bad }

  // The same bytes have the same checksum. Not working it out again pays for the comparison.
  if good is some(bytes) and bytes == buffer { return :good }
  if checksum(buffer) != stamp.checksum { return :bad }
  if good is none { :good } else { :conflicting }
}

// Ends a check that has read every copy. `good` holds one that passed, if one did.
fn Check.settle(self, good: [u8], edit findings: List<Finding>) -> Verdict {
  claim if result.is_overtaken {
    is_outdated(@stamp)
  } else {
    every disk in @bad_disks { is_reported(disk, @stamp, findings) }
  }

  claim every finding in findings { (old findings).has(finding) or finding is not :unverified(_) }
  claim if @has_conflict and not result.is_overtaken {
    findings == old findings + [:conflict(@stamp.block)] and result is :damaged
  } else {
    findings.has(:conflict(@stamp.block)) == (old findings).has(:conflict(@stamp.block))
  }

  block = @stamp.block

  // Without this, a write in the middle of the check would look like damage, a conflict or a loss.
  // Or if a disk had dropped it, that disk's old bytes would look healthy.
  if Mirror.first_allocated(block, block + 1) != @stamp { return :overtaken }
  if @has_conflict {
    findings.push(:conflict(block))
    return :damaged
  }

  if not @has_good {
    findings.push(:lost(block))
    return :damaged
  }

  if @bad_disks.is_empty() { return :healthy }
  for disk in @bad_disks {
    match Mirror.mend(disk, @stamp, good) {
      :done => findings.push(:mended(Spot { disk, block }))
      :failed => findings.push(:unmended(Spot { disk, block }))
      :stale => return :overtaken_in_mending
    }
  }

  :damaged
}

// The claims above, and the scrubber's, are written in terms of these definitions.

// Whether the check that's under way has found this copy to be bad, and has yet to act on that.
spec fn Checker.suspects(self, disk: Size, stamp: Stamp) -> Bool {
  @check is some(check) and check.stamp == stamp and check.bad_disks.has(disk)
}

internal spec fn Checker.copies_read(self) -> Int { @check?.next_disk else 0 }

internal spec fn Checker.suspects_nothing(self) -> Bool {
  if @check is some(check) { check.bad_disks.is_empty() } else { true }
}

// Whether a copy was bad when it was read, either since this state or in the check that it was in.
internal spec fn Checker.has_met_damage(self, disk: Size, stamp: Stamp) -> Bool {
  @suspects(disk, stamp) or read_copy(disk, stamp, _) returned :bad
}

// Whether two of the copies that were read differ, though both have the stamp's checksum.
internal spec fn copies_differ(stamp: Stamp) -> Bool {
  any Mirror.read(_, _, one) returned :done {
    crc.crc32c(0, one) == stamp.checksum
      and any Mirror.read(_, _, other) returned :done {
        crc.crc32c(0, other) == stamp.checksum and one != other
      }
  }
}

// Whether the checker knows what all the reads so far have shown, if they were of one check.
internal spec fn Checker.has_compared_every_read(self, stamp: Stamp) -> Bool {
  @check is some(check)
    and check.has_conflict == copies_differ(stamp)
    and (not check.has_good or any Mirror.read(_, _, held) returned :done { held == @good })
    and every Mirror.read(_, _, held) returned answer {
      answer is :failed or crc.crc32c(0, held) != stamp.checksum or check.has_good
    }
}

// Whether the mirror has said that a block was written or freed after it had this stamp.
spec fn is_outdated(stamp: Stamp) -> Bool {
  Mirror.mend(_, stamp, _) returned :stale
    or any Mirror.first_allocated(start, end) returned found {
      start <= stamp.block < end and start + 1 == end and found != stamp
    }
}

spec fn is_reported(disk: Size, stamp: Stamp, findings: [Finding]) -> Bool {
  spot = Spot { disk, block: stamp.block }
  findings.has(:mended(spot))
    or findings.has(:unmended(spot))
    or findings.has(:lost(stamp.block))
    or findings.has(:conflict(stamp.block))
}

internal spec fn is_answered(disk: Size, stamp: Stamp, findings: [Finding]) -> Bool {
  is_reported(disk, stamp, findings) or is_outdated(stamp)
}

internal spec fn Checker.has_dropped_nothing_since(
  self,
  earlier: Checker,
  findings: [Finding],
) -> Bool {
  every stamp: Stamp {
    every disk: Size {
      not earlier.has_met_damage(disk, stamp)
        or @suspects(disk, stamp)
        or is_answered(disk, stamp, findings)
    }
  }
}

internal spec fn Checker.suspects_only_damage_since(self, earlier: Checker) -> Bool {
  every stamp: Stamp {
    every disk: Size {
      if @suspects(disk, stamp) { earlier.has_met_damage(disk, stamp) }
    }
  }
}

internal spec fn Checker.is_true(self, finding: Finding) -> Bool {
  match finding {
    :mended(spot) => any Mirror.mend(disk, stamp, _) returned :done {
      disk == spot.disk and stamp.block == spot.block
    }
    :unmended(spot) => any Mirror.mend(disk, stamp, _) returned :failed {
      disk == spot.disk and stamp.block == spot.block
    }
    :lost(block) => any Mirror.first_allocated(_, _) returned some(stamp) {
      stamp.block == block and every disk in 0..@disks { @has_met_damage(disk, stamp) }
    }
    :unverified(block) => any stamp: Stamp { stamp.block == block and is_outdated(stamp) }
    // `check_block`, in proved.stet, says which reads bring a check to this.
    :conflict(block) => any Check.settle(settled, _, _) returned :damaged {
      settled.stamp.block == block and settled.has_conflict
    }
  }
}

// Whether the check that's under way is of this block, and has yet to see this copy pass.
internal spec fn Checker.doubts(self, disk: Size, block: Size) -> Bool {
  @check is some(check)
    and check.stamp.block == block
    and (check.bad_disks.has(disk) or check.next_disk <= disk)
}

internal spec fn is_named(block: Size, findings: [Finding]) -> Bool {
  any finding in findings {
    match finding {
      :mended(spot) | :unmended(spot) => spot.block == block
      :lost(named) | :unverified(named) | :conflict(named) => named == block
    }
  }
}

internal spec fn has_passed(disk: Size, block: Size) -> Bool {
  any read_copy(read_disk, stamp, _) returned reading {
    reading is not :bad and read_disk == disk and stamp.block == block
  }
}

spec fn ending(stamp: Stamp, verdict: Verdict) -> Size? {
  if verdict.is_overtaken { stamp.block } else { none }
}

// Whether the last check to end was of this block, and was overtaken.
internal spec fn Checker.was_just_overtaken(self, block: Size) -> Bool {
  @endings.size > 0 and @endings[@endings.size - 1] == block
}

internal spec fn Checker.follows(self, earlier: Checker) -> Bool {
  earlier.endings.is_prefix_of(@endings)
}

// Whether a finding that calls a block unverified has two overtaken checks of it to show, one
// straight after the other. The second has to have ended since the earlier state.
internal spec fn Checker.has_tried_twice(self, earlier: Checker, finding: Finding) -> Bool {
  if finding is :unverified(block) {
    any second in max(earlier.endings.size, 1)..@endings.size {
      @endings[second - 1] == block and @endings[second] == block
    }
  } else {
    true
  }
}

// Whether this is the mirror's latest answer. If it has given none since this state, the stamp has
// to be the one that was being checked then.
internal spec fn Checker.was_given(self, stamp: Stamp) -> Bool {
  (last Mirror.first_allocated returned some(latest) and latest == stamp)
    or (Mirror.first_allocated never called and @check?.stamp == stamp)
}
