// Checks one block, a copy at a time, so that a check can stop after any read and go on later.

import crc
import ./mirror { Mirror, Positive, Shape, Stamp, checksum }

part checker_terms

pub type Finding =
  | mended(Spot)      // A bad copy was overwritten from a good one.
  | unmended(Spot)    // A good copy exists, but this bad one couldn't be written.
  | lost(Size)        // No copy of this block is good, so all were left as they are.
  | unverified(Size)  // Two checks in a row of this block were overtaken. It may or may not be bad.
  | conflict(Size)    // Two copies of this block pass but differ, so all were left as they are.

pub data Spot { disk: Size, block: Size }

// A check is overtaken if the block has been written or freed since it began, even if every copy
// passed. Nothing can be mended under its stamp then, and the block may or may not be damaged.
// If the write only came once mending had begun, the damage is known to have been real.
pub table Verdict      | found_damage: Bool | is_overtaken: Bool {
  healthy              | false              | false
  damaged              | true               | false
  overtaken            | false              | true
  overtaken_in_mending | true               | true
}

// What a read showed of one copy.
type Reading =
  | bad          // It couldn't be read, or failed the checksum.
  | good         // It passed, and is the same as any copy that had passed before.
  | conflicting  // It passed, but so had other bytes. Nothing can tell which are the newer.

// All that's known of a block from its check, which runs from its first read to its verdict.
pub type Check {
  pub readonly stamp: Stamp,
  pub readonly next_disk: Size = 0,
  bad_disks: List<Size> = [],
  has_good: Bool = false,
  has_conflict: Bool = false,
}

pub type Checker {
  pub readonly disks: Positive,
  pub readonly check: Check? = none,

  // Every check uses these two buffers. Copies are read into `good` until one passes, and into
  // `spare` after that, so none is copied.
  good: List<u8>,
  spare: List<u8>,

  // The last check's list of bad disks, whose memory the next takes over. Without this, each check
  // on a dead disk would allocate.
  used_list: List<Size> = [],

  // Each check that has ended, oldest first, as its block if it was overtaken and otherwise none.
  // Only proofs have this, so it takes no memory.
  endings: ProofOnly<List<Size?>> = proof_only([]),
}
  claim if @check is some(check) and check.has_good { crc.crc32c(0, @good) == check.stamp.checksum }
  claim if @check is some(check) { check.next_disk < @disks }
  claim if @check is some(check) and not check.has_good {
    every disk in 0..check.next_disk { check.bad_disks.has(disk) }
  }

pub fn Checker.new(shape: Shape) -> Checker {
  buffer = List.filled(shape.block_size, u8(0))
  Checker { disks: shape.disks, good: buffer, spare: buffer }
}

// Returns a new checker that proofs take to have just had its check of this block overtaken, if
// there's a block. That's all that a restart keeps of earlier checks.
pub fn Checker.restore(shape: Shape, overtaken: ProofOnly<Size?>) -> Checker {
  Checker { ..Checker(shape), endings: proof_only([overtaken]) }
}

pub fn Checker.start(edit self, stamp: Stamp) {
  @used_list.clear()
  @check = Check { stamp, bad_disks: replace(edit @used_list, []) }
}

// Makes exactly one read. After the block's last copy, it mends what it can and gives its verdict.
pub fn Checker.read_next(edit self, edit findings: List<Finding>) -> Verdict? {
  claim Mirror.read.calls.size == 1
  claim if old @check is some(check) {
    Mirror.read(check.next_disk, check.stamp.block) called
      and if @check is some(later) {
        later.stamp == check.stamp and later.next_disk == check.next_disk + 1
      } else {
        check.next_disk + 1 >= @disks
      }
  }

  // A check either reports every bad copy that it read, or says that it was overtaken. It only says
  // that on the mirror's word.
  claim if old @check is some(check) and result is some(verdict) {
    if verdict.is_overtaken {
      is_outdated(check.stamp)
    } else {
      every disk: Size {
        if (old self).has_met_damage(disk, check.stamp) { is_reported(disk, check.stamp, findings) }
      }
    }
  }

  claim if old @check is some(check) and result is some(verdict) {
    @endings == old @endings + [ending(check.stamp, verdict)]
  } else {
    @endings == old @endings
  }

  claim every finding in findings { (old findings).has(finding) or finding is not :unverified(_) }
  claim count_unverified(findings) == count_unverified(old findings)
  claim @has_dropped_nothing_since(old self, findings)
  claim @has_noted_only_damage_since(old self)
  claim every finding in findings {
    (old findings).has(finding) or (old self).has_evidence_for(finding)
  }

  claim (old findings).is_prefix_of(findings)
  claim if @check is not none { Mirror.first_allocated never called }

  // The mirror is only asked about the stamp after the last read, so its answer covers them all.
  claim before Mirror.read(_, _, _) { Mirror.first_allocated never called }

  edit check = @check else panic("a check has been started")
  Check { stamp, next_disk: disk, .. } = check
  reading = if check.has_good {
    read_copy(disk, stamp, edit @spare, @good)
  } else {
    read_copy(disk, stamp, edit @good, none)
  }

  match reading {
    :bad => check.bad_disks.push(disk)
    :good => check.has_good = true
    :conflicting => check.has_conflict = true
  }

  check.next_disk += 1
  if check.next_disk < @disks { return none }

  // This spares the proof in sharing.stet, which reads through this function, a long search.
  prove if check.has_good { crc.crc32c(0, @good) == stamp.checksum }

  verdict = check.settle(@good, edit findings)
  swap(edit @used_list, edit check.bad_disks)
  @check = none
  @endings = proof_only(@endings + [ending(stamp, verdict)])
  verdict
}

// Reads one copy into the buffer. `good` is a copy that has passed, if one has.
fn read_copy(disk: Size, stamp: Stamp, edit buffer: [u8], good: [u8]?) -> Reading {
  proved require if good is some(bytes) { crc.crc32c(0, bytes) == stamp.checksum }
  claim Mirror.read.calls.size == 1 and Mirror.read(disk, stamp.block) called
  claim every Mirror.read(_, _, bytes) returned answer {
    bytes == buffer
      and (result is not :bad) == (answer is :done and crc.crc32c(0, bytes) == stamp.checksum)
  }

  if Mirror.read(disk, stamp.block, edit buffer) is :failed { return :bad }

  // The same bytes have the same checksum. Not working it out again pays for the comparison.
  if good is some(bytes) and bytes == buffer { return :good }
  if checksum(buffer) != stamp.checksum { return :bad }
  if good is none { :good } else { :conflicting }
}

// Ends a check that has read every copy. `good` holds one that passed, if one did.
fn Check.settle(self, good: [u8], edit findings: List<Finding>) -> Verdict {
  claim if result.is_overtaken {
    is_outdated(@stamp)
  } else {
    every disk in @bad_disks { is_reported(disk, @stamp, findings) }
  }

  claim every finding in findings { (old findings).has(finding) or finding is not :unverified(_) }
  claim count_unverified(findings) == count_unverified(old findings)
  claim if @has_conflict and not result.is_overtaken {
    findings == old findings + [:conflict(@stamp.block)] and result is :damaged
  } else {
    findings.has(:conflict(@stamp.block)) == (old findings).has(:conflict(@stamp.block))
  }

  block = @stamp.block

  // Without this, a write in the middle of the check would look like damage, a conflict or a loss.
  // Or if a disk had dropped it, that disk's old bytes would look healthy.
  if Mirror.first_allocated(block, block + 1) != @stamp { return :overtaken }
  if @has_conflict {
    findings.push(:conflict(block))
    return :damaged
  }

  if not @has_good {
    findings.push(:lost(block))
    return :damaged
  }

  if @bad_disks.is_empty() { return :healthy }
  for disk in @bad_disks {
    match Mirror.mend(disk, @stamp, good) {
      :done => findings.push(:mended(Spot { disk, block }))
      :failed => findings.push(:unmended(Spot { disk, block }))
      :stale => return :overtaken_in_mending
    }
  }

  :damaged
}
