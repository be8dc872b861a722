// Checks one block, a copy at a time, so that a check can stop after any read and go on later.

import crc
import ./mirror { Mirror, Shape, Stamp, checksum }

pub type Finding =
  | mended(Spot)    // A bad copy was overwritten from a good one.
  | unmended(Spot)  // A good copy exists, but this bad one couldn't be written.
  | lost(Size)      // No copy of this block is good, so all were left as they are.

pub data Spot { disk: Size, block: Size }

// A block is overtaken if a copy didn't match because of a foreground write, or a free. There's
// nothing to mend then, since that replaced every copy.
pub type Verdict = healthy | damaged | overtaken

// A block's check, from its first read to its verdict.
pub type Check { pub readonly stamp: Stamp, pub readonly next_disk: Size = 0 }

pub type Checker {
  pub readonly disks: Size,
  pub readonly check: Check? = none,
  bad_disks: List<Size> = [],

  // Copies are read into `good` until one passes, and into `spare` after that, so none is copied.
  good: List<u8>,
  has_good: Bool = false,
  spare: List<u8>,
}
  claim if @check is some(check) and @has_good { crc.crc32c(0, @good) == check.stamp.checksum }

pub fn Checker.new(shape: Shape) -> Checker {
  buffer = List.filled(shape.block_size, u8(0))
  Checker { disks: shape.disks, good: buffer, spare: buffer }
}

pub fn Checker.start(edit self, stamp: Stamp) {
  @check = Check { stamp }
  @bad_disks.clear()
  @has_good = false
}

// Makes exactly one read. After the block's last copy, it mends what it can and gives its verdict.
pub fn Checker.read_next(edit self, edit findings: List<Finding>) -> Verdict? {
  claim Mirror.read.calls.size == 1
  claim if old @check is some(check) {
    Mirror.read(check.next_disk, check.stamp.block) called
      and if @check is some(later) {
        later.stamp == check.stamp and later.next_disk == check.next_disk + 1
      } else {
        check.next_disk + 1 >= @disks
      }
  }

  Check { stamp, next_disk: disk } = @check else panic("a check has been started")
  passes = if @has_good {
    read_passes(disk, stamp, edit @spare)
  } else {
    read_passes(disk, stamp, edit @good)
  }

  if passes { @has_good = true } else { @bad_disks.push(disk) }
  if disk + 1 < @disks {
    @check = Check { stamp, next_disk: disk + 1 }
    return none
  }

  @check = none
  if @bad_disks.is_empty() { :healthy } else { @settle(stamp, edit findings) }
}

fn read_passes(disk: Size, stamp: Stamp, edit buffer: [u8]) -> Bool {
  Mirror.read(disk, stamp.block, edit buffer) is :done and checksum(buffer) == stamp.checksum
}

fn Checker.settle(self, stamp: Stamp, edit findings: List<Finding>) -> Verdict {
  block = stamp.block

  // Without this, a write in the middle of the check would look like damage, or even a loss.
  if Mirror.first_allocated(block, block + 1) != stamp { return :overtaken }
  if not @has_good {
    findings.push(:lost(block))
    return :damaged
  }

  for disk in @bad_disks {
    match Mirror.mend(disk, stamp, @good) {
      :done => findings.push(:mended(Spot { disk, block }))
      :failed => findings.push(:unmended(Spot { disk, block }))
      :stale => break  // The damage was real, but a write has replaced it just now.
    }
  }

  :damaged
}
