// What the scrubber needs from a mirror. simulator.stet has one that lives in memory.

pub module

import crc

pub type Positive = Size where it >= 1

// Each disk holds one copy of every block. Disks and blocks are numbered from 0.
pub data Shape { disks: Positive, blocks: Size, block_size: Positive }

// What a mirror records about an allocated block, apart from the copies themselves. Each foreground
// write gives the block a generation that it has never had before, even if it was freed in between.
pub data Stamp { block: Size, checksum: u32, generation: u64 }

// The checksum that a mirror stores for a block, which is CRC-32C. It can't tell apart the versions
// of a block that ends in its own CRC-32C, so see the warning in README.md.
pub fn checksum(bytes: [u8]) -> u32 { crc.crc32c(0, bytes) }

// Foreground writes may come between any two calls. But `first_allocated` and `mend` must each see
// a write either whole, with its stamp and all its copies, or not at all. Nothing but the
// scrubber may repair a copy during a pass.
pub port Mirror {
  // Returns the stamp of the first allocated block in start..end. This doesn't count as a read, so
  // it should be answered from memory.
  first_allocated(start: Size, end: Size) -> Stamp?
    guarded claim if result is some(stamp) { start <= stamp.block < end }

  // Fills the buffer with one disk's copy of a block, which may have been freed since it was found.
  // A failure counts as damage, so any retrying belongs here.
  read(disk: Size, block: Size, edit buffer: [u8]) -> done | failed

  // Overwrites one disk's copy of the stamp's block, and leaves its stamp alone. If that's no
  // longer the block's stamp, it must write nothing and answer :stale.
  mend(disk: Size, stamp: Stamp, bytes: [u8]) -> done | stale | failed
}
