// A mirror in memory, whose disks can be damaged at will.

pub module

import ./mirror { Mirror, Shape, Stamp, checksum }

pub type Damage =
  | flipped(Size)  // This bit of the copy is inverted, and reads still succeed.
  | unreadable     // Reads fail until the copy is written again.
  | dead           // Reads and writes fail for good.

// The condition of a spot, which is the place on a disk where one copy is kept.
type Condition = sound | unreadable | dead

// A stamp, without the block number that its place in the list already gives.
type Entry { checksum: u32, generation: u64 }

pub type SimulatedMirror {
  pub readonly shape: Shape,
  entries: List<Entry?>,
  writes: u64 = 0,

  // These two hold all of the first disk's copies, then the second's, and so on.
  conditions: List<Condition>,
  bytes: List<u8>,
}
  claim @entries.size == @shape.blocks
  claim @conditions.size == @shape.disks * @shape.blocks
  claim @bytes.size == @conditions.size * @shape.block_size
  claim every entry in @entries {
    if entry is some(used) { used.generation <= @writes }
  }
  claim every method { @writes >= old @writes }

  // No old stamp ever comes back. A block keeps its stamp, is freed or gets a new generation.
  claim every method {
    @shape == old @shape and every block in 0..@shape.blocks {
      if @stamp(block) is some(stamp) {
        (old self).stamp(block) == stamp or stamp.generation > old @writes
      }
    }
  }

// Returns a mirror in which every block is free.
pub fn SimulatedMirror.new(shape: Shape) -> SimulatedMirror {
  claim result.shape == shape
  claim every block in 0..shape.blocks { result.stamp(block) is none }

  copies = shape.disks * shape.blocks
  SimulatedMirror {
    shape,
    entries: List<Entry?>.filled(shape.blocks, none),
    conditions: List.filled(copies, Condition.sound),
    bytes: List.filled(copies * shape.block_size, u8(0)),
  }
}

// A foreground write, which allocates the block if it's free. A dead spot misses it.
pub fn SimulatedMirror.write(edit self, block: Size, bytes: [u8]) {
  require block < @shape.blocks, bytes.size == @shape.block_size

  // The block gets a generation that no stamp has had.
  claim @stamp(block) is some(stamp) and stamp.generation > old @writes
  claim @stamp(block)?.checksum == checksum(bytes)
  claim @keeps_other_stamps(old self, block)

  // Each disk then holds the bytes, unless its spot is dead, and no other block changes.
  claim every disk in 0..@shape.disks { @has_stored(old self, disk, block, bytes) }
  claim every other in 0..@shape.blocks {
    every disk in 0..@shape.disks { other == block or @keeps_copy(old self, disk, other) }
  }

  @writes += 1
  @entries[block] = Entry { checksum: checksum(bytes), generation: @writes }
  for disk in 0..@shape.disks {
    invariant every done in 0..disk { @has_stored(old self, done, block, bytes) }
    invariant every later in disk..@shape.disks { @keeps_copy(old self, later, block) }

    _ = @store(disk, block, bytes)
  }
}

pub fn SimulatedMirror.free(edit self, block: Size) {
  require block < @shape.blocks

  claim @stamp(block) is none and @keeps_other_stamps(old self, block)
  claim @conditions == old @conditions and @bytes == old @bytes

  @entries[block] = none
}

// Returns none if the block is free.
pub fn SimulatedMirror.stamp(self, block: Size) -> Stamp? {
  require block < @shape.blocks

  entry = try @entries[block]
  Stamp { block, checksum: entry.checksum, generation: entry.generation }
}

// Returns what one disk holds for a block, right or wrong, or none if it can't be read.
pub fn SimulatedMirror.peek(self, disk: Size, block: Size) -> [u8]? {
  require disk < @shape.disks, block < @shape.blocks
  claim never panics

  index = @index_of(disk, block)
  if @conditions[index] is not :sound { return none }
  @bytes[index * @shape.block_size..(index + 1) * @shape.block_size]
}

pub fn SimulatedMirror.damage(edit self, disk: Size, block: Size, damage: Damage) {
  require if damage is :flipped(bit) { bit / 8 < @shape.block_size } else { true }
  claim @keeps_stamps(old self) and @keeps_other_copies(old self, disk, block)

  index = @index_of(disk, block)
  match damage {
    :flipped(bit) => @bytes[index * @shape.block_size + bit / 8] ^= u8(1) << (bit % 8)
    :unreadable => if @conditions[index] is :sound { @conditions[index] = :unreadable }
    :dead => @conditions[index] = :dead
  }
}

// Returns a copy's place in `conditions`.
fn SimulatedMirror.index_of(self, disk: Size, block: Size) -> Int {
  require disk < @shape.disks, block < @shape.blocks

  disk * @shape.blocks + block
}

// Returns false if the spot is dead.
fn SimulatedMirror.store(edit self, disk: Size, block: Size, bytes: [u8]) -> Bool {
  claim result == not (old self).is_dead(disk, block)
  claim if result { @holds(disk, block, bytes) } else { identical(self, old self) }
  claim @keeps_other_copies(old self, disk, block)

  index = @index_of(disk, block)
  if @conditions[index] is :dead { return false }
  @conditions[index] = :sound
  @bytes[index * @shape.block_size..(index + 1) * @shape.block_size].copy_from(bytes)
  true
}

pub SimulatedMirror is Mirror {
  fn first_allocated(self, start: Size, end: Size) -> Stamp? {
    // The stamp is the block's current one, and no allocated block is passed over.
    claim if result is some(stamp) { @stamp(stamp.block) == stamp }
    claim every block in start..(result?.block else end) { @stamp(block) is none }

    for block in start..end {
      if @stamp(block) is some(stamp) { return stamp }
    }

    none
  }

  fn read(self, disk: Size, block: Size, edit buffer: [u8]) -> Mirror.read {
    claim if result is :done { @holds(disk, block, buffer) } else { @peek(disk, block) is none }

    bytes = @peek(disk, block) else return :failed
    buffer.copy_from(bytes)
    :done
  }

  fn mend(edit self, disk: Size, stamp: Stamp, bytes: [u8]) -> Mirror.mend {
    // A newer write is never overwritten.
    claim if (old self).stamp(stamp.block) != stamp {
      result is :stale and identical(self, old self)
    }

    // Otherwise the copy gets the bytes, unless its spot is dead. Nothing else changes.
    claim if (old self).stamp(stamp.block) == stamp {
      if (old self).is_dead(disk, stamp.block) {
        result is :failed and identical(self, old self)
      } else {
        result is :done and @holds(disk, stamp.block, bytes)
      }
    }

    claim @keeps_stamps(old self) and @keeps_other_copies(old self, disk, stamp.block)

    if @stamp(stamp.block) != stamp { return :stale }
    if @store(disk, stamp.block, bytes) { :done } else { :failed }
  }
}

// The claims above are written in terms of these definitions, which are never compiled.

internal spec fn SimulatedMirror.keeps_stamps(self, earlier: SimulatedMirror) -> Bool {
  every block in 0..@shape.blocks { @stamp(block) == earlier.stamp(block) }
}

spec fn SimulatedMirror.keeps_other_stamps(self, earlier: SimulatedMirror, changed: Size) -> Bool {
  every block in 0..@shape.blocks { block == changed or @stamp(block) == earlier.stamp(block) }
}

internal spec fn SimulatedMirror.holds(self, disk: Size, block: Size, bytes: [u8]) -> Bool {
  @peek(disk, block) is some(held) and held == bytes
}

internal spec fn SimulatedMirror.is_dead(self, disk: Size, block: Size) -> Bool {
  @conditions[@index_of(disk, block)] is :dead
}

internal spec fn SimulatedMirror.keeps_copy(
  self,
  earlier: SimulatedMirror,
  disk: Size,
  block: Size,
) -> Bool {
  @peek(disk, block) == earlier.peek(disk, block)
    and @is_dead(disk, block) == earlier.is_dead(disk, block)
}

internal spec fn SimulatedMirror.keeps_other_copies(
  self,
  earlier: SimulatedMirror,
  changed_disk: Size,
  changed_block: Size,
) -> Bool {
  every block in 0..@shape.blocks {
    every disk in 0..@shape.disks {
      (disk == changed_disk and block == changed_block) or @keeps_copy(earlier, disk, block)
    }
  }
}

spec fn SimulatedMirror.has_stored(
  self,
  earlier: SimulatedMirror,
  disk: Size,
  block: Size,
  bytes: [u8],
) -> Bool {
  if earlier.is_dead(disk, block) { @is_dead(disk, block) } else { @holds(disk, block, bytes) }
}

// Whether this stamp is out of date, and too old for any later write to be given it.
internal spec fn SimulatedMirror.has_replaced(self, stamp: Stamp) -> Bool {
  stamp.block < @shape.blocks and @stamp(stamp.block) != stamp and stamp.generation <= @writes
}
