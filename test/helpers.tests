import scrubber { Finding, Scrubber, Spot }
import scrubber/mirror { Mirror, Shape, checksum }
import scrubber/simulator { SimulatedMirror }

// Returns a mirror on which every block is allocated, and holds its own number.
pub fn full_mirror(blocks: Size, disks: Size = 2) -> SimulatedMirror {
  var mirror = SimulatedMirror(Shape { disks, blocks, block_size: 4 })
  for block in 0..blocks { mirror.write(block, u32(block).le_bytes()) }
  mirror
}

// Returns all that the test has read so far, on any mirror.
pub fn spots_read() -> List<Spot> {
  Mirror.read.calls.map(call => Spot { disk: call.args.disk, block: call.args.block })
}

// Ticks until a pass is complete, and returns what was found.
pub fn finish_pass(edit patrol: Scrubber) -> List<Finding> {
  var findings = List<Finding>()
  for _ in 0..10_000 {
    tick = patrol.tick()
    findings.extend(tick.findings)
    if tick.completed_pass { return findings }
  }

  panic("the pass didn't end")
}

// Replaces a scrubber with the one that's restored from its checkpoint.
pub fn restart(edit patrol: Scrubber) {
  patrol = Scrubber.restore(patrol.checkpoint(7), 7, patrol.shape, patrol.options)
}

// Returns these bytes and then their CRC-32C. All such blocks of one size have the same checksum.
pub fn with_own_checksum(bytes: [u8]) -> List<u8> { concat([bytes, checksum(bytes).le_bytes()]) }

// Two versions of such a block.
pub const older = with_own_checksum("old!")
pub const newer = with_own_checksum("new!")

// Returns a pair of disks on which every block holds `newer`.
pub fn mirror_of_newer(blocks: Size) -> SimulatedMirror {
  var disks = SimulatedMirror(Shape { disks: 2, blocks, block_size: newer.size })
  for block in 0..blocks { disks.write(block, newer) }
  disks
}

// Leaves a copy with these bytes, as if its disk had dropped the writes since. One that can't be
// read stays so.
pub fn leave_with(edit disks: SimulatedMirror, disk: Size, block: Size, bytes: [u8]) {
  held = disks.peek(disk, block).map(found => copy found) else return
  for bit in 0..8 * bytes.size {
    if (((held[bit / 8] ^ bytes[bit / 8]) >> (bit % 8)) & 1) == 1 {
      disks.damage(disk, block, :flipped(bit))
    }
  }
}
