import scrubber/mirror { checksum }
import scrubber/simulator { SimulatedMirror }

// Returns these bytes and then their CRC-32C. All such blocks of one size have the same checksum.
pub fn with_own_checksum(bytes: [u8]) -> List<u8> { concat([bytes, checksum(bytes).le_bytes()]) }

// Leaves a copy with these bytes, as if its disk had dropped the writes since. One that can't be
// read stays so.
pub fn leave_with(edit disks: SimulatedMirror, disk: Size, block: Size, bytes: [u8]) {
  held = disks.peek(disk, block).map(found => copy found) else return
  for bit in 0..8 * bytes.size {
    if (((held[bit / 8] ^ bytes[bit / 8]) >> (bit % 8)) & 1) == 1 {
      disks.damage(disk, block, :flipped(bit))
    }
  }
}
