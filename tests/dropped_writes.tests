// A disk says that a write is done, but keeps its old bytes.
import codec
import scrubber { Scrubber }
import scrubber/mirror { Mirror, Shape, checksum }
import scrubber/simulator { SimulatedMirror }
import ./helpers { leave_with, with_own_checksum }

const older = with_own_checksum("old!")
const newer = with_own_checksum("new!")

expect codec.hex(older) == "6f6c64219273ce47" and codec.hex(newer) == "6e657721892cb90c"
expect checksum(older) == checksum(newer)

// Returns a mirror of one block, to which each of these has been written.
fn mirror_after(writes: [List<u8>], disks: Size = 2) -> SimulatedMirror {
  var mirror = SimulatedMirror(Shape { disks, blocks: 1, block_size: writes[0].size })
  for bytes in writes { mirror.write(0, bytes) }
  mirror
}

fn copies(disks: SimulatedMirror) -> List<List<u8>?> {
  List.filled_by(disks.shape.disks, disk => disks.peek(disk, 0).map(bytes => copy bytes))
}

test "a third copy neither gets the old bytes nor settles which are right" {
  var disks = mirror_after([older, newer], disks: 3), patrol = Scrubber(disks.shape)
  dropped_by = each(0..3)
  leave_with(edit disks, dropped_by, 0, older)
  if each(true, false) { disks.damage((dropped_by + each(2, 1)) % 3, 0, :unreadable) }
  before = copies(disks)
  with Mirror = edit disks { _ = patrol.tick() }
  expect copies(disks) == before
  expect "{patrol.report}"
    == "1 of 1 blocks covered in 3 reads: 0 mended, 0 unmended, 0 lost, 1 in conflict"
}
