// Runs whole passes at full size with the default options, and prints how long they take.
import scrubber { Scrubber, Tally }
import scrubber/mirror { Mirror, Shape, Stamp, checksum }
import scrubber/simulator { SimulatedMirror }

const block_size = 4096

// Runs one pass, and panics if it breaks the budget or misses a part of the mirror.
fn timed_pass(name: Str, shape: Shape) -> Tally {
  var patrol = Scrubber(shape), ticks = 0, longest = 0s
  start = Clock.monotonic()
  while patrol.report.completed_passes == 0 {
    tick_start = Clock.monotonic()
    if patrol.tick().reads > patrol.options.read_budget { panic("a tick broke its budget") }
    longest = max(longest, Clock.monotonic() - tick_start)
    ticks += 1
  }

  Console.print("{name}: {patrol.report}")
  Console.print("  {Clock.monotonic() - start} in {ticks} ticks, the longest {longest}")
  if patrol.report.covered_blocks != shape.blocks { panic("the pass wasn't complete") }
  patrol.report.latest_pass
}

fn scrub_full_disks() {
  shape = Shape { disks: 2, blocks: 1 << 16, block_size }
  var disks = SimulatedMirror(shape), bytes = List.filled(block_size, u8(7))
  for block in 0..shape.blocks {
    bytes.store_le32(0, u32(block))
    disks.write(block, bytes)
  }

  for block in 40_000..41_000 { disks.damage(block % 2, block, :flipped(block % 4096)) }
  with Mirror = edit disks {
    if timed_pass("2 x 256 MiB, scratched", shape).mended != 1000 { panic("damage was missed") }
    healthy = Tally { reads: 2 * shape.blocks, checked: shape.blocks }
    if timed_pass("2 x 256 MiB, mended", shape) != healthy { panic("damage was left") }
  }
}

// A mirror too large to store. One block in each `spacing` is allocated, and holds zeros. Its
// second disk is dead.
type SparseMirror { spacing: Int, zeros_checksum: u32 }

SparseMirror is Mirror {
  fn first_allocated(self, start: Size, end: Size) -> Stamp? {
    block = start.round_up(@spacing)
    if block < end { Stamp { block, checksum: @zeros_checksum, generation: 1 } } else { none }
  }

  fn read(self, disk: Size, _block: Size, edit buffer: [u8]) -> Mirror.read {
    if disk == 1 { return :failed }
    buffer.fill(0)
    :done
  }

  fn mend(self, _disk: Size, _stamp: Stamp, _bytes: [u8]) -> Mirror.mend { :failed }
}

fn scrub_sparse_disks() {
  shape = Shape { disks: 2, blocks: 1 << 32, block_size }
  disks = SparseMirror { spacing: 50_021, zeros_checksum: checksum([u8(0); block_size]) }
  tally = with Mirror = disks { timed_pass("2 x 16 TiB, sparse, one disk dead", shape) }
  allocated = shape.blocks.ceil_div(disks.spacing)
  if tally != (Tally { reads: 2 * allocated, checked: allocated, unmended: allocated }) {
    panic("a block was missed, or reported twice")
  }
}

fn main() {
  scrub_full_disks()
  scrub_sparse_disks()
}
