// Runs whole passes at full size with the default budgets, and prints how long they take.
import scrubber { Finding, Options, Report, Scrubber, Spot, Tally }
import scrubber/mirror { Mirror, Shape, Stamp, checksum }
import scrubber/simulator { SimulatedMirror }

const block_size = 4096

// Runs one pass, and panics if it breaks the budget or misses a part of the mirror.
fn timed_pass(name: Str, shape: Shape, options: Options = Options {}) -> Tally {
  var patrol = Scrubber(shape, options), ticks = 0, longest = 0s
  start = Clock.monotonic()
  while patrol.report.completed_passes == 0 {
    tick_start = Clock.monotonic()
    if patrol.tick().reads > patrol.options.read_budget { panic("a tick broke its budget") }
    longest = max(longest, Clock.monotonic() - tick_start)
    ticks += 1
  }

  Console.print("{name}: {patrol.report}")
  Console.print("  {Clock.monotonic() - start} in {ticks} ticks, the longest {longest}")
  if patrol.report.covered_blocks != shape.blocks { panic("the pass wasn't complete") }
  patrol.report.latest_pass
}

fn scrub_full_disks() {
  shape = Shape { disks: 2, blocks: 1 << 16, block_size }
  var disks = SimulatedMirror(shape), bytes = List.filled(block_size, u8(7))
  for block in 0..shape.blocks {
    bytes.store_le32(0, u32(block))
    disks.write(block, bytes)
  }

  for block in 40_000..41_000 { disks.damage(block % 2, block, :flipped(block % 4096)) }
  with Mirror = edit disks {
    if timed_pass("2 x 256 MiB, scratched", shape).mended != 1000 { panic("damage was missed") }
    healthy = Tally { reads: 2 * shape.blocks, checked: shape.blocks }
    if timed_pass("2 x 256 MiB, mended", shape) != healthy { panic("damage was left") }
  }
}

// Every block ends in its own checksum, and one disk or the other is left with an older version.
fn scrub_conflicts() {
  shape = Shape { disks: 2, blocks: 1 << 16, block_size }
  var disks = SimulatedMirror(shape)
  versions = List.filled_by(2, version => {
    var bytes = List.filled(block_size - 4, u8(version))
    bytes.put_le32(checksum(bytes))
    bytes
  })

  for block in 0..shape.blocks {
    disks.write(block, versions[1])
    stamp = disks.stamp(block) else panic("it was just written")
    with Mirror = edit disks { _ = Mirror.mend(block % 2, stamp, versions[0]) }
  }

  tally = with Mirror = edit disks { timed_pass("2 x 256 MiB, all in conflict", shape) }
  if tally != (Tally { reads: 2 * shape.blocks, checked: shape.blocks, conflicts: shape.blocks }) {
    panic("a conflict was missed, or reported twice")
  }
}

// A mirror too large to store. One block in each `spacing` is allocated, from `first` on, and holds
// zeros. Its second disk is dead.
type SparseMirror { first: Size = 0, spacing: Int, zeros_checksum: u32 }

SparseMirror is Mirror {
  fn first_allocated(self, start: Size, end: Size) -> Stamp? {
    block = @first + max(start - @first, 0).round_up(@spacing)
    if block < end { Stamp { block, checksum: @zeros_checksum, generation: 1 } } else { none }
  }

  fn read(self, disk: Size, _block: Size, edit buffer: [u8]) -> Mirror.read {
    if disk == 1 { return :failed }
    buffer.fill(0)
    :done
  }

  fn mend(self, _disk: Size, _stamp: Stamp, _bytes: [u8]) -> Mirror.mend { :failed }
}

fn scrub_sparse_disks() {
  shape = Shape { disks: 2, blocks: 1 << 32, block_size }
  disks = SparseMirror { spacing: 50_021, zeros_checksum: checksum([u8(0); block_size]) }
  tally = with Mirror = disks { timed_pass("2 x 16 TiB, sparse, one disk dead", shape) }
  allocated = shape.blocks.ceil_div(disks.spacing)
  if tally != (Tally { reads: 2 * allocated, checked: allocated, unmended: allocated }) {
    panic("a block was missed, or reported twice")
  }
}

// A budget of 4 leaves a read unused after each check, and a budget of 2 has room for none.
fn scrub_with_whole_checks() {
  shape = Shape { disks: 3, blocks: 1 << 32, block_size }
  disks = SparseMirror { spacing: 50_021, zeros_checksum: checksum([u8(0); block_size]) }
  allocated = shape.blocks.ceil_div(disks.spacing)
  for read_budget in [4, 2] {
    name = "3 x 16 TiB, sparse, one disk dead, whole checks, {read_budget} reads a tick"
    options = Options { read_budget, whole_checks: true }
    tally = with Mirror = disks { timed_pass(name, shape, options) }
    if tally != (Tally { reads: 3 * allocated, checked: allocated, unmended: allocated }) {
      panic("a block was missed, or reported twice")
    }
  }
}

// Runs one pass. If `restarts`, it goes on from a checkpoint after every 1,000 ticks, and at the
// end.
fn restarted_pass(shape: Shape, restarts: Bool) -> (List<Finding>, Report) {
  var patrol = Scrubber(shape), findings = List<Finding>(), ticks = 0, largest = 0, longest = 0s
  while patrol.report.completed_passes == 0 {
    tick = patrol.tick()
    findings.extend(tick.findings)
    ticks += 1
    if restarts and (ticks % 1000 == 0 or tick.completed_pass) {
      start = Clock.monotonic()
      saved = patrol.checkpoint(7)
      patrol = Scrubber.restore(saved, 7, shape) catch refusal { panic("{refusal}") }
      longest = max(longest, Clock.monotonic() - start)
      largest = max(largest, saved.size)
    }
  }

  if restarts {
    Console.print("  the longest restart {longest}, the largest {largest} bytes")
  }

  regions = shape.blocks.ceil_div(patrol.options.segment_blocks * patrol.options.region_segments)
  if largest > 512 + regions / 4 { panic("a checkpoint was too large") }
  (findings, patrol.report)
}

fn restart_full_disks() {
  shape = Shape { disks: 2, blocks: 262_144, block_size: 4 }
  var disks = SimulatedMirror(shape)
  for block in 0..shape.blocks { disks.write(block, u32(block).le_bytes()) }
  Console.print("262,144 blocks, restarted:")
  (_, report) = with Mirror = edit disks { restarted_pass(shape, true) }
  if report.latest_pass != (Tally { reads: 2 * shape.blocks, checked: shape.blocks }) {
    panic("a block was missed, or read twice")
  }
}

// Damage in the last region makes a checkpoint as large as it can be.
fn restart_sparse_disks() {
  shape = Shape { disks: 2, blocks: 1 << 32, block_size }
  last = shape.blocks - 1
  zeros_checksum = checksum([u8(0); block_size])
  Console.print("2 x 16 TiB, only the last block allocated, restarted:")
  with Mirror = (SparseMirror { first: last, spacing: 1, zeros_checksum }) {
    (findings, report) = restarted_pass(shape, true)
    if findings != [:unmended(Spot { disk: 1, block: last })] { panic("the dead spot was missed") }
    if (findings, report) != restarted_pass(shape, false) { panic("restarts changed the pass") }
  }
}

fn main() {
  scrub_full_disks()
  scrub_conflicts()
  scrub_sparse_disks()
  scrub_with_whole_checks()
  restart_full_disks()
  restart_sparse_disks()
}
