// Scrubs a scratched pair of disks while a foreground load comes and goes. Each line is a tick, and
// each column of its map is a segment.
import scrubber { Finding, Options, Scrubber }
import scrubber/mirror { Mirror, Shape }
import scrubber/simulator { SimulatedMirror }

const shape = Shape { disks: 2, blocks: 512, block_size: 512 }
const options = Options { read_budget: 64, segment_blocks: 8, region_segments: 4 }

// The foreground's writes in each tick, over and over.
const load = [0, 0, 0, 16, 48, 64, 32, 0]

fn scratched_disks() -> SimulatedMirror {
  var disks = SimulatedMirror(shape)
  for block in 0..shape.blocks {
    disks.write(block, List.filled(shape.block_size, u8(block % 256)))
  }

  for block in 150..180 { disks.damage(0, block, :unreadable) }
  disks.damage(1, 171, :flipped(7))  // This is under the scratch, so both copies are bad.
  disks.damage(1, 430, :dead)
  disks
}

// Returns the segment that a finding is in, and its mark.
fn mark(finding: Finding) -> (Int, Char) {
  match finding {
    :mended(spot) => (spot.block / options.segment_blocks, 'm')
    :unmended(spot) => (spot.block / options.segment_blocks, '!')
    :lost(block) => (block / options.segment_blocks, 'X')
    :unverified(block) => (block / options.segment_blocks, '?')
    :conflict(block) => (block / options.segment_blocks, 'C')
  }
}

fn map(patrol: Scrubber, findings: [Finding]) -> Text {
  var cells = List.filled_by(shape.blocks / options.segment_blocks, segment => {
    if patrol.has_covered(segment * options.segment_blocks) { Char('=') } else { Char('.') }
  })

  // A repair doesn't hide a doubt, and neither hides worse news.
  for (segment, sign) in findings.map(mark) {
    if sign is 'm' and cells[segment] is '?' { continue }
    if cells[segment] is not '!' | 'X' | 'C' { cells[segment] = sign }
  }

  cells.map(cell => "{cell}").join("")
}

fn main() {
  var disks = scratched_disks(), patrol = Scrubber(shape, options)
  var findings = List<Finding>(), ticks = 0
  Console.print(
    "load reads  . not yet  = covered  m mended  ? unverified  ! unmended  X lost  C conflict"
  )
  while patrol.report.completed_passes == 0 {
    writes = load[ticks % load.size]
    for block in 0..writes {
      disks.write(block, List.filled(shape.block_size, u8.wrap(ticks)))
    }

    tick = with Mirror = edit disks { patrol.tick(foreground: writes) }
    findings.extend(tick.findings)
    Console.print(
      "{"{writes}".pad_start(4)} {"{tick.reads}".pad_start(5)}  {map(patrol, findings)}"
    )
    ticks += 1
  }

  Console.print("{patrol.report}")
}
