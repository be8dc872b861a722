# scrubber

A Stet package that patrols mirrored disks in idle moments. It compares each copy of a block with its stored checksum, and mends a bad copy from a good one before that one fails too.

Add it to your project with `stet add PATH/TO/THIS/FOLDER disks/scrubber`.

```stet
import disks/scrubber { Options, Scrubber }
import disks/scrubber/mirror { Mirror, Shape }
import disks/scrubber/simulator { SimulatedMirror }

fn main() {
  var disks = SimulatedMirror(Shape { disks: 2, blocks: 1000, block_size: 4 })
  disks.write(700, "data")
  disks.damage(1, 700, :flipped(3))

  var patrol = Scrubber(disks.shape, Options { read_budget: 64 })
  while patrol.report.completed_passes == 0 {
    // Other work needs 10 of this tick's 64 reads.
    tick = with Mirror = edit disks { patrol.tick(foreground: 10) }
    for finding in tick.findings {
      match finding {
        :mended(spot) => Console.print("mended block {spot.block} on disk {spot.disk}")
        :unmended(spot) => Console.print("can't write block {spot.block} on disk {spot.disk}")
        :lost(block) => Console.print("block {block} has no good copy")
      }
    }
  }

  Console.print("{patrol.report}")
}
```
```text
mended block 700 on disk 1
1000 of 1000 blocks covered in 2 reads: 1 mended, 0 unmended, 0 lost
```

For a demo that draws a whole pass, build demo/main.stet with `stet build demo/main.stet -o tmp/demo`, and run tmp/demo.

## How it works
- **It's polite.** A tick reads at most `read_budget` copies, less the `foreground` traffic that you tell it of. It can stop between two copies of a block, so even one spare read makes progress. `pause` and `resume` keep its place.
- **It samples far and wide first.** Blocks are grouped into segments, and segments into regions. A pass checks one segment of every region before a second of any, and goes from coarse to fine, as in 0, 4, 2, 6, 1, 5, 3, 7.
- **It searches around damage.** It then works outward from the bad segment until it has checked that region and the two beside it, and follows any more damage that it meets.
- **It's small.** It keeps two bits for each region, and two block buffers. With the default options and 4 KiB blocks, a segment is 1 MiB, a region is 128 MiB, and the bits for 16 TiB take 32 KiB.
- **It reports.** Each tick returns its repairs and losses. `report` has the coverage and the counts, and `has_covered(block)` says where the pass has been.

The options are described at the top of scrubber.stet.

## Your own mirror
Provide the three operations of the port in mirror.stet, as simulator.stet does. Checksums are CRC-32C. Each write has to give its block a new generation, and **your `mend` has to compare the stamp and write in one step**, as under the block's lock. That's what stops a repair from landing on a write that came a moment before it.

## What's proved
- A tick never makes more reads than foreground traffic has left of its budget. If that's none, or the scrubber is paused, it doesn't touch the mirror.
- The scrubber only writes bytes that pass the block's checksum, and only under the stamp that the mirror has just given for that block.
- The simulated mirror gives each write a new generation, and changes nothing for a mend whose stamp isn't the current one. With the line above, that's what keeps a repair off a newer write. For your own mirror, this half is up to you.
- A completed pass has asked to read every copy of every block, apart from blocks that the mirror said were free during that pass, whatever ticks and pauses it took (proved.stet).

## What's only tested
- That each bad copy is noticed, and mended or reported, that a good one is left alone, and that the report's numbers are right. tests/plain.tests compares the results with a plain scrub.
- That no healthy block is called lost, and that the rules hold when writes, frees and damage come between any two of the scrubber's calls (tests/busy.tests).
- That the simulated mirror stores and returns the right bytes.
- That a pass ends, that it checks no block more than three times, the order of the patrol and the search, and the memory that they take.

Indexes, sums and the range of a mirror's answers are checked at run time where they aren't proved. A block or a disk that's outside the mirror's shape is a panic.

## Speed
test/large.stet times whole passes. On one 2.5 GHz core, it checks a simulated mirror of 4 KiB blocks at about 4 GB/s, so a full tick of 256 reads takes about 0.25 ms. A pass over 16 TiB that's nearly all free takes about 2 s.
