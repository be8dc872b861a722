# scrubber

Disks develop bad spots that nobody notices until the other copy fails too. This Stet package patrols mirrored disks in idle moments. It tests each copy of a block against the block's stored checksum, and mends a bad copy from a good one. You can run it on the simulated mirror that comes with it, or on your own.

**Read [the warning about old bytes](#warning-old-bytes-can-pass-the-checksum) before you trust it with data.**

## Running a pass
A *pass* goes over the whole mirror. You move it along by calling `tick` whenever you have a moment, and each tick returns *findings*, which say what it met. Add the package with `stet add PATH/TO/THIS/FOLDER disks/scrubber`, and run this program:

```stet
import disks/scrubber { Options, Scrubber }
import disks/scrubber/mirror { Mirror, Shape }
import disks/scrubber/simulator { SimulatedMirror }

fn main() {
  var disks = SimulatedMirror(Shape { disks: 2, blocks: 1000, block_size: 4 })
  disks.write(700, "data")
  disks.damage(1, 700, :flipped(3))

  var patrol = Scrubber(disks.shape, Options { read_budget: 64 })
  while patrol.report.completed_passes == 0 {
    // Other work needs 10 of this tick's 64 reads.
    tick = with Mirror = edit disks { patrol.tick(foreground: 10) }
    for finding in tick.findings {
      match finding {
        :mended(spot) => Console.print("mended block {spot.block} on disk {spot.disk}")
        :unmended(spot) => Console.print("can't write block {spot.block} on disk {spot.disk}")
        :lost(block) => Console.print("block {block} has no good copy")
        :unverified(block) => Console.print("block {block} was too busy to verify")
        :conflict(block) => Console.print("block {block} has copies that pass but differ")
      }
    }
  }

  Console.print("{patrol.report}")
}
```
```text
mended block 700 on disk 1
1000 of 1000 blocks covered in 2 reads: 1 mended, 0 unmended, 0 lost
```

A tick reads at most `read_budget` copies, less the `foreground` reads and writes that your other work needs. Unused reads aren't saved for later. A tick ends when it completes a pass, and you start the next by ticking again. `pause` stops the work until `resume`. `report` has the counts, and `has_covered(block)` says where the pass has been. The options are described at the top of scrubber.stet.

Blocks are grouped into *segments*, and segments into *regions*. A pass samples one segment of every region before a second of any, in an order such as 0, 4, 2, 6, 1, 5, 3, 7. When it meets damage, it *searches* outward until it has been over that region and the two beside it, and follows any more damage that it meets.

To watch a pass, run `stet build demo/main.stet -o tmp/demo` and then `tmp/demo`.

## Warning: old bytes can pass the checksum
**If the only copies of a block that pass its checksum are old, nothing can tell.** Say that one disk drops a write, and the other disk's new copy is damaged. If the old bytes have the same checksum, the scrubber copies them over the new ones and says "mended", so your write is gone. If every disk drops the write, it reports nothing. You only get a `conflict` finding while an old copy and a new one both pass.

For most blocks, that takes a chance of about 1 in 2^32. **For these it's certain, since all their versions have the same checksum:**
- A block may end in its own CRC-32C, low byte first, as in many storage formats.
- That CRC may be followed by zeros or other fixed padding, and then all the versions of one length match. A fixed header doesn't help, and nor does putting several such records in a block.
- This package's own checkpoints, described below, are such blocks if you store them on the mirror.

**To avoid it,** do one of these:
- Give the block a 4-byte count that goes up with each write, **outside what its own CRC-32C covers,** such as just after it. A count or a time inside doesn't help. Take the count off a checkpoint again before you restore it.
- Use another checksum inside your blocks, such as xxHash or SHA-256.
- Keep such data off the mirror.

## What each finding asks of you
The mirror keeps a *stamp* for each block, which is its checksum and a generation that changes with every write. A *check* takes a block's stamp, reads every copy, and then asks for the stamp again. If the block was written or freed in between, the check is *overtaken*, even if every copy passed. The report counts that, and the block gets a second check, but no third.

A tick gives its findings in the order in which they happened.

| Finding | What happened | What to do |
|-|-|-|
| `mended` | A bad copy was overwritten from a good one. | You needn't act, but watch a disk that keeps needing it. |
| `unmended` | A bad copy couldn't be written, though a good one exists. | Move the data or replace the disk before the good copy fails. |
| `lost` | No copy is good. All were left as they are. | Recover the block, or write it again from a backup. |
| `conflict` | Two copies pass the checksum but differ. No winner is picked, even by majority, and all were left as they are. It starts a search, as damage does. | Write the right bytes soon. Each pass names the block until you do. |
| `unverified` | Both checks were overtaken, so the block may be healthy or not. | If the same block keeps being named, it may have no good copy. Hold off its writes until a pass has checked it. |

## If writes keep overtaking checks
By default, a tick uses all its reads, so it may stop between two copies of a block, and a write before the next tick overtakes that check. With `Options { whole_checks: true }`, a tick ends once it has fewer reads left than the mirror has disks.

Turn that on if your writes come between ticks and you see unverified blocks. Take three disks, a budget of 4, and 64 blocks that are all written before every tick. Without the option, a pass makes 255 reads and leaves 21 blocks unverified. With it, a pass makes 192 and verifies them all.

A pass may then take more ticks, and a write during a tick can still overtake a check. A tick is *short* if it starts with at least one read, but too few for a check. The first 16 short ticks wait for a tick that has enough. Later ones split checks after all, so that the pass ends, and this can leave more blocks unverified than having the option off. If you'd rather have the pass wait, skip those ticks.

## Carrying a pass across a restart
A new scrubber starts a new pass. To keep your place, call `checkpoint` between any two ticks, store its bytes, and give them to `Scrubber.restore`. Neither call touches the mirror.

This program takes the same pass a little further each time that it runs. It saves a file, so it won't build until you add this line to the `limits` block in your package.stet:

```text
  may edit scrub.checkpoint
```

```stet
import io
import disks/scrubber { Options, Scrubber }
import disks/scrubber/mirror { Mirror, Shape }
import disks/scrubber/simulator { SimulatedMirror }

const mirror_number = 7  // Change this whenever a disk is replaced.

fn restore_or_start(shape: Shape, options: Options) -> Scrubber {
  saved = io.read("scrub.checkpoint") catch e {
    if e.reason is :missing { return Scrubber(shape, options) }
    fail e
  }

  Scrubber.restore(saved, mirror_number, shape, options) catch refusal {
    Console.print("{refusal} Starting a new pass.")
    Scrubber(shape, options)
  }
}

fn main() {
  var disks = SimulatedMirror(Shape { disks: 2, blocks: 1000, block_size: 4 })
  for block in 0..1000 { disks.write(block, "data") }

  var patrol = restore_or_start(disks.shape, Options {})
  for _ in 0..3 {
    tick = with Mirror = edit disks { patrol.tick() }
    for finding in tick.findings { Console.print("{finding}") }
  }

  io.save("scrub.checkpoint", patrol.checkpoint(mirror_number))
  Console.print("{patrol.report}")
}
```

- **Change the mirror's number when a disk is replaced,** so that the old checkpoint is refused. Otherwise the pass counts blocks as covered that it never read on the new disk.
- **Deal with a tick's findings before you store a later checkpoint,** which won't tell you of them again.
- A restored scrubber has the checkpoint's report, pause and progress, with the budgets and the `whole_checks` that you give now. The work since the checkpoint is done again, and a check that was half done starts over.
- A restore is refused as `:damaged` if the bytes aren't a checkpoint, or else as `:another_mirror` if the number or the shape differs, or else as `:another_layout` if `segment_blocks` or `region_segments` does.
- A checkpoint from an earlier release still opens, with no conflicts counted. A release from before conflicts refuses today's as damaged.

## Your own mirror
Provide the three operations of the port in mirror.stet, as simulator.stet does. Checksums are CRC-32C. The scrubber can't check that you keep these duties:
- **Each write has to give its block a generation that it has never had.**
- **`mend` has to compare the stamp and write in one step,** as under the block's lock, and refuse an old stamp. That's what stops a repair from landing on a newer write.
- **`first_allocated` mustn't pass over an allocated block, or see half a write,** so it needs that lock too. Otherwise a block can be skipped, or a healthy one called lost. It's called twice for each check, so answer from memory.
- **`read` has to do any retrying.** A failed read counts as damage even if another try would have worked, so it can get a healthy block called lost.
- **Nothing else may repair the mirror during a pass,** not even a second scrubber, or a block with a good copy can be called lost. A repair is safe while the program is down, between a checkpoint and its restore.

The operations have to return, and can't wait as a task does. So real disks need blocking calls, and `io.read` and `io.save` don't compile in them.

## Limits
- A good copy is only one that passes CRC-32C. Damage that keeps the checksum is taken as good, as old bytes are, unless a different copy passes too.
- A mended copy isn't read back until the next pass, so "mended" is only the mirror's word. Mends don't count against the read budget.
- Nothing limits how many blocks are left unverified.
- A block that's allocated during a pass may be called covered, and yet wait for the next pass to be read.
- Foreground traffic can starve the scrubber. Restarts hold up a pass too, if they always come before a check ends, or within the 16 short ticks that wait.
- After a crash, a search isn't repeated if the damage that started it has been mended. What it had found in segments that were already covered waits for the next pass.
- A checkpoint's checksum only catches accidents. Forged bytes can make a pass skip blocks and call them covered, or call a block unverified after one check.
- A block or a disk that's outside the mirror's shape is a panic. Indexes, sums and the range of a mirror's answers are checked at run time where they aren't proved.

## What's proved
`stet prove` shows that these hold for every input, taking std and bitset as correct. The claims are on `Scrubber.tick`, and in restoring.stet, proved.stet, simulator.stet and sharing.stet.

With any mirror, whatever it answers:
- **A tick never exceeds what your traffic leaves of its budget.** It uses all of that, unless it's paused, completes a pass, uses up its `skip_budget` or is held back by `whole_checks`.
- **A tick that's paused or has no reads changes nothing,** and doesn't touch the mirror. One that waits only changes the count of waits.
- **With `whole_checks`, just the first 16 short ticks wait.** A tick with enough reads leaves no check half done, and it then takes more than 16 short ticks to leave one.
- **A copy is only overwritten if it failed,** with bytes that pass the checksum, and under the stamp that the check began with, which the mirror has just confirmed.
- **A check reads every copy before it writes, and never writes if two pass but differ.** Unless it's overtaken, it gives a `conflict` just in that case, and then no other finding.
- **A check counts as overtaken** unless the mirror confirms the stamp after the last read. The block is then checked again, or named as unverified.
- **A completed pass has asked to read every copy of every block** that the mirror didn't call free, whatever pauses, restarts and crashes it took.
- **If a copy failed in a completed pass, a finding names its block,** unless the copy passed a later check or the mirror later called the block free. That holds across restarts that lose no ticks. With no restarts, a finding covers that very copy, unless the mirror showed a write or a free.
- **Findings are true.** A copy is only called mended or unmended if the mirror said so. A block is only called lost if every copy failed under one confirmed stamp, and only unverified if two checks in a row were overtaken. The report counts just those unverified findings.
- **A pass ends** if its ticks have reads, restarts stop and the mirror's operations return. This doesn't rule out a panic.
- **A restore gives the scrubber back,** apart from a half-done check and the count of waits. Its own checkpoint is refused just for another mirror or layout, so long as its counts are from 0 to 2^62 - 1.
- **`checkpoint` and `restore` never panic, whatever the bytes.** Even after forged ones, a scrubber keeps the rules on the budget and on what's written, and its pass ends.

With the simulated mirror, even if others write, free and damage blocks between any two of the scrubber's calls:
- **A repair never lands on a write or a free that came since its check began,** with or without restarts.
- **A check only passes a block as healthy** if nobody has written or freed it since the check began, even with the same bytes.
- **In the simulator, no old stamp comes back.** No allocated block is passed over, a read returns what's held, and a mend changes only its own copy, or nothing if its stamp is old.

## What's only tested
`stet test --scripts` runs the tests. test/busy.tests checks every tick against a model while writes, dropped writes, frees, damage and restarts get in the way. test/plain.tests compares whole passes with a plain scrub. These things have no proof:
- The proofs about conflicts and healthy blocks are of one check. That each conflict then reaches its tick's findings is only tested.
- The scrubber only skips what the mirror calls free, and the simulator only calls free what is, but the two together are only tested.
- The claims count overtaken checks, and not writes. That one write can't overtake two checks is only tested, and so is that a block gets no third.
- That a finding covers each bad copy across restarts is only tested. After a crash, it isn't proved that you're told again of damage that was found since the checkpoint.
- The tests alone cover the order of a pass, what starts a search, and that a pass visits a segment three times at most.
- They also cover the report's text and other counts, `has_covered`, the order of findings, and that only a second check or a returning search reports anything twice.
- On a mirror that nobody else changes, they show that pauses, traffic and `whole_checks` only change which tick a read falls in, and that restarts only add reads. If at most 16 short ticks come together, writes between whole checks hide no dead copy and cost no reads.
- The rest is the warning about old bytes and its first remedy, what each kind of simulated damage does, and the sizes below. That old checkpoints open, that damaged ones are refused and that forged ones cause no later panic is only tested too.

## Size and speed
A scrubber keeps two block buffers, and two bits for each region. With the default options and 4 KiB blocks, a segment is 1 MiB, a region is 128 MiB, and the bits for 16 TiB take 32 KiB. A checkpoint takes those bits and at most 512 bytes more, and holds no block's contents.

test/large.stet times whole passes. On one 2.5 GHz core, it checks a simulated mirror of 4 KiB blocks at about 4 GB/s, so a full tick of 256 reads takes about 0.25 ms. A pass over 16 TiB that's nearly all free takes about 2 s, and taking and restoring its checkpoint takes about 0.03 ms.
