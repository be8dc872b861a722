# scrubber

A Stet package that patrols mirrored disks in idle moments. It compares each copy of a block with its stored checksum, and mends a bad copy from a good one before that one fails too.

Add it to your project with `stet add PATH/TO/THIS/FOLDER disks/scrubber`.

```stet
import disks/scrubber { Options, Scrubber }
import disks/scrubber/mirror { Mirror, Shape }
import disks/scrubber/simulator { SimulatedMirror }

fn main() {
  var disks = SimulatedMirror(Shape { disks: 2, blocks: 1000, block_size: 4 })
  disks.write(700, "data")
  disks.damage(1, 700, :flipped(3))

  var patrol = Scrubber(disks.shape, Options { read_budget: 64 })
  while patrol.report.completed_passes == 0 {
    // Other work needs 10 of this tick's 64 reads.
    tick = with Mirror = edit disks { patrol.tick(foreground: 10) }
    for finding in tick.findings {
      match finding {
        :mended(spot) => Console.print("mended block {spot.block} on disk {spot.disk}")
        :unmended(spot) => Console.print("can't write block {spot.block} on disk {spot.disk}")
        :lost(block) => Console.print("block {block} has no good copy")
        :unverified(block) => Console.print("block {block} was too busy to verify")
        :conflict(block) => Console.print("block {block} has copies that pass but differ")
      }
    }
  }

  Console.print("{patrol.report}")
}
```
```text
mended block 700 on disk 1
1000 of 1000 blocks covered in 2 reads: 1 mended, 0 unmended, 0 lost
```

For a demo that draws a whole pass, build demo/main.stet with `stet build demo/main.stet -o tmp/demo`, and run tmp/demo.

## Warning: old bytes can pass the checksum
**If the only copies of a block that pass its checksum are old, nothing can tell.** Say that one disk drops a write, and the other disk's new copy is damaged. If the old bytes have the same checksum, the scrubber copies them over the new ones and says "mended", so your write is gone. If every disk drops the write, it reports nothing. You only get a `conflict` while an old copy and a new one both pass, so write such a block again soon.

For most blocks, that takes a chance of about 1 in 2^32. **For these it's certain, since their versions have the same checksum:**
- **A block that ends in its own CRC-32C,** low byte first, as many storage formats do.
- **A padded one,** in which that CRC is followed by zeros or any other fixed bytes. All the versions with one length before the padding have the same checksum. A fixed header doesn't help, and nor does putting several such records in a block.
- **This package's checkpoints,** padded or not, if you store them on the mirror. Each ends in its own CRC-32C.

**To avoid it,** do one of these:
- Give the block a 4-byte count that goes up with each write, **outside what its own CRC-32C covers,** such as just after it. A count or a time inside doesn't help.
- Use another checksum inside your blocks, such as xxHash or SHA-256.
- Keep such data off the mirror. For a checkpoint, do this or add the count, which you take off again before `restore`.

## Keeping a block's check within one tick
By default, a tick uses all its reads, so it may stop between two copies of a block. If that block is written before the next tick, its check is spoiled. With `Options { whole_checks: true }`, a tick ends as soon as it has fewer reads left than the mirror has disks, so it reads all the copies of a block together.

**Turn it on if your writes come between ticks,** and the report shows overtaken checks or unverified blocks. Take three disks, a read budget of 4, and 64 blocks that are all written before every tick. Without the option, a pass makes 255 reads and leaves 21 blocks unverified. With it, a pass makes 192 and verifies them all.

- **A pass may take more ticks.** The reads that a tick leaves aren't counted, and aren't saved for later. On a mirror that nobody else changes, a pass makes the same reads in the same order, and gives the same findings and report.
- **The first 16 short ticks wait.** A tick is *short* if `read_budget` less `foreground` is more than 0 but less than the number of disks. One that waits doesn't touch the mirror or start a pass. A tick with room for a whole check starts the count again, and so does a restore. A paused tick, or one with no reads, isn't counted.
- **A longer run of short ticks can still split checks,** since a pass that's given reads has to end. From the 17th on, each works on one check, and may leave it half done. If you'd rather have the pass wait, skip those ticks.
- **A write during a tick can still overtake a check.** If the second check doesn't fit, it comes first in the next tick, and is still the second.

## Carrying a pass across a restart
Between any two ticks, `checkpoint` gives you bytes to store, and `Scrubber.restore` goes on from them. Neither touches the mirror. Each run of this program takes the same pass a little further.

```stet
import io
import disks/scrubber { Options, Scrubber }
import disks/scrubber/mirror { Mirror, Shape }
import disks/scrubber/simulator { SimulatedMirror }

const mirror_number = 7  // Change this whenever a disk is replaced.

fn restore_or_start(shape: Shape, options: Options) -> Scrubber {
  saved = io.read("scrub.checkpoint") catch e {
    if e.reason is :missing { return Scrubber(shape, options) }
    fail e
  }

  Scrubber.restore(saved, mirror_number, shape, options) catch refusal {
    Console.print("{refusal} Starting a new pass.")
    Scrubber(shape, options)
  }
}

fn main() {
  var disks = SimulatedMirror(Shape { disks: 2, blocks: 1000, block_size: 4 })
  for block in 0..1000 { disks.write(block, "data") }

  var patrol = restore_or_start(disks.shape, Options {})
  for _ in 0..3 {
    tick = with Mirror = edit disks { patrol.tick() }
    for finding in tick.findings { Console.print("{finding}") }
  }

  io.save("scrub.checkpoint", patrol.checkpoint(mirror_number))
  Console.print("{patrol.report}")
}
```

- **Change the mirror's number when a disk is replaced.** The old checkpoint is then refused. Otherwise the pass would count blocks as covered that it never read on the new disk.
- **Deal with a tick's findings before you store a later checkpoint,** which won't tell you of them again. After a crash, the report goes back to what it was at the checkpoint, and the work since is done again. But a search isn't repeated if the damage that started it has been mended, so what it had found in segments that were already covered waits for the next pass.
- **A restored scrubber** has the same report, coverage, pause, place and search, and the read and skip budgets and the `whole_checks` that you give now.
- **A check that had read only some copies starts over,** as the same first or second check. So if restarts always come before a check ends, they hold up the pass. With `whole_checks`, that includes restarts that always come within the 16 short ticks that wait.
- **A refusal** is the first of these that applies: `:damaged` if the bytes aren't a checkpoint, `:another_mirror` if the number or the shape differs, and `:another_layout` if `segment_blocks` or `region_segments` does.
- **A checkpoint** takes at most 512 bytes plus two bits for each region, and holds no block's contents. Its checksum catches accidents, but forged bytes can misstate progress. Before you store one on the mirror, read the warning above. One from an earlier release still opens, with no conflicts counted, but a release from before conflicts refuses today's as damaged.

## How it works
- **It's polite.** A tick reads at most `read_budget` copies, less the `foreground` traffic that you tell it of. It can stop between two copies of a block, so even one spare read makes progress. With `whole_checks`, only a run of more than 16 short ticks stops there. `pause` and `resume` keep its place.
- **It samples far and wide first.** Blocks are grouped into segments, and segments into regions. A pass checks one segment of every region before a second of any, and goes from coarse to fine, as in 0, 4, 2, 6, 1, 5, 3, 7.
- **It searches around damage.** It then works outward from the bad segment until it has checked that region and the two beside it, and follows any more damage that it meets.
- **It's small.** It keeps two bits for each region, and two block buffers. With the default options and 4 KiB blocks, a segment is 1 MiB, a region is 128 MiB, and the bits for 16 TiB take 32 KiB.
- **It reports.** Each tick returns its repairs, losses, conflicts and unverified blocks, in the order in which they happened. `report` has the coverage and the counts, and `has_covered(block)` says where the pass has been.
- **It doesn't guess.** If two copies pass the checksum but differ, it gives a `conflict` finding, leaves every copy as it is and searches around the block. It picks no winner, even by majority. Each pass names the block until you write it again.
- **It allows for writes.** If a block is written or freed during its check, it's checked again, even if every copy passed, since a disk may have dropped that write. If that happens twice, the pass moves on, and the tick names the block in an `unverified` finding, which the report counts. The block may be healthy. But if the same one keeps being named, it may have no good copy, so hold off its writes until a pass has checked it.

The options are described at the top of scrubber.stet.

## Your own mirror
Provide the three operations of the port in mirror.stet, as simulator.stet does. Checksums are CRC-32C.
- Each write has to give its block a new generation, and **your `mend` has to compare the stamp and write in one step**, as under the block's lock. That's what stops a repair from landing on a write that came a moment before it.
- **Your `first_allocated` mustn't see half a write,** so it needs that lock too. If it gives a stamp while the copies hold another write's bytes, a healthy block can be called lost. It's called twice for each check, so answer from memory.
- **Nothing else may repair the mirror during a pass,** not even a second scrubber, except while the program is down, between a checkpoint and its restore. A block is called lost if each copy was bad when it was read, and a repair in between goes unnoticed. So a block that has a good copy could be called lost.
- **Any retrying is your `read`'s job.** A read that fails counts as damage even if another try would have worked, so that too can get a healthy block called lost.
- The operations can't wait as a task does, so real disks need blocking calls. `io.read` and `io.save` don't compile in them.

## What's proved
A *check* reads every copy of one block, and tests each against the *stamp* that the block had when the check began, which is its checksum and generation. If the block turns out to have been written or freed since, the check is *overtaken*. A tick is *active* if the scrubber isn't paused and foreground traffic leaves it at least one read.

With any mirror, whatever it answers:
- **The budget.** A tick never makes more reads than foreground traffic has left of the budget that you chose. An active tick uses them all, unless it completes a pass or uses up its `skip_budget`. With `whole_checks`, it may also wait, or stop after a check once it has fewer reads left than there are disks.
- **Whole checks.** With that option on, an active tick that starts with a read for every disk leaves no check half done. It then takes more than 16 short ticks to leave one (proved.stet), and such a tick gives that check all its reads.
- **Short ticks wait,** with that option on, just when they're among the first 16 since a new or restored scrubber, or an active tick with room for a check. One that waits doesn't touch the mirror, and changes nothing but that count.
- **Pauses.** A tick that isn't active changes nothing, and doesn't touch the mirror. `pause` and `resume` change nothing but `is_paused`.
- **What's written.** A copy is only mended if it failed its check, and only with bytes that pass the block's checksum. The mend carries the stamp that the check began with, which the mirror has just confirmed.
- **Conflicts.** A check only writes once it has read every copy, and never if two of them pass but differ. It gives a `conflict` finding just when two do and it isn't overtaken, and then gives no other (proved.stet).
- **Every verdict is confirmed.** A check counts as overtaken, even if every copy passed, unless the mirror says after the last read that the block still has its stamp (proved.stet).
- **Coverage.** A completed pass has asked to read every copy of every block, apart from blocks that the mirror said were free during that pass, whatever ticks and pauses it took (proved.stet).
- **Damage is answered.** Each copy that a completed pass couldn't read, or that failed its checksum, is in the pass's findings as mended, unmended or part of a block that's lost or in conflict. The exception is a block that the mirror showed to have been written or freed during the pass.
- **A failed copy's block is named, however busy it is.** If a copy failed in a completed pass, one of the pass's findings names that block, unless the copy passed a later check or the mirror later said that the block was free (proved.stet).
- **An overtaken check is followed up.** A check that ends reports every copy that failed, unless the mirror shows that it was overtaken. The scrubber then either goes back to that block or names it as unverified.
- **It takes two.** A block is only called unverified if two checks of it in a row were overtaken.
- **The count of unverified blocks** goes up in each tick by the number of those findings, for the latest pass and for all passes. A new pass starts its own count from 0.
- **Findings are true.** A copy is only called mended or unmended if the mirror said so. A block is only called lost if every copy failed under one stamp, which the mirror confirmed after the last read. It's only called in conflict if a check of it ended with one.
- **A pass ends.** Every active tick brings it nearer to its end, if only by using up one of the 16 waits, with `whole_checks` on or off, so it can't go on forever (proved.stet). This assumes that the mirror's operations return, and doesn't rule out a panic.

Of checkpoints, with any mirror:
- **A restore gives the scrubber back.** A checkpoint's bytes restore to the same report, pause, coverage, place and search, with the options that you give. Only a check that was under way and the count of short ticks start over, and a second check is still the second.
- **A scrubber's own checkpoint is only refused** for another mirror, or else for another layout, and always is for those. This assumes that its counts are from 0 to 2^62 - 1.
- **Coverage holds across restarts and crashes.** A restored scrubber has covered just the blocks that the original had. A completed pass has asked to read every copy of every block that the mirror didn't call free, however often it went back to its latest checkpoint (proved.stet).
- **A failed copy's block is still named after a restart that loses no ticks,** even if the restart cut its check short. Findings are true, and a copy is only mended if it failed, with bytes that pass its checksum (proved.stet).
- **`checkpoint` and `restore` never panic, whatever the bytes,** and use no port. Even a scrubber that's restored from forged bytes keeps the rules on the budget and on what's written, and its pass ends.

Of the simulated mirror:
- No old stamp ever comes back. A write gives its block a new generation, and no operation changes another block's stamp. `damage` and `mend` change no stamp at all.
- `first_allocated` gives a block's current stamp, and passes over no allocated block.
- A write stores its bytes on each disk whose spot isn't dead, and a read returns what's held. `damage` and `mend` change only the one copy, and a mend whose stamp isn't the current one changes nothing.

Of the two together (sharing.stet):
- **A repair never lands on a write that came since its check began,** even if others write, free and damage blocks between any two of the scrubber's calls. If a mend changes anything, then nobody has written or freed the block since it got the stamp that the bad copy was tested against, and the bytes pass the checksum that the block has at that moment.
- **A check only passes a block as healthy** if nobody has written or freed it since it got the stamp that the check began with, even with the same bytes.

### Where the proofs stop
- **A good copy is one that passes CRC-32C.** Old bytes or damage with the same checksum are only noticed if a different copy passes too. Otherwise they can be copied over a newer write, as the warning above says.
- **Nothing limits how many blocks are left unverified.** In a run of more than 16 short ticks, `whole_checks` can leave more unverified than having it off does. To avoid that, skip those ticks.
- **After a crash, it isn't proved that you're told again of damage** that was found since the checkpoint. What a search had found may wait for the next pass.
- **Restarts can hold up a pass.** It's only proved to end once they stop.
- **A forged checkpoint is taken at its word.** It can make a pass skip blocks and call them covered, or call a block unverified after one check.
- With your own mirror, it's up to you that `mend` refuses an old stamp, and that `first_allocated` passes over no allocated block and never sees half a write.
- Coverage is in two claims: the scrubber only skips what the mirror calls free, and the simulator only calls free what is. The two together are only tested.
- The claims count overtaken checks, and not writes. That one write can't overtake two checks is only tested. So is that a block gets no third check in a row.
- "Damage is answered" and the proof about repairs are of a pass with no restarts. test/busy.tests checks both with them.
- The claims on conflicts, confirmed verdicts and healthy blocks are of one check, from its start to its verdict. That each conflict then reaches its tick's findings is only tested.
- A mended copy isn't read back until the next pass, so "mended" is only the mirror's word.
- The simulator's claims are in terms of `peek` and `stamp`. What each kind of damage does to its copy is only tested.
- The proofs take std and bitset as correct.

## What's only tested
- The report's other numbers, its text and what `has_covered` says, the order of a tick's findings, and that nothing is reported twice, except by the second check of an overtaken block, or as unverified by a search that comes back to it. test/busy.tests checks all but the text, and the rules above, after every tick, while writes, dropped writes, frees and damage come between any two of the scrubber's calls, and restarts between ticks.
- That a pass leaves the same bytes as a plain scrub, and makes the same reads however it's paused or crowded out, with `whole_checks` on or off. And that restarts and crashes change nothing but what has to be read again (test/plain.tests).
- That with whole checks, and at most 16 short ticks between two that have room for one, writes between ticks hide no dead copy and cost no reads (test/plain.tests). And that a tick with too few reads left doesn't go on over free blocks (test/whole_checks.tests).
- Which blocks have one checksum in every version, and that a count outside their own CRC-32C cures that (test/dropped_writes.tests).
- A checkpoint's size, that one from the first release still opens, that damaged bytes are refused, and that forged ones cause no panic in a later tick (checkpoint.tests and test/restarts.tests).
- The order of the patrol and the search, that damage or a conflict starts a search and a mismatch that a write may explain doesn't, even if it leaves its block unverified, that a pass makes at most three visits to a segment, and the memory that it takes.

## What's checked at run time
Indexes, sums and the range of a mirror's answers are checked at run time where they aren't proved. A block or a disk that's outside the mirror's shape is a panic.

## Speed
test/large.stet times whole passes. On one 2.5 GHz core, it checks a simulated mirror of 4 KiB blocks at about 4 GB/s, so a full tick of 256 reads takes about 0.25 ms. A pass over 16 TiB that's nearly all free takes about 2 s. Taking and restoring its checkpoint, of 32 KiB, takes about 0.03 ms.
