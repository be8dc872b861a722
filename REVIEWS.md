# Reviews
Each review is as it was written. The ticket "Three ways that a bad copy goes unreported" has since dealt with bugs 1 to 3, and the owner has accepted the known gaps.

## 2027-01-07, of ba32e35
Tried from a program that adds the package, as a user would:
- Both of README.md's examples, a stored checkpoint that's cut short or zeroed, the demo and test/large.stet.
- 100,000 random mirrors with known damage, of up to 5 disks and 700 blocks, with traffic, pauses, restarts and either choice of `whole_checks`. The findings, budget, coverage and checkpoint sizes were all right.
- 2,000,000 forged checkpoints with good checksums. None caused a panic, and the 51,570 that were accepted each went on to end two passes.
- The smallest and largest options on 4 million blocks, 100,000 disks, and blocks of 16 MiB. No pass took over 3 s.
- Writes between ticks under uneven traffic, writes that a disk drops, and the gaps that README.md and NOTES.md name.

### Bugs
**1. Under uneven traffic, turning `whole_checks` on can leave every block unverified, and hide a dead copy that's reported with it off.**
- **Input:** Take the ticket's example: three disks, 64 blocks of 4 bytes, a read budget of 4, and every block written with new bytes before every tick. Block 1 is dead on disk 2. The foreground is 3, 0, 3, 0 and so on, so every second tick has room for a whole check. The default budget, with foregrounds of 255 and 252, does the same.
- **Right answer:** Each pass makes 192 reads, gives "unmended, disk 2, block 1" and leaves nothing unverified. The ticket says that a tick ends as soon as it has fewer reads left than there are disks, and that the owner would rather leave reads unused than split a check. A caller that skips the short ticks gets just that, in 128 ticks.
- **What it did:** Each pass took 256 ticks and reported "64 of 64 blocks covered in 384 reads: 0 mended, 0 unmended, 0 lost, 64 unverified". None of 100 passes reported the dead copy. With the option off, all 100 did, and each left 21 or 22 blocks unverified.
- **For the owner:** That a short tick splits a check is deliberate, and is the open question in NOTES.md, so a fix needs your word on rule 6. But nothing says that the option can then be worse than none, and README.md advises it for just this symptom. It depends on the rhythm: with 0 to 4 reads left at random, 100 passes left 1,325 blocks unverified with the option on, 3,156 with it off, and none with the short ticks skipped.

**2. If a disk drops a write that comes in the middle of a check, the pass reads the bad copy and says nothing.** This is narrow, and the next pass finds the damage.
- **Input:** There are two disks and one block, which holds "data", and the read budget is 1. Tick once. Then call `write(0, "eata")` and `damage(1, 0, :flipped(0))`, which leaves disk 1 with "data", as if it had dropped the write. Tick again. A mirror of one's own that drops a write of any bytes does the same. So do the default options, with three disks, 1,000 blocks, and block 85 left with its old bytes on disks 1 and 2 after tick 1.
- **Right answer:** The pass names block 0, as with "mended, disk 1, block 0". Disk 1's copy failed the block's stored checksum when it was read, and a good copy existed. Rules 5 and 7 in NOTES.md cover that, and README.md said that one write never hides damage from a pass.
- **What it did:** Tick 2 read that copy and completed the pass with no finding: "1 of 1 blocks covered in 2 reads: 0 mended, 0 unmended, 0 lost", with 0 overtaken and 0 unverified. It said the same when both disks had the old bytes, so that the block had no good copy.

### Known gaps, for the owner to decide
README.md or NOTES.md names each of these, and each was seen.
- **A crash can make a pass forget a lost block.** Take two disks, 16 blocks, 1 block to a segment, 8 segments to a region and a read budget of 2. Take a checkpoint after tick 1. Block 0 then dies on both disks, and block 8 becomes unreadable on disk 1. The pass mends 8, and its search gives "lost, block 0". Restored from the checkpoint, it ends with "0 mended, 0 unmended, 0 lost". The ticket on restarts said that damage that's still there is told again. Is the next pass soon enough?
- **A mend isn't read back.** A disk that drops its writes, but says that they're done, was reported as "mended" by every pass, and never as "unmended". The block has one good copy all that time. Should a mend be checked?
- **Mends are outside the budget.** With six disks, five of them unreadable, a tick with a budget of 60 made 60 reads and 50 writes. Foreground writes do count against it. Should mends?

Three more were seen, which the owner has already accepted: restarts that always split a check hold up the pass, a second scrubber can get a block called lost, and damage that keeps its CRC-32C is taken as good, and so is copied over a bad copy.

## 2027-01-07, again, of 92eaf07
The code hasn't changed since the review above, so its two bugs are still open. This one looked elsewhere, again from a program that adds the package:
- What the blocks hold, including blocks with a checksum of their own, and checkpoints that are stored on the mirror. That found the bug below.
- Three threads that write, free and damage a locked mirror while a fourth scrubs it, for 4 million ticks with restarts, half of them with `whole_checks`. No mend wrote old bytes, no block was called lost, and no tick broke its budget.
- The order of the patrol and the search, against a separate model, on 30,000 mirrors with restarts and with damage that appears during a pass. Every visit matched, and no segment got more than three in a pass.
- This version against those before the last two tickets, on 5,000 busy mirrors with `whole_checks` off. The ticks and reports were the same, and a pass was as fast. The checkpoints were byte for byte those of the last version.
- Checkpoints that were joined, given a second checksum, nested 10 million deep, or made to claim huge lists. All were refused as damaged, in under 1 ms.
- Damage in every first, second, third or fourth region of 2^32 blocks, in every third of 2^36, and in all of 2^28 blocks. Each bad copy was counted once, no tick took over 3 ms, and memory stayed under 15 MB.

### Bugs
**3. If a block ends in its own CRC-32C, an old version of it passes as good, and a mend copies that over a newer write.** All such blocks of one size have the same checksum, so this happens every time, and not once in 2^32. Storage formats often end a block that way, and so does this package's checkpoint.
- **Input:** There are two disks with blocks of 8 bytes, and the options are the defaults. Write block 0 with `6f6c6421 9273ce47`, which is "old!" and its CRC-32C. Then write `6e657721 892cb90c`, which is "new!" and its own. The checksum of both is 0x48674bc7. Leave disk 0 with the old bytes, as if it had dropped the write, by flipping the bits that differ. Then run three passes of each case in the table. No write comes during a pass, so this isn't bug 2.
- **Right answer:** It's what the scrubber gives if those blocks end in four zeros instead, as the table shows. SPEC.md says that a block is never overwritten over a newer write, and rule 2 in NOTES.md says that a repair never undoes one.
- **What it did:** In the second case, it destroyed all that was left of the newer write, and called that a repair. In each case, the later passes reported "0 mended, 0 unmended, 0 lost".

| Other damage | Right answer | What it did |
|-|-|-|
| None | It mends disk 0. | It gave no finding, and disk 0 kept the old bytes. |
| The last bit of disk 1's copy is flipped. | It says "lost, block 0", and leaves disk 1's "new!" for recovery. | It said "mended, disk 1, block 0". Both disks now hold "old!". |
| There's a third disk, whose copy is unreadable. | It mends disks 0 and 2 from disk 1. | It mended disk 2 with the old bytes, though it had just read the new ones on disk 1. |

- **Also seen:** Blocks of 4 KiB do the same, and a copy that holds another such block's bytes passes too. So do two of the scrubber's own checkpoints, padded with zeros to 512 bytes. The 782 checkpoints of one pass had only 9 checksums between them.
- **For the owner:** The old bytes do pass the checksum, so the proofs hold. README.md says that damage which keeps the checksum isn't noticed, and the review above took that as accepted. But that reads as a rare accident, and nothing warns that for some ordinary contents every dropped write is such damage. Should those blocks be protected, or ruled out in README.md?
