# Notes

## Rules that must always hold
They hold across restarts too. After a crash, the pass is the work up to its checkpoint and the work since the restore.
1. My block is only ever overwritten with bytes that pass its checksum.
2. A repair never undoes a newer write of mine, unless the only copies that pass the checksum are old, which nothing can tell.
3. When a pass is reported complete, every copy of every block that stayed allocated from its start to its end was read, however often the pass was paused or restarted.
4. A tick never reads more than my traffic has left of its budget.
5. Damage that the scrubber reads is mended if a good copy exists and the block isn't in conflict, and I'm told if it can't be, or which block writes kept from being verified. A healthy block is never called lost, so long as nothing else repairs the mirror during the pass, except while the program is down, and the mirror does any retrying of reads.
6. Every pass ends if it's given reads, however bad the disks are. Only restarts that always come before a check ends may hold it up.
7. If a completed pass read a bad copy, one of its findings names that block, unless the copy passed a later check or the block was freed.
8. A block is only called unverified if a write or a free overtook each of two checks in a row.
9. A restored scrubber never counts a block as covered that the original hadn't covered.
10. No bytes that I restore from cause a panic, then or in a later tick, or a pass that never ends.
11. A check that reads two different copies which both pass never writes to that block. A block is only called in conflict if that happened with no write in between.
12. A check only passes a block as healthy if nobody wrote or freed it between the check's start and its last read.

## Other rules
- A copy that can't be read counts as damaged, like one that fails its checksum, even if another try would have worked. Any retrying is the mirror's job.
- Nothing else may repair the mirror during a pass, except while the program is down, between a checkpoint and its restore.
- A lost block's copies are left as they are, for whoever tries to recover them.
- A check that isn't overtaken, and reads two different copies which both pass, gives a `conflict` finding and no other. No winner is picked, even by majority. Every copy is left as it is, and the block is searched around.
- The report counts conflicts for the latest pass and for all passes. If the latest has any, its text ends with them, as in ", 1 in conflict", after any unverified blocks.
- Mends don't count against the read budget, and a mended copy isn't read back until the next pass.
- Budget that a tick doesn't use isn't saved for later.
- With `whole_checks` on, a tick ends as soon as it's between two checks with fewer reads left than the mirror has disks, even if the pass has only free blocks to go. The reads that it leaves aren't counted. The option is off by default.
- A tick is short if it starts with fewer reads than that, but at least one. With `whole_checks` on, the first 16 short ticks wait: they don't touch the mirror or start a pass. A later one works on one check: the one that's under way, or else the next. Only such a tick splits a check.
- A tick with room for a whole check starts the count of 16 again, and so does a restore. Nothing else does. A paused tick, or one with no reads, isn't counted.
- On a mirror that nobody else changes, `whole_checks` only changes which tick a read falls in. A write during a tick can still overtake a check.
- Foreground traffic may starve the scrubber, since the budget comes first.
- A new scrubber starts a new pass. A pass only outlasts a restart of the program through a checkpoint.
- A block that's allocated during a pass may wait for the next one. Until then, it may be called covered though it wasn't read.
- A tick ends when it completes a pass. The caller decides when the next starts, by ticking again.
- A write or a free in the middle of a block's check overtakes it, even if every copy passed. A mismatch or a conflict then isn't reported or searched around. The check is counted as overtaken, and the block is checked once more, straight away. If the tick has no room for that, it comes first in the next, and is still the second check.
- If that write only comes once mending has begun, the rest of the mends are left to the second check, but the damage was real, so it's searched around. A copy that the first check had reported is reported again if it's still bad.
- Two checks of a busy block are enough. If the second is overtaken too, the pass moves on, and that tick gives an `unverified` finding with the block's number. It says nothing of whether the block is damaged, and starts no search.
- The count of unverified blocks is always the number of those findings, for the latest pass and for all passes. A search that comes back to a block can name it, and count it, again.
- A tick's findings are in the order in which things happened.
- Damage that an earlier pass met is searched around again.
- A search reads again what the patrol had already passed nearby, since the damage may be newer than that.
- Once a search has finished with a damaged region, the pass doesn't return to it. Later damage there waits for the next pass.
- A checkpoint can be taken between any two ticks. It changes nothing, holds no block's contents, and takes at most 512 bytes plus two bits for each region. Neither it nor a restore touches the mirror.
- A restored scrubber has the checkpoint's report, coverage, pause, place and search, and the read and skip budgets and the `whole_checks` that I give now.
- A check that had read only some copies starts over after a restart. Its reads stay counted, but it isn't a check and isn't overtaken, and what it saw starts no search. A second check is still the second.
- A checkpoint may be restored many times. The report goes back to what it was, and the work since is done again. But a search isn't repeated if the damage that started it has been mended, so what it had found in segments that were already covered waits for the next pass.
- A restore is refused for the first of these that applies: the bytes are damaged, they're of another mirror (its number, disks, blocks or block size), or they have another layout (the size of a segment or a region).
- Bytes that pass those tests are still refused as damaged if no scrubber could go on from them, as with a place outside the mirror, or a count that's negative or has reached 2^62. Other forged bytes may misstate progress.
