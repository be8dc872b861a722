# Notes
README.md explains the words that are used here, such as *check* and *overtaken*.

## Rules that must always hold
They hold across restarts too. After a crash, the pass is the work up to its checkpoint and the work since the restore. The tests cite these rules by number.
1. My block is only ever overwritten with bytes that pass its checksum.
2. A repair never undoes a newer write of mine, unless the only copies that pass the checksum are old, which nothing can tell.
3. When a pass is reported complete, every copy of every block that stayed allocated from its start to its end was read, however often the pass was paused or restarted. A restored scrubber never counts a block as covered that the original hadn't covered.
4. A tick never reads more than my traffic has left of its budget.
5. A bad copy that the scrubber reads is mended if a good copy exists and the block isn't in conflict, and I'm told if it can't be, or if writes kept the block from being verified. So one of a completed pass's findings names that block, unless the copy passed a later check or the block was freed.
6. Every pass ends if it's given reads, however bad the disks are and whatever bytes it was restored from. Only restarts that always come before a check ends may hold it up.
7. A healthy block is never called lost, so long as nothing else repairs the mirror during the pass, except while the program is down, and the mirror does any retrying of reads.
8. A block is only called unverified if a write or a free overtook each of two checks in a row.
9. A check that reads two different copies which both pass never writes to that block. A block is only called in conflict if that happened with no write in between.
10. A check only passes a block as healthy if nobody wrote or freed it between the check's start and its last read.
11. No bytes that I restore from cause a panic, then or in a later tick.

## Other rules
- What an overtaken check saw, whether a mismatch or a conflict, isn't reported or searched around, even if the block ends up unverified.
- If the write only comes once mending has begun, the rest of the mends are left to the second check, but the damage was real, so it's searched around. A copy that the first check had reported is reported again if it's still bad.
- A second check comes straight after the first. If the tick has no room for it, it comes first in the next tick, and is still the second.
- A search reads again what the pass had already covered nearby, since the damage may be newer than that. So it can name a block as unverified, and count it, again.
- Once a search has finished with a damaged region, the pass doesn't return to it. Later damage there waits for the next pass.
- Damage that an earlier pass met is searched around again.
- The report counts for the latest pass and for all passes. Its text gives the latest pass's unverified blocks and then its conflicts, each only if there are any, as in ", 2 unverified, 1 in conflict".
- With `whole_checks` on, a tick with too few reads left for a check ends even if the pass has only free blocks to go.
- A short tick that waits doesn't start a pass. One that doesn't wait works on a single check: the one that's under way, or else the next.
- A tick with room for a whole check starts the count of 16 short ticks again, and so does a restore. Nothing else does. A paused tick, or one with no reads, isn't counted.
- A checkpoint may be restored many times.
- If a restart cuts a check short, its reads stay counted, but it doesn't count as a check or as overtaken, and what it saw starts no search. A second check that starts over is still the second.
- Bytes with the right checksum, mirror and layout are still refused as damaged if no scrubber could go on from them, as with a place outside the mirror, or a count that's negative or has reached 2^62.
