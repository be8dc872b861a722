# Notes

## Open questions
- **How hard should a pass try to check a block that keeps being written?** We assume twice, so that a busy block can't hold up the pass. If writes overtake both checks, the report counts it as unverified, and its damage waits for a later pass. That can happen in every pass, to a block that's written between every two ticks while traffic leaves only a few reads. The report doesn't say which block it is. A new kind of finding could, but every caller's `match` would then need another arm.
- **Does a pass have to cover a block that's allocated while it runs?** We assume not. It covers every block that stays allocated from its start to its end, and the next pass covers the rest. Until then, such a block may be called covered though it wasn't read.
- **May anything else repair the mirror during a pass?** We assume not. If a second scrubber mends a copy that the first had read as bad, and the other copy then fails, the first calls the block lost though it has a good copy. A read that fails only once can do the same. Reading every copy again before a loss is reported would make that rarer, at the cost of more reads.
- **Is damage still fresh if an earlier pass met it?** We assume so. What can't be mended is reported, and searched around, once in each pass, which can make a pass up to three times as long. Keeping a bit for each region from pass to pass would save that, but new damage beside old would get no search.
- **Does a pause include a restart of the program?** We assume not. A scrubber lives in memory, and a new one starts a new pass.
- **May foreground traffic starve the scrubber?** We assume so. While it uses the whole budget, nothing is scrubbed.

## Rules that must always hold
1. My block is only ever overwritten with bytes that pass its checksum.
2. A repair never undoes a newer write of mine.
3. When a pass is reported complete, every copy of every allocated block was read, however often the pass was paused.
4. A tick never reads more than my traffic has left of its budget.
5. Damage that the scrubber reads is mended if a good copy exists, and I'm told if it can't be, or that writes kept a block from being verified. A healthy block is never called lost.
6. Every pass ends if it's given reads, however bad the disks are.

## Other rules
- A copy that can't be read counts as damaged, like one that fails its checksum.
- A lost block's copies are left as they are, for whoever tries to recover them.
- Mends don't count against the read budget, and a mended copy isn't read back until the next pass.
- Budget that a tick doesn't use isn't saved for later.
- A tick ends when it completes a pass. The caller decides when the next starts, by ticking again.
- If a block is written or freed in the middle of its check, a mismatch isn't reported or searched around. The check is counted as overtaken, and the block is checked once more, straight away.
- If that write only comes once mending has begun, the rest of the mends are left to the second check, but the damage was real, so it's searched around. A copy that the first check had reported is reported again if it's still bad.
- A search reads again what the patrol had already passed nearby, since the damage may be newer than that.
- Once a search has finished with a damaged region, the pass doesn't return to it. Later damage there waits for the next pass.
