# Notes

## Open questions
- **Does a pass have to cover a block that's allocated while it runs?** We assume not. It covers every block that stays allocated from its start to its end, and the next pass covers the rest.
- **Does a pause include a restart of the program?** We assume not. A scrubber lives in memory, and a new one starts a new pass.
- **May foreground traffic starve the scrubber?** We assume so. While it uses the whole budget, nothing is scrubbed.

## Rules that must always hold
1. My block is only ever overwritten with bytes that pass its checksum.
2. A repair never undoes a newer write of mine.
3. When a pass is reported complete, every copy of every allocated block was read, however often the pass was paused.
4. A tick never reads more than my traffic has left of its budget.
5. Damage that the scrubber reads is mended if a good copy exists, and I'm told if it can't be. A healthy block is never called lost.
6. Every pass ends if it's given reads, however bad the disks are.
