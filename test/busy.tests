// Checks the rules in NOTES.md on a mirror that others write, free and damage at any moment, even
// between two calls that the scrubber makes for the same block. The program may be restarted too.
// This file makes all that happen, and model.tests judges what the scrubber does about it.
import random
import scrubber { Options, Scrubber, Spot }
import scrubber/mirror { Mirror, Shape, Stamp }
import scrubber/simulator { SimulatedMirror }
import ./helpers { leave_with, with_own_checksum }
import ./model { Model }

// How much trouble there is.
data Trouble {
  busyness: F64,  // The chance of one more action before each of the scrubber's calls.
  restart_chance: F64,
  drop_chance: F64,
  has_own_checksums: Bool,  // If so, every write has the same checksum.
}

// Lets others act before each of the scrubber's calls, and tells the model of everything.
type BusyMirror {
  disks: SimulatedMirror,
  trouble: Trouble,
  rng: random.Rng,
  last_block: Size = 0,  // The one that the scrubber last asked to read.
  model: Model,
}

// Any of the disks may drop the write.
fn BusyMirror.write(edit self, block: Size) {
  size = @disks.shape.block_size
  bytes = if @trouble.has_own_checksums {
    with_own_checksum(@rng.bytes(size - 4))
  } else {
    @rng.bytes(size)
  }

  before =
    List.filled_by(@disks.shape.disks, disk => @disks.peek(disk, block).map(held => copy held))
  @disks.write(block, bytes)
  for disk, held in before {
    if held is some(kept) and @rng.chance(@trouble.drop_chance) {
      leave_with(edit @disks, disk, block, kept)
    }
  }

  @model.note_write(block, bytes, @disks)
}

// Lets the others act. Half the time, they pick the block that the scrubber is on.
fn BusyMirror.interfere(edit self) {
  shape = @disks.shape
  while @rng.chance(@trouble.busyness) {
    block = if @rng.chance(0.5) { @last_block } else { @rng.below(shape.blocks) }
    disk = @rng.below(shape.disks)
    match @rng.below(16) {
      0..=5 => @write(block)
      6..=10 => @disks.damage(disk, block, :flipped(@rng.below(8 * shape.block_size)))
      11..=13 => @disks.damage(disk, block, :unreadable)
      14 => @disks.damage(disk, block, :dead)
      else => {
        @disks.free(block)
        @model.note_free(block)
      }
    }
  }
}

fn BusyMirror.repair(edit self, disk: Size, block: Size) {
  stamp = @disks.stamp(block) else return
  bytes = @model.written(block) else panic("the block is allocated")
  answer = with Mirror = edit @disks { Mirror.mend(disk, stamp, bytes) }
  if answer is :done { @model.note_repair(Spot { disk, block }) }
}

BusyMirror is Mirror {
  fn first_allocated(edit self, start: Size, end: Size) -> Stamp? {
    @interfere()
    found = with Mirror = edit @disks { Mirror.first_allocated(start, end) }
    @model.note_first_allocated(found, @disks)
    found
  }

  fn read(edit self, disk: Size, block: Size, edit buffer: [u8]) -> Mirror.read {
    @last_block = block
    @interfere()
    answer = with Mirror = edit @disks { Mirror.read(disk, block, edit buffer) }
    @model.note_read(Spot { disk, block }, if answer is :done { buffer } else { none })
    answer
  }

  fn mend(edit self, disk: Size, stamp: Stamp, bytes: [u8]) -> Mirror.mend {
    @interfere()
    answer = with Mirror = edit @disks { Mirror.mend(disk, stamp, bytes) }
    @model.note_mend(Spot { disk, block: stamp.block }, bytes, answer)
    answer
  }
}

// Goes on from a checkpoint, with new budgets and either choice of `whole_checks`. While the
// program is down, something else may repair the block that it was on.
fn restart(edit patrol: Scrubber, edit busy: BusyMirror) {
  options = Options {
    ..patrol.options,
    read_budget: 1 + busy.rng.below(8),
    skip_budget: 1 + busy.rng.below(4),
    whole_checks: busy.rng.chance(0.5),
  }

  restored = Scrubber.restore(patrol.checkpoint(7), 7, patrol.shape, options)
  expect restored.report == patrol.report and restored.is_paused == patrol.is_paused

  // Rule 3.
  for block in 0..patrol.shape.blocks {
    expect restored.has_covered(block) == patrol.has_covered(block)
  }

  patrol = restored
  busy.model.note_restart()
  if busy.rng.chance(0.3) {
    busy.repair(busy.rng.below(patrol.shape.disks), busy.last_block)
  }
}

// Makes one tick, which may be paused or crowded out, and returns whether it completed a pass.
fn checked_tick(edit patrol: Scrubber, edit busy: BusyMirror) -> Bool {
  if busy.rng.chance(0.2) { patrol.pause() } else { patrol.resume() }
  while busy.rng.chance(busy.trouble.restart_chance) { restart(edit patrol, edit busy) }
  foreground = busy.rng.below(patrol.options.read_budget + 2)
  tick = with Mirror = edit busy { patrol.tick(foreground) }
  busy.model.judge_tick(patrol, foreground, tick)
  tick.completed_pass
}

test "the rules hold whatever the mirror's other users do" (seed: u64) {
  var rng = random.new(seed)
  shape = Shape { disks: 1 + rng.below(6), blocks: 1 + rng.below(40), block_size: 8 }
  var patrol = Scrubber(shape, Options {
    read_budget: 1 + rng.below(8),
    skip_budget: 1 + rng.below(4),
    segment_blocks: 1 + rng.below(4),
    region_segments: 1 << rng.below(3),
    whole_checks: each(false, true),
  })

  trouble = Trouble {
    busyness: 0.6 * rng.float(),
    restart_chance: each(0.0, 0.2),
    drop_chance: each(0.0, 0.3),
    has_own_checksums: each(false, true),
  }

  can_old_bytes_pass = trouble.has_own_checksums and trouble.drop_chance > 0.0
  var busy = BusyMirror {
    disks: SimulatedMirror(shape),
    trouble,
    rng,
    model: Model(shape, can_old_bytes_pass),
  }

  for block in 0..shape.blocks {
    if busy.rng.chance(0.8) { busy.write(block) }
  }

  for _ in 0..3 {
    busy.model.start_pass()
    var ticks = 0
    while not checked_tick(edit patrol, edit busy) {
      ticks += 1
      expect ticks < 10_000  // Rule 6.
    }

    busy.model.judge_pass(patrol)
  }
}
