// The terms that claims about a scrubber are written in. They're never compiled.

part of scrubber

// The budget and the mirror.

// Whether a tick has a reason to leave some of its spare reads unused. It has completed a pass, has
// used up its skips, or has made some reads and has too few left for a whole check that the caller
// asked for.
spec fn Scrubber.may_stop_early(self, tick: Tick, spare: Int) -> Bool {
  tick.completed_pass
    or Scrubber.step.calls.size == tick.reads + @options.skip_budget
    or (@options.whole_checks
      and tick.reads > 0
      and spare - tick.reads < @shape.disks
      and @checker.check is none)
}

spec fn is_mirror_untouched() -> Bool {
  Mirror.read never called and Mirror.mend never called and Mirror.first_allocated never called
}

// Whether the bytes pass the stamp's checksum, and it's the stamp that the mirror has just given,
// so that the mirror can refuse them if there has been a write since.
spec fn is_safe_to_write(stamp: Stamp, bytes: [u8]) -> Bool {
  crc.crc32c(0, bytes) == stamp.checksum
    and last Mirror.first_allocated returned some(latest)
    and latest == stamp
}

// Coverage.

// Whether the latest pass has no more to do about one copy of a block.
spec fn Scrubber.is_behind(self, disk: Size, block: Size) -> Bool {
  segment = block / @options.segment_blocks
  is_read = block < @place.block() or (block == @place.block() and disk < @checker.copies_read())
  @route.has_covered(segment) or (@route.current() == segment and is_read)
}

// The same, for a pass that's under way. Between passes, the scrubber isn't past anything.
internal spec fn Scrubber.is_past(self, disk: Size, block: Size) -> Bool {
  not @route.is_finished() and @is_behind(disk, block)
}

spec fn Scrubber.has_skipped_nothing_since(self, earlier: Scrubber) -> Bool {
  every block in 0..@shape.blocks {
    every disk in 0..@shape.disks {
      if @is_behind(disk, block) {
        earlier.is_past(disk, block) or is_accounted_for(disk, block)
      }
    }
  }
}

// Whether a tick only got past a copy by reading it, or by being told that its block is free. One
// that completes a pass has got past them all.
spec fn Scrubber.has_accounted_for_progress(self, earlier: Scrubber, tick: Tick) -> Bool {
  every block in 0..@shape.blocks {
    every disk in 0..@shape.disks {
      if @is_past(disk, block) or tick.completed_pass {
        earlier.is_past(disk, block) or is_accounted_for(disk, block)
      }
    }
  }
}

// Whether the next read will be the first of a pass.
internal spec fn Scrubber.is_between_passes(self) -> Bool {
  @checker.check is none and every block in 0..@shape.blocks {
    every disk in 0..@shape.disks { not @is_past(disk, block) }
  }
}

// Whether a copy has been read, or the mirror has said that its block is free.
internal spec fn is_accounted_for(disk: Size, block: Size) -> Bool {
  Mirror.read(disk, block) called or is_called_free(block)
}

spec fn is_called_free(block: Size) -> Bool {
  any Mirror.first_allocated(start, end) returned found {
    start <= block < if found is some(stamp) { stamp.block } else { end }
  }
}

// The place.

// Whether the place is in the route's current segment, and any check is of the current block.
// That's only its second if the last check to end was of that block too, and was overtaken.
spec fn Scrubber.is_in_place(self) -> Bool {
  require @route.segments == @shape.blocks.ceil_div(@options.segment_blocks)

  segment = Place(@route, @options.segment_blocks, @shape.blocks)
  (@place.start, @place.end) == (segment.start, segment.end)
    and @place.is_possible()
    and (if @checker.check is some(check) { @place.is_on(check.stamp.block) })
    and (if @place.is_second_check() { @checker.was_just_overtaken(@place.block()) })
}

// The second promise about a bad copy, in checker_terms.stet, from one check to the next.

// Whether no doubt has been dropped, either an earlier one or one that a read has raised since.
spec fn Scrubber.has_followed_up_since(self, earlier: Scrubber, findings: [Finding]) -> Bool {
  @keeps_doubts_of(earlier, findings) and @doubts_what_failed(findings)
}

// Whether a copy is in a check that it hasn't passed, or in the block that's to be checked next, as
// one is after an overtaken check or a restart.
spec fn Scrubber.doubts(self, disk: Size, block: Size) -> Bool {
  is_next = @checker.check is none and @place.is_on(block)
  disk < @shape.disks and (@checker.doubts(disk, block) or is_next)
}

internal spec fn Scrubber.doubts_nothing(self) -> Bool {
  @checker.check is none and not @place.is_second_check() and @route.is_finished()
}

internal spec fn is_named_or_cleared(disk: Size, block: Size, findings: [Finding]) -> Bool {
  checker.is_named(block, findings) or checker.has_passed(disk, block) or is_called_free(block)
}

internal spec fn Scrubber.keeps_doubts_of(self, earlier: Scrubber, findings: [Finding]) -> Bool {
  every block: Size {
    every disk: Size {
      not earlier.doubts(disk, block)
        or @doubts(disk, block)
        or is_named_or_cleared(disk, block, findings)
    }
  }
}

internal spec fn Scrubber.doubts_what_failed(self, findings: [Finding]) -> Bool {
  after checker.read_copy(disk, stamp, _) returned :bad {
    @doubts(disk, stamp.block) or is_named_or_cleared(disk, stamp.block, findings)
  }
}

// The report.

// Whether both counts of unverified blocks have gone up by the number of those findings. A new pass
// starts its own count from 0.
spec fn Scrubber.has_counted_unverified(
  self,
  earlier: Scrubber,
  tick: Tick,
  starts_pass: Bool,
) -> Bool {
  named = checker.count_unverified(tick.findings)
  pass_had = if starts_pass { 0 } else { earlier.report.latest_pass.unverified }
  @report.all_passes.unverified == earlier.report.all_passes.unverified + named
    and @report.latest_pass.unverified == pass_had + named
}

// Why a pass ends.

// What the pass has left to do, from coarse to fine. A part may only grow if one before it shrinks.
internal spec data Work {
  start: Int,  // 1 if the pass has yet to start.
  patrol_steps: Int,
  search_segments: Int,
  blocks: Int,  // No fewer than the current segment has left.
  checks: Int,  // The most that the current block may still get.
  calls: Int,   // The current check's reads, and the call that starts it.
  waits: Int,
}

internal spec fn Scrubber.work_left(self) -> Work {
  Work {
    start: Int(@route.is_finished()),
    patrol_steps: @route.steps_left(),
    search_segments: @route.search_left(),
    blocks: max(@shape.blocks - @place.offset, 0),
    checks: if @place.is_second_check() { 1 } else { 2 },
    calls: Int(@checker.check is none) + @shape.disks - @checker.copies_read(),
    waits: @waits_left,
  }
}

spec fn Work.in_order(self) -> (Int, Int, Int, Int, Int, Int, Int) {
  (@start, @patrol_steps, @search_segments, @blocks, @checks, @calls, @waits)
}

spec fn Scrubber.is_further_than(self, earlier: Scrubber) -> Bool {
  @work_left().in_order() < earlier.work_left().in_order()
}
