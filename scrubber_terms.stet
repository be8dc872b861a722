// The terms that claims about a scrubber are written in. They're never compiled.

part of scrubber

// Whether the latest pass has no more to do about one copy of a block.
spec fn Scrubber.is_behind(self, disk: Size, block: Size) -> Bool {
  segment = block / @options.segment_blocks
  is_pending =
    @checker.check is some(check) and check.stamp.block == block and disk >= check.next_disk
  @route.has_covered(segment)
    or (@route.current() == segment and block < @unchecked().start and not is_pending)
}

// The same, for a pass that's under way. Between passes, the scrubber isn't past anything.
internal spec fn Scrubber.is_past(self, disk: Size, block: Size) -> Bool {
  not @route.is_finished() and @is_behind(disk, block)
}

spec fn Scrubber.has_skipped_nothing_since(self, earlier: Scrubber) -> Bool {
  every block in 0..@shape.blocks {
    every disk in 0..@shape.disks {
      if @is_behind(disk, block) {
        earlier.is_past(disk, block) or is_accounted_for(disk, block)
      }
    }
  }
}

// Whether the next read will be the first of a pass.
internal spec fn Scrubber.is_between_passes(self) -> Bool {
  @checker.check is none and every block in 0..@shape.blocks {
    every disk in 0..@shape.disks { not @is_past(disk, block) }
  }
}

// Whether a copy has been read, or the mirror has said that its block is free.
internal spec fn is_accounted_for(disk: Size, block: Size) -> Bool {
  Mirror.read(disk, block) called or is_called_free(block)
}

spec fn is_called_free(block: Size) -> Bool {
  any Mirror.first_allocated(start, end) returned found {
    start <= block < if found is some(stamp) { stamp.block } else { end }
  }
}

// Whether the scrubber has gone back by one block at most, and only to the one whose check was just
// overtaken. A new scrubber is in place, and stays so.
internal spec fn Scrubber.is_in_place(self) -> Bool {
  @offset <= @options.segment_blocks
    and (@rewound_from == 0 or not @route.is_finished())
    and if @checker.check is some(check) {
      @offset > @rewound_from
        or (@offset == @rewound_from and @checker.was_just_overtaken(check.stamp.block))
    } else {
      @offset >= @rewound_from
        or (@offset + 1 == @rewound_from
          and not @unchecked().is_empty()
          and @checker.was_just_overtaken(@unchecked().start))
    }
}

// Whether no doubt has been dropped, either an earlier one or one that a read has raised since.
spec fn Scrubber.has_followed_up_since(self, earlier: Scrubber, findings: [Finding]) -> Bool {
  @is_in_place() and @keeps_doubts_of(earlier, findings) and @doubts_what_failed(findings)
}

// Whether a copy is in a check that it hasn't passed, or in the block that's to be checked next, as
// one is after an overtaken check or a restart.
spec fn Scrubber.doubts(self, disk: Size, block: Size) -> Bool {
  is_next = @checker.check is none
    and not @route.is_finished()
    and not @unchecked().is_empty()
    and @unchecked().start == block
  disk < @shape.disks and (@checker.doubts(disk, block) or is_next)
}

internal spec fn Scrubber.doubts_nothing(self) -> Bool {
  @checker.check is none and @offset >= @rewound_from and @route.is_finished()
}

internal spec fn is_named_or_cleared(disk: Size, block: Size, findings: [Finding]) -> Bool {
  checker.is_named(block, findings) or checker.has_passed(disk, block) or is_called_free(block)
}

internal spec fn Scrubber.keeps_doubts_of(self, earlier: Scrubber, findings: [Finding]) -> Bool {
  every block: Size {
    every disk: Size {
      not earlier.doubts(disk, block)
        or @doubts(disk, block)
        or is_named_or_cleared(disk, block, findings)
    }
  }
}

internal spec fn Scrubber.doubts_what_failed(self, findings: [Finding]) -> Bool {
  after checker.read_copy(disk, stamp, _) returned :bad {
    @doubts(disk, stamp.block) or is_named_or_cleared(disk, stamp.block, findings)
  }
}

spec fn count_unverified(findings: [Finding]) -> Int {
  findings.count(finding => finding is :unverified(_))
}

// What the pass has left to do, from coarse to fine. A part may only grow if one before it shrinks.
internal spec fn Scrubber.work_left(self) -> (Int, Int, Int, Int, Int, Int, Int) {
  copies = if @checker.check is some(check) { @shape.disks - check.next_disk } else { 0 }
  rewinds = max(@shape.blocks - @rewound_from, 0)
  blocks = max(@shape.blocks - @offset, 0)
  (
    Int(@route.is_finished()),
    @route.steps_left(),
    @route.search_left(),
    rewinds,
    blocks,
    copies,
    @waits_left,
  )
}

spec fn Scrubber.is_further_than(self, earlier: Scrubber) -> Bool {
  @work_left() < earlier.work_left()
}
