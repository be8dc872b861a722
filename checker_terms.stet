// The terms that claims about checks are written in. They're never compiled.
//
// Two promises are made about a bad copy. Neither implies the other, so each has its own terms.
//
// The first is about one stamp. A copy that's *noted* as bad gets a finding that covers that very
// copy, unless the stamp is outdated. That says nothing of a block that has been written.
//
// The second is about the block, whatever stamps it goes through. A copy stays *in doubt*, through
// a second check or a restart, until any finding names its block, or it's cleared: it passes a
// later check, or the block is free.

part of checker

// The first promise, about one stamp.

// Whether the check that's under way has found this copy to be bad, and has yet to act on that.
spec fn Checker.has_noted_bad(self, disk: Size, stamp: Stamp) -> Bool {
  @check is some(check) and check.stamp == stamp and check.bad_disks.has(disk)
}

internal spec fn Checker.has_noted_nothing(self) -> Bool {
  if @check is some(check) { check.bad_disks.is_empty() } else { true }
}

// Whether a copy was bad when it was read, either since this state or in the check that it was in.
internal spec fn Checker.has_met_damage(self, disk: Size, stamp: Stamp) -> Bool {
  @has_noted_bad(disk, stamp) or read_copy(disk, stamp, _) returned :bad
}

// Whether the mirror has said that a block was written or freed after it had this stamp.
spec fn is_outdated(stamp: Stamp) -> Bool {
  Mirror.mend(_, stamp, _) returned :stale
    or any Mirror.first_allocated(start, end) returned found {
      start <= stamp.block < end and start + 1 == end and found != stamp
    }
}

// Whether a finding says what became of this copy.
spec fn is_reported(disk: Size, stamp: Stamp, findings: [Finding]) -> Bool {
  spot = Spot { disk, block: stamp.block }
  findings.has(:mended(spot))
    or findings.has(:unmended(spot))
    or findings.has(:lost(stamp.block))
    or findings.has(:conflict(stamp.block))
}

internal spec fn is_reported_or_outdated(disk: Size, stamp: Stamp, findings: [Finding]) -> Bool {
  is_reported(disk, stamp, findings) or is_outdated(stamp)
}

// Whether each bad copy that has been met is still noted, or else reported or outdated.
internal spec fn Checker.has_dropped_nothing_since(
  self,
  earlier: Checker,
  findings: [Finding],
) -> Bool {
  every stamp: Stamp {
    every disk: Size {
      not earlier.has_met_damage(disk, stamp)
        or @has_noted_bad(disk, stamp)
        or is_reported_or_outdated(disk, stamp, findings)
    }
  }
}

internal spec fn Checker.has_noted_only_damage_since(self, earlier: Checker) -> Bool {
  every stamp: Stamp {
    every disk: Size {
      if @has_noted_bad(disk, stamp) { earlier.has_met_damage(disk, stamp) }
    }
  }
}

// The second promise, about the block. The scrubber's terms carry it from one check to the next.

// Whether the check that's under way is of this block, and has yet to see this copy pass.
internal spec fn Checker.doubts(self, disk: Size, block: Size) -> Bool {
  @check is some(check)
    and check.stamp.block == block
    and (check.bad_disks.has(disk) or check.next_disk <= disk)
}

// Whether any finding is about this block, even one that only calls it unverified.
internal spec fn is_named(block: Size, findings: [Finding]) -> Bool {
  any finding in findings {
    match finding {
      :mended(spot) | :unmended(spot) => spot.block == block
      :lost(named) | :unverified(named) | :conflict(named) => named == block
    }
  }
}

internal spec fn has_passed(disk: Size, block: Size) -> Bool {
  any read_copy(read_disk, stamp, _) returned reading {
    reading is not :bad and read_disk == disk and stamp.block == block
  }
}

// What a check has read, and what backs its findings.

internal spec fn Checker.copies_read(self) -> Int { @check?.next_disk else 0 }

// Whether this is the mirror's latest answer. If it has given none since this state, the stamp has
// to be the one that was being checked then.
internal spec fn Checker.was_given(self, stamp: Stamp) -> Bool {
  (last Mirror.first_allocated returned some(latest) and latest == stamp)
    or (Mirror.first_allocated never called and @check?.stamp == stamp)
}

// Whether two of the copies that were read differ, though both have the stamp's checksum.
internal spec fn copies_differ(stamp: Stamp) -> Bool {
  any Mirror.read(_, _, one) returned :done {
    crc.crc32c(0, one) == stamp.checksum
      and any Mirror.read(_, _, other) returned :done {
        crc.crc32c(0, other) == stamp.checksum and one != other
      }
  }
}

// Whether the checker knows what all the reads so far have shown, if they were of one check.
internal spec fn Checker.has_compared_every_read(self, stamp: Stamp) -> Bool {
  @check is some(check)
    and check.has_conflict == copies_differ(stamp)
    and (not check.has_good or any Mirror.read(_, _, held) returned :done { held == @good })
    and every Mirror.read(_, _, held) returned answer {
      answer is :failed or crc.crc32c(0, held) != stamp.checksum or check.has_good
    }
}

// Whether the mirror's answers bear this finding out, counting what this state had already seen.
internal spec fn Checker.has_evidence_for(self, finding: Finding) -> Bool {
  match finding {
    :mended(spot) => any Mirror.mend(disk, stamp, _) returned :done {
      disk == spot.disk and stamp.block == spot.block
    }
    :unmended(spot) => any Mirror.mend(disk, stamp, _) returned :failed {
      disk == spot.disk and stamp.block == spot.block
    }
    :lost(block) => any Mirror.first_allocated(_, _) returned some(stamp) {
      stamp.block == block and every disk in 0..@disks { @has_met_damage(disk, stamp) }
    }
    :unverified(block) => any stamp: Stamp { stamp.block == block and is_outdated(stamp) }
    // `check_block`, in proved.stet, says which reads bring a check to this.
    :conflict(block) => any Check.settle(settled, _, _) returned :damaged {
      settled.stamp.block == block and settled.has_conflict
    }
  }
}

internal spec fn count_unverified(findings: [Finding]) -> Int {
  findings.count(finding => finding is :unverified(_))
}

// How checks have ended.

spec fn ending(stamp: Stamp, verdict: Verdict) -> Size? {
  if verdict.is_overtaken { stamp.block } else { none }
}

// Whether the last check to end was of this block, and was overtaken.
internal spec fn Checker.was_just_overtaken(self, block: Size) -> Bool {
  @endings.size > 0 and @endings[@endings.size - 1] == block
}

// Whether `endings` has only been added to.
internal spec fn Checker.keeps_endings_of(self, earlier: Checker) -> Bool {
  earlier.endings.is_prefix_of(@endings)
}

// Whether a finding that calls a block unverified has two overtaken checks of it to show, one
// straight after the other. The second has to have ended since the earlier state.
internal spec fn Checker.has_tried_twice(self, earlier: Checker, finding: Finding) -> Bool {
  if finding is :unverified(block) {
    any second in max(earlier.endings.size, 1)..@endings.size {
      @endings[second - 1] == block and @endings[second] == block
    }
  } else {
    true
  }
}
