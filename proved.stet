// This file is only here for its proof. It has no "pub module" line, so users can't import it.
import crc
import ./checker { Checker, Finding, Verdict }
import ./mirror { Mirror, Stamp }
import ./scrubber { Options, Scrubber }

// Makes one whole check. A scrubber makes the same calls, however it spreads them over ticks.
pub fn check_block(edit reader: Checker, stamp: Stamp) -> (Verdict, List<Finding>) {
  // The block is only written once every copy has been read, and with bytes that every copy that
  // passed agrees on.
  claim before Mirror.mend(_, _, bytes) {
    Mirror.read.calls.size == old reader.disks
      and every Mirror.read(_, _, held) returned answer {
        answer is :failed or crc.crc32c(0, held) != stamp.checksum or held == bytes
      }
  }

  // Unless it's overtaken, the mirror has said since each read that the stamp is still the block's.
  claim if not result.0.is_overtaken {
    after Mirror.read returned _ { Mirror.first_allocated returned some(stamp) }
  }

  // Unless it's overtaken, a check finds a conflict just when two copies pass but differ. That's
  // then its only finding, and counts as damage.
  spec verdict = result.0
  spec found = result.1
  claim found.has(:conflict(stamp.block))
    == (not verdict.is_overtaken and checker.copies_differ(stamp))
  claim if found.has(:conflict(stamp.block)) { found.size == 1 and verdict.found_damage }
  claim if checker.copies_differ(stamp) { Mirror.mend never called }

  var findings = List<Finding>()
  reader.start(stamp)
  loop {
    invariant reader.check?.stamp == stamp and reader.copies_read() == Mirror.read.calls.size
    invariant reader.disks == old reader.disks and findings.is_empty() and Mirror.mend never called
    invariant reader.has_compared_every_read(stamp)

    if reader.read_next(edit findings) is some(ended) { return (ended, findings) }
  }
}

// `run_pass` and `tick_with_room` each match on a call. With a shared helper, the prover reads the
// body of `tick` in place of its claims, and `run_pass` runs out of steps.
pub type Call = tick(Size) | pause | resume

pub type Event =
  | call(Call)
  | restart(Options)  // The program goes on from a checkpoint that it has just taken.
  | save              // A checkpoint is stored.
  | crash(Options)    // The program goes on from the stored one, and the work since then is lost.

// Returns a pass's findings, or none if these events don't complete it.
pub fn run_pass(edit patrol: Scrubber, mirror_number: Int, events: [Event]) -> List<Finding>? {
  proved require patrol.is_between_passes()
  spec has_no_crash = every event in events { event is not :crash(_) }
  spec has_no_restore = every event in events { event is :call(_) | :save }

  // Only a refused checkpoint makes this fail. After a completed pass, the scrubber is ready for
  // the same to be said of the next.
  claim if has_no_restore { succeeds }
  claim patrol.shape == old patrol.shape
  claim if succeeds and result is not none { patrol.is_between_passes() }

  // A completed pass has read every copy of every block that the mirror didn't call free.
  claim if succeeds and result is not none {
    every block in 0..patrol.shape.blocks {
      every disk in 0..patrol.shape.disks { scrubber.is_accounted_for(disk, block) }
    }
  }

  // However a check is split between ticks, its reads are tested against the mirror's own stamp. A
  // copy is only overwritten if it failed under that stamp, and with bytes that pass its checksum.
  claim before checker.read_copy(_, stamp, _) { (old patrol.checker).was_given(stamp) }
  claim before Mirror.mend(disk, stamp, bytes) {
    checker.read_copy(disk, stamp, _) returned :bad and crc.crc32c(0, bytes) == stamp.checksum
  }

  // Nothing false is reported.
  claim if succeeds and result is some(findings) {
    every finding in findings { (old patrol.checker).has_evidence_for(finding) }
  }

  // Each copy that failed is reported, unless its stamp is outdated. A restore forgets that stamp.
  claim if has_no_restore and succeeds and result is some(findings) {
    every stamp: Stamp {
      every disk: Size {
        checker.read_copy(disk, stamp, _) never returned :bad
          or checker.is_reported_or_outdated(disk, stamp, findings)
      }
    }
  }

  // If a copy failed, even in a check that a restart cut short, a finding names its block, unless
  // after that read the copy passed a check or the mirror said that the block was free.
  claim if has_no_crash and succeeds and result is some(findings) {
    after checker.read_copy(disk, stamp, _) returned :bad {
      scrubber.is_named_or_cleared(disk, stamp.block, findings)
    }
  }

  // A checkpoint depends on nothing but the scrubber, so a copy of that stands for the stored
  // bytes.
  var saved = copy patrol, findings = List<Finding>()
  for event in events {
    invariant patrol.shape == old patrol.shape and saved.shape == old patrol.shape
    invariant has_skipped_nothing(patrol) and has_skipped_nothing(saved)
    invariant if patrol.checker.check is some(check) { (old patrol.checker).was_given(check.stamp) }
    invariant patrol.checker.has_noted_only_damage_since(old patrol.checker)
    invariant every finding in findings { (old patrol.checker).has_evidence_for(finding) }
    invariant if has_no_restore {
      patrol.checker.has_dropped_nothing_since(old patrol.checker, findings)
    }

    invariant if has_no_crash { patrol.doubts_what_failed(findings) }

    match event {
      :call(:tick(foreground)) => {
        tick = patrol.tick(foreground)
        findings.extend(tick.findings)
        if tick.completed_pass { return findings }
      }
      :call(:pause) => patrol.pause()
      :call(:resume) => patrol.resume()
      :restart(options) => patrol = restarted(patrol, mirror_number, options)
      :save => saved = patrol
      :crash(options) => patrol = restarted(saved, mirror_number, options)
    }
  }

  none
}

spec fn has_skipped_nothing(patrol: Scrubber) -> Bool {
  every block in 0..patrol.shape.blocks {
    every disk in 0..patrol.shape.disks {
      if patrol.is_past(disk, block) { scrubber.is_accounted_for(disk, block) }
    }
  }
}

// Every pass ends, whatever the mirror answers, if foreground traffic leaves it a read in each
// tick.
pub fn finish_pass(edit patrol: Scrubber, foreground: Size) {
  require not patrol.is_paused, foreground < patrol.options.read_budget
  claim terminates

  loop {
    spec left = patrol.work_left()

    decreases (
      left.start,
      left.patrol_steps,
      left.search_segments,
      left.blocks,
      left.checks,
      left.calls,
      left.waits,
    )

    if patrol.tick(foreground).completed_pass { return }
  }
}

// Makes a tick that has room for a whole check, and then these calls.
pub fn tick_with_room(edit patrol: Scrubber, foreground: Size, calls: [Call]) {
  proved require patrol.options.whole_checks and not patrol.is_paused
  proved require patrol.options.read_budget - foreground >= patrol.shape.disks

  // It takes more than 16 short ticks to leave a check half done, where a write could spoil it.
  claim if count_short(calls, old patrol) <= 16 { patrol.checker.check is none }

  _ = patrol.tick(foreground)
  for at, call in calls {
    invariant patrol.waits_left >= 16 - count_short(calls[..at], old patrol)

    match call {
      :tick(traffic) => _ = patrol.tick(traffic)
      :pause => patrol.pause()
      :resume => patrol.resume()
    }
  }
}

spec fn count_short(calls: [Call], patrol: Scrubber) -> Int {
  calls.count(call => {
    call is :tick(foreground) and 0 < patrol.options.read_budget - foreground < patrol.shape.disks
  })
}

// Takes a checkpoint, and returns the scrubber that's restored from its bytes.
pub fn restarted(patrol: Scrubber, mirror_number: Int, options: Options) -> Scrubber {
  // It isn't refused, unless the layout has changed or a count has reached 2^62.
  claim succeeds
    == (patrol.options.has_layout_of(options) and patrol.report.is_in_range(patrol.shape.blocks))
  claim if succeeds {
    result.goes_on_from(patrol)
      and result.shape == patrol.shape
      and result.options == options
      and result.checker.check is none
  }

  // It has covered just the same blocks, and is past no copy that the original had yet to read.
  claim if succeeds {
    every block in 0..patrol.shape.blocks { result.has_covered(block) == patrol.has_covered(block) }
  }

  claim if succeeds {
    every block in 0..patrol.shape.blocks {
      every disk in 0..patrol.shape.disks {
        if result.is_past(disk, block) { patrol.is_past(disk, block) }
      }
    }
  }

  // No copy that was in doubt is forgotten.
  claim if succeeds { result.keeps_doubts_of(patrol, []) }

  Scrubber.restore(patrol.checkpoint(mirror_number), mirror_number, patrol.shape, options)
}
