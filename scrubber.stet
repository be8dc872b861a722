// A background scrubber for mirrored blocks. Call `tick` now and then, inside a `with Mirror`.
//
// `checkpoint` and `restore` are in restoring.stet. walk.stet has the steps that a tick takes, and
// scrubber_terms.stet defines the words that the claims use.

pub module

import crc
import ./checker { Checker }
import ./checkpoint as checkpoints { Checkpoint }
import ./mirror { Mirror, Positive, Shape, Stamp }
import ./place { Place }
import ./report as reports
import ./route { Route }

part restoring, scrubber_terms, walk

pub type Finding = checker.Finding
pub type Spot = checker.Spot
pub type PowerOfTwo = route.PowerOfTwo
pub type Refusal = checkpoints.Refusal
pub type Report = reports.Report
pub type Tally = reports.Tally

pub data Options {
  // The most reads that a tick may make. Reading one copy of one block counts as one.
  read_budget: Size = 256,

  // The most steps that a tick may take without a read, such as over a segment that's all free.
  // This keeps a tick short on a large mirror that's nearly empty.
  skip_budget: Positive = 1024,

  // A segment is a run of blocks that are read in order, to save on seeks.
  segment_blocks: Positive = 256,

  // A region is a run of segments. Damage starts a search of its region and the two beside it, and
  // the scrubber keeps two bits for each.
  region_segments: PowerOfTwo = 128,

  // Whether a tick leaves its last reads unused if they're too few for all the copies of a block.
  // Then a write between ticks spoils no check. A tick is short if it has too few from the start.
  // The first 16 short ticks wait for a tick that has enough. If none comes, later short ticks
  // split checks, so that the pass goes on.
  whole_checks: Bool = false,
}

// How many short ticks wait for one that has room for a whole check.
const most_waits = 16

pub data Tick {
  reads: Size = 0,
  findings: List<Finding> = [],  // In the order in which they happened.

  // Whether this tick completed a pass. If so, the next one starts with the next tick that isn't
  // paused, has a read to spend and doesn't wait for room for a whole check.
  completed_pass: Bool = false,
}

pub type Scrubber {
  pub readonly shape: Shape,
  pub readonly options: Options,
  pub readonly is_paused: Bool = false,
  pub readonly report: Report,
  route: Route,
  place: Place,  // In the route's current segment.
  internal readonly checker: Checker,

  // How many more short ticks will wait. A checkpoint leaves this out, so a restore starts it
  // again.
  internal readonly waits_left: Size = most_waits,
}
  claim @checker.disks == @shape.disks
  claim @route.segments == @shape.blocks.ceil_div(@options.segment_blocks)
  claim @route.region_segments == @options.region_segments
  claim @is_in_place()

  // The budget that a tick's claims speak of is always the one that the caller chose.
  claim every pub method { @options == old @options and @shape == old @shape }
  claim every pub method { @report.blocks == old @report.blocks }

// Every tick has to be given the same mirror, which has this shape.
pub fn Scrubber.new(shape: Shape, options: Options = Options {}) -> Scrubber {
  claim result.shape == shape and result.options == options
  claim result.is_between_passes() and not result.is_paused
  claim result.report.is_in_range(shape.blocks) and result.waits_left == 16

  route = Route(shape.blocks.ceil_div(options.segment_blocks), options.region_segments)
  Scrubber {
    shape,
    options,
    report: Report { blocks: shape.blocks },
    place: Place(route, options.segment_blocks, shape.blocks),
    route,
    checker: Checker(shape),
  }
}

// Until `resume`, ticks leave the mirror alone. The pass keeps its place.
pub fn Scrubber.pause(edit self) {
  claim identical(self, Scrubber { ..old self, is_paused: true })

  @is_paused = true
}

pub fn Scrubber.resume(edit self) {
  claim identical(self, Scrubber { ..old self, is_paused: false })

  @is_paused = false
}

// Scrubs with what's left of the read budget after `foreground`, which is the number of reads and
// writes that other users of the mirror need in this tick.
pub fn Scrubber.tick(edit self, foreground: Size = 0) -> Tick uses mirror.Mirror {
  spec spare = old @options.read_budget - foreground
  spec may_read = not old @is_paused and spare > 0
  spec fits_a_check = may_read and spare >= old @shape.disks
  spec waits = old @options.whole_checks and may_read and not fits_a_check and old @waits_left > 0
  spec works = may_read and not waits

  // The budget is never exceeded, and foreground traffic comes out of it first.
  claim Mirror.read.calls.size <= max(spare, 0)
  claim result.reads == Mirror.read.calls.size
  claim Scrubber.step.calls.size <= result.reads + old @options.skip_budget
  claim if works and result.reads < spare { @may_stop_early(result, spare) }

  // A tick that works gets nearer to the end of the pass, and one that waits uses up one of 16
  // waits. Only a tick that fits a check starts that count again. Nothing else happens.
  claim terminates
  claim @is_paused == old @is_paused
  claim if may_read { result.completed_pass or @is_further_than(old self) }
  claim @waits_left == if fits_a_check { 16 } else { old @waits_left - Int(waits) }
  claim if not works { is_mirror_untouched() and result == Tick {} }
  claim if not works {
    identical(self, Scrubber { ..old self, waits_left: @waits_left })
  }

  // With whole checks, a tick only leaves a check half done if it had too few reads for one, and
  // gave them all to that check.
  claim if @options.whole_checks and works and @checker.check is not none {
    not fits_a_check
      and result.reads == spare
      and @checker.copies_read() == (old @checker).copies_read() + spare
  }

  // A pass skips no copy, and is only complete once it's past them all.
  claim @has_accounted_for_progress(old self, result)
  claim if result.completed_pass { @is_between_passes() }

  // Every read is tested against the stamp that the mirror gave for it.
  claim never uses Mirror.read except [checker.read_copy]
  claim before checker.read_copy(_, stamp, _) { (old @checker).was_given(stamp) }
  claim if @checker.check is some(check) { (old @checker).was_given(check.stamp) }

  // Only a check writes, so what proved.stet says of a check's mends is true of them all. It only
  // overwrites a copy that failed that test, under that same stamp, with bytes that pass.
  claim never uses Mirror.mend except [Checker.read_next]
  claim before Mirror.mend(disk, stamp, _) { (old @checker).has_met_damage(disk, stamp) }
  claim before Mirror.mend(_, stamp, bytes) { is_safe_to_write(stamp, bytes) }

  // The two promises about a bad copy, in checker_terms.stet, are kept.
  claim @checker.has_dropped_nothing_since(old @checker, result.findings)
  claim @checker.has_noted_only_damage_since(old @checker)
  claim @has_followed_up_since(old self, result.findings)
  claim if result.completed_pass { @doubts_nothing() }

  // Each finding is true, and the report counts just the blocks that were named as unverified.
  claim every finding in result.findings { (old @checker).has_evidence_for(finding) }
  claim every finding in result.findings { @checker.has_tried_twice(old @checker, finding) }
  claim @has_counted_unverified(old self, result, starts_pass: works and (old @route).is_finished())

  var tick = Tick {}, skips = 0
  allowance = @options.read_budget - foreground
  if @is_paused or allowance <= 0 { return tick }
  if allowance >= @shape.disks {
    @waits_left = most_waits
  } else if @options.whole_checks and @waits_left > 0 {
    @waits_left -= 1
    return tick
  }

  if @route.is_finished() { @start_pass() }

  while tick.reads < allowance
      and skips < @options.skip_budget
      and not @route.is_finished()
      and not @puts_off_check(tick.reads, allowance) {
    decreases (allowance - tick.reads) + (@options.skip_budget - skips)
    invariant @has_skipped_nothing_since(old self)
    invariant @checker.has_dropped_nothing_since(old @checker, tick.findings)
    invariant @checker.has_noted_only_damage_since(old @checker)
    invariant if @checker.check is some(check) { (old @checker).was_given(check.stamp) }
    invariant (tick.reads + skips == 0
        and identical(self, Scrubber { ..old self, waits_left: @waits_left }))
      or @route.is_finished()
      or @is_further_than(old self)
    invariant Scrubber.step.calls.size == tick.reads + skips
    invariant if tick.reads == 0 { @checker.copies_read() == (old @checker).copies_read() }
    invariant if @checker.check is not none { skips < @options.skip_budget }
    invariant if @options.whole_checks and @checker.check is not none {
      @checker.copies_read() + (allowance - tick.reads) >= @shape.disks
        or @checker.copies_read() == (old @checker).copies_read() + tick.reads
    }

    invariant every finding in tick.findings { (old @checker).has_evidence_for(finding) }
    invariant @has_followed_up_since(old self, tick.findings)
      and @checker.keeps_endings_of(old @checker)
      and every finding in tick.findings { @checker.has_tried_twice(old @checker, finding) }

    if @step(edit tick.findings) { tick.reads += 1 } else { skips += 1 }
  }

  tick.completed_pass = @route.is_finished()
  if tick.completed_pass { @report.completed_passes += 1 }
  for finding in tick.findings { @report.count_finding(finding) }
  tick
}

// Whether a tick leaves its next check for later, since it has no room for all of it. Its first is
// never put off, or short ticks could hold up the pass for good.
fn Scrubber.puts_off_check(self, reads: Size, allowance: Int) -> Bool {
  @options.whole_checks
    and @checker.check is none
    and reads > 0
    and allowance - reads < @shape.disks
}

// Whether the latest pass has covered the segment that this block is in.
pub fn Scrubber.has_covered(self, block: Size) -> Bool {
  require block < @shape.blocks

  @route.has_covered(block / @options.segment_blocks)
}
