// A background scrubber for mirrored blocks. Call `tick` now and then, inside a `with Mirror`.

pub module

import crc
import ./checker { Checker }
import ./checkpoint as checkpoints { Checkpoint }
import ./mirror { Mirror, Positive, Shape }
import ./report as reports
import ./route { Route }

pub type Finding = checker.Finding
pub type Spot = checker.Spot
pub type PowerOfTwo = route.PowerOfTwo
pub type Refusal = checkpoints.Refusal
pub type Report = reports.Report
pub type Tally = reports.Tally

pub data Options {
  // The most reads that a tick may make. Reading one copy of one block counts as one.
  read_budget: Size = 256,

  // The most steps that a tick may take without a read, such as over a segment that's all free.
  // This keeps a tick short on a large mirror that's nearly empty.
  skip_budget: Positive = 1024,

  // A segment is a run of blocks that are read in order, to save on seeks.
  segment_blocks: Positive = 256,

  // A region is a run of segments. Damage starts a search of its region and the two beside it, and
  // the scrubber keeps two bits for each.
  region_segments: PowerOfTwo = 128,

  // Whether a tick leaves its last reads unused if they're too few for all the copies of a block.
  // Then a write between ticks spoils no check. A tick is short if it has too few from the start.
  // The first 16 short ticks wait for a tick that has enough. If none comes, later short ticks
  // split checks, so that the pass goes on.
  whole_checks: Bool = false,
}

// How many short ticks wait for one that has room for a whole check.
const most_waits = 16

pub data Tick {
  reads: Size = 0,
  findings: List<Finding> = [],  // In the order in which they happened.

  // Whether this tick completed a pass. If so, the next one starts with the next tick that isn't
  // paused, has a read to spend and doesn't wait for room for a whole check.
  completed_pass: Bool = false,
}

pub type Scrubber {
  pub readonly shape: Shape,
  pub readonly options: Options,
  pub readonly is_paused: Bool = false,
  pub readonly report: Report,
  route: Route,
  internal readonly checker: Checker,

  // How many blocks of the route's current segment have been started on, or found to be free.
  offset: Size = 0,

  // What `offset` was when it last went back for a second check, so that no block gets a third.
  rewound_from: Size = 0,
  is_segment_damaged: Bool = false,

  // How many more short ticks will wait. A checkpoint leaves this out, so a restore starts it
  // again.
  internal readonly waits_left: Size = most_waits,
}
  claim @checker.disks == @shape.disks
  claim @route.segments == @shape.blocks.ceil_div(@options.segment_blocks)
  claim @route.region_segments == @options.region_segments
  claim if @route.is_finished() or @route.current() is none { @offset == 0 }
  claim if @route.current() is some(segment) {
    segment * @options.segment_blocks + @offset <= @shape.blocks
  }
  claim if @checker.check is some(check) {
    @offset > 0 and check.stamp.block == @unchecked().start - 1
  }

  // This isn't a plain claim, since the proof in sharing.stet would have to show it at every call
  // that it reads through, and would run out of steps.
  claim every pub method {
    if (old self).is_in_place() { @is_in_place() }
  }

  // The budget that a tick's claims speak of is always the one that the caller chose.
  claim every pub method { @options == old @options and @shape == old @shape }
  claim every pub method { @report.blocks == old @report.blocks }

// Every tick has to be given the same mirror, which has this shape.
pub fn Scrubber.new(shape: Shape, options: Options = Options {}) -> Scrubber {
  claim result.shape == shape and result.options == options
  claim result.is_between_passes() and result.is_in_place() and not result.is_paused
  claim result.report.is_in_range(shape.blocks) and result.waits_left == 16

  segments = shape.blocks.ceil_div(options.segment_blocks)
  Scrubber {
    shape,
    options,
    report: Report { blocks: shape.blocks },
    route: Route(segments, options.region_segments),
    checker: Checker(shape),
  }
}

// Until `resume`, ticks leave the mirror alone. The pass keeps its place.
pub fn Scrubber.pause(edit self) {
  claim identical(self, Scrubber { ..old self, is_paused: true })

  @is_paused = true
}

pub fn Scrubber.resume(edit self) {
  claim identical(self, Scrubber { ..old self, is_paused: false })

  @is_paused = false
}

// Scrubs with what's left of the read budget after `foreground`, which is the number of reads and
// writes that other users of the mirror need in this tick.
pub fn Scrubber.tick(edit self, foreground: Size = 0) -> Tick uses mirror.Mirror {
  // The budget is never exceeded, and foreground traffic comes out of it first.
  claim Mirror.read.calls.size <= max(old @options.read_budget - foreground, 0)
  claim result.reads == Mirror.read.calls.size
  claim if old @is_paused or foreground >= old @options.read_budget {
    Mirror.read never called and Mirror.mend never called and Mirror.first_allocated never called
  }

  // With whole checks, the first 16 short ticks wait, and do nothing else. Only a tick that has
  // room for a check starts that count again.
  spec may_read = not old @is_paused and foreground < old @options.read_budget
  spec fits_a_check = old @options.read_budget - foreground >= old @shape.disks
  spec waits = old @options.whole_checks and may_read and not fits_a_check and old @waits_left > 0
  claim @waits_left == if may_read and fits_a_check { 16 } else { old @waits_left - Int(waits) }
  claim if waits {
    Mirror.read never called and Mirror.mend never called and Mirror.first_allocated never called
  }

  claim if waits {
    identical(self, Scrubber { ..old self, waits_left: @waits_left }) and result == Tick {}
  }

  // Only bytes that pass the block's checksum are written, and only under the stamp that the mirror
  // has just given, so that it can refuse them if there has been a write since.
  claim before Mirror.mend(_, stamp, bytes) {
    crc.crc32c(0, bytes) == stamp.checksum
      and last Mirror.first_allocated returned some(latest)
      and latest == stamp
  }

  // Every read is tested against the stamp that the mirror gave for it. A copy is only overwritten
  // if it failed that test, and only under that same stamp.
  claim never uses Mirror.read except [checker.read_copy]
  claim before checker.read_copy(_, stamp, _) { (old @checker).was_given(stamp) }
  claim if @checker.check is some(check) { (old @checker).was_given(check.stamp) }
  claim before Mirror.mend(disk, stamp, _) { (old @checker).has_met_damage(disk, stamp) }

  // Only a check writes, so what proved.stet says of a check's mends is true of them all.
  claim never uses Mirror.mend except [Checker.read_next]

  // A pass only gets past a copy by reading it, or by being told that its block is free, and it's
  // only complete once it's past them all.
  claim every block in 0..@shape.blocks {
    every disk in 0..@shape.disks {
      if @is_past(disk, block) or result.completed_pass {
        (old self).is_past(disk, block) or is_accounted_for(disk, block)
      }
    }
  }

  claim if result.completed_pass { @is_between_passes() }

  // Each bad copy that's read is mended or reported when its block's check ends, unless the mirror
  // says that the block has been written or freed. And each finding is true.
  claim @checker.has_dropped_nothing_since(old @checker, result.findings)
  claim @checker.has_noted_only_damage_since(old @checker)
  claim every finding in result.findings { (old @checker).has_evidence_for(finding) }

  // A copy that fails stays in doubt until a finding names its block, it passes a later check or
  // the mirror says that its block is free. Nothing is in doubt once a pass is complete.
  claim if (old self).is_in_place() { @has_followed_up_since(old self, result.findings) }
  claim if (old self).is_in_place() and result.completed_pass { @doubts_nothing() }

  // A block is only called unverified if two checks of it in a row were overtaken.
  claim if (old self).is_in_place() {
    every finding in result.findings { @checker.has_tried_twice(old @checker, finding) }
  }

  // The report counts just the blocks that were named as unverified.
  spec named = count_unverified(result.findings)
  spec starts_pass = (old @route).is_finished() and may_read and not waits
  claim @report.all_passes.unverified == old @report.all_passes.unverified + named
  claim @report.latest_pass.unverified
    == named + if starts_pass { 0 } else { old @report.latest_pass.unverified }

  // Unless it waits, it only stops short of its budget at the end of a pass, when it has used up
  // its skips, or when it has made some reads and has too few left for a whole check that the
  // caller asked for.
  spec unused = old @options.read_budget - foreground - result.reads
  claim Scrubber.step.calls.size <= result.reads + old @options.skip_budget
  claim if not old @is_paused and not waits and unused > 0 {
    result.completed_pass
      or Scrubber.step.calls.size == result.reads + old @options.skip_budget
      or (@options.whole_checks
        and result.reads > 0
        and unused < @shape.disks
        and @checker.check is none)
  }

  // With whole checks, a tick only leaves a check half done if it had too few reads for one, and
  // gave them all to that check.
  claim if @options.whole_checks and may_read and not waits and @checker.check is not none {
    unused == 0 and @checker.copies_read() == (old @checker).copies_read() + result.reads
  }

  // So after a tick that has room for a check, there's none for a write to spoil.
  claim if @options.whole_checks and may_read and fits_a_check { @checker.check is none }

  // A tick that may read gets nearer to the end of the pass, if only by using up a wait, and any
  // other changes nothing.
  claim terminates
  claim @is_paused == old @is_paused
  claim if old @is_paused or foreground >= old @options.read_budget {
    identical(self, old self) and result == Tick {}
  } else {
    result.completed_pass or @is_further_than(old self)
  }

  var tick = Tick {}, skips = 0
  allowance = @options.read_budget - foreground
  if @is_paused or allowance <= 0 { return tick }
  if allowance >= @shape.disks {
    @waits_left = most_waits
  } else if @options.whole_checks and @waits_left > 0 {
    @waits_left -= 1
    return tick
  }

  if @route.is_finished() { @start_pass() }

  while tick.reads < allowance
      and skips < @options.skip_budget
      and not @route.is_finished()
      and not @puts_off_check(tick.reads, allowance) {
    decreases (allowance - tick.reads) + (@options.skip_budget - skips)
    invariant @has_skipped_nothing_since(old self)
    invariant @checker.has_dropped_nothing_since(old @checker, tick.findings)
    invariant @checker.has_noted_only_damage_since(old @checker)
    invariant if @checker.check is some(check) { (old @checker).was_given(check.stamp) }
    invariant (tick.reads + skips == 0
        and identical(self, Scrubber { ..old self, waits_left: @waits_left }))
      or @route.is_finished()
      or @is_further_than(old self)
    invariant Scrubber.step.calls.size == tick.reads + skips
    invariant if tick.reads == 0 { @checker.copies_read() == (old @checker).copies_read() }
    invariant if @checker.check is not none { skips < @options.skip_budget }
    invariant if @options.whole_checks and @checker.check is not none {
      @checker.copies_read() + (allowance - tick.reads) >= @shape.disks
        or @checker.copies_read() == (old @checker).copies_read() + tick.reads
    }

    invariant every finding in tick.findings { (old @checker).has_evidence_for(finding) }
    invariant if (old self).is_in_place() {
      @has_followed_up_since(old self, tick.findings)
        and @checker.keeps_endings_of(old @checker)
        and every finding in tick.findings { @checker.has_tried_twice(old @checker, finding) }
    }

    if @step(edit tick.findings) { tick.reads += 1 } else { skips += 1 }
  }

  tick.completed_pass = @route.is_finished()
  if tick.completed_pass { @report.completed_passes += 1 }
  for finding in tick.findings { @report.count_finding(finding) }
  tick
}

// Whether the latest pass has covered the segment that this block is in.
pub fn Scrubber.has_covered(self, block: Size) -> Bool {
  require block < @shape.blocks

  @route.has_covered(block / @options.segment_blocks)
}

// Returns bytes that `restore` can go on from. They take at most 512 bytes, plus two bits for each
// region. `mirror_number` is any number that tells this mirror from your others.
pub fn Scrubber.checkpoint(self, mirror_number: Int) -> List<u8> uses nothing {
  claim never panics
  claim any saved: Checkpoint {
    saved.is_held_in(result) and @is_saved_as(saved) and saved.mirror_number == mirror_number
  }

  // The block may be written or repaired before a restore, so what a check has seen of it is left
  // out, and it counts as not started on. `rewound_from` still says if this is its second check.
  offset = if @checker.check is none { @offset } else { @offset - 1 }
  Checkpoint {
    mirror_number,
    shape: @shape,
    segment_blocks: @options.segment_blocks,
    region_segments: @options.region_segments,
    is_paused: @is_paused,
    report: @report,
    route: @route.progress(),
    offset,
    rewound_from: @rewound_from,
    is_segment_damaged: @is_segment_damaged,
  }.encode()
}

// Returns a scrubber that goes on from a checkpoint, with these options' budgets and
// `whole_checks`.
pub fn Scrubber.restore(
  bytes: [u8],
  mirror_number: Int,
  shape: Shape,
  options: Options = Options {},
) -> Scrubber fails Refusal uses nothing {
  // Whatever the bytes are, a scrubber that comes of them is one that a tick's claims hold for.
  claim never panics
  claim terminates
  claim if succeeds {
    result.shape == shape
      and result.options == options
      and result.checker.check is none
      and result.waits_left == 16
      and result.is_in_place()
      and result.report.is_in_range(shape.blocks)
  }

  // A scrubber's own checkpoint is only refused for the reasons that the caller is given, and
  // otherwise gives that scrubber back.
  claim every original: Scrubber {
    every saved: Checkpoint {
      if saved.is_held_in(bytes) and original.is_saved_as(saved) {
        if saved.mirror_number != mirror_number or original.shape != shape {
          fails :another_mirror
        } else if not original.options.has_layout_of(options) {
          fails :another_layout
        } else if original.is_in_place() and original.report.is_in_range(shape.blocks) {
          succeeds and result.goes_on_from(original)
        }
      }
    }
  }

  saved = Checkpoint.decode(bytes) else fail :damaged
  if saved.mirror_number != mirror_number or saved.shape != shape { fail :another_mirror }
  if saved.segment_blocks != options.segment_blocks
      or saved.region_segments != options.region_segments {
    fail :another_layout
  }

  // A checksum can be forged, so all that a tick relies on is tested too.
  segments = shape.blocks.ceil_div(options.segment_blocks)
  restored = Route.restore(segments, options.region_segments, saved.route)
  prove every original: Scrubber {
    if original.is_saved_as(saved) {
      original.route.segments == segments
        and original.route.region_segments == options.region_segments
    }
  }

  route = restored else fail :damaged
  if not saved.has_place_on(route) or not saved.report.can_go_on(shape.blocks) { fail :damaged }

  overtaken: ProofOnly<Size?> = proof_only(saved.rechecked_block(route))
  Scrubber {
    shape,
    options,
    is_paused: saved.is_paused,
    report: saved.report,
    route,
    checker: Checker.restore(shape, overtaken),
    offset: saved.offset,
    rewound_from: saved.rewound_from,
    is_segment_damaged: saved.is_segment_damaged,
  }
}

fn Scrubber.start_pass(edit self) {
  proved require @route.is_finished()
  claim not @route.is_finished() and @is_between_passes()

  @route.restart()
  @report.start_pass()
}

// Whether a tick leaves its next check for later, since it has no room for all of it. Its first is
// never put off, or short ticks could hold up the pass for good.
fn Scrubber.puts_off_check(self, reads: Size, allowance: Int) -> Bool {
  @options.whole_checks
    and @checker.check is none
    and reads > 0
    and allowance - reads < @shape.disks
}

// Takes the smallest step of a pass, and returns whether that made a read.
fn Scrubber.step(edit self, edit findings: List<Finding>) -> Bool {
  proved require not @route.is_finished()
  claim Mirror.read.calls.size == Int(result)
  claim @has_skipped_nothing_since(old self)
  claim @checker.has_dropped_nothing_since(old @checker, findings)
  claim @checker.has_noted_only_damage_since(old @checker)
  claim every finding in findings {
    (old findings).has(finding) or (old @checker).has_evidence_for(finding)
  }

  claim if (old self).is_in_place() { @has_followed_up_since(old self, findings) }
  claim if (old self).is_in_place() {
    @checker.keeps_endings_of(old @checker) and every finding in findings {
      (old findings).has(finding) or @checker.has_tried_twice(old @checker, finding)
    }
  }

  claim (old findings).is_prefix_of(findings)
  claim @route.is_finished() or @is_further_than(old self)
  claim if @checker.check is some(check) { (old @checker).was_given(check.stamp) }
  claim if not result { old @checker.check is none and @checker.check is none }
  claim @checker.check is none or @checker.copies_read() == (old @checker).copies_read() + 1

  // The type claims this too, but the proof in sharing.stet would run out of steps in showing it.
  claim if @checker.check is some(check) {
    @offset > 0 and check.stamp.block == @unchecked().start - 1
  }

  if @checker.check is none { @find_block() }
  has_block = @checker.check is not none
  if has_block { @read_next(edit findings) }
  if @checker.check is none and @unchecked().is_empty() { @finish_segment() }
  has_block
}

// The blocks start..end.
data Span { start: Size, end: Size }

fn Span.is_empty(self) -> Bool { @start >= @end }

// Returns the blocks of the current segment that haven't been started on.
fn Scrubber.unchecked(self) -> Span {
  segment = @route.current() else return Span { start: 0, end: 0 }
  first = segment * @options.segment_blocks
  Span { start: first + @offset, end: min(first + @options.segment_blocks, @shape.blocks) }
}

// Starts the checker on the segment's next allocated block, or else passes over the rest of it.
fn Scrubber.find_block(edit self) {
  proved require @checker.check is none and not @route.is_finished()
  claim @has_skipped_nothing_since(old self)
  claim if (old self).unchecked().is_empty() {
    identical(self, old self)
  } else {
    @is_further_than(old self)
  }

  claim if (old self).is_in_place() { @is_in_place() and @keeps_doubts_of(old self, []) }
  claim @checker.has_noted_nothing()
  claim if @checker.check is some(check) { (old @checker).was_given(check.stamp) }

  span = @unchecked()
  if span.is_empty() { return }
  if Mirror.first_allocated(span.start, span.end) is some(stamp) {
    @checker.start(stamp)
    @offset += stamp.block + 1 - span.start
  } else {
    @offset += span.end - span.start
  }
}

fn Scrubber.read_next(edit self, edit findings: List<Finding>) {
  claim @has_skipped_nothing_since(old self)
  claim @is_further_than(old self)

  // Only real damage marks the segment for a search, and nothing here clears the mark.
  claim @is_segment_damaged
    == (old @is_segment_damaged
      or Checker.read_next returned some(:damaged)
      or Checker.read_next returned some(:overtaken_in_mending))

  // After an overtaken check, the block is either the next to be checked or named as unverified.
  claim if old @checker.check is some(check) {
    spec is_given_up = (any Checker.read_next returned some(verdict) { verdict.is_overtaken })
      and @unchecked().start != check.stamp.block
    count_unverified(findings) == count_unverified(old findings) + Int(is_given_up)
      and if is_given_up { findings.last() == :unverified(check.stamp.block) }
  }

  claim if (old self).is_in_place() { @has_followed_up_since(old self, findings) }
  claim if (old self).is_in_place() {
    @checker.keeps_endings_of(old @checker) and every finding in findings {
      (old findings).has(finding) or @checker.has_tried_twice(old @checker, finding)
    }
  }

  outcome = @checker.read_next(edit findings)
  @report.count_read(outcome)
  verdict = outcome else return
  if verdict.found_damage { @is_segment_damaged = true }
  if not verdict.is_overtaken { return }

  // A write doesn't heal a dead spot, or damage that came after it, so the block is checked again.
  // That's only done once, or a busy block could hold up the pass for good.
  if @offset > @rewound_from {
    @rewound_from = @offset
    @offset -= 1
  } else {
    findings.push(:unverified(@unchecked().start - 1))
  }
}

fn Scrubber.finish_segment(edit self) {
  proved require @checker.check is none and @unchecked().is_empty()
  claim @has_skipped_nothing_since(old self)
  claim @route.is_finished() or @is_further_than(old self)
  claim @is_in_place()

  // A search goes back over segments that were covered before, and those only count once.
  if @route.current() is some(segment) and not @route.has_covered(segment) {
    @report.covered_blocks += @offset
  }

  @route.advance(@is_segment_damaged)
  @offset = 0
  @rewound_from = 0
  @is_segment_damaged = false
}

// The claims above are written in terms of these definitions, which are never compiled.

// Whether the latest pass has no more to do about one copy of a block.
spec fn Scrubber.is_behind(self, disk: Size, block: Size) -> Bool {
  segment = block / @options.segment_blocks
  is_pending =
    @checker.check is some(check) and check.stamp.block == block and disk >= check.next_disk
  @route.has_covered(segment)
    or (@route.current() == segment and block < @unchecked().start and not is_pending)
}

// The same, for a pass that's under way. Between passes, the scrubber isn't past anything.
internal spec fn Scrubber.is_past(self, disk: Size, block: Size) -> Bool {
  not @route.is_finished() and @is_behind(disk, block)
}

spec fn Scrubber.has_skipped_nothing_since(self, earlier: Scrubber) -> Bool {
  every block in 0..@shape.blocks {
    every disk in 0..@shape.disks {
      if @is_behind(disk, block) {
        earlier.is_past(disk, block) or is_accounted_for(disk, block)
      }
    }
  }
}

// Whether the next read will be the first of a pass.
internal spec fn Scrubber.is_between_passes(self) -> Bool {
  @checker.check is none and every block in 0..@shape.blocks {
    every disk in 0..@shape.disks { not @is_past(disk, block) }
  }
}

// Whether a copy has been read, or the mirror has said that its block is free.
internal spec fn is_accounted_for(disk: Size, block: Size) -> Bool {
  Mirror.read(disk, block) called or is_called_free(block)
}

spec fn is_called_free(block: Size) -> Bool {
  any Mirror.first_allocated(start, end) returned found {
    start <= block < if found is some(stamp) { stamp.block } else { end }
  }
}

// Whether the scrubber has gone back by one block at most, and only to the one whose check was just
// overtaken. A new scrubber is in place, and stays so.
internal spec fn Scrubber.is_in_place(self) -> Bool {
  @offset <= @options.segment_blocks
    and (@rewound_from == 0 or not @route.is_finished())
    and if @checker.check is some(check) {
      @offset > @rewound_from
        or (@offset == @rewound_from and @checker.was_just_overtaken(check.stamp.block))
    } else {
      @offset >= @rewound_from
        or (@offset + 1 == @rewound_from
          and not @unchecked().is_empty()
          and @checker.was_just_overtaken(@unchecked().start))
    }
}

spec fn Scrubber.is_saved_as(self, saved: Checkpoint) -> Bool {
  saved.shape == @shape
    and saved.segment_blocks == @options.segment_blocks
    and saved.region_segments == @options.region_segments
    and saved.is_paused == @is_paused
    and saved.report == @report
    and saved.route.describes(@route)
    and saved.offset == @offset - Int(@checker.check is not none)
    and saved.rewound_from == @rewound_from
    and saved.is_segment_damaged == @is_segment_damaged
}

internal spec fn Options.has_layout_of(self, other: Options) -> Bool {
  @segment_blocks == other.segment_blocks and @region_segments == other.region_segments
}

// Whether this is the original again, apart from its options, and a check that has to start over.
internal spec fn Scrubber.goes_on_from(self, original: Scrubber) -> Bool {
  @report == original.report
    and @is_paused == original.is_paused
    and @route.is_same_as(original.route)
    and @offset == original.offset - Int(original.checker.check is not none)
    and @rewound_from == original.rewound_from
    and @is_segment_damaged == original.is_segment_damaged
    and every block: Size {
      if @checker.was_just_overtaken(block) { original.checker.was_just_overtaken(block) }
    }
}

// Whether no doubt has been dropped, either an earlier one or one that a read has raised since.
spec fn Scrubber.has_followed_up_since(self, earlier: Scrubber, findings: [Finding]) -> Bool {
  @is_in_place() and @keeps_doubts_of(earlier, findings) and @doubts_what_failed(findings)
}

// Whether a copy is in a check that it hasn't passed, or in the block that's to be checked next, as
// one is after an overtaken check or a restart.
spec fn Scrubber.doubts(self, disk: Size, block: Size) -> Bool {
  is_next = @checker.check is none
    and not @route.is_finished()
    and not @unchecked().is_empty()
    and @unchecked().start == block
  disk < @shape.disks and (@checker.doubts(disk, block) or is_next)
}

internal spec fn Scrubber.doubts_nothing(self) -> Bool {
  @checker.check is none and @offset >= @rewound_from and @route.is_finished()
}

internal spec fn is_named_or_cleared(disk: Size, block: Size, findings: [Finding]) -> Bool {
  checker.is_named(block, findings) or checker.has_passed(disk, block) or is_called_free(block)
}

internal spec fn Scrubber.keeps_doubts_of(self, earlier: Scrubber, findings: [Finding]) -> Bool {
  every block: Size {
    every disk: Size {
      not earlier.doubts(disk, block)
        or @doubts(disk, block)
        or is_named_or_cleared(disk, block, findings)
    }
  }
}

internal spec fn Scrubber.doubts_what_failed(self, findings: [Finding]) -> Bool {
  after checker.read_copy(disk, stamp, _) returned :bad {
    @doubts(disk, stamp.block) or is_named_or_cleared(disk, stamp.block, findings)
  }
}

spec fn count_unverified(findings: [Finding]) -> Int {
  findings.count(finding => finding is :unverified(_))
}

// What the pass has left to do, from coarse to fine. A part may only grow if one before it shrinks.
internal spec fn Scrubber.work_left(self) -> (Int, Int, Int, Int, Int, Int, Int) {
  copies = if @checker.check is some(check) { @shape.disks - check.next_disk } else { 0 }
  rewinds = max(@shape.blocks - @rewound_from, 0)
  blocks = max(@shape.blocks - @offset, 0)
  (
    Int(@route.is_finished()),
    @route.steps_left(),
    @route.search_left(),
    rewinds,
    blocks,
    copies,
    @waits_left,
  )
}

spec fn Scrubber.is_further_than(self, earlier: Scrubber) -> Bool {
  @work_left() < earlier.work_left()
}
