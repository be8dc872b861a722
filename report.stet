// What a scrubber has done so far.

import bytes { Bytes }
import ./checker { Finding, Verdict }

pub data Tally {
  reads: Int = 0,
  checked: Int = 0,    // Checks of a block, each of which read every copy.
  overtaken: Int = 0,  // Those of them whose block was written or freed before they ended.
  mended: Int = 0,     // Bad copies that were overwritten.
  unmended: Int = 0,   // Bad copies that couldn't be written.
  lost: Int = 0,       // Blocks with no good copy.

  // Blocks whose second check was overtaken too. They count as covered, but may be damaged.
  unverified: Int = 0,

  conflicts: Int = 0,  // Blocks with two copies that pass but differ.
}

pub data Report {
  completed_passes: Int = 0,

  // How many of the mirror's blocks, allocated or free, are in the segments that the latest pass
  // has covered. That's the pass that's under way, or else the one that was just completed.
  covered_blocks: Int = 0,
  blocks: Size,

  latest_pass: Tally = Tally {},

  // Damage that can't be mended is counted again by each pass.
  all_passes: Tally = Tally {},
}

// A checkpoint holds its counts, and not its text.
Report is Bytes

Report is Shown {
  fn text(self) -> Text {
    pass = @latest_pass
    doubts = if pass.unverified > 0 { ", {pass.unverified} unverified" } else { "" }
    conflicts = if pass.conflicts > 0 { ", {pass.conflicts} in conflict" } else { "" }
    "{@covered_blocks} of {@blocks} blocks covered in {pass.reads} reads: "
      + "{pass.mended} mended, {pass.unmended} unmended, {pass.lost} lost{doubts}{conflicts}"
  }
}

// Whether a saved report is of this many blocks, and has room to go on counting.
internal fn Report.can_go_on(self, blocks: Size) -> Bool {
  claim result == @is_in_range(blocks)

  @blocks == blocks
    and is_safe_count(@completed_passes)
    and is_safe_count(@covered_blocks)
    and @latest_pass.can_go_on()
    and @all_passes.can_go_on()
}

fn Tally.can_go_on(self) -> Bool {
  Tally { reads, checked, overtaken, mended, unmended, lost, unverified, conflicts } = self
  [reads, checked, overtaken, mended, unmended, lost, unverified, conflicts].all(is_safe_count)
}

// A forged count mustn't overflow in a later tick. This is half of an Int's range, so at a billion
// reads a second, it takes over a century for a count to get here, or from here to an overflow.
fn is_safe_count(count: Int) -> Bool { 0 <= count < 1 << 62 }

internal fn Report.start_pass(edit self) {
  @covered_blocks = 0
  @latest_pass = Tally {}
}

internal fn Report.count_read(edit self, verdict: Verdict?) {
  @latest_pass.count_read(verdict)
  @all_passes.count_read(verdict)
}

internal fn Report.count_finding(edit self, finding: Finding) {
  @latest_pass.count_finding(finding)
  @all_passes.count_finding(finding)
}

fn Tally.count_read(edit self, verdict: Verdict?) {
  @reads += 1
  if verdict is not none { @checked += 1 }
  if verdict is some(ended) and ended.is_overtaken { @overtaken += 1 }
}

fn Tally.count_finding(edit self, finding: Finding) {
  match finding {
    :mended(_) => @mended += 1
    :unmended(_) => @unmended += 1
    :lost(_) => @lost += 1
    :unverified(_) => @unverified += 1
    :conflict(_) => @conflicts += 1
  }
}

// Whether it's of this many blocks, and every count is from 0 to 2^62 - 1.
internal spec fn Report.is_in_range(self, blocks: Size) -> Bool {
  @blocks == blocks
    and min(@completed_passes, @covered_blocks) >= 0
    and max(@completed_passes, @covered_blocks) < 1 << 62
    and @latest_pass.is_in_range()
    and @all_passes.is_in_range()
}

spec fn Tally.is_in_range(self) -> Bool {
  every count in [
    @reads,
    @checked,
    @overtaken,
    @mended,
    @unmended,
    @lost,
    @unverified,
    @conflicts,
  ] {
    0 <= count < 1 << 62
  }
}
