// How far a pass has got through one segment.

import ./checker { Verdict }

pub data Place {
  // How many of the segment's blocks are done with, since they've been checked or found to be free.
  // The one after those is the current block, which is being checked or is next to be.
  offset: Size = 0,

  // The offset of the latest block to be given a second check. A checkpoint holds this even after
  // the place has moved past that block.
  rechecked: Size? = none,

  // Whether a check has found real damage, so that a search follows this segment.
  has_damage: Bool = false,
}

// Whether the current block's first check has been overtaken.
pub fn Place.is_second_check(self) -> Bool { @rechecked == @offset }

// Moves on to the next block, unless this one is due a second check. A write doesn't heal a dead
// spot, or damage that came after it, so an overtaken block is checked again. That's only done
// once, or a busy block could hold up the pass for good.
pub fn Place.end_check(edit self, verdict: Verdict) {
  if verdict.found_damage { @has_damage = true }
  if verdict.is_overtaken and not @is_second_check() { @rechecked = @offset } else { @offset += 1 }
}

// Whether a pass could get to this place in a segment of so many blocks.
pub fn Place.fits_in(self, blocks: Int) -> Bool {
  @offset <= blocks and if @rechecked is some(at) { at <= @offset and at < blocks } else { true }
}
