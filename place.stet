// How far a pass has got through one segment.

import ./checker { Verdict }
import ./mirror { Positive }
import ./route { Route }

pub data Place {
  // The segment is the blocks start..end. Working those out from the route for each block is slow.
  start: Size = 0,
  end: Size = 0,

  // How many of the segment's blocks are done with, since they've been checked or found to be free.
  // The one after those is the current block, which is being checked or is next to be.
  offset: Size = 0,

  // The offset of the latest block to be given a second check. A checkpoint holds this even after
  // the place has moved past that block.
  rechecked: Size? = none,

  // Whether a check has found real damage, so that a search follows this segment.
  has_damage: Bool = false,
}

// Returns the place where the route's current segment starts, on a mirror of so many blocks. If the
// route has no segment to check, the place has no blocks.
pub fn Place.new(route: Route, segment_blocks: Positive, blocks: Size) -> Place {
  proved require route.segments == blocks.ceil_div(segment_blocks)

  if route.is_finished() { return Place {} }
  segment = route.current() else return Place {}
  start = segment * segment_blocks
  Place { start, end: min(start + segment_blocks, blocks) }
}

pub fn Place.block(self) -> Int { @start + @offset }

pub fn Place.is_at_end(self) -> Bool { @block() >= @end }

// Whether the current block's first check has been overtaken.
pub fn Place.is_second_check(self) -> Bool { @rechecked == @offset }

// Moves on to the next block, unless this one is due a second check. A write doesn't heal a dead
// spot, or damage that came after it, so an overtaken block is checked again. That's only done
// once, or a busy block could hold up the pass for good.
pub fn Place.end_check(edit self, verdict: Verdict) {
  if verdict.found_damage { @has_damage = true }
  if verdict.is_overtaken and not @is_second_check() { @rechecked = @offset } else { @offset += 1 }
}

// Whether a pass could get here.
pub fn Place.is_possible(self) -> Bool {
  @block() <= @end
    and (if @rechecked is some(at) { at <= @offset and @start + at < @end } else { true })
}

// Whether a pass that's under way is on this block.
internal spec fn Place.is_on(self, block: Size) -> Bool { @block() == block and not @is_at_end() }

// The block that's due for its second check, if there's one.
internal spec fn Place.second_check_block(self) -> Size? {
  if @is_second_check() { Size.of(@block()) } else { none }
}
