// The order in which one pass visits a mirror's segments.
//
// The patrol counts its steps, and reverses the count's bits to get a segment: 0, 4, 2, 6, 1, 5, 3,
// 7. So each step halves one of the largest gaps that are left. A region is a power of two of
// segments, so the patrol samples every region once before it samples any twice.

// How many bits a segment's number takes.
type Width = Int where 0 <= it <= 56

pub type Route { segments: Size, width: Width, steps: Size = 0 }

pub fn Route.new(segments: Size) -> Route {
  Route { segments, width: u64(max(segments - 1, 0)).bit_width() }
}

// Reverses the low bits of a number. It maps a step to its segment, and a segment to its step.
fn staggered(number: Size, width: Width) -> Size {
  if width == 0 { 0 } else { Int(u64(number).reverse_bits() >> (64 - width)) }
}

pub fn Route.is_finished(self) -> Bool { @steps == 1 << @width }

// Returns the segment to check now, or none if this step has nothing to check.
pub fn Route.current(self) -> Size? {
  segment = staggered(@steps, @width)
  if segment < @segments { segment } else { none }
}

// Moves on, once the current segment has been checked.
pub fn Route.advance(edit self) {
  require not @is_finished()

  @steps += 1
}

pub fn Route.has_covered(self, segment: Size) -> Bool { staggered(segment, @width) < @steps }

pub fn Route.restart(edit self) { @steps = 0 }
