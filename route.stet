// The order in which one pass visits a mirror's segments.
//
// The patrol counts its steps, and reverses the count's bits to get a segment: 0, 4, 2, 6, 1, 5, 3,
// 7. So each step halves one of the largest gaps that are left. A region is a power of two of
// segments, so the patrol samples every region once before it samples any twice.
//
// Damage interrupts the patrol with a search. That grows outward from the damage, until it has
// checked each damaged region and the region on either side.

import bitset { BitSet }

pub type PowerOfTwo = Size where it >= 1 and it.is_power_of_two()

// How many bits a segment's number takes.
type Width = Int where 0 <= it <= 56

pub data Search {
  // The segments start..end have been checked, and `next` is just before or just after them.
  start: Size,
  end: Size,
  next: Size,
  first_damaged: Size,
  last_damaged: Size,
}

pub type Route {
  pub readonly segments: Size,
  pub readonly region_segments: PowerOfTwo,
  width: Width,
  steps: Size = 0,
  search: Search? = none,

  // The regions that this pass's finished searches have checked in full. The patrol skips them.
  searched: BitSet = BitSet(),

  // Those of them that had damage. No later search enters one, or it would take what couldn't be
  // mended for fresh damage, report it again and go over the same ground.
  damaged: BitSet = BitSet(),
}
  claim @segments <= 1 << @width and @steps <= 1 << @width
  claim @is_sized_right()
  claim every region: Int {
    if @damaged.has(region) { @searched.has(region) }
  }
  claim if @search is some(search) {
    @is_in_bounds(search)
      and ((search.next == search.start - 1
          and @is_worth_searching(search.next, search.first_damaged))
        or (search.next == search.end < @segments
          and @is_worth_searching(search.next, search.last_damaged)))
  }

// How far a pass has got along its route, as a checkpoint holds it. The two sets are packed, 64
// regions to a word.
pub data Progress { steps: Size, search: Search?, searched: List<u64>, damaged: List<u64> }

pub fn Route.new(segments: Size, region_segments: PowerOfTwo) -> Route {
  claim result.segments == segments and not result.is_finished()
  claim every segment in 0..segments { not result.has_covered(segment) }

  Route { segments, region_segments, width: width_of(segments) }
}

fn width_of(segments: Size) -> Width { u64(max(segments - 1, 0)).bit_width() }

pub fn Route.progress(self) -> Progress {
  claim result.describes(self)

  Progress {
    steps: @steps,
    search: @search,
    searched: copy @searched.key(),
    damaged: copy @damaged.key(),
  }
}

// Returns none if no route could go on from there. The progress may have been forged.
pub fn Route.restore(segments: Size, region_segments: PowerOfTwo, progress: Progress) -> Route? {
  claim if result is some(route) {
    route.segments == segments and route.region_segments == region_segments
  }

  // Any route's own progress is accepted, and gives that route back.
  claim every original: Route {
    if progress.describes(original)
        and original.segments == segments
        and original.region_segments == region_segments {
      result is some(route) and route.is_same_as(original)
    }
  }

  start = Route(segments, region_segments)
  searched = BitSet.of_words(progress.searched)
  damaged = BitSet.of_words(progress.damaged)
  prove every region: Int { searched.has(region) == has_bit(progress.searched, region) }
  prove every region: Int { damaged.has(region) == has_bit(progress.damaged, region) }
  if progress.steps > 1 << start.width or not searched.has_all(damaged) { return none }
  if searched.first_from(segments.ceil_div(region_segments)) is not none { return none }

  route = Route { ..start, steps: progress.steps, searched, damaged }
  if progress.search is some(search) and not route.can_go_on_with(search) { return none }
  Route { ..route, search: progress.search }
}

fn Route.can_go_on_with(self, search: Search) -> Bool {
  Search { start, end, next, first_damaged, last_damaged } = search
  start <= first_damaged <= last_damaged < end <= @segments
    and next < @segments
    and (next == start - 1 or next == end)
    and @is_worth_searching(start, first_damaged)
    and @is_worth_searching(end - 1, last_damaged)
    and @is_worth_searching(next, if next < start { first_damaged } else { last_damaged })
}

pub fn Route.restart(edit self) {
  claim every segment in 0..@segments { not @has_covered(segment) }

  @steps = 0
  @search = none
  @searched.clear()
  @damaged.clear()
}

pub fn Route.is_finished(self) -> Bool {
  claim if result {
    every segment in 0..@segments { @has_covered(segment) }
  }

  @steps == 1 << @width and @search is none
}

// Returns the segment to check now, or none if this step has nothing to check.
pub fn Route.current(self) -> Size? {
  if @search is some(search) { return search.next }
  segment = staggered(@steps, @width)
  if segment < @segments and not @searched.has(@region(segment)) { segment } else { none }
}

// Moves on, once the current segment has been checked.
pub fn Route.advance(edit self, found_damage: Bool) {
  require not @is_finished()

  // The only segment that can become covered is the one that was just checked.
  claim every segment in 0..@segments {
    @has_covered(segment) == ((old self).has_covered(segment) or (old self).current() == segment)
  }

  // The patrol takes a step, or else the search gets nearer to its end.
  claim @steps_left() < (old self).steps_left()
    or (@steps_left() == (old self).steps_left() and @search_left() < (old self).search_left())

  if @search is some(search) {
    @go_on(search.with_next_checked(found_damage))
    return
  }

  proof staggering_undoes_itself(@width)
  checked = @current()
  @steps += 1
  if found_damage and checked is some(at) {
    @go_on(Search { start: at, end: at + 1, next: at, first_damaged: at, last_damaged: at })
  }
}

pub fn Route.has_covered(self, segment: Size) -> Bool {
  staggered(segment, @width) < @steps or @is_searched(segment)
}

fn Route.is_searched(self, segment: Size) -> Bool {
  @searched.has(@region(segment))
    or (@search is some(search) and search.start <= segment < search.end)
}

// Reverses the low bits of a number. It maps a step to its segment, and a segment to its step.
fn staggered(number: Size, width: Width) -> Size {
  claim result < 1 << width

  if width == 0 { 0 } else { Int(u64(number).reverse_bits() >> (64 - width)) }
}

proof fn staggering_undoes_itself(width: Width) {
  claim every number in 0..1 << width { staggered(staggered(number, width), width) == number }
}

fn Route.region(self, segment: Size) -> Size { segment / @region_segments }

fn Search.with_next_checked(self, found_damage: Bool) -> Search {
  Search {
    start: min(@start, @next),
    end: max(@end, @next + 1),
    next: @next,
    first_damaged: if found_damage { min(@first_damaged, @next) } else { @first_damaged },
    last_damaged: if found_damage { max(@last_damaged, @next) } else { @last_damaged },
  }
}

// Picks the search's next segment, on the side that's nearer to damage, or else ends the search.
fn Route.go_on(edit self, search: Search) {
  proved require @is_in_bounds(search)
  claim every segment in 0..@segments {
    @is_searched(segment)
      == (old @searched.has(@region(segment)) or search.start <= segment < search.end)
  }

  claim @search_left() <= @segments + 1 - (search.end - search.start)

  Search { start, end, first_damaged, last_damaged, .. } = search
  can_go_down = start > 0 and @is_worth_searching(start - 1, first_damaged)
  can_go_up = end < @segments and @is_worth_searching(end, last_damaged)
  if can_go_up and (not can_go_down or end - last_damaged <= first_damaged - (start - 1)) {
    @search = Search { ..search, next: end }
  } else if can_go_down {
    @search = Search { ..search, next: start - 1 }
  } else {
    @end_search(search)
  }
}

fn Route.end_search(edit self, search: Search) {
  proved require @is_in_bounds(search)
  claim @search is none
  claim every region: Int {
    @searched.has(region)
      == (old @searched.has(region) or @region(search.start) <= region <= @region(search.end - 1))
  }

  @search = none
  for region in @region(search.start)..@region(search.end - 1) + 1 { @searched.add(region) }
  for region in @region(search.first_damaged)..@region(search.last_damaged) + 1 {
    @damaged.add(region)
  }
}

fn Route.is_worth_searching(self, segment: Size, nearest_damaged: Size) -> Bool {
  region = @region(segment)
  (region - @region(nearest_damaged)).abs() <= 1 and not @damaged.has(region)
}

// Whether a search has checked its damage, and has stayed in the regions that it may enter.
spec fn Route.is_in_bounds(self, search: Search) -> Bool {
  search.start <= search.first_damaged <= search.last_damaged < search.end <= @segments
    and @is_worth_searching(search.start, search.first_damaged)
    and @is_worth_searching(search.end - 1, search.last_damaged)
}

// Only a restore needs this, so it's kept out of the way of other proofs.
spec fn Route.is_sized_right(self) -> Bool {
  opaque
  @width == width_of(@segments) and every region: Int {
    if @searched.has(region) { region < @segments.ceil_div(@region_segments) }
  }
}

internal spec fn Progress.describes(self, route: Route) -> Bool {
  opaque
  @steps == route.steps and @search == route.search and every region: Int {
    has_bit(@searched, region) == route.searched.has(region)
      and has_bit(@damaged, region) == route.damaged.has(region)
  }
}

spec fn has_bit(words: [u64], number: Int) -> Bool {
  0 <= number < 64 * words.size and ((words[number / 64] >> (number % 64)) & 1) == 1
}

// Two sets can have the same regions and yet differ in their spare room, so this isn't `identical`.
internal spec fn Route.is_same_as(self, other: Route) -> Bool {
  (@segments, @region_segments, @steps) == (other.segments, other.region_segments, other.steps)
    and (@width, @search) == (other.width, other.search)
    and every region: Int {
      @searched.has(region) == other.searched.has(region)
        and @damaged.has(region) == other.damaged.has(region)
    }
}

internal spec fn Route.steps_left(self) -> Int { (1 << @width) - @steps }

// More than the segments that the search under way could still check, or 0 if there's none.
internal spec fn Route.search_left(self) -> Int {
  if @search is some(search) { @segments + 1 - (search.end - search.start) } else { 0 }
}
