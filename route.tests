// Returns the segments that the rest of a pass visits, if these ones are damaged for good.
fn Route.walk(edit self, damaged: [Int] = []) -> List<Int> {
  var visited = List<Int>()
  while not @is_finished() {
    if @current() is some(segment) { visited.push(segment) }
    @advance(@current() is some(segment) and damaged.has(segment))
  }

  visited
}

fn patrol(segments: Size) -> List<Int> {
  var route = Route(segments, 4)
  route.walk()
}

test patrol {
  0 => []
  1 => [0]
  5 => [0, 4, 2, 1, 3]
  8 => [0, 4, 2, 6, 1, 5, 3, 7]
}

test "the patrol visits every segment once" {
  segments = each(0..70)
  expect patrol(segments).sorted() == List.filled_by(segments, segment => segment)
}

test "the patrol samples every region before it samples any twice" {
  segments = each(1..70)
  region_segments = each(1, 2, 8, 128)
  regions = segments.ceil_div(region_segments)
  expect Set.of(patrol(segments)[..regions].map(segment => segment / region_segments)).size
    == regions
}

test "the patrol of the largest mirror starts with its halves and quarters" {
  var route = Route(1 << 56, 4)
  for expected in [0, 1 << 55, 1 << 54, 3 << 54] {
    expect route.current() == expected and not route.has_covered(expected)
    route.advance(false)
    expect route.has_covered(expected)
  }
}

test "a restarted route has covered nothing, and goes the same way" {
  var route = Route(11, 2)
  first = route.walk([4])
  route.restart()
  expect first.all(segment => not route.has_covered(segment))
  expect route.walk([4]) == first
}

test "damage starts a search of three regions, nearest first, which the patrol then skips" {
  var route = Route(16, 2)
  expect route.walk([4]) == [0, 8, 4, 5, 3, 6, 2, 7, 12, 10, 14, 1, 9, 13, 11, 15]
}

test "a search follows a scratch, and checks again what the patrol had passed" {
  var route = Route(16, 2)
  expect route.walk([4, 5, 6]) == [0, 8, 4, 5, 6, 7, 3, 8, 2, 9, 12, 10, 14, 1, 13, 11, 15]
}

test "a search stops at the mirror's ends" {
  var route = Route(9, 2)
  expect route.walk([0, 8]) == [0, 1, 2, 3, 8, 7, 6, 4, 5]
}

test "fresh damage in a searched region is found, but old damage isn't visited again" {
  var route = Route(8, 1)
  for expected in [0, 1, 4] {
    expect route.current() == expected
    route.advance(expected == 0)
  }

  // Segment 1 has gone bad since the first search, and 0 is still bad.
  expect route.walk([0, 1, 2]) == [2, 3, 1, 6, 5, 7]
}

test "for every pattern of damage, a pass visits all segments, and the damaged ones once" {
  segments = each(1..=9)
  pattern = each(0..1 << segments)
  all = List.filled_by(segments, segment => segment)
  damaged = all.filter(segment => ((pattern >> segment) & 1) == 1)
  var route = Route(segments, each(1, 2, 4))
  visited = route.walk(damaged)
  for segment in all {
    visits = visited.count(other => other == segment)
    expect if damaged.has(segment) { visits == 1 } else { 1 <= visits <= 3 }
    expect route.has_covered(segment)
  }
}

test "a million regions take two bits each" {
  var route = Route(1 << 20, 1)
  while not route.is_finished() { route.advance(true) }
  expect route.searched.count() == 1 << 20
  expect 64 * (route.searched.key().size + route.damaged.key().size) == 2 << 20
}

test "a route that's restored at every step goes the same way, whatever the damage" {
  segments = each(0..=8)
  pattern = each(0..1 << segments)
  region_segments = each(1, 2, 4)
  var route = Route(segments, region_segments), restored = copy route
  loop {
    restored = Route.restore(segments, region_segments, restored.progress()) else panic("refused")
    expect restored.current() == route.current() and restored.is_finished() == route.is_finished()
    for segment in 0..segments {
      expect restored.has_covered(segment) == route.has_covered(segment)
    }

    if route.is_finished() { break }
    is_damaged = route.current() is some(segment) and ((pattern >> segment) & 1) == 1
    route.advance(is_damaged)
    restored.advance(is_damaged)
  }
}

test "progress that no route could go on from is refused" {
  // Region 0 of the eight had damage. Segments 7..11 have been searched since, around 8 and 9.
  search = Search { start: 7, end: 11, next: 6, first_damaged: 8, last_damaged: 9 }
  progress = Progress { steps: 2, search, searched: [0b11], damaged: [0b1] }
  expect Route.restore(16, 2, progress) is not none

  forged = each(
    Progress { ..progress, steps: 17 },
    Progress { ..progress, searched: [0b1_0000_0011] },
    Progress { ..progress, searched: [0b10] },
    Progress { ..progress, searched: [0b1001], damaged: [0b1001] },
    Progress { ..progress, search: Search { ..search, next: 8 } },
    Progress { ..progress, search: Search { ..search, start: 6, next: 5 } },
    Progress { ..progress, search: Search { ..search, start: 5, next: 11 } },
    Progress { ..progress, search: Search { ..search, end: 13 } },
    Progress { ..progress, search: Search { ..search, first_damaged: 6 } },
    Progress { ..progress, search: Search { ..search, last_damaged: 7 } },
    Progress { ..progress, search: Search { ..search, end: 17, last_damaged: 15 } },
    Progress { ..progress, search: Search { ..search, end: 16, last_damaged: 15, next: 16 } },
  )

  expect Route.restore(16, 2, forged) is none
}
