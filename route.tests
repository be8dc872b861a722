// Returns the segments that the rest of a pass visits.
fn Route.walk(edit self) -> List<Int> {
  var visited = List<Int>()
  while not @is_finished() {
    if @current() is some(segment) { visited.push(segment) }
    @advance()
  }

  visited
}

fn patrol(segments: Size) -> List<Int> {
  var route = Route(segments)
  route.walk()
}

test patrol {
  0 => []
  1 => [0]
  5 => [0, 4, 2, 1, 3]
  8 => [0, 4, 2, 6, 1, 5, 3, 7]
}

test "the patrol visits every segment once" {
  segments = each(0..70)
  expect patrol(segments).sorted() == List.filled_by(segments, segment => segment)
}

test "the patrol samples every region before it samples any twice" {
  segments = each(1..70)
  region_segments = each(1, 2, 8, 128)
  regions = segments.ceil_div(region_segments)
  expect Set.of(patrol(segments)[..regions].map(segment => segment / region_segments)).size
    == regions
}

test "the patrol of the largest mirror starts with its halves and quarters" {
  var route = Route(1 << 56)
  for expected in [0, 1 << 55, 1 << 54, 3 << 54] {
    expect route.current() == expected and not route.has_covered(expected)
    route.advance()
    expect route.has_covered(expected)
  }
}

test "a restarted route has covered nothing, and goes the same way" {
  var route = Route(11)
  first = route.walk()
  route.restart()
  expect first.all(segment => not route.has_covered(segment))
  expect route.walk() == first
}
