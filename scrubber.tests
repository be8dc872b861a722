import ./mirror { Stamp }
import ./simulator { Damage, SimulatedMirror }
import ./test/helpers { finish_pass, full_mirror }

test "a pass reads each copy of each allocated block, in the same order whatever the budget" {
  var disks = full_mirror(7)
  disks.free(5)
  options = Options { read_budget: each(1, 2, 3, 100), skip_budget: each(1, 9), segment_blocks: 2 }
  var scrubber = Scrubber(disks.shape, options)
  with Mirror = edit disks {
    expect finish_pass(edit scrubber).is_empty()
    expect Mirror.read.calls.map(call => (Int(call.args.block), Int(call.args.disk)))
      == [0, 1, 4, 2, 3, 6].flat_map(block => [(block, 0), (block, 1)])
    expect Mirror.mend never called
  }
}

test "a tick reads just what foreground traffic leaves of its budget" {
  var disks = full_mirror(20), scrubber = Scrubber(disks.shape, Options { read_budget: 5 })
  (foreground, expected) = each((0, 5), (1, 4), (4, 1), (5, 0), (6, 0), (1 << 56, 0))
  with Mirror = edit disks {
    expect scrubber.tick(foreground).reads == expected
    expect Mirror.read.calls.size == expected
  }
}

test "a pause in the middle of a block leaves the mirror alone, and loses no repair" {
  var disks = full_mirror(4), scrubber = Scrubber(disks.shape, Options { read_budget: 1 })
  disks.damage(0, 0, :flipped(0))
  with Mirror = edit disks {
    expect scrubber.tick() == Tick { reads: 1 }
    scrubber.pause()
    expect scrubber.tick() == Tick {}
    expect Mirror.read.calls.size == 1 and Mirror.first_allocated.calls.size == 1
    scrubber.resume()
    expect scrubber.tick() == Tick { reads: 1, findings: [:mended(Spot { disk: 0, block: 0 })] }
  }
}

test "the next pass finds damage that came after the last" {
  var disks = full_mirror(4), scrubber = Scrubber(disks.shape)
  expect (with Mirror = edit disks { scrubber.tick() }) == Tick { reads: 8, completed_pass: true }
  for disk in 0..2 { disks.damage(disk, 2, :unreadable) }
  expect (with Mirror = edit disks { finish_pass(edit scrubber) }) == [:lost(2)]
}

test "a tick on an empty mirror stops at its skip budget" {
  var disks = SimulatedMirror(Shape { disks: 2, blocks: 64, block_size: 4 })
  var scrubber = Scrubber(disks.shape, Options { skip_budget: 10, segment_blocks: 4 })
  with Mirror = edit disks {
    expect scrubber.tick() == Tick {} and Mirror.first_allocated.calls.size == 10
    expect scrubber.tick() == Tick { completed_pass: true }
  }
}

test "a mirror with no blocks has a pass in each tick" {
  var disks = full_mirror(0), scrubber = Scrubber(disks.shape)
  with Mirror = edit disks {
    for _ in 0..2 { expect scrubber.tick() == Tick { completed_pass: true } }
  }
}

test "the report gives the coverage so far" {
  var disks = full_mirror(7)
  var scrubber = Scrubber(disks.shape, Options { read_budget: 5, segment_blocks: 2 })
  for expected in ["##.....", "##..##.", "#######", "##....."] {
    with Mirror = edit disks { _ = scrubber.tick() }
    covered = List.filled_by(7, block => if scrubber.has_covered(block) { "#" } else { "." })
    expect covered.join("") == expected
    expect scrubber.report.covered_blocks == expected.count("#")
  }
}

test "each of thousands of segments is counted once, though searches go back over them" {
  var disks = full_mirror(4099)
  for block in [1001, 1990, 2500, 4098] { disks.damage(0, block, :dead) }
  var scrubber = Scrubber(disks.shape, Options { segment_blocks: 2, region_segments: 16 })
  blocks = List.filled_by(4099, block => block)
  while scrubber.report.completed_passes < 2 {
    with Mirror = edit disks { _ = scrubber.tick() }
    expect scrubber.report.covered_blocks == blocks.count(block => scrubber.has_covered(block))
  }

  expect scrubber.report.covered_blocks == 4099 and scrubber.report.latest_pass.checked > 4099
}

test "the report counts repairs and losses, for the latest pass and for all of them" {
  var disks = full_mirror(4), scrubber = Scrubber(disks.shape)
  disks.damage(0, 0, :flipped(31))
  disks.damage(1, 1, :dead)
  for disk in 0..2 { disks.damage(disk, 3, :flipped(disk)) }
  with Mirror = edit disks {
    _ = finish_pass(edit scrubber)
    expect "{scrubber.report}" == "4 of 4 blocks covered in 8 reads: 1 mended, 1 unmended, 1 lost"
    _ = finish_pass(edit scrubber)
  }

  expect scrubber.report == Report {
    completed_passes: 2,
    covered_blocks: 4,
    blocks: 4,
    latest_pass: Tally { reads: 8, checked: 4, unmended: 1, lost: 1 },
    all_passes: Tally { reads: 16, checked: 8, mended: 1, unmended: 2, lost: 2 },
  }
}

test "a report's text gives each count of the latest pass in its place" {
  latest_pass = Tally { reads: 12, checked: 6, mended: 3, unmended: 2, lost: 1 }
  report = Report { covered_blocks: 7, blocks: 9, latest_pass }
  expect "{report}" == "7 of 9 blocks covered in 12 reads: 3 mended, 2 unmended, 1 lost"
}

test "a report's text ends with the conflicts, after any unverified blocks" {
  report = Report { blocks: 9, latest_pass: Tally { unverified: 2, conflicts: 3 } }
  expect "{report}".ends_with(" 0 lost, 2 unverified, 3 in conflict")
}

test "a report's text gives the true counts, however large" (counts: [u32; 6]) {
  [reads, mended, unmended, lost, unverified, conflicts] = counts
  latest_pass = Tally { reads, mended, unmended, lost, unverified, conflicts }
  numbers = "{Report { blocks: 9, latest_pass }}".words().filter_map(word => word.to_int())
  always_given: List<Int> = [0, 9, reads, mended, unmended, lost]
  expect numbers == always_given + [Int(unverified), conflicts].filter(count => count > 0)
}

test "a block that's written in every tick doesn't hold up the pass" {
  var disks = full_mirror(1), scrubber = Scrubber(disks.shape, Options { read_budget: 1 })
  for text in ["1st!", "2nd!", "3rd!", "4th!"] {
    disks.write(0, text)
    with Mirror = edit disks { _ = scrubber.tick() }
  }

  expect scrubber.report.completed_passes == 1
  expect scrubber.report.latest_pass == Tally { reads: 4, checked: 2, overtaken: 2, unverified: 1 }
}

test "the report says so if writes kept a block from being verified" {
  var disks = full_mirror(1), scrubber = Scrubber(disks.shape, Options { read_budget: 1 })
  for disk in 0..2 { disks.damage(disk, 0, :dead) }
  while scrubber.report.completed_passes < 2 {
    disks.write(0, "busy")
    with Mirror = edit disks { _ = scrubber.tick() }
  }

  expect "{scrubber.report}"
    == "1 of 1 blocks covered in 4 reads: 0 mended, 0 unmended, 0 lost, 1 unverified"
}

// Writes bytes that no block has held before to each of these, and then makes the numbered tick.
fn Scrubber.tick_after_writes(
  edit self,
  edit disks: SimulatedMirror,
  blocks: [Size],
  number: Int,
) -> Tick {
  for block in blocks { disks.write(block, "w{number.zero_pad(3)}") }
  with Mirror = edit disks { @tick() }
}

// Returns a pair of disks on which only block 5 of 8 is allocated, and is dead on both.
fn mirror_with_dead_block() -> SimulatedMirror {
  var disks = SimulatedMirror(Shape { disks: 2, blocks: 8, block_size: 4 })
  disks.write(5, "data")
  for disk in 0..2 { disks.damage(disk, 5, :dead) }
  disks
}

test "a dead block that's written before every tick is named as unverified by each pass" {
  var disks = mirror_with_dead_block(), scrubber = Scrubber(disks.shape, Options { read_budget: 1 })
  for number in 1..=9 {
    tick = scrubber.tick_after_writes(edit disks, [5], number)
    expected: List<Finding> = if number is 4 | 9 { [:unverified(5)] } else { [] }
    expect tick.findings == expected and tick.completed_pass == (number == 5)
  }

  expect scrubber.report.latest_pass.unverified == 1 and scrubber.report.all_passes.unverified == 2
}

test "an unverified block is found to be lost once its writes are held off" {
  var disks = mirror_with_dead_block(), scrubber = Scrubber(disks.shape, Options { read_budget: 1 })
  for number in 1..=4 { _ = scrubber.tick_after_writes(edit disks, [5], number) }
  with Mirror = edit disks {
    expect scrubber.tick() == Tick { completed_pass: true }
    expect scrubber.tick() == Tick { reads: 1 }
    expect scrubber.tick() == Tick { reads: 1, findings: [:lost(5)] }
    expect scrubber.tick() == Tick { completed_pass: true }
  }

  expect scrubber.report.latest_pass.unverified == 0 and scrubber.report.all_passes.unverified == 1
}

test "each busy block is named, and the report's text counts them all" {
  var disks = full_mirror(2), scrubber = Scrubber(disks.shape, Options { read_budget: 1 })
  for number in 1..=8 {
    expect scrubber.tick_after_writes(edit disks, [0, 1], number) == match number {
      4 => Tick { reads: 1, findings: [:unverified(0)] }
      8 => Tick { reads: 1, findings: [:unverified(1)], completed_pass: true }
      else => Tick { reads: 1 }
    }
  }

  expect "{scrubber.report}"
    == "2 of 2 blocks covered in 8 reads: 0 mended, 0 unmended, 0 lost, 2 unverified"
}

test "an unverified block takes its place among a tick's findings" {
  var disks = full_mirror(2), scrubber = Scrubber(disks.shape)
  disks.damage(1, 1, :unreadable)
  for (foreground, text) in [(255, "1st!"), (254, "2nd!")] {
    with Mirror = edit disks { expect scrubber.tick(foreground).findings.is_empty() }
    disks.write(0, text)
  }

  expect (with Mirror = edit disks { scrubber.tick() }) == Tick {
    reads: 3,
    findings: [:unverified(0), :mended(Spot { disk: 1, block: 1 })],
    completed_pass: true,
  }
}

test "a dead spot in a block that was overtaken is reported by that pass, and the next" {
  var disks = full_mirror(1), scrubber = Scrubber(disks.shape, Options { read_budget: 1 })
  disks.damage(0, 0, :dead)
  with Mirror = edit disks { _ = scrubber.tick() }
  disks.write(0, "new!")
  with Mirror = edit disks {
    for _ in 0..2 {
      expect finish_pass(edit scrubber) == [:unmended(Spot { disk: 0, block: 0 })]
    }
  }

  expect scrubber.report.latest_pass.overtaken == 0 and scrubber.report.all_passes.overtaken == 1
}

test "a block that's written and then damaged during a pause is mended by that pass" {
  var disks = full_mirror(4), scrubber = Scrubber(disks.shape)
  with Mirror = edit disks { expect scrubber.tick(foreground: 255).reads == 1 }
  scrubber.pause()
  disks.write(0, "new!")
  disks.damage(1, 0, :flipped(0))
  scrubber.resume()
  expect (with Mirror = edit disks { finish_pass(edit scrubber) })
    == [:mended(Spot { disk: 1, block: 0 })]
  expect disks.peek(1, 0) == disks.peek(0, 0)
}

test "one write doesn't hide a dead spot that's far into a segment" {
  var disks = full_mirror(256), scrubber = Scrubber(disks.shape)
  disks.damage(1, 200, :dead)
  with Mirror = edit disks {
    expect scrubber.tick() == Tick { reads: 256 }
    expect scrubber.tick(foreground: 111) == Tick { reads: 145 }
  }

  disks.write(200, "new!")
  expect (with Mirror = edit disks { scrubber.tick() }) == Tick {
    reads: 113,
    findings: [:unmended(Spot { disk: 1, block: 200 })],
    completed_pass: true,
  }

  expect scrubber.report.latest_pass
    == Tally { reads: 514, checked: 257, overtaken: 1, unmended: 1 }
}

test "every block of every segment gets a second check, and no third" {
  var racing = WritesBeforeMend { disks: full_mirror(600) }
  for block in 0..600 { racing.disks.damage(1, block, :dead) }
  var scrubber = Scrubber(racing.disks.shape)
  findings = with Mirror = edit racing { finish_pass(edit scrubber) }
  expect findings == List.filled_by(600, block => Finding.unverified(block))
  expect scrubber.report.latest_pass
    == Tally { reads: 2400, checked: 1200, overtaken: 1200, unverified: 600 }
}

test "each pass reports a lost block that's written between every two ticks" {
  var disks = SimulatedMirror(Shape { disks: 3, blocks: 200, block_size: 4 })
  for block in 0..200 { disks.write(block, "data") }

  // The default budget of 256 reads runs out in the middle of this block, in every pass.
  for disk in 0..3 { disks.damage(disk, 85, :dead) }
  var scrubber = Scrubber(disks.shape)
  while scrubber.report.completed_passes < 5 {
    disks.write(85, "busy")
    with Mirror = edit disks { _ = scrubber.tick() }
  }

  expect scrubber.report.all_passes.lost == 5
}

test "a dead spot is reported even if the mirror refuses its first mend as stale" {
  var disks = full_mirror(1), scrubber = Scrubber(disks.shape)
  disks.damage(1, 0, :dead)
  with Mirror = edit disks {
    Mirror.mend.answer_next(:stale)
    expect finish_pass(edit scrubber) == [:unmended(Spot { disk: 1, block: 0 })]
  }
}

test "a check whose mend is refused as stale is counted as overtaken" {
  var racing = WritesBeforeMend { disks: full_mirror(1) }, scrubber = Scrubber(racing.disks.shape)
  racing.disks.damage(1, 0, :unreadable)
  expect (with Mirror = edit racing { scrubber.tick() }) == Tick { reads: 4, completed_pass: true }
  expected = Tally { reads: 4, checked: 2, overtaken: 1 }
  expect scrubber.report.latest_pass == expected and scrubber.report.all_passes == expected
}

// A mirror on which a write to the block lands just before each mend.
type WritesBeforeMend { disks: SimulatedMirror }

WritesBeforeMend is Mirror {
  fn first_allocated(edit self, start: Size, end: Size) -> Stamp? {
    with Mirror = edit @disks { Mirror.first_allocated(start, end) }
  }

  fn read(edit self, disk: Size, block: Size, edit buffer: [u8]) -> Mirror.read {
    with Mirror = edit @disks { Mirror.read(disk, block, edit buffer) }
  }

  fn mend(edit self, disk: Size, stamp: Stamp, bytes: [u8]) -> Mirror.mend {
    @disks.write(stamp.block, Int(stamp.generation).zero_pad(4))
    with Mirror = edit @disks { Mirror.mend(disk, stamp, bytes) }
  }
}

test "a scratch is mended soon after the patrol touches it" {
  var disks = full_mirror(1024)
  for block in 700..712 { disks.damage(1, block, :unreadable) }
  options = Options { read_budget: 8, segment_blocks: 4, region_segments: 8 }
  var scrubber = Scrubber(disks.shape, options)

  // The patrol gets to block 704 at its 14th step, and a tick has time for one segment.
  mended = with Mirror = edit disks { List.filled_by(17, _ => scrubber.tick().findings.size) }
  expect mended == List.filled(13, 0) + [4, 4, 0, 4]
}

// Eight segments of two blocks, each in its own region. A tick has time for one read.
const stepwise = Options { read_budget: 1, segment_blocks: 2, region_segments: 1 }

// The order in which such a pass visits them, without and with a search around segment 4.
const patrol_order: List<Int> = [0, 4, 2, 6, 1, 5, 3, 7]
const search_order: List<Int> = [0, 4, 5, 3, 2, 6, 1, 7]

// Ticks until a pass is complete, and returns its visits to segments. `between` comes before each
// tick, and is told how many copies have been read.
fn visits(
  edit disks: SimulatedMirror,
  between: fn(Int, edit Scrubber, edit SimulatedMirror),
) -> List<Int> {
  var scrubber = Scrubber(disks.shape, stepwise), segments = List<Int>()
  while scrubber.report.completed_passes == 0 {
    between(scrubber.report.latest_pass.reads, edit scrubber, edit disks)
    with Mirror = edit disks {
      if scrubber.tick().reads > 0 {
        call = Mirror.read.calls.last() else panic("there was a read")
        segments.push(call.args.block / stepwise.segment_blocks)
      }
    }
  }

  segments.dedup()
  segments
}

test "damage of any kind starts a search, wherever the pass is paused or crowded out" {
  var disks = full_mirror(16)
  block = each(8, 9)
  damage: Damage = each(:flipped(0), :unreadable, :dead)
  (first, last) = each((0, 0), (1, 1), (0, 1))
  for disk in first..=last { disks.damage(disk, block, damage) }
  stop_at = each(3..=9)
  is_pause = each(true, false)
  order = visits(edit disks, (reads, edit scrubber, edit others) => {
    if reads != stop_at { return }
    if is_pause { scrubber.pause() }
    with Mirror = edit others { expect scrubber.tick(Int(not is_pause)) == Tick {} }
    if is_pause { scrubber.resume() }
  })

  expect order == search_order
}

test "a block that's overtaken isn't searched around" {
  var disks = full_mirror(16)
  (block, write_at) = each((8, 5), (9, 7))  // This is between the reads of its two copies.
  if each(false, true) { disks.damage(0, block, :unreadable) }
  order = visits(edit disks, (reads, edit scrubber, edit others) => {
    if reads == write_at {
      others.write(block, "new!")
      if each(false, true) { others.free(block) }
    }

    expect scrubber.report.latest_pass.overtaken == Int(reads > write_at)
  })

  expect order == patrol_order
}

test "an unverified block isn't searched around" {
  var disks = full_mirror(16)
  if each(false, true) { disks.damage(0, 8, :dead) }
  order = visits(edit disks, (reads, edit scrubber, edit others) => {
    if reads is 5 | 7 { others.write(8, "new{reads}") }
    expect scrubber.report.latest_pass.unverified == Int(reads > 7)
  })

  expect order == patrol_order
}

test "damage is searched around even if a write heals it just before its mend" {
  var disks = full_mirror(16), scrubber = Scrubber(disks.shape, stepwise)
  disks.damage(0, 8, :unreadable)
  with Mirror = edit disks {
    Mirror.mend.answer_next(:stale)
    while Mirror.mend.calls.is_empty() { _ = scrubber.tick() }
  }

  disks.write(8, "new!")
  with Mirror = edit disks {
    expect finish_pass(edit scrubber).is_empty()
    var order = Mirror.read.calls.map(call => call.args.block / stepwise.segment_blocks)
    order.dedup()
    expect order == search_order
  }
}

test "an overtaken block doesn't call off the search for damage beside it" {
  var disks = full_mirror(16)
  (damaged, overtaken, write_at) = each((9, 8, 5), (8, 9, 7))
  disks.damage(0, damaged, :unreadable)
  order = visits(edit disks, (reads, edit _scrubber, edit others) => {
    if reads == write_at { others.write(overtaken, "new!") }
  })

  expect order == search_order
}

test "a disk that's all dead is read once, and reported once for each block" {
  var disks = full_mirror(100)
  for block in 0..100 { disks.damage(0, block, :dead) }
  var scrubber = Scrubber(disks.shape, Options { segment_blocks: 3, region_segments: 4 })
  with Mirror = edit disks { _ = finish_pass(edit scrubber) }
  expect scrubber.report.latest_pass == Tally { reads: 200, checked: 100, unmended: 100 }
  expect scrubber.report.covered_blocks == 100
}

test "the largest mirror is covered, with the largest options" {
  most = 1 << 56
  options = Options {
    read_budget: most,
    skip_budget: most,
    segment_blocks: each(most, most - 1, most / 3),
    region_segments: each(1, most),
  }

  var scrubber = Scrubber(Shape { disks: 2, blocks: most, block_size: 4 }, options)
  with Mirror = (LastBlockIsLost { last: most - 1 }) {
    expect scrubber.tick() == Tick { reads: 2, findings: [:lost(most - 1)], completed_pass: true }
  }

  expect scrubber.report.covered_blocks == most
}

type LastBlockIsLost { last: Size }

LastBlockIsLost is Mirror {
  fn first_allocated(self, start: Size, end: Size) -> Stamp? {
    if start <= @last < end { Stamp { block: @last, checksum: 0, generation: 1 } } else { none }
  }

  fn read(self, _disk: Size, _block: Size, edit _buffer: [u8]) -> Mirror.read { :failed }

  fn mend(self, _disk: Size, _stamp: Stamp, _bytes: [u8]) -> Mirror.mend {
    panic("there's no good copy")
  }
}
