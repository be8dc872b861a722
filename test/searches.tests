// What starts a search around a segment, and what doesn't.
import scrubber { Options, Scrubber, Tally, Tick }
import scrubber/mirror { Mirror }
import scrubber/simulator { Damage, SimulatedMirror }
import ./helpers { finish_pass, full_mirror }

test "a scratch is mended soon after the patrol touches it" {
  var disks = full_mirror(1024)
  for block in 700..712 { disks.damage(1, block, :unreadable) }
  options = Options { read_budget: 8, segment_blocks: 4, region_segments: 8 }
  var patrol = Scrubber(disks.shape, options)

  // The patrol gets to block 704 at its 14th step, and a tick has time for one segment.
  mended = with Mirror = edit disks { List.filled_by(17, _ => patrol.tick().findings.size) }
  expect mended == List.filled(13, 0) + [4, 4, 0, 4]
}

// Eight segments of two blocks, each in its own region. A tick has time for one read.
const stepwise = Options { read_budget: 1, segment_blocks: 2, region_segments: 1 }

// The order in which such a pass visits them, without and with a search around segment 4.
const patrol_order: List<Int> = [0, 4, 2, 6, 1, 5, 3, 7]
const search_order: List<Int> = [0, 4, 5, 3, 2, 6, 1, 7]

// Ticks until a pass is complete, and returns its visits to segments. `between` comes before each
// tick, and is told how many copies have been read.
fn visits(
  edit disks: SimulatedMirror,
  between: fn(Int, edit Scrubber, edit SimulatedMirror),
) -> List<Int> {
  var patrol = Scrubber(disks.shape, stepwise), segments = List<Int>()
  while patrol.report.completed_passes == 0 {
    between(patrol.report.latest_pass.reads, edit patrol, edit disks)
    with Mirror = edit disks {
      if patrol.tick().reads > 0 {
        call = Mirror.read.calls.last() else panic("there was a read")
        segments.push(call.args.block / stepwise.segment_blocks)
      }
    }
  }

  segments.dedup()
  segments
}

test "damage of any kind starts a search, wherever the pass is paused or crowded out" {
  var disks = full_mirror(16)
  block = each(8, 9)
  damage: Damage = each(:flipped(0), :unreadable, :dead)
  (first, last) = each((0, 0), (1, 1), (0, 1))
  for disk in first..=last { disks.damage(disk, block, damage) }
  stop_at = each(3..=9)
  is_pause = each(true, false)
  order = visits(edit disks, (reads, edit patrol, edit others) => {
    if reads != stop_at { return }
    if is_pause { patrol.pause() }
    with Mirror = edit others { expect patrol.tick(Int(not is_pause)) == Tick {} }
    if is_pause { patrol.resume() }
  })

  expect order == search_order
}

test "a block that's overtaken isn't searched around" {
  var disks = full_mirror(16)
  (block, write_at) = each((8, 5), (9, 7))  // This is between the reads of its two copies.
  if each(false, true) { disks.damage(0, block, :unreadable) }
  order = visits(edit disks, (reads, edit patrol, edit others) => {
    if reads == write_at {
      others.write(block, "new!")
      if each(false, true) { others.free(block) }
    }

    expect patrol.report.latest_pass.overtaken == Int(reads > write_at)
  })

  expect order == patrol_order
}

test "an unverified block isn't searched around" {
  var disks = full_mirror(16)
  if each(false, true) { disks.damage(0, 8, :dead) }
  order = visits(edit disks, (reads, edit patrol, edit others) => {
    if reads is 5 | 7 { others.write(8, "new{reads}") }
    expect patrol.report.latest_pass.unverified == Int(reads > 7)
  })

  expect order == patrol_order
}

test "damage is searched around even if a write heals it just before its mend" {
  var disks = full_mirror(16), patrol = Scrubber(disks.shape, stepwise)
  disks.damage(0, 8, :unreadable)
  with Mirror = edit disks {
    Mirror.mend.answer_next(:stale)
    while Mirror.mend.calls.is_empty() { _ = patrol.tick() }
  }

  disks.write(8, "new!")
  with Mirror = edit disks {
    expect finish_pass(edit patrol).is_empty()
    var order = Mirror.read.calls.map(call => call.args.block / stepwise.segment_blocks)
    order.dedup()
    expect order == search_order
  }
}

test "an overtaken block doesn't call off the search for damage beside it" {
  var disks = full_mirror(16)
  (damaged, overtaken, write_at) = each((9, 8, 5), (8, 9, 7))
  disks.damage(0, damaged, :unreadable)
  order = visits(edit disks, (reads, edit _patrol, edit others) => {
    if reads == write_at { others.write(overtaken, "new!") }
  })

  expect order == search_order
}

test "a disk that's all dead is read once, and reported once for each block" {
  var disks = full_mirror(100)
  for block in 0..100 { disks.damage(0, block, :dead) }
  var patrol = Scrubber(disks.shape, Options { segment_blocks: 3, region_segments: 4 })
  with Mirror = edit disks { _ = finish_pass(edit patrol) }
  expect patrol.report.latest_pass == Tally { reads: 200, checked: 100, unmended: 100 }
  expect patrol.report.covered_blocks == 100
}
