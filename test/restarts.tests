// Takes checkpoints and restores them, as a user would.
import codec
import scrubber { Finding, Options, Refusal, Scrubber, Spot, Tally, Tick }
import scrubber/mirror { Mirror, Shape }
import scrubber/simulator { SimulatedMirror }
import ./helpers { full_mirror, leave_with, mirror_of_newer, newer, older, restart, spots_read }

const number = 7

test "a pass that's restarted before every tick keeps its order, and its search" {
  var disks = full_mirror(16)
  disks.damage(1, 8, :unreadable)
  var patrol =
    Scrubber(disks.shape, Options { read_budget: 2, segment_blocks: 1, region_segments: 2 })
  restarts = each(true, false)
  with Mirror = edit disks {
    for tick in 1..=16 {
      if restarts { restart(edit patrol) }
      findings: List<Finding> = if tick == 2 { [:mended(Spot { disk: 1, block: 8 })] } else { [] }
      expect patrol.tick() == Tick { reads: 2, findings, completed_pass: tick == 16 }
    }

    expect spots_read()
      == [0, 8, 9, 7, 10, 6, 11, 4, 12, 2, 14, 1, 5, 13, 3, 15].flat_map(block => [
        Spot { disk: 0, block },
        Spot { disk: 1, block },
      ])
  }

  expect "{patrol.report}" == "16 of 16 blocks covered in 32 reads: 1 mended, 0 unmended, 0 lost"
}

test "a check starts over, so a repair while the program was down isn't taken for a loss" {
  var disks = full_mirror(1), patrol = Scrubber(disks.shape, Options { read_budget: 1 })
  disks.damage(0, 0, :unreadable)
  with Mirror = edit disks { _ = patrol.tick() }
  saved = patrol.checkpoint(number)
  stamp = disks.stamp(0) else panic("block 0 was written")
  with Mirror = edit disks { expect Mirror.mend(0, stamp, u32(0).le_bytes()) is :done }
  disks.damage(1, 0, :unreadable)
  patrol = Scrubber.restore(saved, number, disks.shape, patrol.options)
  with Mirror = edit disks {
    expect patrol.tick() == Tick { reads: 1 }
    expect patrol.tick()
      == Tick { reads: 1, findings: [:mended(Spot { disk: 1, block: 0 })], completed_pass: true }
    expect spots_read().map(spot => Int(spot.disk)) == [0, 0, 1]
  }

  expect patrol.report.latest_pass == Tally { reads: 3, checked: 1, mended: 1 }
}

test "a restart neither gives a busy block a third check nor uses one up" {
  var disks = SimulatedMirror(Shape { disks: 2, blocks: 8, block_size: 4 })
  disks.write(5, "data")
  for disk in 0..2 { disks.damage(disk, 5, :dead) }
  var patrol = Scrubber(disks.shape, Options { read_budget: 1 })
  (restart_after, reads) = each((1, 5), (2, 4), (3, 5), (4, 4))
  for tick in 1..=reads + 1 {
    disks.write(5, "w{tick.zero_pad(3)}")
    findings: List<Finding> = if tick == reads { [:unverified(5)] } else { [] }
    expect (with Mirror = edit disks { patrol.tick() })
      == Tick { reads: Int(tick <= reads), findings, completed_pass: tick > reads }
    if tick == restart_after { restart(edit patrol) }
  }

  expect patrol.report.latest_pass == Tally { reads, checked: 2, overtaken: 2, unverified: 1 }
}

test "a checkpoint that's taken in a search, with a second check due, has just these bytes" {
  var disks = mirror_of_newer(16)
  leave_with(edit disks, 0, 8, older)
  options = Options { read_budget: 3, segment_blocks: 2, region_segments: 2 }
  var patrol = Scrubber(disks.shape, options)
  with Mirror = edit disks {
    for _ in 0..3 { _ = patrol.tick() }
  }

  disks.write(10, newer)
  with Mirror = edit disks { _ = patrol.tick(foreground: 2) }
  saved = patrol.checkpoint(number)
  expect codec.hex(saved)
    == "8a8b00fc05140b502de5449d6c048ddab602c788cf00000785424068580f7ed697ceb7881519ec19f82fd76f"
      + "0f914ac38cd710e70100000500010a00881519ec19f82fd76f0f914ac38cd710e70100000500010a00000410"
      + "837a05f31fceb70802100184ee72019d9aa8c5b3400285241ff4615ed1c8d7fefb050405040440020002b57d"
      + "8d41"

  patrol = Scrubber.restore(saved, number, disks.shape, options)
  expect "{patrol.report}"
    == "4 of 16 blocks covered in 10 reads: 0 mended, 0 unmended, 0 lost, 1 in conflict"
  with Mirror = edit disks {
    for _ in 1..=8 { expect patrol.tick() == Tick { reads: 3 } }
    expect patrol.tick() == Tick { completed_pass: true }
  }

  expect spots_read()[10..].map(spot => Int(spot.block))
    == [10, 11, 6, 7, 12, 13, 4, 5, 14, 15, 2, 3].flat_map(block => [block, block])
  expect patrol.report.latest_pass == Tally { reads: 34, checked: 17, overtaken: 1, conflicts: 1 }
}

const thousand_blocks = Shape { disks: 2, blocks: 1000, block_size: 4 }

// Returns the checkpoint of a scrubber that made one tick over those, and was then paused.
fn paused_checkpoint() -> List<u8> {
  var disks = full_mirror(1000), patrol = Scrubber(thousand_blocks)
  with Mirror = edit disks { _ = patrol.tick() }
  patrol.pause()
  patrol.checkpoint(number)
}

test "a restored scrubber is still paused, and has the read budget that it's given now" {
  var disks = full_mirror(1000)
  var patrol =
    Scrubber.restore(paused_checkpoint(), number, thousand_blocks, Options { read_budget: 10 })
  with Mirror = edit disks {
    expect patrol.is_paused and patrol.tick() == Tick {}
    patrol.resume()
    expect patrol.tick(foreground: 3) == Tick { reads: 7 }
    expect spots_read().size == 256 + 7 and spots_read()[256] == Spot { disk: 0, block: 128 }
  }

  expect "{patrol.report}" == "0 of 1000 blocks covered in 263 reads: 0 mended, 0 unmended, 0 lost"
}

test "a restored scrubber has the skip budget that it's given now" {
  var disks = SimulatedMirror(thousand_blocks)
  saved = Scrubber(thousand_blocks).checkpoint(number)
  var patrol = Scrubber.restore(saved, number, thousand_blocks, Options { skip_budget: 3 })
  with Mirror = edit disks {
    expect patrol.tick() == Tick {} and Mirror.first_allocated.calls.size == 3
  }
}

test "an older checkpoint does its work again, and one between passes starts the next" {
  var disks = full_mirror(2), patrol = Scrubber(disks.shape, Options { read_budget: 2 })
  disks.damage(1, 1, :dead)
  last_tick = Tick {
    reads: 2,
    findings: [:unmended(Spot { disk: 1, block: 1 })],
    completed_pass: true,
  }

  with Mirror = edit disks {
    _ = patrol.tick()
    earlier = patrol.checkpoint(number)
    expect patrol.tick() == last_tick
    later = patrol.checkpoint(number)

    for _ in 0..2 {
      patrol = Scrubber.restore(earlier, number, patrol.shape, patrol.options)
      expect patrol.tick() == last_tick
      expect patrol.report.completed_passes == 1 and patrol.report.all_passes.unmended == 1
    }

    patrol = Scrubber.restore(later, number, patrol.shape, patrol.options)
    expect patrol.has_covered(0) and patrol.has_covered(1)
    expect patrol.tick() == Tick { reads: 2 } and patrol.tick() == last_tick
  }

  expect patrol.report.completed_passes == 2
  expect patrol.report.latest_pass.unmended == 1 and patrol.report.all_passes.unmended == 2
}

test "a mirror with no blocks can be restarted" {
  var disks = full_mirror(0), patrol = Scrubber(disks.shape)
  for _ in 0..2 {
    restart(edit patrol)
    expect (with Mirror = edit disks { patrol.tick() }) == Tick { completed_pass: true }
  }
}

test "a checkpoint that's cut short, added to or has a bit flipped is refused as damaged" {
  var saved = paused_checkpoint()

  // That comes first, even if the mirror is another too.
  given = each(number, 8)
  for size in 0..saved.size {
    expect Scrubber.restore(saved[..size], given, thousand_blocks) fails :damaged
  }

  expect Scrubber.restore(saved + [0], given, thousand_blocks) fails :damaged
  for bit in 0..8 * saved.size {
    saved[bit / 8] ^= u8(1) << (bit % 8)
    expect Scrubber.restore(saved, given, thousand_blocks) fails :damaged
    saved[bit / 8] ^= u8(1) << (bit % 8)
  }
}

test "a checkpoint is refused as another mirror's, before its layout is looked at" {
  (given, shape) = each(
    (8, thousand_blocks),
    (number, Shape { ..thousand_blocks, disks: 3 }),
    (number, Shape { ..thousand_blocks, blocks: 1001 }),
    (number, Shape { ..thousand_blocks, block_size: 8 }),
  )

  options = each(Options {}, Options { segment_blocks: 128 })
  expect Scrubber.restore(paused_checkpoint(), given, shape, options) fails :another_mirror
}

test "a checkpoint is refused if a segment or a region has another size" {
  options = each(Options { segment_blocks: 128 }, Options { region_segments: 64 })
  expect Scrubber.restore(
    paused_checkpoint(),
    number,
    thousand_blocks,
    options,
  ) fails :another_layout
}

test "each refusal is shown as a sentence" {
  expect Refusal.all.map(refusal => "{refusal}") == [
    "The checkpoint is damaged.",
    "The checkpoint is of another mirror.",
    "The checkpoint has another size of segment or region.",
  ]
}
