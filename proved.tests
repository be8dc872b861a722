import ./checker { Spot }
import ./mirror { Shape }
import ./scrubber { Options }
import ./simulator { SimulatedMirror }

// The claims about a pass would all hold if these functions never completed one.
test "the functions that are proved do complete passes" {
  var disks = SimulatedMirror(Shape { disks: 2, blocks: 3, block_size: 4 })
  disks.write(1, "data")
  disks.damage(0, 1, :dead)
  var patrol = Scrubber(disks.shape, Options { read_budget: 2 })
  calls: List<Call> = [:tick(1), :pause, :tick(0), :resume, :tick(2), :tick(1), :tick(0)]
  with Mirror = edit disks {
    for _ in 0..2 {
      expect run_pass(edit patrol, 7, calls.map(call => Event.call(call)))
        == [:unmended(Spot { disk: 0, block: 1 })]
    }

    finish_pass(edit patrol, 1)
  }

  expect patrol.report.completed_passes == 3
}

test "a restart is only refused if the layout has changed" {
  patrol = Scrubber(Shape { disks: 2, blocks: 3, block_size: 4 })
  expect restarted(patrol, 7, Options { read_budget: 1 }).options.read_budget == 1
  expect restarted(patrol, 7, Options { segment_blocks: 1 }) fails :another_layout
}

test "the functions that are proved do complete passes across restarts and crashes" {
  var disks = SimulatedMirror(Shape { disks: 2, blocks: 3, block_size: 4 })
  disks.write(1, "data")
  disks.damage(0, 1, :dead)
  options = Options { read_budget: 1 }
  var patrol = Scrubber(disks.shape, options)
  tick = Event.call(:tick(0))
  finding = Finding.unmended(Spot { disk: 0, block: 1 })
  with Mirror = edit disks {
    crashing: List<Event> = [tick, :save, tick, :crash(options), tick, tick, tick]
    expect run_pass(edit patrol, 7, crashing) == [finding, finding]
    restarting: List<Event> = [:restart(options), tick, :restart(Options {}), tick]
    expect run_pass(edit patrol, 7, restarting) == [finding]
  }

  expect patrol.report.completed_passes == 2 and patrol.report.all_passes.reads == 6
}

test "the 17th short tick after one with room does leave a check half done" {
  var disks = SimulatedMirror(Shape { disks: 2, blocks: 3, block_size: 4 })
  for block in 0..3 { disks.write(block, "data") }
  var patrol = Scrubber(disks.shape, Options { read_budget: 2, whole_checks: true })
  with Mirror = edit disks {
    tick_with_room(edit patrol, 0, List.filled(17, Call.tick(1)))
  }

  expect patrol.checker.check is not none
}
