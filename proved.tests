import ./checker { Spot }
import ./mirror { Shape }
import ./scrubber { Options }
import ./simulator { SimulatedMirror }

// The claims about a pass would all hold if these functions never completed one.
test "the functions that are proved do complete passes" {
  var disks = SimulatedMirror(Shape { disks: 2, blocks: 3, block_size: 4 })
  disks.write(1, "data")
  disks.damage(0, 1, :dead)
  var patrol = Scrubber(disks.shape, Options { read_budget: 2 })
  calls: List<Call> = [:tick(1), :pause, :tick(0), :resume, :tick(2), :tick(1), :tick(0)]
  with Mirror = edit disks {
    expect run_pass(edit patrol, calls)
    expect collect_findings(edit patrol, calls) == [:unmended(Spot { disk: 0, block: 1 })]
    finish_pass(edit patrol, 1)
  }

  expect patrol.report.completed_passes == 3
}
