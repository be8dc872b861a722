import ./mirror { Shape, checksum }
import ./proved { Call }

// These differ, but have the same checksum, so only the generation tells the two writes apart.
const older = "old nhpkfpqatapy"
const newer = "new yyifpgwmnlls"

expect checksum(older) == checksum(newer)

// Returns what the second disk holds after a pass. Its copy of the only block is unreadable, and
// these actions come just before one of the scrubber's five calls: the first to `first_allocated`,
// the two reads, the second to `first_allocated` and the mend.
fn second_copy(actions: [Action], before_call: Size) -> Text? {
  var disks = SimulatedMirror(Shape { disks: 2, blocks: 1, block_size: older.size })
  disks.write(0, older)
  disks.damage(1, 0, :unreadable)
  var script = List.filled(5, List<Action>())
  script[4 - before_call] = copy actions
  var patrol = Scrubber(disks.shape), shared = SharedMirror { disks, script }
  calls: List<Call> = [:tick(255), :pause, :tick(0), :resume, :tick(0)]
  scrub_shared(edit patrol, edit shared, calls.map(call => Event.call(call)))
  expect patrol.report.completed_passes == 1
  (try shared.disks.peek(1, 0)).utf8_lossy()
}

test "a bad copy is mended if nobody writes its block" { expect second_copy([], 0) == older }

test "a write is never undone, even if it has the same checksum as the one before" {
  before_call = each(0..5)
  write = Action.write(0, copy newer.bytes)
  expect second_copy([write], before_call) == newer
  expect second_copy([:free(0), write], before_call) == newer

  // The old bytes aren't used to mend the new ones either. It takes a check that starts later.
  expect second_copy([write, :damage(1, 0, :unreadable)], before_call) == newer
}

test "a check is only healthy if no write comes before one of its three calls" {
  var disks = SimulatedMirror(Shape { disks: 2, blocks: 1, block_size: older.size })
  disks.write(0, older)
  stamp = disks.stamp(0) else panic("block 0 was written")
  var script = List.filled(4, List<Action>())
  before_call = each(0..4)
  script[3 - before_call] = [:write(0, copy older.bytes)]
  var reader = Checker(disks.shape), shared = SharedMirror { disks, script }
  expect check_shared(edit reader, edit shared, stamp)
    == if before_call < 3 { :overtaken } else { :healthy }
}
