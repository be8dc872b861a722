// What a scrubber's report counts, and how it reads.
import scrubber { Options, Report, Scrubber, Tally }
import scrubber/mirror { Mirror }
import ./helpers { finish_pass, full_mirror }

test "the report gives the coverage so far" {
  var disks = full_mirror(7)
  var patrol = Scrubber(disks.shape, Options { read_budget: 5, segment_blocks: 2 })
  for expected in ["##.....", "##..##.", "#######", "##....."] {
    with Mirror = edit disks { _ = patrol.tick() }
    covered = List.filled_by(7, block => if patrol.has_covered(block) { "#" } else { "." })
    expect covered.join("") == expected
    expect patrol.report.covered_blocks == expected.count("#")
  }
}

test "each of thousands of segments is counted once, though searches go back over them" {
  var disks = full_mirror(4099)
  for block in [1001, 1990, 2500, 4098] { disks.damage(0, block, :dead) }
  var patrol = Scrubber(disks.shape, Options { segment_blocks: 2, region_segments: 16 })
  blocks = List.filled_by(4099, block => block)
  while patrol.report.completed_passes < 2 {
    with Mirror = edit disks { _ = patrol.tick() }
    expect patrol.report.covered_blocks == blocks.count(block => patrol.has_covered(block))
  }

  expect patrol.report.covered_blocks == 4099 and patrol.report.latest_pass.checked > 4099
}

test "the report counts repairs and losses, for the latest pass and for all of them" {
  var disks = full_mirror(4), patrol = Scrubber(disks.shape)
  disks.damage(0, 0, :flipped(31))
  disks.damage(1, 1, :dead)
  for disk in 0..2 { disks.damage(disk, 3, :flipped(disk)) }
  with Mirror = edit disks {
    _ = finish_pass(edit patrol)
    expect "{patrol.report}" == "4 of 4 blocks covered in 8 reads: 1 mended, 1 unmended, 1 lost"
    _ = finish_pass(edit patrol)
  }

  expect patrol.report == Report {
    completed_passes: 2,
    covered_blocks: 4,
    blocks: 4,
    latest_pass: Tally { reads: 8, checked: 4, unmended: 1, lost: 1 },
    all_passes: Tally { reads: 16, checked: 8, mended: 1, unmended: 2, lost: 2 },
  }
}

test "a report's text gives each count of the latest pass in its place" {
  latest_pass = Tally { reads: 12, checked: 6, mended: 3, unmended: 2, lost: 1 }
  report = Report { covered_blocks: 7, blocks: 9, latest_pass }
  expect "{report}" == "7 of 9 blocks covered in 12 reads: 3 mended, 2 unmended, 1 lost"
}

test "a report's text ends with the conflicts, after any unverified blocks" {
  report = Report { blocks: 9, latest_pass: Tally { unverified: 2, conflicts: 3 } }
  expect "{report}".ends_with(" 0 lost, 2 unverified, 3 in conflict")
}

test "a report's text gives the true counts, however large" (counts: [u32; 6]) {
  [reads, mended, unmended, lost, unverified, conflicts] = counts
  latest_pass = Tally { reads, mended, unmended, lost, unverified, conflicts }
  numbers = "{Report { blocks: 9, latest_pass }}".words().filter_map(word => word.to_int())
  always_given: List<Int> = [0, 9, reads, mended, unmended, lost]
  expect numbers == always_given + [Int(unverified), conflicts].filter(count => count > 0)
}
