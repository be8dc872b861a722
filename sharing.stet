// This file is only here for its proof, which joins the scrubber's claims to the simulator's. It
// has no "pub module" line, so users can't import it.
import crc
import ./checker { Checker, Verdict }
import ./mirror { Mirror, Stamp }
import ./proved { Event }
import ./scrubber { Scrubber }
import ./simulator { Damage, SimulatedMirror }

// Runs a pass on a simulated mirror that others write, free and damage between any two of the
// scrubber's calls.
pub fn scrub_shared(edit patrol: Scrubber, edit shared: SharedMirror, events: [Event]) {
  proved require patrol.is_between_passes()

  // A copy is only overwritten if it was found to be bad, and with bytes that pass the checksum
  // that its block has at that moment. And nobody has written or freed the block since it got the
  // stamp that the copy was tested against, even with the same bytes.
  claim before note_overwrite(disk, stamp, _, _) { checker.read_copy(disk, stamp, _) returned :bad }
  claim before note_overwrite(_, stamp, bytes, _) { crc.crc32c(0, bytes) == stamp.checksum }
  claim before note_overwrite(_, _, _, is_latest) { is_latest }

  // This is the scrubber's half of that, which keeps the proof quick.
  claim before SharedMirror.mend(_, _, stamp, bytes) { crc.crc32c(0, bytes) == stamp.checksum }
  claim before SharedMirror.mend(_, disk, stamp, _) {
    checker.read_copy(disk, stamp, _) returned :bad
  }

  with Mirror = edit shared { _ = proved.run_pass(edit patrol, 0, events) }
}

// Makes one check on such a mirror.
pub fn check_shared(edit reader: Checker, edit shared: SharedMirror, stamp: Stamp) -> Verdict {
  // A block is only passed as healthy if nobody has written or freed it since it got the stamp that
  // the check began with, even with the same bytes.
  claim if result is :healthy {
    shared.disks.stamp(stamp.block) == stamp and not shared.replaced.has(stamp)
  }

  with Mirror = edit shared { proved.check_block(edit reader, stamp).0 }
}

pub type Action = write(Size, List<u8>) | free(Size) | damage(Size, Size, Damage)

pub type SharedMirror {
  disks: SimulatedMirror,

  // What the others do before each of the scrubber's calls, from the last call to the first.
  script: List<List<Action>>,

  // The stamp that a block had, each time that one was written or freed.
  replaced: List<Stamp?> = [],
}
  claim every stamp: Stamp {
    if @replaced.has(stamp) { @disks.has_replaced(stamp) }
  }

SharedMirror is Mirror {
  fn first_allocated(edit self, start: Size, end: Size) -> Stamp? {
    @let_others_act()
    with Mirror = edit @disks { Mirror.first_allocated(start, end) }
  }

  fn read(edit self, disk: Size, block: Size, edit buffer: [u8]) -> Mirror.read {
    @let_others_act()
    with Mirror = edit @disks { Mirror.read(disk, block, edit buffer) }
  }

  fn mend(edit self, disk: Size, stamp: Stamp, bytes: [u8]) -> Mirror.mend {
    // This is the simulator's half of the claim on `scrub_shared`.
    claim before note_overwrite(noted_disk, noted_stamp, noted_bytes, is_latest) {
      is_latest and noted_disk == disk and noted_stamp == stamp and noted_bytes == bytes
    }

    @let_others_act()
    @mend_now(disk, stamp, bytes)
  }
}

fn SharedMirror.mend_now(edit self, disk: Size, stamp: Stamp, bytes: [u8]) -> Mirror.mend {
  // The claim on `scrub_shared` sees every mend that changes anything, and all that it changes.
  claim note_overwrite(disk, stamp, bytes, _) called or identical(@disks, old @disks)
  claim @disks.keeps_stamps(old @disks) and @disks.keeps_other_copies(old @disks, disk, stamp.block)

  answer = with Mirror = edit @disks { Mirror.mend(disk, stamp, bytes) }
  is_latest = @disks.stamp(stamp.block) == stamp and not @replaced.has(stamp)
  if answer is :done { note_overwrite(disk, stamp, bytes, is_latest) }
  answer
}

// This marks a moment for a claim to be about.
fn note_overwrite(_disk: Size, _stamp: Stamp, _bytes: [u8], _is_latest: Bool) {}

fn SharedMirror.let_others_act(edit self) {
  for action in @script.pop() else [] {
    match action {
      :write(block, bytes) => {
        stamp = @disks.stamp(block)
        @disks.write(block, bytes)
        @replaced.push(stamp)
      }
      :free(block) => {
        stamp = @disks.stamp(block)
        @disks.free(block)
        @replaced.push(stamp)
      }
      :damage(disk, block, damage) => @disks.damage(disk, block, damage)
    }
  }
}
