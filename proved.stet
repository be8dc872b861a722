// This file is only here for its proof. It has no "pub module" line, so users can't import it.
import ./scrubber { Scrubber }

pub type Call = tick(Size) | pause | resume

// A completed pass has read every copy of every block that the mirror didn't call free, whatever
// ticks and pauses it took. The scrubber is then ready for the same to be said of the next pass.
pub fn run_pass(edit patrol: Scrubber, calls: [Call]) -> Bool {
  proved require patrol.is_between_passes()
  claim if result {
    every block in 0..patrol.shape.blocks {
      every disk in 0..patrol.shape.disks { scrubber.is_accounted_for(disk, block) }
    }
  }

  claim patrol.shape == old patrol.shape
  claim if result { patrol.is_between_passes() }

  for call in calls {
    invariant every block in 0..patrol.shape.blocks {
      every disk in 0..patrol.shape.disks {
        if patrol.is_past(disk, block) { scrubber.is_accounted_for(disk, block) }
      }
    }

    match call {
      :tick(foreground) => if patrol.tick(foreground).completed_pass { return true }
      :pause => patrol.pause()
      :resume => patrol.resume()
    }
  }

  false
}
