// Takes a scrubber's checkpoint, and goes on from one.

part of scrubber

// Returns bytes that `restore` can go on from. They take at most 512 bytes, plus two bits for each
// region. `mirror_number` is any number that tells this mirror from your others.
pub fn Scrubber.checkpoint(self, mirror_number: Int) -> List<u8> uses nothing {
  claim never panics
  claim any saved: Checkpoint {
    saved.is_held_in(result) and @is_saved_as(saved) and saved.mirror_number == mirror_number
  }

  // The block may be written or repaired before a restore, so what a check has seen of it is left
  // out. The place is still on that block, and still says if this is its second check.
  Checkpoint {
    mirror_number,
    shape: @shape,
    segment_blocks: @options.segment_blocks,
    region_segments: @options.region_segments,
    is_paused: @is_paused,
    report: @report,
    route: @route.progress(),
    offset: @place.offset,
    rewound_from: if @place.rechecked is some(at) { at + 1 } else { 0 },
    is_segment_damaged: @place.has_damage,
  }.encode()
}

// Returns a scrubber that goes on from a checkpoint, with these options' budgets and
// `whole_checks`.
pub fn Scrubber.restore(
  bytes: [u8],
  mirror_number: Int,
  shape: Shape,
  options: Options = Options {},
) -> Scrubber fails Refusal uses nothing {
  // Whatever the bytes are, a scrubber that comes of them is one that a tick's claims hold for.
  claim never panics
  claim terminates
  claim if succeeds {
    result.shape == shape
      and result.options == options
      and result.checker.check is none
      and result.waits_left == 16
      and result.report.is_in_range(shape.blocks)
  }

  // A scrubber's own checkpoint is only refused for the reasons that the caller is given, and
  // otherwise gives that scrubber back.
  claim every original: Scrubber {
    every saved: Checkpoint {
      if saved.is_held_in(bytes) and original.is_saved_as(saved) {
        if saved.mirror_number != mirror_number or original.shape != shape {
          fails :another_mirror
        } else if not original.options.has_layout_of(options) {
          fails :another_layout
        } else if original.report.is_in_range(shape.blocks) {
          succeeds and result.goes_on_from(original)
        }
      }
    }
  }

  saved = Checkpoint.decode(bytes) else fail :damaged
  if saved.mirror_number != mirror_number or saved.shape != shape { fail :another_mirror }
  if saved.segment_blocks != options.segment_blocks
      or saved.region_segments != options.region_segments {
    fail :another_layout
  }

  // A checksum can be forged, so all that a tick relies on is tested too.
  segments = shape.blocks.ceil_div(options.segment_blocks)
  restored = Route.restore(segments, options.region_segments, saved.route)
  prove every original: Scrubber {
    if original.is_saved_as(saved) {
      original.route.segments == segments
        and original.route.region_segments == options.region_segments
    }
  }

  route = restored else fail :damaged
  place = saved.place(Place(route, options.segment_blocks, shape.blocks))
  if not place.is_possible() or not saved.report.can_go_on(shape.blocks) { fail :damaged }

  overtaken: ProofOnly<Size?> = proof_only(place.second_check_block())
  Scrubber {
    shape,
    options,
    is_paused: saved.is_paused,
    report: saved.report,
    route,
    checker: Checker.restore(shape, overtaken),
    place,
  }
}

spec fn Scrubber.is_saved_as(self, saved: Checkpoint) -> Bool {
  saved.shape == @shape
    and saved.segment_blocks == @options.segment_blocks
    and saved.region_segments == @options.region_segments
    and saved.is_paused == @is_paused
    and saved.report == @report
    and saved.route.describes(@route)
    and saved.place(@place) == @place
}

internal spec fn Options.has_layout_of(self, other: Options) -> Bool {
  @segment_blocks == other.segment_blocks and @region_segments == other.region_segments
}

// Whether this is the original again, apart from its options, and a check that has to start over.
internal spec fn Scrubber.goes_on_from(self, original: Scrubber) -> Bool {
  @report == original.report
    and @is_paused == original.is_paused
    and @route.is_same_as(original.route)
    and @place == original.place
    and every block: Size {
      if @checker.was_just_overtaken(block) { original.checker.was_just_overtaken(block) }
    }
}
