// What a scrubber saves, and the bytes that hold it.

import bytes { Bytes }
import ./mirror { Positive, Shape, checksum }
import ./place { Place }
import ./report { Report }
import ./route { PowerOfTwo, Progress }

// Why a scrubber can't be restored. If several apply, it's the first.
pub type Refusal =
  | damaged         // The bytes aren't a checkpoint.
  | another_mirror  // The mirror's number or its shape differs.
  | another_layout  // `segment_blocks` or `region_segments` differs.

Refusal is Shown {
  fn text(self) -> Text {
    match self {
      :damaged => "The checkpoint is damaged."
      :another_mirror => "The checkpoint is of another mirror."
      :another_layout => "The checkpoint has another size of segment or region."
    }
  }
}

// There's no check here, since one that's under way starts over.
pub data Checkpoint {
  mirror_number: Int,
  shape: Shape,
  segment_blocks: Positive,
  region_segments: PowerOfTwo,
  is_paused: Bool,
  report: Report,
  route: Progress,

  // These three hold a Place. Their names are in the saved bytes, so they can't become one field.
  offset: Size,
  rewound_from: Size,  // One more than `rechecked`, or 0 for none.
  is_segment_damaged: Bool,
}

Checkpoint is Bytes

// Returns the checkpoint in Stet's binary format, followed by a checksum of that.
pub fn Checkpoint.encode(self) -> List<u8> {
  claim @is_held_in(result)

  var saved = bytes.encode(self)
  saved.put_le32(checksum(saved))
  saved
}

pub fn Checkpoint.decode(saved: [u8]) -> Checkpoint? {
  claim every checkpoint: Checkpoint {
    if checkpoint.is_held_in(saved) { result == checkpoint }
  }

  body = try saved.slice(0, saved.size - 4)
  if saved.le32(body.size) != checksum(body) { return none }
  bytes.try_decode<Checkpoint>(body)
}

// Returns its place, which is in the same segment as `other`. It may have been forged.
pub fn Checkpoint.place(self, other: Place) -> Place {
  Place {
    ..other,
    offset: @offset,
    rechecked: Size.of(@rewound_from - 1),
    has_damage: @is_segment_damaged,
  }
}

internal spec fn Checkpoint.is_held_in(self, saved: [u8]) -> Bool {
  end = saved.size - 4
  end >= 0 and bytes.spells(saved[..end], self) and saved.le32(end) == checksum(saved[..end])
}
