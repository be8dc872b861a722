// Walks through the route's current segment, a step at a time.

part of scrubber

fn Scrubber.start_pass(edit self) {
  proved require @route.is_finished()
  claim not @route.is_finished() and @is_between_passes()

  @route.restart()

  // Only a forged checkpoint has damage between passes, and it's taken at its word.
  first = Place(@route, @options.segment_blocks, @shape.blocks)
  @place = Place { ..first, has_damage: @place.has_damage }
  @report.start_pass()
}

// Takes the smallest step of a pass, and returns whether that made a read.
fn Scrubber.step(edit self, edit findings: List<Finding>) -> Bool {
  proved require not @route.is_finished()
  claim Mirror.read.calls.size == Int(result)
  claim @has_skipped_nothing_since(old self)
  claim @checker.has_dropped_nothing_since(old @checker, findings)
  claim @checker.has_noted_only_damage_since(old @checker)
  claim every finding in findings {
    (old findings).has(finding) or (old @checker).has_evidence_for(finding)
  }

  claim @has_followed_up_since(old self, findings)
  claim @checker.keeps_endings_of(old @checker) and every finding in findings {
    (old findings).has(finding) or @checker.has_tried_twice(old @checker, finding)
  }

  claim (old findings).is_prefix_of(findings)
  claim @route.is_finished() or @is_further_than(old self)
  claim if @checker.check is some(check) { (old @checker).was_given(check.stamp) }
  claim if not result { old @checker.check is none and @checker.check is none }
  claim @checker.check is none or @checker.copies_read() == (old @checker).copies_read() + 1

  // The type claims this too, but the proofs that read through a step need it said here, and of
  // `find_block` and `read_next`.
  claim @is_in_place()

  if @checker.check is none { @find_block() }
  has_block = @checker.check is not none
  if has_block { @read_next(edit findings) }
  prove @has_skipped_nothing_since(old self)
  if @checker.check is none and @place.is_at_end() { @finish_segment() }
  has_block
}

// Starts the checker on the segment's next allocated block, or else passes over the rest of it.
fn Scrubber.find_block(edit self) {
  proved require @checker.check is none and not @route.is_finished()
  claim @has_skipped_nothing_since(old self)
  claim if (old @place).is_at_end() {
    identical(self, old self)
  } else {
    @is_further_than(old self)
  }

  claim @keeps_doubts_of(old self, [])
  claim @checker.has_noted_nothing()
  claim if @checker.check is some(check) { (old @checker).was_given(check.stamp) }
  claim @is_in_place()

  if @place.is_at_end() { return }
  if Mirror.first_allocated(@place.block(), @place.end) is some(stamp) {
    @checker.start(stamp)
    @place.offset = stamp.block - @place.start
  } else {
    @place.offset = @place.end - @place.start
  }
}

fn Scrubber.read_next(edit self, edit findings: List<Finding>) {
  claim @has_skipped_nothing_since(old self)
  claim @is_further_than(old self)
  claim @is_in_place()

  // Only real damage marks the segment for a search, and nothing here clears the mark.
  claim @place.has_damage
    == (old @place.has_damage
      or Checker.read_next returned some(:damaged)
      or Checker.read_next returned some(:overtaken_in_mending))

  // After an overtaken check, the block is either the next to be checked or named as unverified.
  claim if old @checker.check is some(check) {
    spec is_given_up = (any Checker.read_next returned some(verdict) { verdict.is_overtaken })
      and @place.block() != check.stamp.block
    checker.count_unverified(findings) == checker.count_unverified(old findings) + Int(is_given_up)
      and if is_given_up { findings.last() == :unverified(check.stamp.block) }
  }

  claim @has_followed_up_since(old self, findings)
  claim @checker.keeps_endings_of(old @checker) and every finding in findings {
    (old findings).has(finding) or @checker.has_tried_twice(old @checker, finding)
  }

  outcome = @checker.read_next(edit findings)
  @report.count_read(outcome)
  verdict = outcome else return
  if verdict.is_overtaken and @place.is_second_check() {
    findings.push(:unverified(@place.block()))
  }

  @place.end_check(verdict)
}

fn Scrubber.finish_segment(edit self) {
  proved require @checker.check is none and @place.is_at_end()
  claim @has_skipped_nothing_since(old self)
  claim @route.is_finished() or @is_further_than(old self)

  // A search goes back over segments that were covered before, and those only count once.
  if @route.current() is some(segment) and not @route.has_covered(segment) {
    @report.covered_blocks += @place.offset
  }

  @route.advance(@place.has_damage)
  @place = Place(@route, @options.segment_blocks, @shape.blocks)
}
